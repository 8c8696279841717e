# Kiosk Screen Order

A full-screen terminal program for putting an airport kiosk's check-in screens in order. You list the screens, nest them under branches such as "with bags", and see at each key how long each kind of traveler spends before finishing or being sent to a desk, how much of that is wasted, and which questions are repeated.

    stet build
    tmp/main plan.json --sample

`--sample` starts a new file with a small airport. Without it, a new plan is empty. The plan is saved as you change it. To try the sample, press Down until you reach Check booking, then K seven times, and watch the wasted time fall from 18.6 s to 13.7 s. Or press s, and let the program find the quickest order.

## Using it
- A **screen** has a duration, the *facts* that it needs and those that it collects. It may print something. It's a *check* if it turns away travelers who have certain traits.
- A **traveler** has *traits*, such as bags, and a weight for how common they are.
- An **arrangement** is an outline of screens and branches. A branch is for travelers with a trait, or without it. All arrangements share the screens and the travelers.

| Key | What it does |
|-|-|
| 1 2 3 4 | Shows the outline, the screens, the travelers' results, or all the arrangements compared |
| ↑ ↓, [ ] | Selects a row, or another arrangement |
| a e d | Adds, edits or deletes a row. In the outline b adds a branch, and in Compare c copies an arrangement |
| K J, > < | Moves a line of the outline up or down, into the branch above, or out of its own |
| s | Suggests the quickest order as a new arrangement, in the outline or Compare |
| p | Pins or unpins a screen's line in the outline, so that suggestions keep it in place |
| t, n | Follows the next traveler through the outline, or goes to the next line that breaks a rule |
| u U | Undoes or redoes |
| x | Exports the flow and its results as Markdown, to flow.md or the file given by `--export OUT` |
| ? q | Lists the keys, or quits |

A line is marked ✗ if some route reaches it without a fact that it needs, or if some route gets its printout and is turned away at a later screen. A route ends at the first check that turns its traveler away. Selecting it says which travelers that happens to. Such an arrangement can't be exported.

A branch has to wait for the question that decides it. An arrangement **asks** a trait if one of its screen lines collects a fact of exactly that name, and that line is under no branch on that trait. A screen line under a branch on an asked trait, "with" or "without", at any depth, then needs that fact as if its screen listed it, and only once if it does. The needs that are shown, saved and exported stay as you typed them. The kiosk is taken to know every other trait, as from the booking. So a fact with another name, such as bag count, doesn't decide a branch on bags, and s may put that branch above it.

A line, a screen or a traveler is marked ! if it names a trait that's probably mistyped: one that no traveler has, or that no check or branch uses. Selecting it says which, and the top line counts these warnings. A ✗ takes the mark's place. A warning isn't a problem, so n skips it, and it makes no difference to the export. NOTES.md has the finer rules.

A **suggestion** has the current arrangement's screen lines in a new order, each under the same branches as before, which are split where that's needed. It keeps both rules, even if the original doesn't. Lines above a **pinned** line stay above it, and those below stay below. With up to 16 screen lines, no valid order has a lower average time. With more, checks are brought forward with the screens that they need, but a quicker order may exist. Nothing is added if no order is valid, or if the original is valid and nothing quicker is found.

A suggestion puts its **printouts**, the lines that print and aren't checks, at the end, since travelers walk off once they have one. That costs nobody any time. Two things stop a printout sooner: it doesn't cross a pin or move if it's pinned, and it stays above a screen that would otherwise lack a fact that it collects. The printouts keep the order that the search gave them, so those above it stay above it. Printing earlier isn't flagged, and s adds nothing for that alone.

The plan is a JSON file, in the form of src/sample.json, where a pinned line has `"pinned"` in place of `"screen"`. If it's still unsaved when the program ends, by q, Ctrl-C, a signal or a closed terminal, it's *rescued* to a new file in the working folder, named after its own: plan.json.unsaved, or if that's taken, plan.json.unsaved2 and so on. The program says which, and you can open that file like any plan. The plan is printed only if that fails too.

Every edit that has been carried out is saved or rescued, even if the program is busy or the terminal has stopped taking output. A signal or a closed terminal drops the work in hand, and any keys that are waiting. These endings can still lose the edits since the last save, which is usually a quarter of a second ago unless "Not saved" is up or a colleague's save is stuck:
- A forced kill (SIGKILL), a crash or a signal that stands for one (such as SIGABRT), running out of memory, or a power cut.
- Any ending when neither the plan's file nor the working folder can be written, if the plan can't be printed either, as when the terminal is closed or stalled, or the program stays busy.
- A signal or a closed terminal while the disk isn't answering, since the program may give up after 30 s.

## What's proved
These hold for any outline and any mix of traits, and not only for the sample travelers. They're about calls that finish, and don't rule out a panic.

**The rules of order**
- An arrangement has no problems, and gets an export document, exactly when nobody visits a screen before its facts were collected, nobody visits one under a branch on an asked trait before they've been asked, and nobody gets a printout and is turned away at a later screen.
- Each screen that breaks a rule on some route has a problem of its own. Some travelers of the kind that a problem names do reach that screen without that fact, or do get that printout and are then turned away by that check. Wording a problem and drawing its ✗ are only tested.

**Warnings**
- The traits that are kept for warnings are exactly the unmatched ones of the plan as it is now. Marking their rows, wording them and showing their count are only tested.

**The export**
- The document's Flow is the outline that was checked: the same screens and branches, in the same order, each indented under its own branches. Each screen is given with its duration, what it needs and collects, whom it turns away and whether it prints. The table of results below it is only tested.
- An export writes nothing but such a document. That it's the current arrangement's, and that the user is asked before a file is replaced, are only tested.

**The figures**
- Each traveler's time is exactly the sum of the screens on their route, up to and including the first check that turns them away.
- A trip that ends at a desk is all waste. Any other wastes exactly the time of the screens that only ask for facts that were already given. So nobody wastes more time than they spend, and someone who finishes with no repeated question wastes none.
- A traveler's repeated questions are exactly the facts that are collected from them again, each with the screen that asks.
- The totals behind the average time, the wasted time, the repeated questions and the share sent to a desk count each traveler by their weight.
- A line's Seen comes from the weight of just those travelers who visit it. Its Clock is the traveler's time so far, only the lines that they visit have one, and the last Clock is their time.
- An average is rounded to the nearest tenth and a share to the nearest percent, but only nobody is 0% and only everybody is 100%.
- No figure goes stale: the figures kept for each arrangement are always those of the plan as it is now.

These proofs stop at the figures. That each one is drawn in the right row and column is only tested.

**Suggestions**
- A suggestion has just the original's screen lines, each with its pin and under the same branches. So whoever finished still finishes, having visited the same screens as often, and whoever went to a desk still does.
- It keeps both rules, with the needs that asked traits add, and no line crosses a pin.
- If the original is valid, the suggestion has a lower average time, before rounding. A flagged arrangement is never left as it is on the grounds that nothing is quicker.
- Printouts are moved down after the search has chosen an order. If that order is valid, the move changes nobody's time, or which check sends them to a desk. The printouts stay in the search's order among themselves, which may not be the original's, and so do the other lines.

The search itself isn't proved. The first two rules hold because its order is checked on every call, and one that failed would be a panic. These are only tested:
- That "No order is quicker." and "No order keeps the rules." are true.
- That the search's order is valid before its printouts move.
- That the printouts do go to the end, or as far down as they can.
- How the suggestion is added to the plan.

**Moving and saving**
- A move loses and duplicates no line. The line arrives with all that's under it, and the others keep their order, their branches and their pins. Which line a key moves, and where to, are only tested.
- A changed plan that's handed to the saver is due to be saved, unless the program is already ending. The saver marks a version as saved only after writing it, and an edit that came meanwhile stays due.
- Only a save, a rescue and an export write files. The last save or the rescue writes the last plan that was handed over.
- A save doesn't overwrite a colleague's change until you press W. What's proved is that it asks to replace only the contents that this program last read, wrote or tried to write. Comparing them is the library's job, and that can miss a write that another kind of program makes at the same instant.
- If the last save fails, the plan is rescued, by a library call that refuses a name that's taken. It's left to be printed only if the rescue fails too.

These proofs don't show that a save is ever started. That each edit is handed over, and that a save follows it and each way of ending, are only tested. It's also only tested that a saved, rescued or printed plan opens with all your edits, and that a rescue file gets the right name.

## What's only tested
- Against a plain model, on generated plans whose screens need, collect and turn away several things each: where a move lands; adding, deleting, pinning and changing lines; the marks and figures in the Outline, Travelers and Compare tabs and in the export's table; and each row's warnings.
- Against trying every order, on generated outlines of up to 6 screen lines: a suggestion's order, ties and printouts included, its branches, and when there's none. On longer ones: that it's valid before and after its printouts move, and how near it comes to the best.
- By reading generated exports back: that a reader finds the same flow, even with markup in the screens' names, and that it keeps both rules. A separate test has facts and traits that look like the export's own wording.
- On generated plans and keys: that a plan reads back as it was saved, that no key crashes it, and that undo leads back to the start.
- On generated groups of branches: that traits which have nothing to do with each other don't multiply the time that the check of facts takes.
- On a simulated machine: saving, with crashes, a full disk, retries and two people at once; rescuing a plan after each way of ending an idle program, with disk failures and two rescues at once, and printing one that can't be rescued; and writing the export, but never to the plan's path.
- On the built program: ending it while it's idle, busy, already ending or on a stalled terminal, with a conflict, a colleague's stuck save or neither; and how long suggestions take.
- By examples: the forms, the wording, and the rest of what the terminal shows.

Names, and that each screen in an outline is listed, are checked at run time, on each load and edit. The runtime lets the program write only the plan, the export, and names in the working folder that have .unsaved in them, as package.stet says.

Moving a line takes under 0.1 s in a typical outline of 1,000 screens with 200 travelers. The check of the rules is exact, and no key works while it runs. It can take over half a second if hundreds of checks turn away the same traits that the branches ask about. An outline that's contrived to tangle dozens of traits can make it far slower.

A suggestion for 200 screens typically takes under 0.1 s with 40 checks, and under 1 s if nearly all are checks. For 1,000 screens with 200 checks it takes about 3 s. With a fact that's collected under each of 100 traits, 250 or 500 screens take under 1 s. That grows if the checks that need the fact differ in their branches or their other needs, by about 0.25 s for each kind. No key works meanwhile.

## Where things are
| In src/ | What it has |
|-|-|
| kiosk, outline, plan | Screens and travelers, the outline and its moves, and the whole plan |
| flow, trip, report | What a route is, one traveler's trip, and waste and averages |
| rules, exits, search | The two rules of order, where travelers leave for a desk, and the search for a traveler who breaks one |
| asking | Which traits an outline asks, and the rule that branches wait for them |
| suggestion, precedence | A suggested order and its check, and which lines have to come before which |
| quickest, good_order | The best order of up to 16 lines, and a good order of more |
| printouts | Moving a suggestion's printouts down |
| warnings | The traits that match nothing |
| study, words, export | All the findings on an arrangement, their wording, and the Markdown |
| rules_lemmas, export_spec, suggestion_spec, printouts_spec | What only the proofs use: the rules for one screen at a time, the text of an export's flow, what a suggestion has to be, and why printing later costs no time |
| app, edits, forms | The state of the interface, and what the user can do to it |
| view, the four tabs, dialogs, help, widgets | The terminal and its keys |
| main | Starting, ending and writing the export |
| saver, handover, plan_file | Saving and rescuing on a thread of its own, what that and the view tell each other, and the files |
| model.tests, order_model.tests | Generated kiosks, and the plain models that the tests compare with |
