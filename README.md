# Kiosk Screen Order

Nobody likes answering nine questions at an airport kiosk only to be sent to the counter. This full-screen terminal program helps a kiosk team put its check-in screens in a better order. It shows how long each kind of traveler spends and how much of that is wasted, suggests a quicker order, and exports the flow for whoever builds the kiosk.

## Try it
Build the program, and start a new plan with a small sample airport.

    stet build
    tmp/main plan.json --sample

1. The outline shows the arrangement called Today. The summary below it begins `Average 137.7 s, 18.6 s wasted`.
2. Press `s`. The program adds an arrangement called Today reordered, which makes its checks sooner. It says `Average 137.7 s → 125.2 s. No order is quicker.`
3. Press `x`. It says `Exported to flow.md.`
4. Press `q` to quit.

The file flow.md now has the quicker flow, and then each traveler's results. It begins like this:

    # Today reordered

    ## Flow

    - **Find booking** (0:15): collects booking, name
    - **Check booking** (0:03): needs booking; turns away no guardian, pet
    - **Confirm flight** (0:06): needs booking; collects flight
    - *Only travelers with foreign trip:*
      - **Scan passport** (0:18): needs booking; collects passport, name

To start an empty plan, leave out `--sample`. To export to another file, add `--export OUT`.

## Making your own plan
- A **screen** has a duration, and the *facts* that it needs and collects. It's a *check* if it sends travelers with certain traits to a desk, and a *printout* if it prints and isn't a check.
- A **traveler** has *traits*, such as bags, and a weight for how common they are.
- An **arrangement** is an outline of screens and branches. A branch is for travelers with a trait, or without it. All arrangements share the screens and the travelers.

| Key | What it does |
|-|-|
| 1 2 3 4 | Shows the outline, the screens, the travelers' results, or all the arrangements compared |
| ↑ ↓, [ ] | Selects a row, or another arrangement |
| a e d | Adds, edits or deletes a row. In the outline b adds a branch, and in Compare c copies an arrangement |
| K J, > < | Moves a line of the outline up or down, into the branch above, or out of its own |
| s | Suggests a quicker order as a new arrangement, in the outline or Compare |
| p | Pins or unpins a screen's line, so that suggestions take no line across it |
| t T, n | Follows the next or previous traveler, or goes to the next line that breaks a rule |
| u U | Undoes or redoes |
| x | Exports the current arrangement as Markdown |
| ? q | Lists the keys, or quits |

An arrangement has to keep **two rules**, for travelers with any mix of traits. A line that breaks one is marked ✗, and the arrangement can't be exported. Select the line to see who is affected.
1. Nobody reaches a screen before the facts that it needs were collected. If the outline *asks* a trait, by collecting a fact of that name outside any branch on it, then each screen under a branch on that trait needs that fact too.
2. Nobody gets a printout and is turned away at a later screen.

A row is marked ! if it names a trait that's probably mistyped, because no traveler has it, or no check or branch uses it. That's only a warning.

A **suggestion** has the same screen lines under the same branches, in an order that keeps both rules, even if the original doesn't. It puts the printouts last where it can, since travelers walk off once they have one.

The plan is **saved** as you change it, as JSON in the form of src/sample.json. If a colleague has changed the file, it isn't overwritten until you press W. A plan that's still unsaved when the program ends is *rescued* to a new file in the working folder, such as plan.json.unsaved, which you can open like any plan. If that fails too, it's printed.

NOTES.md has the finer rules.

## Limits
**Suggestions**
- With up to 16 screen lines, s finds the quickest order. With more, a quicker one may exist.
- A suggestion goes by the average time, and can raise the wasted time without saying so.
- A pin or a held printout can leave the pass above the payment, and nothing flags that. Printouts don't cross a pin, and one is held above any screen that relies on a fact from it, along with the printouts before it.
- The kiosk is taken to know every trait that isn't asked by its exact name. So "bag count" doesn't decide a branch on bags, and s may put the branch above it.

**Time and memory**
- No key works during long work, and even q and Ctrl-C wait for it. A signal or closing the terminal drops that work and any waiting keys, and keeps your edits.
- A move typically takes under 0.1 s with 1,000 screens and 200 travelers. It can take over 0.5 s if hundreds of checks and branches name the same traits, and far longer in an outline that's contrived to tangle dozens of traits.
- A suggestion typically takes under 1 s for 200 screens, and about 3 s for 1,000 with 200 checks. If a fact is collected under each of 100 traits, 500 screens take under 1 s, plus about 0.25 s for each kind of check that needs that fact under other branches or with other needs.
- Memory grows with each edit, since undo goes back to the start of the session. With 10 arrangements, 2,000 moves took 0.5 GB at 200 screens, and 2.4 GB at 1,000.

**Saving**

The last save is usually a quarter of a second ago, unless "Not saved" is up or a colleague's save is stuck. The edits since then can be lost in these cases:
- The program is killed by SIGKILL, crashes or gets a signal such as SIGABRT, runs out of memory, or loses power.
- Neither the plan's file nor the working folder can be written, and the plan can't be printed, because the terminal is closed or stalled or the program stays busy.
- The disk doesn't answer for 30 s after a signal or a closed terminal.

A save can also overwrite a change that another kind of program makes at the same instant.

## What's proved
These hold for any outline and any mix of traits. They're about calls that finish, and don't rule out a panic.
- **The rules.** An arrangement has no problems, and gets an export document, exactly when it keeps both rules. Each screen that breaks one has a problem of its own, and some travelers of the kind that it names do suffer it.
- **The figures.** A traveler's time is exactly the sum of the screens they visit, up to the first check that turns them away. Their waste, repeated questions and Clock follow NOTES.md. Seen and the averages count each traveler by their weight, and are rounded as it says. The figures and the traits that get a warning are always those of the plan as it is now.
- **The export.** Its Flow is the outline that was checked, with each screen's duration and duties. An export writes nothing but such a document.
- **Moves.** A move loses and duplicates no line, and the other lines keep their order, their branches and their pins.
- **Suggestions.** Moving the printouts of a valid order down changes nobody's time or ending, and keeps their order and that of the other lines. A suggestion from a valid arrangement has a lower average time, before rounding. A flagged arrangement is never left alone on the grounds that nothing is quicker.
- **Saving.** An edit, an undo or a redo that changes the plan leaves it due to be saved, unless the program is already ending. It stays due until that version has been written. The last save writes the plan as it is then, or else it's rescued by a call that replaces no file, and it's left to be printed only if both fail.
- **Files.** Only a save, a rescue and an export write files. Until you press W, a save asks to replace only what this program last read, wrote or tried to write.

Choosing a suggestion's order isn't proved. It's checked on every call that the order has each line once, keeps both rules and crosses no pin, and one that failed would be a panic. Given that, it's proved that each line keeps its branches and its pin, that whoever finished still does, having seen the same screens as often, and that whoever went to a desk still goes.

Names, and that each screen in an outline is listed, are checked on each load and edit. The runtime lets the program write only the files in package.stet.

## What's only tested
- **The terminal.** Tests cover the wording, the forms, where each mark and figure is drawn, which line a key changes, and where a move lands. Many compare generated plans with a plain model. Others press random keys, and undo back to the start.
- **Suggestions.** Up to 6 screen lines, they're compared with trying every order. That tests "No order is quicker.", "No order keeps the rules." and that the printouts go as far down as they can. Longer ones are tested for being valid before their printouts move, and for how near they come to the best. Examples test how one is added to the plan.
- **The export.** Tests cover its table of results, that it's the current arrangement's and reads back as that flow, and that you're asked before it replaces a file.
- **Saving.** It isn't proved that a save is ever started. Tests check that one follows each edit and each way of ending, that the result opens with all your edits, and that a rescue file gets the right name. They use a simulated machine with crashes, a full disk and two people at once, and the built program while it's busy or its terminal has stalled.
- **Speed.** Suggestions are timed on the built program, and unrelated traits are tested not to multiply the time that checking the rules takes.

To run all the checks, use `stet prove --thorough` and then `stet test --thorough --scripts`.

## Where things are
| In src/ | What it has |
|-|-|
| kiosk, outline, plan | Screens and travelers, the outline and its moves, and the whole plan |
| flow, trip, report | What a route is, one traveler's trip, and waste and averages |
| rules, asking, exits, traveler_search | The two rules (`keeps_rules`), asked traits, and finding a traveler for whom one breaks |
| suggestion, precedence, quickest, good_order, printouts | A suggestion and its check, which lines come before which, the best order of a few lines, a good order of more, and printing last |
| study, warnings, words, export | All that's worked out about an arrangement, unmatched traits, the wording, and the Markdown |
| rules_lemmas, the three _spec files | What only the proofs use |
| app, edits, forms | The state of the interface, and what the user can do to it |
| view, the four tabs, dialogs, help, widgets | The terminal and its keys |
| main, options, ending | Starting, and each step of an ending |
| editor, saver, handover | The view's thread, the saver's, and what they tell each other |
| plan_file, export_file | The files |
| model.tests, order_model.tests | Generated kiosks, and the plain models |
| fixtures.tests, driver.tests | The tests' shared helpers |

The scripts in test/ run the built program. To run one check alone, name it, as in `PROGRAM=tmp/main test/run.py editing_the_sample`.
