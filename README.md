# Kiosk Screen Order

A full-screen terminal program for putting an airport kiosk's check-in screens in order. You list the screens, nest them under branches such as "with bags", and see at each key how long each kind of traveler spends before finishing or being sent to a desk, how much of that is wasted, and which questions are repeated.

    stet build
    tmp/main plan.json --sample

`--sample` starts a new file with a small airport. Without it, a new plan is empty. The plan is saved as you change it. To try the sample, press Down until you reach Check booking, then K seven times, and watch the wasted time fall from 18.6 s to 13.7 s.

## Using it
- A **screen** has a duration, the *facts* that it needs and those that it collects. It may print something. It's a *check* if it turns away travelers who have certain traits.
- A **traveler** has *traits*, such as bags, and a weight for how common they are.
- An **arrangement** is an outline of screens and branches. A branch is for travelers with a trait, or without it. All arrangements share the screens and the travelers.

| Key | What it does |
|-|-|
| 1 2 3 4 | Shows the outline, the screens, the travelers' results, or all the arrangements compared |
| ↑ ↓, [ ] | Selects a row, or another arrangement |
| a e d | Adds, edits or deletes a row. In the outline b adds a branch, and in Compare c copies an arrangement |
| K J, > < | Moves a line of the outline up or down, into the branch above, or out of its own |
| t, n | Follows the next traveler through the outline, or goes to the next line that breaks a rule |
| u U | Undoes or redoes |
| x | Exports the flow and its results as Markdown, to flow.md or the file given by `--export OUT` |
| ? q | Lists the keys, or quits |

A line is marked ✗ if some route reaches it without a fact that it needs, or if it prints ahead of a check. Selecting it says which travelers that happens to. Such an arrangement can't be exported. NOTES.md has the finer rules.

The plan is a JSON file, in the form of src/sample.json.

## What's proved
These hold for any outline and any mix of traits, and not only for the sample travelers.
- An arrangement has no problems, and gets an export document, exactly when on every route each screen's facts were collected earlier and nothing prints ahead of a check. So nobody gets a printout and is turned away at a later screen.
- The travelers named in a problem are a possible mix of traits, and their route does break a rule.
- Each traveler's time is exactly the sum of the screens on their route, up to and including the first check that turns them away.
- The total behind the average time counts each traveler by their weight.
- Nobody's wasted time is more than their time, and a trip that ends at a desk is all waste.

## What's only tested
- Against a plain model, on generated outlines: which screen and fact a problem names, repeated questions, the waste of those who finish, and the other weighted totals.
- On generated moves and keys: that moving lines loses none, that undo leads back to the start, and that no figure goes stale.
- On a simulated machine: saving, with crashes, a full disk and two people at once, and writing the export.
- By examples: rounding, and what the terminal and the export show.

Names, and that each screen in an outline is listed, are checked at run time, on each load and edit.

Moving a line takes under 0.1 s in an outline of 1,000 screens with 200 travelers. The check of facts is exact, so an outline that's contrived to tangle dozens of traits can make it very slow.

## Where things are
| In src/ | What it has |
|-|-|
| kiosk, outline, plan | Screens and travelers, the outline and its moves, and the whole plan |
| flow, trip, report | What a route is, one traveler's trip, and waste and averages |
| rules, search | The two rules of order, and the search for a traveler who breaks one |
| study, words, export | All the findings on an arrangement, their wording, and the Markdown |
| app, edits, forms | The state of the interface, and what the user can do to it |
| view, the four tabs, dialogs, help, widgets | The terminal and its keys |
| main, plan_file | Starting, saving and writing the export |
