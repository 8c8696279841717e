# Notes

## Rules that must always hold
1. **Order.** An arrangement is flagged, and its export refused, exactly when a traveler with some mix of traits would reach a screen before a fact that it needs was collected, or would get a printout and be turned away later. A screen under a branch on an asked trait needs that fact.
2. **Figures.** A traveler's time is exactly the sum of the screens they visit, and they visit nothing after being sent to a desk. Their last Clock is that time. Travelers count by their weight, in an average and in a line's Seen, which is the share who visit it.
3. **Moves.** Moving a line never loses or duplicates one, or changes the order or the branches of those that aren't moved with it.
4. **Exports.** An exported flow lists the outline that was checked: the same screens, in the same order, under the same branches.
5. **Warnings.** A trait gets a warning exactly when it's unmatched: a listed check, or a branch in any arrangement, names it and no traveler has it, or a traveler has it and no such check or branch names it.
6. **Suggestions.** A suggestion changes only the order, keeps rule 1, and takes no line across a pin. With any mix of traits, whoever finished still finishes, having visited the same screens as often, and whoever went to a desk still does. If the original is valid, the suggestion has a lower average time, before rounding. Moving its printouts down changes nobody's time or ending.
7. **Lost work.** Nobody's work is lost unannounced: not ours when a save fails, and not a colleague's when we save. When the program ends by q, Ctrl-C, a signal that it can catch or a closed terminal, every edit that was carried out is in the plan or in a rescue file, so long as one can be written. A rescue file opens with all those edits, and never replaces a file.
8. **Files.** The program writes only the plan, the export and rescue files.

## Other rules
- A route is what a traveler with any mix of traits really visits, whether or not a sample traveler has that mix. A trait keeps one answer along it. It ends at the first check that turns them away, and that check still needs its facts. A line that no route visits is never flagged.
- Some travelers of the kind that a problem names really suffer it, though others may be turned away sooner, or pass the check. An early printout's message names the last check that can turn its travelers away, and the branches that the two are under.
- A screen can't rely on a fact that it collects itself.
- A line's problems come in the order of its screen's listed needs, and then of its branches' asked traits, from the outermost inward. A branch with no screen under it needs nothing.
- An edit that breaks a rule is allowed and flagged, since reordering passes through broken arrangements. Only the export is refused.
- A traveler of weight 0 and a check that's in no outline both count toward matching a trait. The top line counts each unmatched trait of the plan once, whichever arrangement is shown.
- Warnings come last in a selected row's details. Travelers are marked in their own tab, and not in the panel beside the outline.
- A screen that both checks and prints is taken to check first. A traveler who's turned away spends that screen's whole time.
- Wasted time is all the time of a traveler who's sent to a desk. For one who finishes, it's the screens that did nothing but ask for facts that they'd already given.
- Each fact that a screen collects again is one repeated question. A screen that collects nothing, prints or checks is never waste for a traveler who finishes.
- Durations (in seconds) and weights are whole numbers from 0 to 4,294,967,295. A traveler of weight 0 is shown, but left out of the averages.
- Averages are rounded to a tenth, and shares to a percent, but only nobody is 0% and only everybody is 100%.
- A column grows to hold its figures. If the terminal is short of room, names are cut first, and a line's " · pinned" stays.
- Facts and traits are in lower case and have no commas. A plan can't have two that are the same in capitals, such as größe and grösse. Two screens, travelers or arrangements can't have names that differ only in case.
- No name begins or ends with a space, of any kind. A form trims it, and a file that has one is refused, with the spelling to use.
- Where a screen's duties are listed, a fact or a trait that could be misread, such as one with a semicolon, is put in quotes.
- A screen can be used any number of times, and an edit to it shows everywhere. It can't be deleted while an outline uses it, and nor can the last arrangement.
- A pin belongs to one screen line, and a branch can't have one. It's saved, can be undone, and stays through a move, a rename, a copy and a suggestion. It doesn't restrict moves by hand, and changes no figure, problem or export.
- A suggestion keeps each screen line under branches with the same conditions, nested in the same order. Neighboring lines share their branches from the outermost inward, as far as those agree, and empty branches are left out.
- A suggestion is made whenever some order keeps the rules and the pins, unless the original is valid and nothing quicker is found, wherever its printouts are. One from a flagged arrangement may be slower than it.
- With up to 16 screen lines, pinned ones included, a suggestion is the quickest such order. Among equals, at the first place where two differ, a check beats any other screen, and otherwise the line that was earlier wins. If the travelers have no weight, all orders are equal. The printouts are moved down after that choice.
- A printout is a screen line that prints and isn't a check. In a suggestion of any length, the printouts keep their order among themselves, as do the other lines, and each printout is as far down as that, the pins and the rules allow. So a pinned one stays in place, and one that collects a fact is held back only if some route would otherwise lack it. The printouts above it then stay above it.
- A suggestion goes just after its original, and becomes current. Its name is the original's with " reordered", or else " reordered 2" and so on. A name that differs only in case counts as taken.
- Deleting a branch deletes what's under it. Undo goes back to the start of the session.
- Branches nest up to 127 deep, which is as much as the file can hold.
- A file that isn't a valid plan is reported and left alone. A new file isn't made until there's something in it.
- If a save fails, a warning stays up and it's tried again, even if the failed save had already replaced the file. If someone else has changed the file, it isn't overwritten until the user presses W.
- At the end, one last save is tried, which waits up to 2.5 s for a colleague's save to finish. If it fails, the plan is rescued to the working folder, wherever its own file is, and the exit code is 1 unless a signal ended the program. A folder or a link that has a rescue file's name counts as taking it. Rescue files are never removed, or mentioned at the next start.
- A signal or a closed terminal drops the work in hand, and any keys that are waiting. q and Ctrl-C are keys, so they wait their turn. A second signal doesn't cut the last save short, and a run that ends with everything saved leaves no rescue file.
- Keys still work while a save waits for a colleague's, and saving goes on while the program is busy.
- A colleague's change to the file is noticed when we next save an edit. If they overwrite our saved work and we only quit or export, nothing says that the file no longer has it.
- An export asks before it replaces a file, and is never written to the plan's path, even before the plan has a file.
