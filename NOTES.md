# Notes

## Rules that must always hold
1. **Order.** An arrangement is flagged, and its export refused, exactly when a traveler with some mix of traits would reach a screen before a fact that it needs was collected, or would get a printout and be turned away later. A screen under a branch on an asked trait needs that fact.
2. **Figures.** A traveler's time is exactly the sum of the screens they visit, and they visit nothing after being sent to a desk. Their last Clock is that time. Travelers count by their weight, in an average and in a line's Seen, which is the share who visit it.
3. **Moves.** Moving a line never loses or duplicates one, or changes the order or the branches of those that aren't moved with it.
4. **Exports.** An exported flow lists the outline that was checked: the same screens, in the same order, under the same branches.
5. **Warnings.** A trait gets a warning exactly when it's unmatched: a listed check, or a branch in any arrangement, names it and no traveler has it, or a traveler has it and no such check or branch names it.
6. **Suggestions.** A suggestion changes only the order, keeps rule 1, and takes no line across a pin. With any mix of traits, whoever finished still finishes, having visited the same screens as often, and whoever went to a desk still does. If the original is valid, the suggestion has a lower average time, before rounding. Moving its printouts down changes nobody's time or ending.
7. **Lost work.** Nobody's work is lost unannounced: not ours when a save fails, and not a colleague's when we save. When the program ends by q, Ctrl-C, a signal that it can catch or a closed terminal, every edit that was carried out is in the plan or in a rescue file, so long as one can be written. A rescue file opens with all those edits, and never replaces a file.
8. **Files.** The program writes only the plan, the export and rescue files.

## Other rules
**Routes and problems**
- A route is what a traveler with any mix of traits really visits, whether or not a sample traveler has that mix. A trait keeps one answer along it. It ends at the first check that turns them away, and that check still needs its facts. A line that no route visits is never flagged.
- A screen can't rely on a fact that it collects itself. One that both checks and prints is taken to check first.
- An asked trait is needed under a "with" or a "without" branch, at any depth, and counts once even if the screen lists it. It isn't added to the needs that are shown, saved or exported. A branch with no screen under it needs nothing.
- A line's problems come in the order of its screen's listed needs, and then of its branches' asked traits, from the outermost inward. The top line counts all of an arrangement's problems, and Compare lists the first ten.
- Of the travelers that a problem names, some may be turned away sooner, or pass the check. An early printout's message names the last check that can turn its travelers away, and the branches that the two are under.
- An edit that breaks a rule is allowed, since reordering passes through broken arrangements.

**Warnings**
- A traveler of weight 0 and a check that's in no outline both count toward matching a trait. The top line counts each unmatched trait of the plan once, whichever arrangement is shown.
- Warnings come last in a selected row's details. A ✗ takes the place of a !, and n skips a line that has only a warning. Travelers are marked in their own tab, and not in the panel beside the outline.

**Figures**
- Wasted time is all the time of a traveler who's sent to a desk, including the whole of that check. For one who finishes, it's the screens that did nothing but ask for facts that they'd already given, so never one that collects nothing, prints or checks.
- Each fact that a screen collects again is one repeated question.
- Durations (in seconds) and weights are whole numbers from 0 to 4,294,967,295. A traveler of weight 0 is shown, but left out of the averages.
- Averages are rounded to the nearest tenth, and shares to the nearest percent, but only nobody is 0% and only everybody is 100%.
- A column grows to hold its figures. If the terminal is short of room, names are cut first, and a line's " · pinned" stays.

**Names and edits**
- Facts and traits are in lower case and have no commas. A plan can't have two that are the same in capitals, such as größe and grösse. Two screens, travelers or arrangements can't have names that differ only in case.
- No name begins or ends with a space, of any kind. A form trims it, and a file that has one is refused, with the spelling to use.
- Where a screen's duties are listed, a fact or a trait that could be misread, such as one with a semicolon, is put in quotes.
- A screen can be used any number of times, and an edit to it shows everywhere. It can't be deleted while an outline uses it, and nor can the last arrangement.
- Deleting a branch deletes what's under it. Branches nest up to 127 deep, which is as much as the file can hold.
- A pin belongs to one screen line, and only suggestions heed it. It can be undone, and stays through a move, a rename, a copy and a suggestion. In the file, a pinned line has `"pinned"` in place of `"screen"`.

**Suggestions**
- A suggestion is made whenever some order keeps the rules and the pins, unless the original is valid and nothing quicker is found, wherever its printouts are. One from a flagged arrangement may be slower than it.
- Pinned lines count toward the 16 for which the order is the quickest. Among equals, at the first place where two differ, a check beats any other screen, and otherwise the line that was earlier wins. If the travelers have no weight, all orders are equal. With more lines, checks are brought forward with the screens that they need.
- The printouts are moved down after that choice. They keep their order among themselves, as do the other lines, and each goes as far down as that, the pins and the rules allow. So one that collects a fact is held only if some route would otherwise lack it.
- Each screen line's branches are nested in the same order as before. Neighboring lines share their branches from the outermost inward, as far as those agree, and empty branches are left out.
- A suggestion goes just after its original, and becomes current. Its name is the original's with " reordered", or else " reordered 2" and so on. A name that differs only in case counts as taken.

**Files and endings**
- A file that isn't a valid plan is reported and left alone. A new file isn't made until there's something in it.
- If a save fails, a warning stays up and it's tried again, even if the failed save had already replaced the file. Keys work while a save waits for a colleague's, and saving goes on while the program is busy.
- A colleague's change to the file is noticed when we next save an edit. If they overwrite our saved work and we only quit or export, nothing says that the file no longer has it.
- At the end, one last save is tried, which waits up to 2.5 s for a colleague's save to finish. A second signal doesn't cut it short. If it fails, the program says where the plan is, and the exit code is 1 unless a signal ended the program.
- A rescue file is made only if that save fails. Its name is the plan's with .unsaved, or else .unsaved2 and so on, and a folder or a link counts as taking a name. It's never removed, or mentioned at the next start.
- An export asks before it replaces a file, and is never written to the plan's path, even before the plan has a file.
