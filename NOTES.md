# Notes

## Open questions
- **What is a route?** Here it's the screens that a traveler with some mix of traits is shown, whether or not a sample traveler has that mix. A trait keeps one answer along a route, so a second "with bags" branch may rely on what the first one collected.
- **Which checks "could still turn the traveler away"?** Here every check does, even one that repeats an earlier check. That's the stricter reading.
- **What is wasted time?** Here it's all the time of a traveler who's sent to a desk. For one who finishes, it's the screens that did nothing but ask for facts that they'd already given.
- **Does a branch rely on a fact?** Here it doesn't. The kiosk is taken to know a traveler's traits, and only screens need facts.
- **Should an edit that breaks a rule be refused?** Here it's allowed and flagged, since reordering passes through broken arrangements. Only the export is refused.

## Rules that must always hold
1. In an exported flow, a screen relies on a fact only if every route to it collects that fact first.
2. In an exported flow, nothing is printed ahead of a check that could still turn the traveler away.
3. An arrangement that keeps those two rules is never flagged.
4. Each traveler's time is exactly the sum of the screens they visit, and they visit nothing after being sent to a desk.
5. Travelers count in an average by how common they are.
6. Moving lines around an outline never loses or duplicates one.
7. Nobody's work is lost unannounced: not ours when a save fails, and not a colleague's when we save.
