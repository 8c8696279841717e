import ./fixtures { if_has, step }
import ./model { Stroke }

test "lines are listed from top to bottom, with their places" {
  expect lines([step("A"), if_has("bags", [step("B")]), step("C")]) == [
    Line { place: [0], entry: :screen("A") },
    Line { place: [1], entry: :branch(:has("bags")) },
    Line { place: [1, 0], entry: :screen("B") },
    Line { place: [2], entry: :screen("C") },
  ]
}

// Writes an outline as in "A bags(B C) D".
fn sketch(steps: [Step]) -> Text {
  steps
    .map(each_step => match each_step {
      :screen(name) => "{name}"
      :branch(branch) => "{branch.when.subject()}({sketch(branch.steps)})"
    })
    .join(" ")
}

fn sample() -> List<Step> {
  [step("A"), if_has("bags", [step("B"), step("C")]), step("D")]
}

fn after_move(place: [Size], direction: Direction) -> Text {
  var steps = sample()
  _ = move(edit steps, place, direction) else return "stuck"
  sketch(steps)
}

test "a step passes a whole branch, and a branch takes its steps along" {
  expect after_move([0], :down) == "bags(B C) A D"
  expect after_move([1], :down) == "A D bags(B C)"
  expect after_move([1, 1], :up) == "A bags(C B) D"
}

test "a step leaves a branch at either end, and enters the one above it" {
  expect after_move([1, 0], :up) == "A B bags(C) D"
  expect after_move([1, 1], :down) == "A bags(B) C D"
  expect after_move([1, 0], :outward) == "A bags(C) B D"
  expect after_move([2], :inward) == "A bags(B C D)"
}

test "a step can't leave the outline, or go under a screen" {
  expect after_move([0], each(:up, :inward, :outward)) == "stuck"
  expect after_move([2], :down) == "stuck" and after_move([1], :inward) == "stuck"
}

test "steps are added, removed and changed in place" {
  var steps = sample()
  insert(edit steps, lines(steps)[1].place_below(), step("A"))
  insert(edit steps, lines(steps)[0].place_below(), step("E"))
  expect sketch(steps) == "A E bags(A B C) D"
  rename_screen(edit steps, "A", "Z")
  set_condition(edit steps, [2], :has("pet"))
  expect sketch(steps) == "Z E pet(Z B C) D"
  remove(edit steps, [2])
  expect sketch(steps) == "Z E D"
}

test "no move loses or duplicates a line" (strokes: List<Stroke>, moves: List<(u8, Direction)>) {
  var steps = model.build(strokes).steps
  for (choice, direction) in moves {
    before = lines(steps)
    if before.is_empty() { return }
    chosen = before[choice % before.size]
    place = move(edit steps, chosen.place, direction) else chosen.place
    after = lines(steps)
    expect after.has(Line { place, entry: chosen.entry })
    expect after.map(line => "{line.entry}").sorted() == before.map(line => "{line.entry}").sorted()
  }
}
