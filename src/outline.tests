import ./fixtures { if_has, step }

test "lines are listed from top to bottom, with their places" {
  expect lines([step("A"), if_has("bags", [step("B")]), step("C")]) == [
    Line { place: [0], entry: :screen("A") },
    Line { place: [1], entry: :branch(:has("bags")) },
    Line { place: [1, 0], entry: :screen("B") },
    Line { place: [2], entry: :screen("C") },
  ]
}
