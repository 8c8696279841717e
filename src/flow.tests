import ./fixtures { if_has, if_lacks, step }

test "a stop has the conditions of all the branches above it, and no others" {
  a = Screen { name: "A", seconds: 1 }
  b = Screen { name: "B", seconds: 2 }
  steps = [if_has("bags", [if_lacks("pet", [step("B")]), step("A")]), step("B")]
  expect lay_out([a, b], steps) == [
    Stop { screen: b, place: [0, 0, 0], conditions: [:has("bags"), :lacks("pet")] },
    Stop { screen: a, place: [0, 1], conditions: [:has("bags")] },
    Stop { screen: b, place: [1], conditions: [] },
  ]
}
