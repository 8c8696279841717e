import ./fixtures { if_has, if_lacks, step }

test "a stop has the conditions of all the branches above it, and no others" {
  a = Screen { name: "A", seconds: 1 }
  b = Screen { name: "B", seconds: 2 }
  steps = [if_has("bags", [if_lacks("pet", [step("B")]), step("A")]), step("B")]
  expect lay_out([a, b], steps) == [
    Stop { screen: b, conditions: [:has("bags"), :lacks("pet")] },
    Stop { screen: a, conditions: [:has("bags")] },
    Stop { screen: b, conditions: [] },
  ]
}
