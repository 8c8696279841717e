test "a trait that's covered both ways can't be avoided" {
  expect avoid([], [[:has("bags")], [:lacks("bags")]]) is none
  expect avoid([:has("bags")], [[:has("bags")]]) is none
  expect avoid([], [[]]) is none
}

test "the gap between nests is found" {
  expect avoid([], [[:has("bags")], [:lacks("bags"), :has("pet")]])
    == [:lacks("bags"), :lacks("pet")]
}

test "traits that don't matter aren't tried in every mix" {
  var nests = List<Nest>()
  for n in 0..40 { nests.push([:has("a{n}"), :has("b{n}")]) }
  for bags in [Condition.has("bags"), Condition.lacks("bags")] {
    for pet in [Condition.has("pet"), Condition.lacks("pet")] { nests.push([bags, pet]) }
  }

  expect avoid([], nests) is none
}

test "choices that have no part in a dead end aren't tried again" {
  var nests = List<Nest>()
  for n in 0..40 {
    nests.push([:has("a{n}"), :has("b{n}")])
    nests.push([:lacks("a{n}"), :has("c{n}")])
  }

  for bags in [Condition.has("bags"), Condition.lacks("bags")] {
    for pet in [Condition.has("pet"), Condition.lacks("pet")] { nests.push([bags, pet]) }
  }

  expect avoid([], nests) is none
}
