import ./model { Feature }

test "a trait that's covered both ways can't be avoided" {
  expect avoid([], [[:has("bags")], [:lacks("bags")]]) is none
  expect avoid([:has("bags")], [[:has("bags")]]) is none
  expect avoid([], [[]]) is none
}

test "the gap between nests is found" {
  expect avoid([], [[:has("bags")], [:lacks("bags"), :has("pet")]])
    == [:lacks("bags"), :lacks("pet")]
}

test "traits that don't matter aren't tried in every mix" {
  var nests = List<Nest>()
  for n in 0..40 { nests.push([:has("a{n}"), :has("b{n}")]) }
  for bags in [Condition.has("bags"), Condition.lacks("bags")] {
    for pet in [Condition.has("pet"), Condition.lacks("pet")] { nests.push([bags, pet]) }
  }

  expect avoid([], nests) is none
}

test "choices that have no part in a dead end aren't tried again" {
  var nests = List<Nest>()
  for n in 0..40 {
    nests.push([:has("a{n}"), :has("b{n}")])
    nests.push([:lacks("a{n}"), :has("c{n}")])
  }

  for bags in [Condition.has("bags"), Condition.lacks("bags")] {
    for pet in [Condition.has("pet"), Condition.lacks("pet")] { nests.push([bags, pet]) }
  }

  expect avoid([], nests) is none
}

// Nests of two branches, each for travelers with a feature or without it.
data Choice { feature: Feature, is_with: Bool }
type Pattern = List<(Choice, Choice)> where it.size <= 6

// Each group has traits of its own.
fn nest_in(group: Int, choices: (Choice, Choice)) -> Nest {
  [choices.0, choices.1].map(choice => {
    name = "{choice.feature.name} {group}"
    if choice.is_with { Condition.has(name) } else { Condition.lacks(name) }
  })
}

fn has_gap(pattern: Pattern) -> Bool {
  for mix in 0..8 {
    traits = model.traits_of(mix).map(name => "{name} 0")
    if not pattern.any(choices => meets_all(nest_in(0, choices), traits)) { return true }
  }

  false
}

test "forty groups that share no traits are searched in a moment, whatever is in them" (
  pattern: Pattern,
  is_interleaved: Bool,
  is_last_covered: Bool,
) {
  var nests = List.filled_by(40 * pattern.size, at => if is_interleaved {
    nest_in(at % 40, pattern[at / 40])
  } else {
    nest_in(at / pattern.size, pattern[at % pattern.size])
  })

  nests.append([[:has("x"), :has("y")], [:has("x"), :lacks("y")], [:lacks("x"), :has("y")]])
  if is_last_covered { nests.push([:lacks("x"), :lacks("y")]) }
  expect (avoid([], nests) is not none) == (has_gap(pattern) and not is_last_covered)
}
