import ./fixtures { if_has, if_lacks, step }
import ./model { Stroke }
import ./outline { Step }

const screens = [
  Screen { name: "Weigh", seconds: 1, collects: ["weight"] },
  Screen { name: "Pay", seconds: 1, needs: ["weight"] },
  Screen { name: "Loop", seconds: 1, needs: ["weight"], collects: ["weight"] },
  Screen { name: "Check", seconds: 1, turns_away: ["no visa"] },
  Screen { name: "Print", seconds: 1, prints: true },
  Screen { name: "Both", seconds: 1, turns_away: ["no visa"], prints: true },
]

fn problems_in(steps: [Step]) -> List<Problem> { find_problems(flow.lay_out(screens, steps)) }

test "a fact from one branch isn't there for those who skip it" {
  expect problems_in([if_has("bags", [step("Weigh")]), step("Pay")])
    == [Problem { stop: 1, fault: :missing_fact("weight"), who: [:lacks("bags")] }]
}

test "a fact is there in a later branch of the same kind, or after both kinds" {
  expect problems_in([if_has("bags", [step("Weigh")]), if_has("bags", [step("Pay")])]).is_empty()
  expect problems_in([
    if_has("bags", [step("Weigh")]),
    if_lacks("bags", [step("Weigh")]),
    step("Pay"),
  ]).is_empty()
}

test "a screen can't rely on a fact that it collects itself, or that comes later" {
  expect problems_in([step("Loop")]).size == 1
  expect problems_in([step("Pay"), step("Weigh")]).size == 1
}

test "a screen that no route reaches breaks no rule" {
  expect problems_in([if_has("bags", [if_lacks("bags", [step("Pay")])])]).is_empty()
}

test "printing is flagged with the last check that can follow it" {
  expect problems_in([step("Print"), step("Check"), if_has("pet", [step("Check")])])
    == [Problem { stop: 0, fault: :printed_before(2), who: [:has("pet")] }]
}

test "printing may come above a check that's on other routes" {
  expect problems_in([if_has("local", [step("Print")]), if_lacks("local", [step("Check")])])
    .is_empty()
}

test "a screen makes its own check before it prints" {
  expect problems_in([step("Both")]).is_empty()
  expect problems_in([step("Both"), step("Check")]).size == 1
}

test "each route's faults are the ones flagged" (strokes: List<Stroke>) {
  built = model.build(strokes)
  var expected = Set<(Text, Text)>()
  for mix in 0..8 {
    var given = List<Text>(), printed = List<Text>()
    for screen in model.walk(built.screens, built.steps, model.traits_of(mix)) {
      for fact in screen.needs.filter(fact => not given.has(fact)) {
        expected.add((screen.name, fact))
      }

      if screen.turns_away.size > 0 {
        for name in printed { expected.add((name, "prints early")) }
      }

      given.extend(screen.collects)
      if screen.prints { printed.push(screen.name) }
    }
  }

  stops = flow.lay_out(built.screens, built.steps)
  var flagged = Set<(Text, Text)>()
  for problem in find_problems(stops) {
    fault: Text = if problem.fault is :missing_fact(fact) { fact } else { "prints early" }
    flagged.add((stops[problem.stop].screen.name, fault))
  }

  expect flagged == expected
}
