import ./fixtures { if_has, if_lacks, step }
import ./model { Kiosk, Stroke }
import ./order_model { scrambled }
import ./outline { Step }

const screens = [
  Screen { name: "Weigh", seconds: 1, collects: ["weight"] },
  Screen { name: "Pay", seconds: 1, needs: ["weight"] },
  Screen { name: "Loop", seconds: 1, needs: ["weight"], collects: ["weight"] },
  Screen { name: "Check", seconds: 1, turns_away: ["no visa"] },
  Screen { name: "Age", seconds: 1, turns_away: ["minor"] },
  Screen { name: "Print", seconds: 1, prints: true },
  Screen { name: "Both", seconds: 1, turns_away: ["no visa"], prints: true },
]

fn problems_in(steps: [Step]) -> List<Problem> { find_problems(flow.lay_out(screens, steps)) }

test "a fact from one branch isn't there for those who skip it" {
  expect problems_in([if_has("bags", [step("Weigh")]), step("Pay")])
    == [Problem { stop: 1, fault: :missing_fact("weight"), who: [:lacks("bags")] }]
}

test "a fact is there in a later branch of the same kind, or after both kinds" {
  expect problems_in([if_has("bags", [step("Weigh")]), if_has("bags", [step("Pay")])]).is_empty()
  expect problems_in([
    if_has("bags", [step("Weigh")]),
    if_lacks("bags", [step("Weigh")]),
    step("Pay"),
  ]).is_empty()
}

test "a screen can't rely on a fact that it collects itself, or that comes later" {
  expect problems_in([step("Loop")]).size == 1
  expect problems_in([step("Pay"), step("Weigh")]).size == 1
}

test "a screen that no route reaches breaks no rule" {
  expect problems_in([if_has("bags", [if_lacks("bags", [step("Pay")])])]).is_empty()
  expect problems_in([step("Check"), if_has("no visa", [step("Pay"), step("Print")]), step("Age")])
    .is_empty()
}

test "printing is flagged with the last check that can turn its travelers away" {
  expect problems_in([step("Print"), step("Check"), if_has("pet", [step("Age")])])
    == [Problem { stop: 0, fault: :printed_before(2), who: [:has("pet")] }]
  expect problems_in([step("Print"), step("Check"), if_has("pet", [step("Check")])])
    == [Problem { stop: 0, fault: :printed_before(1), who: [] }]
}

test "printing may come above a check that's on other routes" {
  expect problems_in([if_has("local", [step("Print")]), if_lacks("local", [step("Check")])])
    .is_empty()
}

test "a screen makes its own check before it prints" {
  expect problems_in([step("Both")]).is_empty()
  expect problems_in([step("Both"), step("Check")]).is_empty()
  expect problems_in([step("Both"), step("Age")]).size == 1
}

test "a screen is flagged for each fact that it lacks, and for no other" {
  picky = Screen { name: "Picky", seconds: 1, needs: ["name", "weight", "seat"] }
  expect find_problems(flow.lay_out(screens + [picky], [step("Weigh"), step("Picky")])) == [
    Problem { stop: 1, fault: :missing_fact("name"), who: [] },
    Problem { stop: 1, fault: :missing_fact("seat"), who: [] },
  ]
}

// Expects just the model's faults, and that some travelers of each kind that's named suffer theirs.
fn check_problems(built: Kiosk) {
  var row_of_stop = List<Size>(), flagged = Set<(Size, model.Fault)>()
  for row, line in model.rows(built.steps) {
    if line.entry is :screen(_) { row_of_stop.push(row) }
  }

  mixes = List.filled_by(8, mix => model.traits_of(mix))
  for problem in find_problems(flow.lay_out(built.screens, built.steps)) {
    var named = mixes.filter(traits => meets_all(problem.who, traits))
    fault: model.Fault = match problem.fault {
      :missing_fact(fact) => :lacks(fact)
      :printed_before(check) => {
        named.retain(traits => {
          made = model.journey(built, traits)
          made.desk is not none and made.clocks.keys().last() == row_of_stop[check]
        })

        :prints_early
      }
    }

    harm = (row_of_stop[problem.stop], fault)
    expect flagged.add(harm)
    expect named.any(traits => model.harms(built, traits).has(harm))
  }

  expect flagged == model.faults(built)
}

test "each route's faults are the ones flagged, at their own lines" (strokes: List<Stroke>) {
  check_problems(model.build(strokes))
}

test "so they are where branches are often on traits that are asked" (seed: u32, length: u8) {
  check_problems(scrambled(seed, length % 12))
}

test "an outline whose faults are mended isn't flagged" (strokes: List<Stroke>) {
  built = model.mended(model.build(strokes))
  expect find_problems(flow.lay_out(built.screens, built.steps)).is_empty()
}
