import ./export
import ./fixtures { check_pet, dog_owner, if_has, if_lacks, print_pass, step }
import ./plan { Arrangement, Plan }
import ./words

fn sample_study(arrangement: Size) -> Study {
  sample = Plan.sample()
  Study.new(sample.screens, sample.travelers, sample.arrangements[arrangement].steps)
}

test "the sample's times are as worked out by hand" {
  today = sample_study(0)
  expect today.report.outcomes.map(outcome => outcome.trip.seconds)
    == [101, 154, 184, 131, 163, 136, 133, 93]
  expect today.report.totals.wasted_seconds == 7 * 30 + 163 * 4 + 136 * 3 + 133 * 3 + 93 * 2
  expect today.problems.is_empty()
}

test "moving the checks up cuts the waste" {
  expect words.summary(sample_study(0).report.totals)
    == "Average 137.7 s, 18.6 s wasted, 1.7 repeated questions. 12% go to a desk."
  expect sample_study(1).report.totals.wasted_seconds == 47 * 4 + 18 * 3 + 42 * 3 + 18 * 2
}

test "a problem says who it affects" {
  broken = sample_study(2)
  expect broken.problems.map(problem => words.problem(problem, broken.stops)) == [
    "Travelers with foreign trip get a printout at Print boarding pass, and Check visa could still turn them away.",
    "Travelers with bags and with foreign trip get a printout at Print bag tags, and Check visa could still turn them away.",
    "Travelers with foreign trip and without bags reach Check visa before any screen collects passport.",
  ]
}

test "each line knows who sees it, and when" {
  checks_first = sample_study(1)
  expect checks_first.stop_of_line[..5] == [0, 1, 2, none, 3]
  expect checks_first.audience[..4] == [100, 100, 95, 34]
  expect checks_first.running_times(4)[..6] == [15, 18, 24, 42, 47, none]
}

test "a line comes with its own stop, audience and problems" {
  broken = sample_study(2)
  expect broken.content_at(5) is :branch(condition) and condition == :has("bags")
  :screen(tags) = broken.content_at(9) else panic("it's a screen's line")
  expect tags.stop.screen.name == "Print bag tags" and tags.position == 8 and tags.audience == 48
  expect broken.problems_at(9) == [broken.problems[1]] and broken.problems_at(5).is_empty()
}

const pet_check = Screen { ..check_pet, seconds: 3 }
const choose_seat = Screen { name: "Choose seat", seconds: 25, collects: ["seat"] }

const owners = [Traveler { name: "Commuter", weight: 9 }, dog_owner]

// The problems of an outline, which isn't exported, or else its average time.
fn findings(screens: [Screen], steps: [Step]) -> List<Text> {
  studied = Study.new(screens, owners, steps)
  document = export.document(Plan { screens, travelers: owners }, Arrangement { name: "A", steps })
  expect (document is not none) == studied.problems.is_empty()
  if document is none {
    return studied.problems.map(found => words.problem(found, studied.stops))
  }

  [words.average(studied.report.totals.seconds, studied.report.totals.weight, " s")]
}

test "a printout may come ahead of a check that can't turn its travelers away" {
  steps = [if_lacks("pet", [step("Print pass")]), step("Check pet")]
  expect findings([pet_check, print_pass], steps) == ["10.2 s"]
  expect findings([Screen { ..pet_check, turns_away: ["pet", "no visa"] }, print_pass], steps) == [
    "Travelers without pet get a printout at Print pass, and Check pet could still turn them away.",
  ]
}

test "travelers who are already at a desk don't lack a fact" {
  screens = [choose_seat, Screen { ..print_pass, needs: ["seat"] }]
  seating = if_lacks("pet", [step("Choose seat")])
  check_first = [step("Check pet"), seating, step("Print pass")]
  expect findings(screens + [pet_check], check_first) == ["32.7 s"]
  expect findings(screens + [pet_check], [seating, step("Print pass"), step("Check pet")]) == [
    "Travelers with pet reach Print pass before any screen collects seat.",
    "Travelers get a printout at Print pass, and Check pet could still turn them away.",
  ]
  expect findings(screens + [Screen { ..pet_check, needs: ["seat"] }], check_first)
    == ["Travelers reach Check pet before any screen collects seat."]
}

test "a check that everyone has already passed turns nobody away" {
  rest = [step("Print pass"), step("Check pet")]
  expect findings([pet_check, print_pass], [step("Check pet")] + rest) == ["12.9 s"]
  expect findings([pet_check, print_pass], [if_has("bags", [step("Check pet")])] + rest)
    == ["Travelers get a printout at Print pass, and Check pet could still turn them away."]
}
