import ./plan { Plan }
import ./words

fn sample_study(arrangement: Size) -> Study {
  sample = Plan.sample()
  Study.new(sample.screens, sample.travelers, sample.arrangements[arrangement].steps)
}

test "the sample's times are as worked out by hand" {
  today = sample_study(0)
  expect today.report.outcomes.map(outcome => outcome.trip.seconds)
    == [101, 154, 184, 131, 163, 136, 133, 93]
  expect today.report.totals.wasted_seconds == 7 * 30 + 163 * 4 + 136 * 3 + 133 * 3 + 93 * 2
  expect today.problems.is_empty()
}

test "moving the checks up cuts the waste" {
  expect words.summary(sample_study(0).report.totals)
    == "Average 137.7 s, 18.6 s wasted, 1.7 repeated questions. 12% go to a desk."
  expect sample_study(1).report.totals.wasted_seconds == 47 * 4 + 18 * 3 + 42 * 3 + 18 * 2
}

test "a problem says who it affects" {
  broken = sample_study(2)
  expect broken.problems.map(problem => words.problem(problem, broken.stops)) == [
    "Travelers with foreign trip get a printout at Print boarding pass, and Check visa could still turn them away.",
    "Travelers with bags and with foreign trip get a printout at Print bag tags, and Check visa could still turn them away.",
    "Travelers with foreign trip and without bags reach Check visa before any screen collects passport.",
  ]
}

test "each line knows who sees it, and when" {
  checks_first = sample_study(1)
  expect checks_first.stop_of_line[..5] == [0, 1, 2, none, 3]
  expect checks_first.audience[..4] == [100, 100, 95, 34]
  expect checks_first.running_times(4)[..6] == [15, 18, 24, 42, 47, none]
}
