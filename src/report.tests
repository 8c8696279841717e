import ./fixtures { steps_of }
import ./model { Stroke, TravelerSketch }

const screens = [
  Screen { name: "Find", seconds: 10, collects: ["booking", "name"] },
  Screen { name: "Name", seconds: 7, collects: ["name"] },
  Screen { name: "Passport", seconds: 20, collects: ["name", "passport"] },
  Screen { name: "Notice", seconds: 3 },
  Screen { name: "Visa", seconds: 5, turns_away: ["no visa"] },
]

const travelers = [
  Traveler { name: "Local", weight: 9 },
  Traveler { name: "Visitor", weight: 1, traits: ["no visa"] },
]

fn report_for(names: [Str]) -> Report { run(flow.lay_out(screens, steps_of(names)), travelers) }

test "a screen that only repeats is waste, but not one that also asks something new" {
  outcome = report_for(["Find", "Name", "Passport", "Notice"]).outcomes[0]
  expect outcome.repeats == [Repeat { stop: 1, fact: "name" }, Repeat { stop: 2, fact: "name" }]
  expect outcome.trip.seconds == 40 and outcome.wasted_seconds == 7
}

test "all of a trip to the desk is waste, and a repeat in it isn't counted twice" {
  expect report_for(["Find", "Name", "Visa", "Notice"]).totals == Totals {
    weight: 10,
    seconds: 9 * 25 + 22,
    wasted_seconds: 9 * 7 + 22,
    repeats: 10,
    sent_to_desk: 1,
  }
}

test "checking early wastes less" {
  expect report_for(["Find", "Passport", "Visa"]).totals.wasted_seconds == 35
  expect report_for(["Visa", "Find", "Passport"]).totals.wasted_seconds == 5
}

test "the totals agree with a plain walk" (strokes: List<Stroke>, sketches: List<TravelerSketch>) {
  built = model.build(strokes)
  people = model.travelers_from(sketches)
  expect run(flow.lay_out(built.screens, built.steps), people).totals == model.totals(built, people)
}
