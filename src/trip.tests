import ./fixtures { if_has, if_lacks, step }

const screens = [
  Screen { name: "Hello", seconds: 5 },
  Screen { name: "Bags", seconds: 20 },
  Screen { name: "Visa", seconds: 300, turns_away: ["no visa", "flagged"] },
  Screen { name: "Bye", seconds: 4000 },
]

fn trip_of(traits: [Text]) -> Trip {
  steps = [
    step("Hello"),
    if_has("bags", [step("Bags")]),
    if_lacks("local", [step("Visa")]),
    step("Bye"),
  ]
  take_trip(flow.lay_out(screens, steps), traits)
}

test "a traveler sees only the branches that fit them" {
  expect trip_of(["bags"]) == Trip { visits: [0, 1, 2, 3], seconds: 4325, is_sent_to_desk: false }
  expect trip_of(["local"]) == Trip { visits: [0, 3], seconds: 4005, is_sent_to_desk: false }
}

test "the check that turns a traveler away counts, and nothing after it does" {
  expect trip_of(["flagged"]) == Trip { visits: [0, 2], seconds: 305, is_sent_to_desk: true }
}

test "a check that's skipped turns nobody away" {
  expect not trip_of(["no visa", "local"]).is_sent_to_desk
}

test "an empty outline takes no time" {
  expect take_trip([], ["bags"]) == Trip { visits: [], seconds: 0, is_sent_to_desk: false }
}
