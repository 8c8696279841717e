import ./driver { after_keys, arrangement_names, down, picture, problems, said, up }
import ./export
import ./fixtures {
  bags_and_pets, check_pet, dog_owner, if_has, if_lacks, notices, pinned, print_pass, sketch, step,
  steps_of,
}
import ./flow
import ./model { Kiosk, Stroke, TravelerSketch }
import ./order_model {
  best_of, crowd, in_a_row, is_valid, keeps_pins, outline_of, printing_last, scrambled,
  screen_lines, time_of, valid_orders,
}
import ./plan { Plan }

// The model tries every order.
fn check_against_model(built: Kiosk, people: [Traveler]) {
  finding = suggest(built.screens, people, built.steps)
  orders = valid_orders(built).filter(order => keeps_pins(order, built))
  best = best_of(orders, built, people) else {
    expect finding == :no_valid_order
    return
  }

  least = time_of(order_model.reordered(built, best), people)
  if is_valid(built) and least == time_of(built, people) {
    expect finding == :nothing_quicker
    return
  }

  lines = screen_lines(built.steps)
  :found(suggested) = finding else panic("there's an order to suggest")
  expect model.rows(suggested.steps)
    == outline_of(printing_last(best, orders, built).map(at => lines[at]))
}

test "the suggestion is the best order that keeps the rules and the pins, printing last" (
  seed: u32,
) {
  set_time_limit(120s)
  check_against_model(scrambled(seed, 6, has_pins: true), crowd(seed))
}

test "so it is with empty, repeated and impossible branches" (
  strokes: List<Stroke>,
  sketches: List<TravelerSketch>,
) {
  set_time_limit(120s)
  var kept = strokes.size
  while screen_lines(model.build(strokes[..kept]).steps).size > 5 { kept -= 1 }
  check_against_model(model.build(strokes[..kept]), model.travelers_from(sketches))
}

fn visits(built: Kiosk, traits: [Text]) -> List<Text> {
  model.walk(built, traits).map(sight => sight.screen.name).sorted()
}

test "at any length, a suggestion harms nobody and is quicker than a valid original" (
  seed: u32,
  length: u8,
  has_pins: Bool,
  is_mended: Bool,
) {
  set_time_limit(120s)
  (raw, people) = (scrambled(seed, 7 + length % 40, has_pins), crowd(seed))
  built = if is_mended { model.mended(raw) } else { raw }
  finding = suggest(built.screens, people, built.steps)
  :found(suggested) = finding else {
    expect (finding == :nothing_quicker) == is_valid(built)
    return
  }

  after = Kiosk { ..built, steps: suggested.steps }
  lines = screen_lines(built.steps)
  expect model.rows(after.steps) == outline_of(suggested.order.map(at => lines[at]))
  expect is_valid(after) and keeps_pins(suggested.order, built)
  expect time_of(after, people) < time_of(built, people) or not is_valid(built)

  quick = search(flow.lay_out(built.screens, built.steps), people) else panic("it found one")
  printing_early = order_model.reordered(built, quick)
  expect is_valid(printing_early)
  for mix in 0..8 {
    traits = model.traits_of(mix)
    (early, late) = (model.journey(printing_early, traits), model.journey(after, traits))
    expect late.seconds == early.seconds and late.desk == early.desk
    expect (model.journey(after, traits).desk is none)
      == (model.journey(built, traits).desk is none)
    expect visits(after, traits) == visits(built, traits)
  }
}

test "the check refuses an order that loses or repeats a line, or crosses a pin" {
  screens = [Screen { name: "A", seconds: 1 }]
  stops = flow.lay_out(screens, [step("A"), step("A"), pinned("A"), step("A")])
  expect is_allowed([1, 0, 2, 3], stops)
  wrong: List<List<Size>> = [[0, 1, 2], [0, 0, 2, 3], [0, 1, 2, 4], [0, 2, 1, 3], [3, 1, 2, 0]]
  for order in wrong { expect not is_allowed(order, stops) }
}

test "s adds the quickest order of Today, in Outline or Compare" {
  state = after_keys(each("s", "4s"))
  expect arrangement_names(state) == ["Today", "Today reordered", "Checks first", "Pass first"]
  expect state.plan.arrangements[0] == Plan.sample().arrangements[0]
  shown = picture(state)
  expect shown.contains("Today reordered ✓ valid") and shown.contains("125.2 s, 6.1 s wasted")
  expect shown.ends_with("\nAverage 137.7 s → 125.2 s. No order is quicker.")
  expect sketch(state.arrangement().steps)
    == [
      "Find booking, Check booking, Confirm flight, with foreign trip (Scan passport, Check visa),",
      "with bags (Count bags, Dangerous goods), Contact details, Frequent flyer, Choose seat,",
      "Offer upgrade, with bags (Pay for bags), with foreign trip (Confirm name),",
      "Print boarding pass, with bags (Print bag tags)",
    ].join(" ")
  expect export.document(state.plan, state.arrangement()) is not none
}

test "a suggestion takes a name that's free, and one u removes just it" {
  expect arrangement_names(after_keys("s[s[s"))[..4]
    == ["Today", "Today reordered 3", "Today reordered 2", "Today reordered"]
  expect after_keys("s[su").plan == after_keys("s").plan
  expect after_keys("4aTODAY Reordered\r[s").arrangement().name == "Today reordered 2"
}

test "s adds nothing if no order is quicker, or none is valid, or in another tab" {
  (keys, message) = each(
    ("]s", "No order is quicker."),
    ("[s", "No order keeps the rules."),
    ("[4s", "No order keeps the rules."),
    ("2s3s4asp", ""),
  )
  state = after_keys(keys)
  expect said(state) == message and state.plan.value == Plan.sample()
  expect state.past.is_empty()
  expect said(after_keys("s", Plan {})) == "No order is quicker."
}

test "s mends a flagged arrangement, unless a pin is in the way" {
  unnest = "[" + down.repeat(10) + "<"
  expect after_keys(unnest).study().problems.size == 2
  state = after_keys(unnest + "s")
  expect picture(state).contains("Pass first reordered ✓ valid")
  expect said(state) == "Average 88.9 s → 84.4 s. No order is quicker."
  expect sketch(state.arrangement().steps)
    == [
      "Find booking, Check booking, Confirm flight, with foreign trip (Scan passport, Check visa),",
      "with bags (Count bags, Dangerous goods), Choose seat, with bags (Pay for bags),",
      "Print boarding pass, with bags (Print bag tags)",
    ].join(" ")
  expect after_keys(unnest + "su").plan == after_keys(unnest).plan

  blocked = after_keys(unnest + up.repeat(6) + "ps")
  expect picture(blocked).contains("Print boarding pass… · pinned")
  expect said(blocked) == "No order keeps the rules and the pins."
    and arrangement_names(blocked).size == 3
}

test "no line crosses Contact details once it's pinned" {
  state = after_keys(down + down + "ps")
  expect said(state) == "Average 137.7 s → 127.8 s. No order is quicker."
  expect sketch(state.arrangement().steps)
    == [
      "Find booking, Confirm flight, Contact details (pinned),",
      "with foreign trip (Scan passport, Check visa), Check booking,",
      "with bags (Count bags, Dangerous goods), Frequent flyer, Choose seat, Offer upgrade,",
      "with bags (Pay for bags), with foreign trip (Confirm name), Print boarding pass,",
      "with bags (Print bag tags)",
    ].join(" ")
}

const check_visa = Screen { name: "Check visa", seconds: 10, turns_away: ["no visa"] }

test "a quick check comes before one that turns more away, and both before a welcome" {
  start = model.plan_of(in_a_row([Screen { name: "Welcome", seconds: 4 }, check_visa, check_pet]), [
    Traveler { name: "Commuter", weight: 6 },
    Traveler { name: "Visa missing", weight: 3, traits: ["no visa"] },
    dog_owner,
  ])
  (keys, outline, time) = each(
    ("s", "Check pet, Check visa, Welcome", "13.4"),
    ("ps", "Welcome (pinned), Check pet, Check visa", "15.0"),
  )
  state = after_keys(keys, start)
  expect sketch(state.arrangement().steps) == outline
  expect said(state) == "Average 15.4 s → {time} s. No order is quicker."
}

test "a flagged arrangement is mended though that saves no time, or nobody has any weight" {
  built = in_a_row([print_pass, Screen { ..check_visa, seconds: 5 }])
  (weight, message) =
    each((1, "Average 13.0 s → 13.0 s. No order is quicker."), (0, "No order is quicker."))
  state = after_keys("s", model.plan_of(built, [Traveler { name: "Ann", weight: u32(weight) }]))
  expect state.studies.map(studied => studied.problems.size) == [1, 0]
  expect sketch(state.arrangement().steps) == "Check visa, Print pass" and said(state) == message
}

test "in 200 lines, a check comes forward with the screen that it needs" {
  var screens = notices(199) + [Screen { ..check_pet, seconds: 3, needs: ["booking"] }]
  screens[149].collects = ["booking"]
  people = [Traveler { name: "Commuter", weight: 9 }, dog_owner]
  state = after_keys("s", model.plan_of(in_a_row(screens), people))
  expect sketch(state.arrangement().steps[..4]) == "Notice 150, Check pet, Notice 1, Notice 2"
  expect said(state) == "Average 998.0 s → 899.0 s. A quicker order may exist."
}

test "it's sure of up to 16 screen lines, counting pinned ones and not branches" {
  (count, first, again) = each(
    (16, "No order is quicker.", "No order is quicker."),
    (17, "A quicker order may exist.", "No quicker order was found."),
  )
  var built = in_a_row(notices(count - 2) + [print_pass, check_pet])
  built.steps[1] = if_has("bags", [built.steps[1]])
  start = model.plan_of(built, [])
  expect said(after_keys("ps", start)) == first and said(after_keys("pss", start)) == again
}

test "a saving that's too small to show is still suggested" {
  people = [Traveler { name: "Commuter", weight: 1_000_000 }, dog_owner]
  state = after_keys("s", model.plan_of(in_a_row(notices(1) + [check_pet]), people))
  expect said(state) == "Average 7.0 s → 7.0 s. No order is quicker."
    and arrangement_names(state).size == 2
}

fn small_airport(take steps: List<Step>, extras: [Screen] = []) -> Plan {
  screens = [
    Screen { name: "Welcome", seconds: 4 },
    check_pet,
    print_pass,
    Screen { name: "Print tags", seconds: 10, prints: true },
    Screen { name: "Bag directions", seconds: 6 },
    Screen { name: "Survey", seconds: 9 },
    Screen { name: "Issue permit", seconds: 5, prints: true, turns_away: ["pet"] },
  ]
  model.plan_of(Kiosk { screens: screens[..] + extras, steps }, [
    Traveler { name: "Commuter", weight: 6 },
    Traveler { name: "Family", weight: 3, traits: ["bags"] },
    dog_owner,
  ])
}

test "printouts go last in their own order, and a branch is split for that" {
  bags = if_has("bags", steps_of(["Print tags", "Bag directions"]))
  steps = [step("Welcome"), step("Check pet"), bags, step("Print pass"), step("Survey")]
  state = after_keys("s", small_airport(steps))
  expect sketch(state.arrangement().steps)
    == "Check pet, Welcome, with bags (Bag directions), Survey, with bags (Print tags), Print pass"
  expect said(state) == "Average 26.1 s → 25.7 s. No order is quicker."
}

test "a mended arrangement prints last, and not just after its check" {
  start = small_airport(steps_of(["Print pass", "Check pet", "Survey"]))
  expect after_keys("", start).study().problems.size == 1
  state = after_keys("s", start)
  expect sketch(state.arrangement().steps) == "Check pet, Survey, Print pass"
  expect said(state) == "Average 18.1 s → 17.3 s. No order is quicker."
}

test "printing earlier is no reason for a suggestion, a flag or a different export" {
  start = small_airport(steps_of(["Check pet", "Print pass", "Survey"]))
  state = after_keys("s", start)
  expect state.plan.value == start and said(state) == "No order is quicker."
  expect picture(state).contains("A ✓ valid")
  document = export.document(state.plan, state.arrangement()) else panic("it's valid")
  expect document.cut_text("**Print pass**").1 is some(below) and below.contains("**Survey**")
}

test "a check that prints isn't a printout" {
  steps = steps_of(["Welcome", "Issue permit", "Print pass", "Survey"])
  state = after_keys("s", small_airport(steps))
  expect sketch(state.arrangement().steps) == "Issue permit, Welcome, Survey, Print pass"
  expect said(state) == "Average 24.3 s → 23.9 s. No order is quicker."
}

test "a long outline prints last too" {
  more = in_a_row(notices(18))
  steps = steps_of(["Welcome", "Check pet", "Print pass"]) + more.steps
  state = after_keys("s", small_airport(steps, more.screens))
  expect state.arrangement().steps
    == steps_of(["Check pet", "Welcome"]) + more.steps + [step("Print pass")]
  expect said(state) == "Average 94.2 s → 93.8 s. A quicker order may exist."
}

test "a printout stops above a pin, and a pinned one stays in place" {
  name = each("Bag directions", "Print tags")
  steps = steps_of(["Print pass", "Welcome", "Check pet"])
    + [pinned(name)]
    + steps_of(["Print pass", "Survey"])
  expect sketch(after_keys("s", small_airport(steps)).arrangement().steps)
    == "Check pet, Welcome, Print pass, {name} (pinned), Survey, Print pass"
}

const receipts = [
  Screen { name: "Print receipt", seconds: 3, collects: ["receipt"], prints: true },
  Screen { name: "Mail receipt", seconds: 7, collects: ["receipt"] },
  Screen { name: "Claim miles", seconds: 6, needs: ["receipt"] },
]

test "a printout stops above a screen that relies on it, and the printouts keep their order" {
  steps = steps_of([
    "Print pass", "Print receipt", "Print tags", "Welcome", "Claim miles", "Survey", "Check pet",
  ])
  expect sketch(after_keys("s", small_airport(steps, receipts)).arrangement().steps)
    == "Check pet, Welcome, Print pass, Print receipt, Claim miles, Survey, Print tags"
}

test "a printout goes past a screen that gets the fact elsewhere on every route" {
  (claiming, rest) = each(
    (if_has("bags", [step("Claim miles")]), "with bags (Mail receipt, Claim miles), Print receipt"),
    (step("Claim miles"), "with bags (Mail receipt), Print receipt, Claim miles"),
  )
  steps = [
    step("Print receipt"),
    if_has("bags", [step("Mail receipt")]),
    claiming,
    step("Check pet"),
  ]
  expect sketch(after_keys("s", small_airport(steps, receipts)).arrangement().steps)
    == "Check pet, {rest}"
}

fn bag_drop(take steps: List<Step>) -> Plan {
  screens = [
    Screen { name: "Welcome", seconds: 4 },
    Screen { name: "Any bags?", seconds: 8, collects: ["bags"] },
    Screen { name: "Dangerous goods", seconds: 10, turns_away: ["restricted item"] },
    Screen { name: "Cabin rules", seconds: 6 },
    Screen { name: "Weigh bags", seconds: 12, collects: ["bags"] },
  ]
  model.plan_of(Kiosk { screens, steps }, [
    Traveler { name: "Commuter", weight: 6 },
    Traveler { name: "Family", weight: 3, traits: ["bags"] },
    Traveler { name: "Hunter", weight: 1, traits: ["bags", "restricted item"] },
  ])
}

const goods = if_has("bags", [step("Dangerous goods")])
const cabin = if_lacks("bags", [step("Cabin rules")])

test "a branch stays below the question that decides it" {
  start = bag_drop([step("Any bags?"), goods])
  unmoved = after_keys("s", start)
  expect problems(unmoved).is_empty()
  expect unmoved.plan.value == start and said(unmoved) == "No order is quicker."

  state = after_keys("s", bag_drop([step("Welcome"), step("Any bags?"), goods]))
  expect sketch(state.arrangement().steps) == "Any bags?, with bags (Dangerous goods), Welcome"
  expect said(state) == "Average 16.0 s → 15.6 s. No order is quicker."
}

test "a branch above its question is flagged and not exported, and s mends it" {
  start = bag_drop([goods, cabin, step("Any bags?")])
  expect problems(after_keys("", start)) == [
    "Travelers with bags reach Dangerous goods before any screen collects bags.",
    "Travelers without bags reach Cabin rules before any screen collects bags.",
  ]
  expect export.document(start, start.arrangements[0]) is none

  state = after_keys("s", start)
  expect sketch(state.arrangement().steps)
    == "Any bags?, with bags (Dangerous goods), without bags (Cabin rules)"
  expect said(state) == "Average 14.8 s → 15.6 s. No order is quicker."

  blocked = after_keys(down.repeat(4) + "ps", start)
  expect said(blocked) == "No order keeps the rules and the pins."
    and arrangement_names(blocked).size == 1
}

test "a screen that's unused, or under a branch on its trait, doesn't ask it" {
  expect problems(after_keys("", bag_drop([goods, cabin]))).is_empty()

  start = bag_drop([step("Welcome"), if_has("bags", steps_of(["Weigh bags", "Dangerous goods"]))])
  expect problems(after_keys("", start)).is_empty()
  state = after_keys("s", start)
  expect sketch(state.arrangement().steps)
    == "with bags (Dangerous goods), Welcome, with bags (Weigh bags)"
  expect said(state) == "Average 12.8 s → 11.2 s. No order is quicker."
}

test "a trait counts once, however many branches and lists need it" {
  var start = bag_drop([if_has("bags", [if_lacks("pet", [goods])]), step("Any bags?")])
  if each(false, true) { start.screens[2].needs = ["bags"] }
  expect problems(after_keys("", start)) == [
    "Travelers with bags and without pet reach Dangerous goods before any screen collects bags.",
  ]
}

test "a screen's needs are shown and exported as they were typed" {
  state = after_keys(down + down, bag_drop([step("Any bags?"), cabin]))
  expect picture(state).contains("Cabin rules: needs and collects nothing")
  document = export.document(state.plan, state.arrangement()) else panic("it's valid")
  expect document.contains("**Cabin rules** (0:06): needs and collects nothing")
}

const bag_directions = if_has("bags", [step("Bag directions")])

test "a screen's own needs are listed first, and then its branches' from the outermost inward" {
  pay = if_has("pet", [if_lacks("bags", [step("Pay")])])
  state = after_keys("n", bags_and_pets([pay, step("Any bags?"), step("Any pets?")]))
  expected = ["seat", "pet", "bags"].map(
    fact => "Travelers with pet and without bags reach Pay before any screen collects {fact}."
  )
  expect state.line()?.entry == :screen("Pay") and problems(state) == expected
  expect picture(state, (120, 30)).contains(expected.map(problem => "✗ {problem}").join("\n"))
}

test "a question that only some travelers get can't decide a branch for the others" {
  start = bags_and_pets([if_has("pet", [step("Any bags?")]), bag_directions])
  state = after_keys("s", start)
  expect problems(state)
    == ["Travelers with bags and without pet reach Bag directions before any screen collects bags."]
  expect said(state) == "No order keeps the rules." and state.plan.value == start
}

test "a printout stays above the branch that it decides" {
  start = bags_and_pets([
    step("Bag form"),
    step("Welcome"),
    bag_directions,
    step("Survey"),
    step("Check pet"),
  ])
  expect problems(after_keys("", start)).size == 1
  state = after_keys("s", start)
  expect sketch(state.arrangement().steps)
    == "Check pet, Welcome, Bag form, with bags (Bag directions), Survey"
  expect said(state) == "Average 19.8 s → 18.2 s. No order is quicker."
}
