import ./driver { after_keys, arrangement_names, down, picture, said, up }
import ./export
import ./fixtures { check_pet, dog_owner, if_has, notices, pinned, print_pass, sketch, step }
import ./flow
import ./model { Kiosk, Stroke, TravelerSketch }
import ./order_model {
  best_of, crowd, in_a_row, is_valid, keeps_pins, outline_of, printing_last, scrambled,
  screen_lines, time_of, valid_orders,
}
import ./plan { Plan }

// The model tries every order.
fn check_against_model(built: Kiosk, people: [Traveler]) {
  advice = suggest(built.screens, people, built.steps)
  orders = valid_orders(built).filter(order => keeps_pins(order, built))
  best = best_of(orders, built, people) else {
    expect advice == :no_valid_order
    return
  }

  least = time_of(order_model.reordered(built, best), people)
  if is_valid(built) and least == time_of(built, people) {
    expect advice == :nothing_quicker
    return
  }

  lines = screen_lines(built.steps)
  :found(suggested) = advice else panic("there's an order to suggest")
  expect model.rows(suggested.steps)
    == outline_of(printing_last(best, orders, built).map(at => lines[at]))
}

test "the suggestion is the best order that keeps the rules and the pins, printing last" (
  seed: u32,
) {
  set_time_limit(120s)
  check_against_model(scrambled(seed, 6, has_pins: true), crowd(seed))
}

test "so it is with empty, repeated and impossible branches" (
  strokes: List<Stroke>,
  sketches: List<TravelerSketch>,
) {
  set_time_limit(120s)
  var kept = strokes.size
  while screen_lines(model.build(strokes[..kept]).steps).size > 5 { kept -= 1 }
  check_against_model(model.build(strokes[..kept]), model.travelers_from(sketches))
}

fn visits(built: Kiosk, traits: [Text]) -> List<Text> {
  model.walk(built, traits).map(sight => sight.screen.name).sorted()
}

test "at any length, a suggestion harms nobody and is quicker than a valid original" (
  seed: u32,
  length: u8,
  has_pins: Bool,
  is_mended: Bool,
) {
  set_time_limit(120s)
  (raw, people) = (scrambled(seed, 7 + length % 40, has_pins), crowd(seed))
  built = if is_mended { model.mended(raw) } else { raw }
  advice = suggest(built.screens, people, built.steps)
  :found(suggested) = advice else {
    expect (advice == :nothing_quicker) == is_valid(built)
    return
  }

  after = Kiosk { ..built, steps: suggested.steps }
  lines = screen_lines(built.steps)
  expect model.rows(after.steps) == outline_of(suggested.order.map(at => lines[at]))
  expect is_valid(after) and keeps_pins(suggested.order, built)
  expect time_of(after, people) < time_of(built, people) or not is_valid(built)

  quick = choose_order(flow.lay_out(built.screens, built.steps), people) else panic("it found one")
  printing_early = order_model.reordered(built, quick)
  expect is_valid(printing_early)
  for mix in 0..8 {
    traits = model.traits_of(mix)
    (early, late) = (model.journey(printing_early, traits), model.journey(after, traits))
    expect late.seconds == early.seconds and late.desk == early.desk
    expect (model.journey(after, traits).desk is none)
      == (model.journey(built, traits).desk is none)
    expect visits(after, traits) == visits(built, traits)
  }
}

test "the check refuses an order that loses or repeats a line, or crosses a pin" {
  screens = [Screen { name: "A", seconds: 1 }]
  stops = flow.lay_out(screens, [step("A"), step("A"), pinned("A"), step("A")])
  expect is_allowed([1, 0, 2, 3], stops)
  wrong: List<List<Size>> = [[0, 1, 2], [0, 0, 2, 3], [0, 1, 2, 4], [0, 2, 1, 3], [3, 1, 2, 0]]
  for order in wrong { expect not is_allowed(order, stops) }
}

test "s adds the quickest order of Today, in Outline or Compare" {
  state = after_keys(each("s", "4s"))
  expect arrangement_names(state) == ["Today", "Today reordered", "Checks first", "Pass first"]
  expect state.plan.arrangements[0] == Plan.sample().arrangements[0]
  shown = picture(state)
  expect shown.contains("Today reordered ✓ valid") and shown.contains("125.2 s, 6.1 s wasted")
  expect shown.ends_with("\nAverage 137.7 s → 125.2 s. No order is quicker.")
  expect sketch(state.arrangement().steps)
    == [
      "Find booking, Check booking, Confirm flight, with foreign trip (Scan passport, Check visa),",
      "with bags (Count bags, Dangerous goods), Contact details, Frequent flyer, Choose seat,",
      "Offer upgrade, with bags (Pay for bags), with foreign trip (Confirm name),",
      "Print boarding pass, with bags (Print bag tags)",
    ].join(" ")
  expect export.document(state.plan, state.arrangement()) is not none
}

test "a suggestion takes a name that's free, and one u removes just it" {
  expect arrangement_names(after_keys("s[s[s"))[..4]
    == ["Today", "Today reordered 3", "Today reordered 2", "Today reordered"]
  expect after_keys("s[su").plan == after_keys("s").plan
  expect after_keys("4aTODAY Reordered\r[s").arrangement().name == "Today reordered 2"
}

test "s adds nothing if no order is quicker, or none is valid, or in another tab" {
  (keys, message) = each(
    ("]s", "No order is quicker."),
    ("[s", "No order keeps the rules."),
    ("[4s", "No order keeps the rules."),
    ("2s3s4asp", ""),
  )
  state = after_keys(keys)
  expect said(state) == message and state.plan.value == Plan.sample()
  expect state.past.is_empty()
  expect said(after_keys("s", Plan {})) == "No order is quicker."
}

test "s mends a flagged arrangement, unless a pin is in the way" {
  unnest = "[" + down.repeat(10) + "<"
  expect after_keys(unnest).study().problems.size == 2
  state = after_keys(unnest + "s")
  expect picture(state).contains("Pass first reordered ✓ valid")
  expect said(state) == "Average 88.9 s → 84.4 s. No order is quicker."
  expect sketch(state.arrangement().steps)
    == [
      "Find booking, Check booking, Confirm flight, with foreign trip (Scan passport, Check visa),",
      "with bags (Count bags, Dangerous goods), Choose seat, with bags (Pay for bags),",
      "Print boarding pass, with bags (Print bag tags)",
    ].join(" ")
  expect after_keys(unnest + "su").plan == after_keys(unnest).plan

  blocked = after_keys(unnest + up.repeat(6) + "ps")
  expect picture(blocked).contains("Print boarding pass… · pinned")
  expect said(blocked) == "No order keeps the rules and the pins."
    and arrangement_names(blocked).size == 3
}

test "no line crosses Contact details once it's pinned" {
  state = after_keys(down + down + "ps")
  expect said(state) == "Average 137.7 s → 127.8 s. No order is quicker."
  expect sketch(state.arrangement().steps)
    == [
      "Find booking, Confirm flight, Contact details (pinned),",
      "with foreign trip (Scan passport, Check visa), Check booking,",
      "with bags (Count bags, Dangerous goods), Frequent flyer, Choose seat, Offer upgrade,",
      "with bags (Pay for bags), with foreign trip (Confirm name), Print boarding pass,",
      "with bags (Print bag tags)",
    ].join(" ")
}

const check_visa = Screen { name: "Check visa", seconds: 10, turns_away: ["no visa"] }

test "a quick check comes before one that turns more away, and both before a welcome" {
  start = model.plan_of(in_a_row([Screen { name: "Welcome", seconds: 4 }, check_visa, check_pet]), [
    Traveler { name: "Commuter", weight: 6 },
    Traveler { name: "Visa missing", weight: 3, traits: ["no visa"] },
    dog_owner,
  ])
  (keys, outline, time) = each(
    ("s", "Check pet, Check visa, Welcome", "13.4"),
    ("ps", "Welcome (pinned), Check pet, Check visa", "15.0"),
  )
  state = after_keys(keys, start)
  expect sketch(state.arrangement().steps) == outline
  expect said(state) == "Average 15.4 s → {time} s. No order is quicker."
}

test "a flagged arrangement is mended though that saves no time, or nobody has any weight" {
  built = in_a_row([print_pass, Screen { ..check_visa, seconds: 5 }])
  (weight, message) =
    each((1, "Average 13.0 s → 13.0 s. No order is quicker."), (0, "No order is quicker."))
  state = after_keys("s", model.plan_of(built, [Traveler { name: "Ann", weight: u32(weight) }]))
  expect state.studies.map(studied => studied.problems.size) == [1, 0]
  expect sketch(state.arrangement().steps) == "Check visa, Print pass" and said(state) == message
}

test "in 200 lines, a check comes forward with the screen that it needs" {
  var screens = notices(199) + [Screen { ..check_pet, seconds: 3, needs: ["booking"] }]
  screens[149].collects = ["booking"]
  people = [Traveler { name: "Commuter", weight: 9 }, dog_owner]
  state = after_keys("s", model.plan_of(in_a_row(screens), people))
  expect sketch(state.arrangement().steps[..4]) == "Notice 150, Check pet, Notice 1, Notice 2"
  expect said(state) == "Average 998.0 s → 899.0 s. A quicker order may exist."
}

test "it's sure of up to 16 screen lines, counting pinned ones and not branches" {
  (count, first, again) = each(
    (16, "No order is quicker.", "No order is quicker."),
    (17, "A quicker order may exist.", "No quicker order was found."),
  )
  var built = in_a_row(notices(count - 2) + [print_pass, check_pet])
  built.steps[1] = if_has("bags", [built.steps[1]])
  start = model.plan_of(built, [])
  expect said(after_keys("ps", start)) == first and said(after_keys("pss", start)) == again
}

test "a saving that's too small to show is still suggested" {
  people = [Traveler { name: "Commuter", weight: 1_000_000 }, dog_owner]
  state = after_keys("s", model.plan_of(in_a_row(notices(1) + [check_pet]), people))
  expect said(state) == "Average 7.0 s → 7.0 s. No order is quicker."
    and arrangement_names(state).size == 2
}
