import ./driver { after_keys, picture, said }
import ./export
import ./fixtures {
  check_pet, dog_owner, if_has, notices, pinned, print_pass, sketch, step, steps_of,
}
import ./flow
import ./kiosk { Traveler }
import ./model { Kiosk }
import ./order_model {
  in_a_row, is_valid, keeps_pins, printing_last, range_of, reordered, scrambled, valid_orders,
}
import ./outline { Step }
import ./plan { Plan }

// A valid kiosk in which many screens print, and others often rely on what those collect.
fn print_shop(seed: u32, line_count: Size, has_pins: Bool) -> Kiosk {
  var built = scrambled(seed, line_count, has_pins)
  for at, edit screen in built.screens {
    if ((seed >> (at % 32)) & 1) == 0 { screen.prints = true }
    if at % 3 == 2 { screen.needs = ["booking", "seat"] }
  }

  model.mended(built)
}

fn moved(built: Kiosk) -> List<Size> {
  stops = flow.lay_out(built.screens, built.steps)
  move_down(stops, range_of(stops.size))
}

test "printouts go as far down as the rules and the pins allow" (seed: u32, has_pins: Bool) {
  set_time_limit(120s)
  built = print_shop(seed, 5, has_pins)
  orders = valid_orders(built).filter(order => keeps_pins(order, built))
  expect moved(built) == printing_last(range_of(5), orders, built)
}

test "at any length, printing later harms nobody, and changes nobody's time or ending" (
  seed: u32,
  length: u8,
  has_pins: Bool,
) {
  set_time_limit(120s)
  built = print_shop(seed, length % 40, has_pins)
  order = moved(built)
  after = reordered(built, order)
  expect order.sorted() == range_of(length % 40) and is_valid(after) and keeps_pins(order, built)
  for mix in 0..8 {
    traits = model.traits_of(mix)
    (was, now) = (model.journey(built, traits), model.journey(after, traits))
    expect now.seconds == was.seconds and now.desk == was.desk
  }
}

fn small_airport(take steps: List<Step>, extras: [Screen] = []) -> Plan {
  screens = [
    Screen { name: "Welcome", seconds: 4 },
    check_pet,
    print_pass,
    Screen { name: "Print tags", seconds: 10, prints: true },
    Screen { name: "Bag directions", seconds: 6 },
    Screen { name: "Survey", seconds: 9 },
    Screen { name: "Issue permit", seconds: 5, prints: true, turns_away: ["pet"] },
  ]
  model.plan_of(Kiosk { screens: screens[..] + extras, steps }, [
    Traveler { name: "Commuter", weight: 6 },
    Traveler { name: "Family", weight: 3, traits: ["bags"] },
    dog_owner,
  ])
}

test "printouts go last in their own order, and a branch is split for that" {
  bags = if_has("bags", steps_of(["Print tags", "Bag directions"]))
  steps = [step("Welcome"), step("Check pet"), bags, step("Print pass"), step("Survey")]
  state = after_keys("s", small_airport(steps))
  expect sketch(state.arrangement().steps)
    == "Check pet, Welcome, with bags (Bag directions), Survey, with bags (Print tags), Print pass"
  expect said(state) == "Average 26.1 s → 25.7 s. No order is quicker."
}

test "a mended arrangement prints last, and not just after its check" {
  start = small_airport(steps_of(["Print pass", "Check pet", "Survey"]))
  expect after_keys("", start).study().problems.size == 1
  state = after_keys("s", start)
  expect sketch(state.arrangement().steps) == "Check pet, Survey, Print pass"
  expect said(state) == "Average 18.1 s → 17.3 s. No order is quicker."
}

test "printing earlier is no reason for a suggestion, a flag or a different export" {
  start = small_airport(steps_of(["Check pet", "Print pass", "Survey"]))
  state = after_keys("s", start)
  expect state.plan.value == start and said(state) == "No order is quicker."
  expect picture(state).contains("A ✓ valid")
  document = export.document(state.plan, state.arrangement()) else panic("it's valid")
  expect document.cut_text("**Print pass**").1 is some(below) and below.contains("**Survey**")
}

test "a check that prints isn't a printout" {
  steps = steps_of(["Welcome", "Issue permit", "Print pass", "Survey"])
  state = after_keys("s", small_airport(steps))
  expect sketch(state.arrangement().steps) == "Issue permit, Welcome, Survey, Print pass"
  expect said(state) == "Average 24.3 s → 23.9 s. No order is quicker."
}

test "a long outline prints last too" {
  more = in_a_row(notices(18))
  steps = steps_of(["Welcome", "Check pet", "Print pass"]) + more.steps
  state = after_keys("s", small_airport(steps, more.screens))
  expect state.arrangement().steps
    == steps_of(["Check pet", "Welcome"]) + more.steps + [step("Print pass")]
  expect said(state) == "Average 94.2 s → 93.8 s. A quicker order may exist."
}

test "a printout stops above a pin, and a pinned one stays in place" {
  name = each("Bag directions", "Print tags")
  steps = steps_of(["Print pass", "Welcome", "Check pet"])
    + [pinned(name)]
    + steps_of(["Print pass", "Survey"])
  expect sketch(after_keys("s", small_airport(steps)).arrangement().steps)
    == "Check pet, Welcome, Print pass, {name} (pinned), Survey, Print pass"
}

const receipts = [
  Screen { name: "Print receipt", seconds: 3, collects: ["receipt"], prints: true },
  Screen { name: "Mail receipt", seconds: 7, collects: ["receipt"] },
  Screen { name: "Claim miles", seconds: 6, needs: ["receipt"] },
]

test "a printout stops above a screen that relies on it, and the printouts keep their order" {
  steps = steps_of([
    "Print pass", "Print receipt", "Print tags", "Welcome", "Claim miles", "Survey", "Check pet",
  ])
  expect sketch(after_keys("s", small_airport(steps, receipts)).arrangement().steps)
    == "Check pet, Welcome, Print pass, Print receipt, Claim miles, Survey, Print tags"
}

test "a printout goes past a screen that gets the fact elsewhere on every route" {
  (claiming, rest) = each(
    (if_has("bags", [step("Claim miles")]), "with bags (Mail receipt, Claim miles), Print receipt"),
    (step("Claim miles"), "with bags (Mail receipt), Print receipt, Claim miles"),
  )
  steps = [
    step("Print receipt"),
    if_has("bags", [step("Mail receipt")]),
    claiming,
    step("Check pet"),
  ]
  expect sketch(after_keys("s", small_airport(steps, receipts)).arrangement().steps)
    == "Check pet, {rest}"
}
