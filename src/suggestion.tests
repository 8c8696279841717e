import ./fixtures { pinned, step }
import ./flow
import ./model { Kiosk, Stroke, TravelerSketch }
import ./order_model {
  best_of, crowd, is_valid, keeps_pins, page_of, scrambled, screen_lines, time_of, valid_orders,
}

// The model tries every order.
fn check_against_model(built: Kiosk, people: [Traveler]) {
  finding = suggest(built.screens, people, built.steps)
  orders = valid_orders(built).filter(order => keeps_pins(order, built))
  best = best_of(orders, built, people) else {
    expect finding == :no_valid_order
    return
  }

  least = time_of(order_model.reordered(built, best), people)
  if is_valid(built) and least == time_of(built, people) {
    expect finding == :nothing_quicker
    return
  }

  lines = screen_lines(built.steps)
  :found(suggested) = finding else panic("there's an order to suggest")
  expect model.rows(suggested.steps) == page_of(best.map(at => lines[at]))
}

test "the suggestion is the best order that keeps the rules and the pins" (seed: u32) {
  set_time_limit(120s)
  check_against_model(scrambled(seed, 6, has_pins: true), crowd(seed))
}

test "so it is with empty, repeated and impossible branches" (
  strokes: List<Stroke>,
  sketches: List<TravelerSketch>,
) {
  set_time_limit(120s)
  var kept = strokes.size
  while screen_lines(model.build(strokes[..kept]).steps).size > 5 { kept -= 1 }
  check_against_model(model.build(strokes[..kept]), model.travelers_from(sketches))
}

fn visits(built: Kiosk, traits: [Text]) -> List<Text> {
  model.walk(built, traits).map(sight => sight.screen.name).sorted()
}

test "at any length, a suggestion harms nobody and is quicker than a valid original" (
  seed: u32,
  length: u8,
  has_pins: Bool,
  is_mended: Bool,
) {
  set_time_limit(120s)
  (raw, people) = (scrambled(seed, 7 + length % 40, has_pins), crowd(seed))
  built = if is_mended { model.mended(raw) } else { raw }
  finding = suggest(built.screens, people, built.steps)
  :found(suggested) = finding else {
    expect (finding == :nothing_quicker) == is_valid(built)
    return
  }

  after = Kiosk { ..built, steps: suggested.steps }
  lines = screen_lines(built.steps)
  expect model.rows(after.steps) == page_of(suggested.order.map(at => lines[at]))
  expect is_valid(after) and keeps_pins(suggested.order, built)
  expect time_of(after, people) < time_of(built, people) or not is_valid(built)
  for mix in 0..8 {
    traits = model.traits_of(mix)
    expect (model.journey(after, traits).desk is none)
      == (model.journey(built, traits).desk is none)
    expect visits(after, traits) == visits(built, traits)
  }
}

test "the check refuses an order that loses or repeats a line, or crosses a pin" {
  screens = [Screen { name: "A", seconds: 1 }]
  stops = flow.lay_out(screens, [step("A"), step("A"), pinned("A"), step("A")])
  expect is_allowed([1, 0, 2, 3], stops)
  wrong: List<List<Size>> = [[0, 1, 2], [0, 0, 2, 3], [0, 1, 2, 4], [0, 2, 1, 3], [3, 1, 2, 0]]
  for order in wrong { expect not is_allowed(order, stops) }
}
