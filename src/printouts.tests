import ./flow
import ./model { Kiosk }
import ./order_model {
  is_valid, keeps_pins, printing_last, range_of, reordered, scrambled, valid_orders,
}

// A valid kiosk in which many screens print, and others often rely on what those collect.
fn print_shop(seed: u32, line_count: Size, has_pins: Bool) -> Kiosk {
  var built = scrambled(seed, line_count, has_pins)
  for at, edit screen in built.screens {
    if ((seed >> (at % 32)) & 1) == 0 { screen.prints = true }
    if at % 3 == 2 { screen.needs = ["booking", "seat"] }
  }

  model.mended(built)
}

fn moved(built: Kiosk) -> List<Size> {
  stops = flow.lay_out(built.screens, built.steps)
  move_down(stops, range_of(stops.size))
}

test "printouts go as far down as the rules and the pins allow" (seed: u32, has_pins: Bool) {
  set_time_limit(120s)
  built = print_shop(seed, 5, has_pins)
  orders = valid_orders(built).filter(order => keeps_pins(order, built))
  expect moved(built) == printing_last(range_of(5), orders, built)
}

test "at any length, printing later harms nobody, and changes nobody's time or ending" (
  seed: u32,
  length: u8,
  has_pins: Bool,
) {
  set_time_limit(120s)
  built = print_shop(seed, length % 40, has_pins)
  order = moved(built)
  after = reordered(built, order)
  expect order.sorted() == range_of(length % 40) and is_valid(after) and keeps_pins(order, built)
  for mix in 0..8 {
    traits = model.traits_of(mix)
    (was, now) = (model.journey(built, traits), model.journey(after, traits))
    expect now.seconds == was.seconds and now.desk == was.desk
  }
}
