import ./fixtures { if_has, if_lacks, step }
import ./flow
import ./kiosk { Screen }
import ./model { Kiosk }
import ./order_model { is_valid, range_of, reordered, scrambled, valid_orders }
import ./outline { Step }

const screens = [
  Screen { name: "Seat", seconds: 25, collects: ["seat"] },
  Screen { name: "Pets", seconds: 3, turns_away: ["pet"] },
  Screen { name: "Pass", seconds: 8, needs: ["seat"], prints: true },
  Screen { name: "Swap", seconds: 9, needs: ["seat"], collects: ["seat"] },
  Screen { name: "Tag", seconds: 4, turns_away: ["pet"], prints: true },
]

fn mended_order(built: Kiosk) -> List<Size>? {
  stops = flow.lay_out(built.screens, built.steps)
  valid_order(stops, BitSet.new(), range_of(stops.size))
}

fn order_of(steps: [Step]) -> List<Size>? { mended_order(Kiosk { screens, steps }) }

test "a line waits for its facts, and a printout for the checks" {
  expect order_of([step("Pass"), step("Seat"), step("Pets")]) == [1, 2, 0]
  expect order_of([step("Swap")]) is none
}

test "a fact may come from several branches, or not be missed by those at a desk" {
  without_pet = if_lacks("pet", [step("Seat")])
  expect order_of([step("Swap"), without_pet]) is none
  expect order_of([step("Swap"), without_pet, if_has("pet", [step("Seat")])]) == [1, 2, 0]
  expect order_of([step("Swap"), without_pet, step("Pets")]) == [1, 2, 0]
}

test "a printout needn't wait for a check that can't turn its travelers away" {
  expect order_of([step("Tag"), step("Pets")]) == [0, 1]
  expect order_of([step("Seat"), if_lacks("pet", [step("Pass")]), step("Pets")]) == [0, 1, 2]
}

test "a valid order is found whenever there is one, and a valid outline keeps its own" (seed: u32) {
  built = scrambled(seed, 5)
  orders = valid_orders(built)
  expect mended_order(built) == orders.min()
  if is_valid(built) { expect mended_order(built) == range_of(5) }
}

test "every valid order has one of an obstacle's lines first" (seed: u32, choice: u8) {
  built = scrambled(seed, 5)
  stops = flow.lay_out(built.screens, built.steps)
  placed = BitSet.of(range_of(5).filter(line => ((choice >> line) & 1) == 1))
  orders = valid_orders(built)
  for line in range_of(5).filter(line => not placed.has(line)) {
    helpers = obstacle(stops, placed, line) else continue
    expect not helpers.has_any(placed)
    for order in orders {
      expect order[..order.find(line) else panic("it's there")].any(other => helpers.has(other))
    }
  }
}

test "a line has the same obstacle as its twin, whatever is placed" (seed: u32, choice: u16) {
  built = scrambled(seed, 16)
  stops = flow.lay_out(built.screens, built.steps)
  placed = BitSet.of(range_of(16).filter(line => ((choice >> line) & 1) == 1))
  for line, twin in find_twins(stops) {
    expect obstacle(stops, placed, line)?.list() == obstacle(stops, placed, twin)?.list()
  }
}
