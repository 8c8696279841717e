import ./flow
import ./kiosk { Screen }
import ./model { Kiosk }
import ./order_model { best_of, crowd, in_a_row, range_of, scrambled, valid_orders }

pub fn quickest_order(built: Kiosk, people: [Traveler]) -> List<Size>? {
  stops = flow.lay_out(built.screens, built.steps)
  order(stops, find_leavers(stops, people), BitSet.new(), range_of(stops.size))
}

type LineCount = Size where it <= 6

test "the order is the best of all valid ones, ties included" (seed: u32, spared: LineCount) {
  set_time_limit(120s)
  (built, people) = (scrambled(seed, 6 - spared), crowd(seed))
  expect quickest_order(built, people) == best_of(valid_orders(built), built, people)
}

test "the cheaper of two screens that collect a fact comes forward" {
  built = in_a_row([
    Screen { name: "Type", seconds: 30, collects: ["name"] },
    Screen { name: "Check", seconds: 1, needs: ["name"], turns_away: ["pet"] },
    Screen { name: "Scan", seconds: 5, collects: ["name"] },
  ])
  expect quickest_order(built, [Traveler { name: "A", weight: 1, traits: ["pet"] }]) == [2, 1, 0]
  expect quickest_order(built, []) == [0, 1, 2]
}

test "16 checks are ordered by whom they turn away, down to the last unit of weight" {
  largest = u32.max_value()
  built = in_a_row(List.filled_by(16, at => Screen {
    name: "S{at}",
    seconds: largest,
    turns_away: ["t{at}"],
  }))

  people = List.filled_by(16, at => Traveler {
    name: "T{at}",
    weight: u32(largest - 15 + at),
    traits: ["t{at}"],
  })

  expect quickest_order(built, people) == range_of(16).reversed()
}
