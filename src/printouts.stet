// Travelers walk off once they have their printout, so a suggestion prints as late as it can.
part printouts_spec

import bitset { BitSet }
import ./flow { Stop }
import ./kiosk { Screen, meets_all }
import ./precedence { Progress }
import ./rules { wastes_no_printout }
import ./trip { rejects, visited }

// Moves the printouts of a valid order below its other lines, keeping the order within each kind.
// A printout stops short of a pin, and of a line that would lack a fact without it.
pub fn move_down(stops: [Stop], order: [Size]) -> List<Size> {
  // Printing later costs nobody any time.
  claim every traits: List<Text> {
    (after, before) = (route_along(stops, result, traits), route_along(stops, order, traits))
    if wastes_no_printout(visited(before, traits), traits) { is_same_trip(after, before, traits) }
  }

  claim keeps_order_within_kinds(stops, result, order)

  var progress = Progress.new(BitSet.new()), placed = List<Size>(), waiting = List<Size>()
  for at, line in order {
    invariant every held in waiting { is_printout(stops, held) }
    invariant keeps_trips(stops, placed + waiting + order[at..], order)
    invariant keeps_order_within_kinds(stops, placed + waiting, order[..at])

    stop = stops[line]
    if stop.screen.prints and not stop.screen.is_check() and not stop.is_pinned {
      waiting.push(line)
      continue
    }

    spec so_far = placed + waiting
    while not waiting.is_empty() and (stop.is_pinned or not progress.allows(stops, line)) {
      invariant every held in waiting { is_printout(stops, held) }
      invariant placed + waiting == so_far

      printout = waiting.remove(0)
      progress.place(printout)
      placed.push(printout)
    }

    proof overtaking_keeps_trips(stops, placed, waiting, line, order[at + 1..], order)
    proof overtaking_keeps_kinds(stops, placed, waiting, line)
    progress.place(line)
    placed.push(line)
  }

  placed + waiting
}
