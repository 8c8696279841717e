// Travelers walk off once they have their printout, so a suggestion prints as late as it can.
import bitset { BitSet }
import ./flow { Stop }
import ./precedence { Progress }

// Moves the printouts of a valid order below its other lines, keeping the order within each kind.
// A printout stops short of a pin, and of a line that would lack a fact without it.
pub fn move_down(stops: [Stop], order: [Size]) -> List<Size> {
  var progress = Progress.new(BitSet.new()), placed = List<Size>(), waiting = List<Size>()
  for line in order {
    stop = stops[line]
    if stop.screen.prints and not stop.screen.is_check() and not stop.is_pinned {
      waiting.push(line)
      continue
    }

    while not waiting.is_empty() and (stop.is_pinned or not progress.allows(stops, line)) {
      printout = waiting.remove(0)
      progress.place(printout)
      placed.push(printout)
    }

    progress.place(line)
    placed.push(line)
  }

  placed + waiting
}
