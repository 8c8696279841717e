// A quicker order for an arrangement's screen lines. The searches propose one, and it's checked
// here.
import bitset { BitSet }
import ./flow { Stop }
import ./good_order
import ./kiosk { Screen, Traveler }
import ./outline { Step }
import ./quickest
import ./study { Study }

// `order` has each screen line's position among the original's.
pub data Suggestion { steps: List<Step>, order: List<Size> }

pub type Finding = found(Suggestion) | nothing_quicker | no_valid_order

// Whether there are few enough lines to be sure of the quickest order.
pub fn is_exhaustive(stops: [Stop]) -> Bool { stops.size <= quickest.max_lines }

pub fn suggest(screens: [Screen], travelers: [Traveler], steps: [Step]) -> Finding {
  original = Study.new(screens, travelers, steps)
  order = search(original.stops, travelers) else return :no_valid_order
  if not is_allowed(order, original.stops) { panic("the search keeps each line, and the pins") }

  nested = nest(order.map(line => original.stops[line]))
  suggested = Study.new(screens, travelers, nested)
  if not suggested.problems.is_empty() { panic("the search keeps the rules") }

  is_quicker = suggested.report.totals.seconds < original.report.totals.seconds
  if original.problems.is_empty() and not is_quicker { return :nothing_quicker }
  :found(Suggestion { steps: nested, order })
}

// The pins cut the outline into parts. The same lines come before a part in any order, so each is
// ordered by itself.
fn search(stops: [Stop], travelers: [Traveler]) -> List<Size>? {
  leavers = quickest.find_leavers(stops, travelers)
  var order = List<Size>()
  while order.size < stops.size {
    start = order.size
    count = max(stops[start..].find_where(stop => stop.is_pinned) else (stops.size - start), 1)
    (before, lines) = (BitSet.of(order), List.filled_by(count, at => Size(start + at)))
    order.append(
      try if is_exhaustive(stops) {
        quickest.order(stops, leavers, before, lines)
      } else {
        good_order.order(stops, leavers, before, lines)
      }
    )
  }

  order
}

// The order has each line once, and no line has crossed a pinned one.
fn is_allowed(order: [Size], stops: [Stop]) -> Bool {
  if order.sorted() != List.filled_by(stops.size, line => line) { return false }
  for at, line in order {
    if stops[line].is_pinned
        and (order[..at].any(above => above > line) or order[at..].any(below => below < line)) {
      return false
    }
  }

  true
}

fn nest(stops: [Stop]) -> List<Step> {
  var steps = List<Step>()
  for stop in stops {
    step: Step = if stop.is_pinned { :pinned(stop.screen.name) } else { :screen(stop.screen.name) }
    outline.append(edit steps, stop.conditions, step)
  }

  steps
}
