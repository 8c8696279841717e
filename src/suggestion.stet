// A quicker order for an arrangement's screen lines. `quickest` or `good_order` proposes one, and
// it's checked here.
part suggestion_spec

import bitset { BitSet }
import ./flow { Stop, route, screen_rows, shown, stand_for }
import ./good_order
import ./kiosk { Screen, Traveler, meets_all }
import ./outline { Row, Step, rows }
import ./printouts
import ./quickest
import ./rules { keeps_rules }
import ./study { Study }
import ./trip { rejects, visited }

// `order` has each screen line's position among the original's.
pub data Suggestion { steps: List<Step>, order: List<Size> }

pub type Advice = found(Suggestion) | nothing_quicker | no_valid_order

// Whether there are few enough lines to be sure of the quickest order.
pub fn is_exhaustive(stops: [Stop]) -> Bool { stops.size <= quickest.max_lines }

pub fn suggest(screens: [Screen], travelers: [Traveler], steps: [Step]) -> Advice {
  // It has the same screen lines, each with its pin and its branches, and none has crossed a pin.
  claim if result is :found(made) {
    is_reordering(screen_rows(rows(made.steps)), screen_rows(rows(steps)), made.order)
  }

  // Nobody's trip ends differently, and nobody who finishes skips or repeats a screen.
  claim if result is :found(made) {
    every traits: List<Text> {
      ends_alike(route(screens, made.steps, traits), route(screens, steps, traits), traits)
    }
  }

  claim if result is :found(made) { keeps_rules(screens, made.steps) }
  claim if result is :found(made) and keeps_rules(screens, steps) {
    total_time(screens, travelers, made.steps) < total_time(screens, travelers, steps)
  }

  // An arrangement that breaks a rule is never said to be as good as any.
  claim if result is :nothing_quicker { keeps_rules(screens, steps) }

  original = Study.new(screens, travelers, steps)
  quick = choose_order(original.stops, travelers) else return :no_valid_order
  order = printouts.move_down(original.stops, quick)
  if not is_allowed(order, original.stops) {
    panic("the chosen order keeps each line, and the pins")
  }

  nested = nest(order.map(line => original.stops[line]))
  suggested = Study.new(screens, travelers, nested)
  if not suggested.problems.is_empty() { panic("the chosen order keeps the rules") }
  proof flow.shown_alike(suggested.stops, order.map(line => original.stops[line]))
  prove every traits: List<Text> {
    ends_alike(shown(suggested.stops, traits), shown(original.stops, traits), traits)
  } by {
    order_keeps_endings(original.stops, order, traits)
  }

  is_quicker = suggested.report.totals.seconds < original.report.totals.seconds
  if original.problems.is_empty() and not is_quicker { return :nothing_quicker }
  :found(Suggestion { steps: nested, order })
}

// The pins cut the outline into parts. The same lines come before a part in any order, so each is
// ordered by itself.
fn choose_order(stops: [Stop], travelers: [Traveler]) -> List<Size>? {
  leavers = quickest.find_leavers(stops, travelers)
  var order = List<Size>()
  while order.size < stops.size {
    start = order.size
    count = max(stops[start..].find_where(stop => stop.is_pinned) else (stops.size - start), 1)
    (before, lines) = (BitSet.of(order), List.filled_by(count, at => Size(start + at)))
    order.append(
      try if is_exhaustive(stops) {
        quickest.order(stops, leavers, before, lines)
      } else {
        good_order.order(stops, leavers, before, lines)
      }
    )
  }

  order
}

// The order has each line once, and no line has crossed a pinned one.
fn is_allowed(order: [Size], stops: [Stop]) -> Bool {
  claim if result {
    is_permutation(order, range_list(0, stops.size))
      and crosses_no_pin(order, stops.map(stop => stop.is_pinned))
  }

  if order.sorted() != List.filled_by(stops.size, line => line) { return false }
  for at, line in order {
    if stops[line].is_pinned
        and (order[..at].any(above => above > line) or order[at..].any(below => below < line)) {
      return false
    }
  }

  true
}

fn nest(stops: [Stop]) -> List<Step> {
  claim screen_rows(rows(result)) == stops.map(stop => row_of(stop))

  var steps = List<Step>()
  for at, stop in stops {
    invariant screen_rows(rows(steps)) == stops[..at].map(done => row_of(done))

    step: Step = if stop.is_pinned { :pinned(stop.screen.name) } else { :screen(stop.screen.name) }
    outline.append(edit steps, stop.conditions, step)
  }

  steps
}
