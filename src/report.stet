// What the sample travelers go through: their time, the part that's wasted, and what they're asked
// again.
import ./flow { Stop, shown }
import ./kiosk { Screen, Traveler }
import ./trip { Trip, visited }

// A screen asked for a fact that the traveler had already given.
pub data Repeat { stop: Size, fact: Text }

pub data Outcome { trip: Trip, wasted_seconds: Size, repeats: List<Repeat> }

// Sums over the travelers, in which each counts `weight` times. Divide by `weight` for an average.
pub data Totals {
  weight: i128,
  seconds: i128,
  wasted_seconds: i128,
  repeats: i128,
  sent_to_desk: i128,
}

pub data Report {
  // One for each traveler.
  outcomes: List<Outcome>,
  totals: Totals,
}

pub fn run(stops: [Stop], travelers: [Traveler]) -> Report {
  claim result.outcomes.size == travelers.size
  claim every at, traveler in travelers {
    result.outcomes[at].trip.seconds
      == visited(shown(stops, traveler.traits), traveler.traits).sum(screen => screen.seconds)
  }

  claim result.totals.weight == travelers.sum(traveler => traveler.weight)
  claim result.totals.seconds == range_list(0, travelers.size)
    .sum(at => travelers[at].weight * result.outcomes[at].trip.seconds)

  // Nobody wastes more time than they spend, and a trip that ends at a desk is all waste.
  claim every outcome in result.outcomes {
    outcome.wasted_seconds <= outcome.trip.seconds
      and if outcome.trip.is_sent_to_desk { outcome.wasted_seconds == outcome.trip.seconds }
  }

  outcomes = travelers.map(traveler => outcome_of(stops, traveler.traits))
  Report {
    outcomes,
    totals: Totals {
      weight: weighted(travelers, outcomes, _ => 1),
      seconds: weighted(travelers, outcomes, outcome => outcome.trip.seconds),
      wasted_seconds: weighted(travelers, outcomes, outcome => outcome.wasted_seconds),
      repeats: weighted(travelers, outcomes, outcome => outcome.repeats.size),
      sent_to_desk: weighted(travelers, outcomes, outcome => if outcome.trip.is_sent_to_desk {
        1
      } else {
        0
      }),
    },
  }
}

inline fn weighted(travelers: [Traveler], outcomes: [Outcome], amount: fn(Outcome) -> Int) -> i128 {
  var total: i128 = 0
  for at, traveler in travelers { total += i128(traveler.weight) * amount(outcomes[at]) }
  total
}

fn outcome_of(stops: [Stop], traits: [Text]) -> Outcome {
  claim result.trip.seconds == visited(shown(stops, traits), traits).sum(screen => screen.seconds)
  claim result.wasted_seconds <= result.trip.seconds
  claim if result.trip.is_sent_to_desk { result.wasted_seconds == result.trip.seconds }

  journey = trip.take_trip(stops, traits)
  var given = Set<Text>(), repeats = List<Repeat>(), needless_seconds = 0
  for at, stop in journey.visits {
    invariant needless_seconds <= journey.visits[..at].sum(visit => stops[visit].screen.seconds)

    screen = stops[stop].screen
    if only_repeats(screen, given) { needless_seconds += screen.seconds }
    for fact in screen.collects {
      if not given.add(fact) { repeats.push(Repeat { stop, fact }) }
    }
  }

  wasted_seconds = if journey.is_sent_to_desk { journey.seconds } else { needless_seconds }
  Outcome { trip: journey, wasted_seconds, repeats }
}

// A screen that collects nothing, such as a safety notice, is taken to be there for a reason.
fn only_repeats(screen: Screen, given: Set<Text>) -> Bool {
  not (screen.collects.is_empty() or screen.prints or screen.is_check())
    and screen.collects.all(fact => given.has(fact))
}
