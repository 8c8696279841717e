// What the sample travelers go through: their time, the part that's wasted, and what they're asked
// again.
import ./flow { Stop, shown }
import ./kiosk { Screen, Traveler }
import ./trip { Trip, goes_through, reaches, rejects, visited }

// A screen asked for a fact that the traveler had already given.
pub data Repeat { stop: Size, fact: Text }

pub data Outcome { trip: Trip, wasted_seconds: Size, repeats: List<Repeat> }

// Sums over the travelers, in which each counts `weight` times. Divide by `weight` for an average.
pub data Totals {
  weight: i128,
  seconds: i128,
  wasted_seconds: i128,
  repeats: i128,
  sent_to_desk: i128,
}

pub data Report {
  // One for each traveler.
  outcomes: List<Outcome>,
  totals: Totals,
}

pub spec fn was_given(fact: Text, seen: [Screen]) -> Bool {
  any screen in seen { screen.collects.has(fact) }
}

// Each fact that's collected again on these screens, with the name of the screen that asks.
pub spec fn asked_again(seen: [Screen]) -> [(Text, Text)] {
  last = seen.last() else return []
  earlier = seen[..seen.size - 1]
  asked_again(earlier) + asked_again_by(last.name, last.collects, earlier)
}

pub spec fn asked_again_by(name: Text, facts: [Text], earlier: [Screen]) -> [(Text, Text)] {
  fact = facts.last() else return []
  others = facts[..facts.size - 1]
  is_repeat = was_given(fact, earlier) or others.has(fact)
  asked_again_by(name, others, earlier) + if is_repeat { [(fact, name)] } else { [] }
}

// The time on screens that do nothing but ask for facts that were already given.
pub spec fn needless_time(seen: [Screen]) -> Int {
  last = seen.last() else return 0
  earlier = seen[..seen.size - 1]
  is_needless = last.collects.size > 0
    and (every fact in last.collects { was_given(fact, earlier) })
    and last.turns_away.size == 0
    and not last.prints
  needless_time(earlier) + if is_needless { Int(last.seconds) } else { 0 }
}

// These are the visits, the ending, the waste and the repeated questions of a traveler on this
// route.
pub spec fn is_outcome_of(
  outcome: Outcome,
  stops: [Stop],
  route: [Screen],
  traits: [Text],
) -> Bool {
  seen = visited(route, traits)
  is_turned_away = any screen in route { rejects(screen, traits) }
  goes_through(outcome.trip, stops)
    and (every at in 0..stops.size { outcome.trip.visits.has(at) == reaches(stops, at, traits) })
    and outcome.trip.is_sent_to_desk == is_turned_away
    and outcome.wasted_seconds
      == (if is_turned_away { seen.sum(screen => screen.seconds) } else { needless_time(seen) })
    and names_repeats(outcome.repeats, stops, asked_again(seen))
}

pub spec fn names_repeats(repeats: [Repeat], stops: [Stop], asked: [(Text, Text)]) -> Bool {
  repeats.size == asked.size and every at, repeat in repeats {
    repeat.stop < stops.size and asked[at] == (repeat.fact, stops[repeat.stop].screen.name)
  }
}

// Each total counts each traveler by their weight.
pub spec fn adds_up(totals: Totals, outcomes: [Outcome], travelers: [Traveler]) -> Bool {
  everyone = range_list(0, travelers.size)
  outcomes.size == travelers.size
    and totals.weight == travelers.sum(traveler => traveler.weight)
    and totals.seconds == everyone.sum(at => travelers[at].weight * outcomes[at].trip.seconds)
    and totals.wasted_seconds
      == everyone.sum(at => travelers[at].weight * outcomes[at].wasted_seconds)
    and totals.repeats == everyone.sum(at => travelers[at].weight * outcomes[at].repeats.size)
    and totals.sent_to_desk == everyone.sum(
      at => travelers[at].weight * if outcomes[at].trip.is_sent_to_desk { 1 } else { 0 }
    )
}

pub fn run(stops: [Stop], travelers: [Traveler]) -> Report {
  claim result.outcomes.size == travelers.size
  claim every at, traveler in travelers {
    result.outcomes[at].trip.seconds
      == visited(shown(stops, traveler.traits), traveler.traits).sum(screen => screen.seconds)
  }

  claim every at, traveler in travelers {
    is_outcome_of(result.outcomes[at], stops, shown(stops, traveler.traits), traveler.traits)
  }

  claim adds_up(result.totals, result.outcomes, travelers)

  // Nobody wastes more time than they spend, and a trip that ends at a desk is all waste.
  claim every outcome in result.outcomes {
    outcome.wasted_seconds <= outcome.trip.seconds
      and if outcome.trip.is_sent_to_desk { outcome.wasted_seconds == outcome.trip.seconds }
  }

  // No average has more waste than time, and no more than everybody goes to a desk.
  claim 0 <= result.totals.wasted_seconds <= result.totals.seconds
  claim 0 <= result.totals.sent_to_desk <= result.totals.weight

  // Someone who finishes, and is asked nothing twice, isn't said to have wasted any time.
  claim every outcome in result.outcomes {
    outcome.wasted_seconds == 0 or outcome.trip.is_sent_to_desk or outcome.repeats.size > 0
  }

  outcomes = travelers.map(traveler => outcome_of(stops, traveler.traits))
  Report {
    outcomes,
    totals: Totals {
      weight: weighted(travelers, outcomes, _ => 1),
      seconds: weighted(travelers, outcomes, outcome => outcome.trip.seconds),
      wasted_seconds: weighted(travelers, outcomes, outcome => outcome.wasted_seconds),
      repeats: weighted(travelers, outcomes, outcome => outcome.repeats.size),
      sent_to_desk: weighted(travelers, outcomes, outcome => if outcome.trip.is_sent_to_desk {
        1
      } else {
        0
      }),
    },
  }
}

inline fn weighted(travelers: [Traveler], outcomes: [Outcome], amount: fn(Outcome) -> Int) -> i128 {
  var total: i128 = 0
  for at, traveler in travelers { total += i128(traveler.weight) * amount(outcomes[at]) }
  total
}

fn outcome_of(stops: [Stop], traits: [Text]) -> Outcome {
  claim result.trip.seconds == visited(shown(stops, traits), traits).sum(screen => screen.seconds)
  claim result.wasted_seconds <= result.trip.seconds
  claim if result.trip.is_sent_to_desk { result.wasted_seconds == result.trip.seconds }
  claim result.wasted_seconds == 0 or result.trip.is_sent_to_desk or result.repeats.size > 0
  claim is_outcome_of(result, stops, shown(stops, traits), traits)

  journey = trip.take_trip(stops, traits)
  spec seen = journey.visits.map(visit => stops[visit].screen)
  var given = Set<Text>(), repeats = List<Repeat>(), needless_seconds = 0
  for at, stop in journey.visits {
    invariant needless_seconds <= journey.visits[..at].sum(visit => stops[visit].screen.seconds)
    invariant needless_seconds == 0 or repeats.size > 0
    invariant every fact: Text { given.has(fact) == was_given(fact, seen[..at]) }
    invariant needless_seconds == needless_time(seen[..at])
    invariant names_repeats(repeats, stops, asked_again(seen[..at]))

    screen = stops[stop].screen
    if only_repeats(screen, given) { needless_seconds += screen.seconds }
    spec before = given
    spec count = repeats.size
    for done, fact in screen.collects {
      invariant every other: Text {
        given.has(other) == (before.has(other) or screen.collects[..done].has(other))
      }

      invariant repeats.size >= count
        and (repeats.size > count or done == 0 or not before.has(screen.collects[0]))
      invariant names_repeats(
        repeats,
        stops,
        asked_again(seen[..at]) + asked_again_by(screen.name, screen.collects[..done], seen[..at]),
      )

      if not given.add(fact) { repeats.push(Repeat { stop, fact }) }
    }
  }

  wasted_seconds = if journey.is_sent_to_desk { journey.seconds } else { needless_seconds }
  Outcome { trip: journey, wasted_seconds, repeats }
}

// A screen that collects nothing, such as a safety notice, is taken to be there for a reason.
fn only_repeats(screen: Screen, given: Set<Text>) -> Bool {
  not (screen.collects.is_empty() or screen.prints or screen.is_check())
    and screen.collects.all(fact => given.has(fact))
}
