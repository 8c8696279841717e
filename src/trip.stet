// One traveler's trip through an arrangement.
import ./flow { Stop, shown }
import ./kiosk { Screen, meets_all }

// `visits` has the position of each stop that the traveler sees, in order.
pub data Trip { visits: List<Size>, seconds: Size, is_sent_to_desk: Bool }

pub spec fn rejects(screen: Screen, traits: [Text]) -> Bool {
  any name in screen.turns_away { traits.has(name) }
}

// The route, up to and including the first screen that turns this traveler away.
pub spec fn visited(route: [Screen], traits: [Text]) -> [Screen] {
  if route.find_where(screen => rejects(screen, traits)) is some(at) {
    route[..at + 1]
  } else {
    route
  }
}

// The traveler enters all the branches above this stop, and wasn't turned away before it.
pub spec fn reaches(stops: [Stop], at: Int, traits: [Text]) -> Bool {
  0 <= at < stops.size
    and meets_all(stops[at].conditions, traits)
    and every screen in shown(stops[..at], traits) { not rejects(screen, traits) }
}

pub spec fn time_at(stops: [Stop], visits: [Size]) -> Int {
  visits.sum(visit => if visit < stops.size { Int(stops[visit].screen.seconds) } else { 0 })
}

// The trip goes forward through these stops, and its time is that of its visits.
pub spec fn goes_through(trip: Trip, stops: [Stop]) -> Bool {
  (every at, visit in trip.visits {
    visit < stops.size and every earlier in 0..at { trip.visits[earlier] < visit }
  }) and trip.seconds == time_at(stops, trip.visits)
}

pub fn take_trip(stops: [Stop], traits: [Text]) -> Trip {
  claim goes_through(result, stops)
  claim every at in 0..stops.size { result.visits.has(at) == reaches(stops, at, traits) }
  claim result.visits.map(visit => stops[visit].screen) == visited(shown(stops, traits), traits)
  claim result.seconds == visited(shown(stops, traits), traits).sum(screen => screen.seconds)
  claim result.is_sent_to_desk == any screen in shown(stops, traits) { rejects(screen, traits) }

  var visits = List<Size>(), seconds = 0
  for at, stop in stops {
    invariant every visit in visits { visit < at }
    invariant every later in 0..visits.size {
      every earlier in 0..later { visits[earlier] < visits[later] }
    }

    invariant every done in 0..at { visits.has(done) == reaches(stops, done, traits) }
    invariant seconds == time_at(stops, visits)
    invariant visits.map(visit => stops[visit].screen) == shown(stops[..at], traits)
    invariant seconds == shown(stops[..at], traits).sum(screen => screen.seconds)
    invariant every screen in shown(stops[..at], traits) { not rejects(screen, traits) }

    if not meets_all(stop.conditions, traits) { continue }
    visits.push(at)
    seconds += stop.screen.seconds
    if stop.screen.sends_to_desk(traits) {
      prove every later in at + 1..stops.size { shown(stops[..later], traits).has(stop.screen) }
      return Trip { visits, seconds, is_sent_to_desk: true }
    }
  }

  Trip { visits, seconds, is_sent_to_desk: false }
}
