// One traveler's trip through an arrangement.
import ./flow { Stop, shown }
import ./kiosk { Screen, meets_all }

// `visits` has the position of each stop that the traveler sees, in order.
pub data Trip { visits: List<Size>, seconds: Size, is_sent_to_desk: Bool }

pub spec fn rejects(screen: Screen, traits: [Text]) -> Bool {
  any name in screen.turns_away { traits.has(name) }
}

// The route, up to and including the first screen that turns this traveler away.
pub spec fn visited(route: [Screen], traits: [Text]) -> [Screen] {
  if route.find_where(screen => rejects(screen, traits)) is some(at) {
    route[..at + 1]
  } else {
    route
  }
}

pub fn take_trip(stops: [Stop], traits: [Text]) -> Trip {
  claim every visit in result.visits { visit < stops.size }
  claim result.visits.map(visit => stops[visit].screen) == visited(shown(stops, traits), traits)
  claim result.seconds == visited(shown(stops, traits), traits).sum(screen => screen.seconds)
  claim result.is_sent_to_desk == any screen in shown(stops, traits) { rejects(screen, traits) }

  var visits = List<Size>(), seconds = 0
  for at, stop in stops {
    invariant every visit in visits { visit < stops.size }
    invariant visits.map(visit => stops[visit].screen) == shown(stops[..at], traits)
    invariant seconds == shown(stops[..at], traits).sum(screen => screen.seconds)
    invariant every screen in shown(stops[..at], traits) { not rejects(screen, traits) }

    if not meets_all(stop.conditions, traits) { continue }
    visits.push(at)
    seconds += stop.screen.seconds
    if stop.screen.turns_away.any(name => traits.has(name)) {
      return Trip { visits, seconds, is_sent_to_desk: true }
    }
  }

  Trip { visits, seconds, is_sent_to_desk: false }
}
