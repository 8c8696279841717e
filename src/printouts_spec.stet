// Why printing later costs nobody any time: in a valid order, whoever gets a printout finishes.
part of printouts

spec fn is_printout(stops: [Stop], line: Size) -> Bool {
  line < stops.size and stops[line].screen.prints and stops[line].screen.turns_away.is_empty()
}

spec fn keeps_order_within_kinds(stops: [Stop], after: [Size], before: [Size]) -> Bool {
  after.filter(line => is_printout(stops, line)) == before.filter(line => is_printout(stops, line))
    and after.filter(line => not is_printout(stops, line))
      == before.filter(line => not is_printout(stops, line))
}

// A traveler's route, if the outline has its lines in this order.
spec fn route_along(stops: [Stop], order: [Size], traits: [Text]) -> [Screen] {
  order.flat_map(line => if line < stops.size and meets_all(stops[line].conditions, traits) {
    [stops[line].screen]
  } else {
    []
  })
}

// The traveler spends as long on both routes, and the same check, or none, sends them to a desk.
spec fn is_same_trip(after: [Screen], before: [Screen], traits: [Text]) -> Bool {
  visited(after, traits).sum(screen => screen.seconds)
      == visited(before, traits).sum(screen => screen.seconds)
    and visited(after, traits).filter(screen => rejects(screen, traits))
      == visited(before, traits).filter(screen => rejects(screen, traits))
}

spec fn finishes_if_printed(route: [Screen], traits: [Text]) -> Bool {
  (every screen in route { not rejects(screen, traits) })
    or every screen in visited(route, traits) { rejects(screen, traits) or not screen.prints }
}

spec fn keeps_trip(after: [Screen], before: [Screen], traits: [Text]) -> Bool {
  not finishes_if_printed(before, traits)
    or (finishes_if_printed(after, traits) and is_same_trip(after, before, traits))
}

spec fn keeps_trips(stops: [Stop], after: [Size], before: [Size]) -> Bool {
  every traits: List<Text> {
    keeps_trip(route_along(stops, after, traits), route_along(stops, before, traits), traits)
  }
}

proof fn overtaking_keeps_trips(
  stops: [Stop],
  above: [Size],
  waiting: [Size],
  line: Size,
  below: [Size],
  original: [Size],
) {
  require every held in waiting { is_printout(stops, held) }
  require keeps_trips(stops, above + waiting + [line] + below, original)
  claim keeps_trips(stops, above + [line] + waiting + below, original)

  prove every traits: List<Text> {
    keeps_trip(
      route_along(stops, above + [line] + waiting + below, traits),
      route_along(stops, above + waiting + [line] + below, traits),
      traits,
    )
  } by {
    printouts_reject_nobody(stops, waiting, traits)
    overtaking_keeps_trip(
      route_along(stops, above, traits),
      route_along(stops, waiting, traits),
      route_along(stops, [line], traits),
      route_along(stops, below, traits),
      traits,
    )
  }
}

proof fn overtaking_keeps_trip(
  above: [Screen],
  printed: [Screen],
  other: [Screen],
  below: [Screen],
  traits: [Text],
) {
  require every screen in printed { screen.prints and not rejects(screen, traits) }
  claim keeps_trip(above + other + printed + below, above + printed + other + below, traits)

  (after, before) = (above + other + printed + below, above + printed + other + below)
  if printed.size == 0 or not finishes_if_printed(before, traits) { return }
  if any screen in above { rejects(screen, traits) } {
    prove visited(after, traits) == visited(above, traits)
    prove visited(before, traits) == visited(above, traits)
  } else {
    // The traveler gets the first printout.
    prove visited(before, traits)[above.size] == printed[0]

    // So no check turns them away.
    prove every screen in before { not rejects(screen, traits) }
  }
}

proof fn printouts_reject_nobody(stops: [Stop], lines: [Size], traits: [Text]) {
  require every line in lines { is_printout(stops, line) }
  claim every screen in route_along(stops, lines, traits) {
    screen.prints and not rejects(screen, traits)
  }

  if lines.size > 0 {
    printouts_reject_nobody(stops, lines[..lines.size - 1], traits)
  }
}

proof fn overtaking_keeps_kinds(stops: [Stop], above: [Size], waiting: [Size], line: Size) {
  require every held in waiting { is_printout(stops, held) }
  require waiting.size == 0 or not is_printout(stops, line)
  claim keeps_order_within_kinds(stops, above + [line] + waiting, above + waiting + [line])

  prove waiting.filter(held => not is_printout(stops, held)) == []
}
