// What a suggestion has to be, in terms of the outlines themselves.
part of suggestion

// The average time is this over the travelers' total weight.
spec fn total_time(screens: [Screen], travelers: [Traveler], steps: [Step]) -> Int {
  range_list(0, travelers.size).sum(
    at => travelers[at].weight
      * visited(route(screens, steps, travelers[at].traits), travelers[at].traits)
        .sum(screen => screen.seconds)
  )
}

// Of two lines that have changed sides, neither is pinned.
spec fn crosses_no_pin(order: [Size], pins: [Bool]) -> Bool {
  every later, line in order {
    line < pins.size and every earlier in 0..later {
      order[earlier] < pins.size
        and (order[earlier] <= line or not (pins[line] or pins[order[earlier]]))
    }
  }
}

spec fn is_reordering(after: [Row], before: [Row], order: [Size]) -> Bool {
  is_permutation(order, range_list(0, before.size))
    and crosses_no_pin(order, before.map(row => row.is_pinned))
    and after.size == order.size
    and every at, line in order { line < before.size and after[at] == before[line] }
}

// The traveler goes to a desk on both routes, or else finishes both, with each screen as often.
spec fn ends_alike(after: [Screen], before: [Screen], traits: [Text]) -> Bool {
  is_sent_away = any screen in before { rejects(screen, traits) }
  (any screen in after { rejects(screen, traits) }) == is_sent_away
    and (is_sent_away or is_permutation(visited(after, traits), visited(before, traits)))
}

spec fn row_of(stop: Stop) -> Row {
  Row { under: stop.conditions, entry: :screen(stop.screen.name), is_pinned: stop.is_pinned }
}

proof fn order_keeps_endings(stops: [Stop], order: [Size], traits: [Text]) {
  require is_permutation(order, range_list(0, stops.size)),
    every line in order { line < stops.size }
  claim ends_alike(shown(order.map(line => stops[line]), traits), shown(stops, traits), traits)

  after = order.map(line => stops[line])
  prove range_list(0, stops.size).map(line => stops[line]) == stops
  prove is_permutation(after, stops)
  shown_is_filtered(after, traits)
  shown_is_filtered(stops, traits)
  prove is_permutation(shown(after, traits), shown(stops, traits))
  permutation_has_same_items(shown(after, traits), shown(stops, traits))
}

proof fn shown_is_filtered(stops: [Stop], traits: [Text]) {
  claim shown(stops, traits)
    == stops.filter(stop => meets_all(stop.conditions, traits)).map(stop => stop.screen)

  if stops.size > 0 { shown_is_filtered(stops[..stops.size - 1], traits) }
}
