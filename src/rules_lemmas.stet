// The rules restated for one stop at a time, which is how they're checked.
part of rules

pub spec fn is_sound_at_each_stop(stops: [Stop]) -> Bool {
  every traits: List<Text> {
    every at in 0..stops.size { is_sound_at(stops, at, traits) }
  }
}

// These stand for the three parts of `keeps_rules`, in the same order.
spec fn is_sound_at(stops: [Stop], at: Int, traits: [Text]) -> Bool {
  is_ready_at(stops, at, traits)
    and is_decided_at(stops, at, traits)
    and is_safe_at(stops, at, traits)
}

spec fn is_collected(stops: [Stop], fact: Text, traits: [Text]) -> Bool {
  any stop in stops {
    meets_all(stop.conditions, traits) and stop.screen.collects.has(fact)
  }
}

spec fn is_ready_at(stops: [Stop], at: Int, traits: [Text]) -> Bool {
  if reaches(stops, at, traits) {
    every fact in stops[at].screen.needs { is_collected(stops[..at], fact, traits) }
  } else {
    true
  }
}

spec fn is_decided_at(stops: [Stop], at: Int, traits: [Text]) -> Bool {
  not reaches(stops, at, traits)
    or every name in stops[at].branch_needs { is_collected(stops[..at], name, traits) }
}

spec fn is_safe_at(stops: [Stop], at: Int, traits: [Text]) -> Bool {
  if reaches(stops, at, traits) and stops[at].screen.prints {
    every later in at + 1..stops.size {
      if reaches(stops, later, traits) { not rejects(stops[later].screen, traits) }
    }
  } else {
    true
  }
}

// It requires what `flow.lay_out` claims of an outline's stops.
pub proof fn rules_at_each_stop(stops: [Stop], screens: [Screen], steps: [Step]) {
  require every traits: List<Text> { shown(stops, traits) == route(screens, steps, traits) }
  require stand_for(stops, screens, screen_rows(rows(steps)), [])
  require are_branch_needs(stops, screens, screen_rows(rows(steps)))
  claim is_sound_at_each_stop(stops) == keeps_rules(screens, steps)

  prove every traits: List<Text> {
    (every at in 0..stops.size { is_sound_at(stops, at, traits) })
      == (has_facts_ready(visited(route(screens, steps, traits), traits))
        and asks_first(screens, steps, traits)
        and wastes_no_printout(visited(route(screens, steps, traits), traits), traits))
  } by {
    ready_at_each_stop(stops, traits)
    decided_at_each_stop(stops, screens, screen_rows(rows(steps)), traits)
    safe_at_each_stop(stops, traits)
  }
}

proof fn ready_at_each_stop(stops: [Stop], traits: [Text]) {
  claim has_facts_ready(visited(shown(stops, traits), traits))
    == every at in 0..stops.size { is_ready_at(stops, at, traits) }

  last = stops.last() else return
  earlier = stops[..stops.size - 1]
  ready_at_each_stop(earlier, traits)

  if reaches(stops, stops.size - 1, traits) {
    ready_with_one_more(shown(earlier, traits), last.screen)
    prove every fact in last.screen.needs {
      is_collected(earlier, fact, traits)
        == any screen in shown(earlier, traits) { screen.collects.has(fact) }
    }
  }
}

proof fn ready_with_one_more(route: [Screen], last: Screen) {
  claim has_facts_ready(route + [last])
    == (has_facts_ready(route) and every fact in last.needs {
      any screen in route { screen.collects.has(fact) }
    })
}

proof fn decided_at_each_stop(stops: [Stop], screens: [Screen], lines: [Row], traits: [Text]) {
  require stand_for(stops, screens, lines, []), are_branch_needs(stops, screens, lines)
  claim every at in 0..stops.size {
    is_decided_at(stops, at, traits) == is_asked_in_time(screens, lines, at, traits)
  }

  prove every at in 0..stops.size {
    reaches(stops, at, traits) == visits(screens, lines, at, traits)
  }

  prove every at in 0..stops.size {
    every name: Text {
      is_collected(stops[..at], name, traits) == was_asked(screens, lines[..at], name, traits)
    }
  }
}

proof fn safe_at_each_stop(stops: [Stop], traits: [Text]) {
  claim wastes_no_printout(visited(shown(stops, traits), traits), traits)
    == every at in 0..stops.size { is_safe_at(stops, at, traits) }

  last = stops.last() else return
  earlier = stops[..stops.size - 1]
  safe_at_each_stop(earlier, traits)
  prove every at in 0..earlier.size { reaches(stops, at, traits) == reaches(earlier, at, traits) }

  if reaches(stops, stops.size - 1, traits) {
    prove visited(shown(earlier, traits), traits) == shown(earlier, traits)
    prove visited(shown(stops, traits), traits) == shown(earlier, traits) + [last.screen]
    prove every at, stop in earlier {
      reaches(stops, at, traits) == meets_all(stop.conditions, traits)
    }

    prove (any screen in shown(earlier, traits) { screen.prints })
      == any at, stop in earlier { reaches(stops, at, traits) and stop.screen.prints }
  } else {
    prove visited(shown(stops, traits), traits) == visited(shown(earlier, traits), traits)
  }
}
