// The rules restated for one stop at a time, which is how they're checked.
part of rules

spec fn is_collected(stops: [Stop], fact: Text, traits: [Text]) -> Bool {
  any stop in stops {
    meets_all(stop.conditions, traits) and stop.screen.collects.has(fact)
  }
}

spec fn is_ready_at(stops: [Stop], at: Int, traits: [Text]) -> Bool {
  if 0 <= at < stops.size and meets_all(stops[at].conditions, traits) {
    every fact in stops[at].screen.needs { is_collected(stops[..at], fact, traits) }
  } else {
    true
  }
}

spec fn is_safe_at(stops: [Stop], at: Int, traits: [Text]) -> Bool {
  if 0 <= at < stops.size and meets_all(stops[at].conditions, traits) and stops[at].screen.prints {
    every later in at + 1..stops.size {
      if meets_all(stops[later].conditions, traits) { stops[later].screen.turns_away.size == 0 }
    }
  } else {
    true
  }
}

proof fn ready_at_each_stop(stops: [Stop], traits: [Text]) {
  claim has_facts_ready(shown(stops, traits))
    == every at in 0..stops.size { is_ready_at(stops, at, traits) }

  last = stops.last() else return
  earlier = stops[..stops.size - 1]
  ready_at_each_stop(earlier, traits)

  if meets_all(last.conditions, traits) {
    ready_with_one_more(shown(earlier, traits), last.screen)
    prove every fact in last.screen.needs {
      is_collected(earlier, fact, traits)
        == any screen in shown(earlier, traits) { screen.collects.has(fact) }
    }
  }
}

proof fn ready_with_one_more(route: [Screen], last: Screen) {
  claim has_facts_ready(route + [last])
    == (has_facts_ready(route) and every fact in last.needs {
      any screen in route { screen.collects.has(fact) }
    })
}

proof fn safe_at_each_stop(stops: [Stop], traits: [Text]) {
  claim prints_after_checks(shown(stops, traits))
    == every at in 0..stops.size { is_safe_at(stops, at, traits) }
}

// The traveler who has just the traits that the conditions ask for meets them all.
proof fn someone_meets(who: List<Condition>) {
  require is_possible(who)
  claim any traits: List<Text> { meets_all(who, traits) }

  prove meets_all(
    who,
    who.filter(condition => condition is :has(_)).map(condition => match condition {
      :has(name) | :lacks(name) => name
    }),
  )
}
