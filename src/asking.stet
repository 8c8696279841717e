// Which traits an outline asks, and the part of `rules.keeps_rules` that's about them: a kiosk
// can't take a branch on such a trait until it has asked.
import ./flow { Stop, named, screen_rows }
import ./kiosk { Condition, Screen, meets_all }
import ./outline { Row, Step, rows }
import ./trip { rejects }

// The facts that a branch on a trait of the same name would have to wait for.
pub fn asked_traits(stops: [Stop]) -> Set<Text> {
  claim every name: Text {
    result.has(name) == any stop in stops {
      stop.screen.collects.has(name) and not is_about(stop.conditions, name)
    }
  }

  Set.of(
    stops.flat_map(
      stop => stop.screen.collects.filter(
        fact => not stop.conditions.any(condition => condition.subject() == fact)
      )
    )
  )
}

// Lists each asked trait of these branches once, from the outermost inward.
pub fn traits_among(branches: [Condition], asked: Set<Text>) -> List<Text> {
  claim every name: Text {
    result.has(name) == (is_about(branches, name) and asked.has(name))
  }

  var found = List<Text>()
  for condition in branches {
    if asked.has(condition.subject()) { found.push_unique(condition.subject()) }
  }

  found
}

pub spec fn are_branch_needs(stops: [Stop], screens: [Screen], lines: [Row]) -> Bool {
  every stop in stops {
    every name: Text {
      stop.branch_needs.has(name)
        == (is_about(stop.conditions, name) and asks(screens, lines, name))
    }
  }
}

// The traveler visits no screen under a branch on an asked trait before they've been asked.
pub spec fn asks_first(screens: [Screen], steps: [Step], traits: [Text]) -> Bool {
  lines = screen_rows(rows(steps))
  every at in 0..lines.size { is_asked_in_time(screens, lines, at, traits) }
}

pub spec fn is_asked_in_time(screens: [Screen], lines: [Row], at: Int, traits: [Text]) -> Bool {
  not visits(screens, lines, at, traits) or every name: Text {
    if is_about(lines[at].under, name) and asks(screens, lines, name) {
      was_asked(screens, lines[..at], name, traits)
    }
  }
}

pub spec fn was_asked(screens: [Screen], above: [Row], name: Text, traits: [Text]) -> Bool {
  any line in above {
    meets_all(line.under, traits) and collects(screens, line, name)
  }
}

// Some line collects a fact of this name, and is under no branch on that trait.
spec fn asks(screens: [Screen], lines: [Row], name: Text) -> Bool {
  any line in lines {
    collects(screens, line, name) and not is_about(line.under, name)
  }
}

spec fn is_about(branches: [Condition], name: Text) -> Bool {
  branches.has(:has(name)) or branches.has(:lacks(name))
}

pub spec fn visits(screens: [Screen], lines: [Row], at: Int, traits: [Text]) -> Bool {
  0 <= at < lines.size and meets_all(lines[at].under, traits) and every earlier in lines[..at] {
    if meets_all(earlier.under, traits) and screen_of(screens, earlier) is some(screen) {
      not rejects(screen, traits)
    }
  }
}

spec fn collects(screens: [Screen], line: Row, fact: Text) -> Bool {
  screen_of(screens, line) is some(screen) and screen.collects.has(fact)
}

spec fn screen_of(screens: [Screen], line: Row) -> Screen? {
  if line.entry is :screen(name) { named(screens, name) } else { none }
}
