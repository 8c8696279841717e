// A kiosk can't take a branch on a trait that it asks about until it has asked.
import ./flow { named, screen_rows }
import ./kiosk { Condition, Screen, meets_all }
import ./outline { Row, Step, rows }
import ./trip { rejects }

// The traveler visits no screen under a branch on an asked trait before they've been asked.
pub spec fn asks_first(screens: [Screen], steps: [Step], traits: [Text]) -> Bool {
  lines = screen_rows(rows(steps))
  every at in 0..lines.size { is_asked_by(screens, lines, at, traits) }
}

spec fn is_asked_by(screens: [Screen], lines: [Row], at: Int, traits: [Text]) -> Bool {
  not visits(screens, lines, at, traits) or every name: Text {
    if is_about(lines[at].under, name) and asks(screens, lines, name) {
      any earlier in lines[..at] {
        meets_all(earlier.under, traits) and collects(screens, earlier, name)
      }
    }
  }
}

// Some line collects a fact of this name, and is under no branch on that trait.
spec fn asks(screens: [Screen], lines: [Row], name: Text) -> Bool {
  any line in lines {
    collects(screens, line, name) and not is_about(line.under, name)
  }
}

spec fn is_about(branches: [Condition], name: Text) -> Bool {
  branches.has(:has(name)) or branches.has(:lacks(name))
}

spec fn visits(screens: [Screen], lines: [Row], at: Int, traits: [Text]) -> Bool {
  0 <= at < lines.size and meets_all(lines[at].under, traits) and every earlier in lines[..at] {
    if meets_all(earlier.under, traits) and screen_of(screens, earlier) is some(screen) {
      not rejects(screen, traits)
    }
  }
}

spec fn collects(screens: [Screen], line: Row, fact: Text) -> Bool {
  screen_of(screens, line) is some(screen) and screen.collects.has(fact)
}

spec fn screen_of(screens: [Screen], line: Row) -> Screen? {
  if line.entry is :screen(name) { named(screens, name) } else { none }
}
