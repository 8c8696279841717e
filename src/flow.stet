// An outline laid out in a row, with each screen's details and the conditions for seeing it.
import ./asking { are_branch_needs }
import ./kiosk { Condition, Screen, meets_all }
import ./outline { Row, Step, branch_rows, rows }

// A screen at one place in an outline. `conditions` are those of the branches that it's under.
pub data Stop {
  screen: Screen,
  conditions: List<Condition>,
  is_pinned: Bool = false,
  // The traits of those branches that the outline asks.
  branch_needs: List<Text> = [],
}

// All the facts that have to be collected before this stop.
pub fn Stop.needs(self) -> List<Text> {
  claim every fact: Text {
    result.has(fact) == (@screen.needs.has(fact) or @branch_needs.has(fact))
  }

  @screen.needs + @branch_needs.filter(fact => not @screen.needs.has(fact))
}

// The screens that a traveler with these traits is shown, in order, if no check turns them away.
// This says what an outline means. The claims about time and the rules are about the part of it
// that's `visited`.
pub spec fn route(screens: [Screen], steps: [Step], traits: [Text]) -> [Screen] {
  steps.flat_map(step => step_route(screens, step, traits))
}

pub spec fn step_route(screens: [Screen], step: Step, traits: [Text]) -> [Screen] {
  match step {
    :screen(name) | :pinned(name) => if screens.find_where(screen => screen.name == name)
        is some(at) {
      [screens[at]]
    } else {
      []
    }
    :branch(branch) => {
      // This is spelled out, and doesn't call `is_met`, so that a slip there can't hide.
      enters = match branch.when {
        :has(name) => traits.has(name)
        :lacks(name) => not traits.has(name)
      }

      if enters { route(screens, branch.steps, traits) } else { [] }
    }
  }
}

// The same, for an outline that's been laid out.
pub spec fn shown(stops: [Stop], traits: [Text]) -> [Screen] {
  stops.flat_map(stop => if meets_all(stop.conditions, traits) { [stop.screen] } else { [] })
}

pub spec fn named(screens: [Screen], name: Text) -> Screen? {
  if screens.find_where(screen => screen.name == name) is some(at) { screens[at] } else { none }
}

pub spec fn screen_rows(rows: [Row]) -> [Row] { rows.filter(row => row.entry is :screen(_)) }

// Each stop has its row's screen and pin, and is under its row's branches as well as the `outer`
// ones.
pub spec fn stand_for(stops: [Stop], screens: [Screen], rows: [Row], outer: [Condition]) -> Bool {
  stops.size == rows.size and every at, stop in stops {
    stop.conditions == outer + rows[at].under
      and rows[at].entry is :screen(name)
      and named(screens, name) == stop.screen
      and stop.is_pinned == rows[at].is_pinned
  }
}

pub fn lay_out(screens: [Screen], steps: [Step]) -> List<Stop> {
  claim every traits: List<Text> { shown(result, traits) == route(screens, steps, traits) }
  claim stand_for(result, screens, screen_rows(rows(steps)), [])
  claim are_branch_needs(result, screens, screen_rows(rows(steps)))

  bare = stops_under(screens, steps, [])
  asked = asking.asked_traits(bare)
  stops =
    bare.map(stop => Stop { ..stop, branch_needs: asking.traits_among(stop.conditions, asked) })
  proof shown_alike(stops, bare)
  stops
}

fn stops_under(screens: [Screen], steps: [Step], conditions: [Condition]) -> List<Stop> {
  claim every traits: List<Text> {
    shown(result, traits)
      == if meets_all(conditions, traits) { route(screens, steps, traits) } else { [] }
  }

  claim stand_for(result, screens, screen_rows(rows(steps)), conditions)

  var stops = List<Stop>()
  for at, step in steps {
    invariant stand_for(stops, screens, screen_rows(rows(steps[..at])), conditions)

    // For each traveler, the stops so far show the route through the steps so far.
    invariant every traits: List<Text> {
      shown(stops, traits)
        == if meets_all(conditions, traits) { route(screens, steps[..at], traits) } else { [] }
    }

    match step {
      :screen(name) | :pinned(name) => {
        found = screens.find_where(screen => screen.name == name)
          else panic("a plan lists the screens that it uses")
        stops.push(Stop { screen: screens[found], conditions, is_pinned: step is :pinned(_) })
      }
      :branch(branch) => {
        inside = stops_under(screens, branch.steps, conditions + [branch.when])
        proof stand_for_branch(inside, screens, branch.when, rows(branch.steps), conditions)
        stops.append(inside)
      }
    }
  }

  stops
}

pub proof fn shown_alike(stops: [Stop], others: [Stop]) {
  require stops.size == others.size,
    every at, stop in stops {
      stop.screen == others[at].screen and stop.conditions == others[at].conditions
    }

  claim every traits: List<Text> { shown(stops, traits) == shown(others, traits) }

  if stops.size > 0 {
    shown_alike(stops[..stops.size - 1], others[..others.size - 1])
  }
}

proof fn stand_for_branch(
  stops: [Stop],
  screens: [Screen],
  when: Condition,
  inside: [Row],
  outer: [Condition],
) {
  require stand_for(stops, screens, screen_rows(inside), outer + [when])
  claim stand_for(stops, screens, screen_rows(branch_rows(when, inside)), outer)

  nesting_keeps_screens(when, inside)
}

pub proof fn nesting_keeps_screens(when: Condition, inside: [Row]) {
  claim screen_rows(branch_rows(when, inside))
    == screen_rows(inside).map(row => Row { ..row, under: [when] + row.under })

  last = inside.last() else return
  earlier = inside[..inside.size - 1]
  nesting_keeps_screens(when, earlier)
  prove branch_rows(when, inside)
    == branch_rows(when, earlier) + [Row { ..last, under: [when] + last.under }]
  prove screen_rows(inside) == screen_rows(earlier) + screen_rows([last])
}
