// An outline laid out in a row, with each screen's details and the conditions for seeing it.
import ./kiosk { Condition, Screen, meets_all }
import ./outline { Place, Step }

// A screen at one place in an outline. `conditions` are those of the branches that it's under.
pub data Stop { screen: Screen, place: Place, conditions: List<Condition> }

// The screens that a traveler with these traits is shown, in order, if no check turns them away.
// This says what an outline means, and the claims about time and the rules are in its terms.
pub spec fn route(screens: [Screen], steps: [Step], traits: [Text]) -> [Screen] {
  steps.flat_map(step => step_route(screens, step, traits))
}

pub spec fn step_route(screens: [Screen], step: Step, traits: [Text]) -> [Screen] {
  match step {
    :screen(name) => if screens.find_where(screen => screen.name == name) is some(at) {
      [screens[at]]
    } else {
      []
    }
    :branch(branch) => {
      // This is spelled out, and doesn't call `is_met`, so that a slip there can't hide.
      enters = match branch.when {
        :has(name) => traits.has(name)
        :lacks(name) => not traits.has(name)
      }

      if enters { route(screens, branch.steps, traits) } else { [] }
    }
  }
}

// The same, for an outline that's been laid out.
pub spec fn shown(stops: [Stop], traits: [Text]) -> [Screen] {
  stops.flat_map(stop => if meets_all(stop.conditions, traits) { [stop.screen] } else { [] })
}

pub fn lay_out(screens: [Screen], steps: [Step]) -> List<Stop> {
  claim every traits: List<Text> { shown(result, traits) == route(screens, steps, traits) }

  stops_under(screens, steps, [], [])
}

fn stops_under(
  screens: [Screen],
  steps: [Step],
  parent: Place,
  conditions: [Condition],
) -> List<Stop> {
  claim every traits: List<Text> {
    shown(result, traits)
      == if meets_all(conditions, traits) { route(screens, steps, traits) } else { [] }
  }

  var stops = List<Stop>()
  for at, step in steps {
    invariant every traits: List<Text> {
      shown(stops, traits)
        == if meets_all(conditions, traits) { route(screens, steps[..at], traits) } else { [] }
    }

    place = parent + [at]
    match step {
      :screen(name) => {
        found = screens.find_where(screen => screen.name == name)
          else panic("a plan lists the screens that it uses")
        stops.push(Stop { screen: screens[found], place, conditions })
      }
      :branch(branch) =>
        stops.append(stops_under(screens, branch.steps, place, conditions + [branch.when]))
    }
  }

  stops
}
