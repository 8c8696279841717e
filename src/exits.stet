// Where travelers leave an outline for a desk, and who can get past those places.
import ./flow { Stop }
import ./kiosk { Condition, meets_all }
import ./traveler_search { Nest, is_possible, rules_out }
import ./trip { rejects }

// Travelers who meet `who` are turned away at this stop, if they get that far.
pub data Exit { stop: Size, who: List<Condition> }

// One of these stops sends the traveler to a desk.
pub spec fn is_sent_away(stops: [Stop], traits: [Text]) -> Bool {
  any stop in stops {
    meets_all(stop.conditions, traits) and rejects(stop.screen, traits)
  }
}

pub spec fn leaves_before(exits: [Exit], at: Int, traits: [Text]) -> Bool {
  any exit in exits { exit.stop < at and meets_all(exit.who, traits) }
}

pub spec fn is_exit(exit: Exit, stops: [Stop]) -> Bool {
  exit.stop < stops.size and every traits: List<Text> {
    if meets_all(exit.who, traits) {
      meets_all(stops[exit.stop].conditions, traits) and rejects(stops[exit.stop].screen, traits)
    }
  }
}

// At each stop, the exits so far account for just those who've been sent to a desk.
pub spec fn are_exits(exits: [Exit], stops: [Stop]) -> Bool {
  (every exit in exits { is_exit(exit, stops) }) and every at in 0..=stops.size {
    every traits: List<Text> {
      leaves_before(exits, at, traits) == is_sent_away(stops[..at], traits)
    }
  }
}

// Lists them in order. One that nobody gets to is left out, so that repeated checks cost little.
pub fn find(stops: [Stop]) -> List<Exit> {
  claim are_exits(result, stops)

  var exits = List<Exit>()
  for at, stop in stops {
    // An exit that's left out changes nothing, since all who'd take it have taken an earlier one.
    invariant are_exits(exits, stops[..at])

    for done, name in stop.screen.turns_away {
      invariant every exit in exits { is_exit(exit, stops[..at + 1]) }
      invariant every earlier in 0..=at {
        every traits: List<Text> {
          leaves_before(exits, earlier, traits) == is_sent_away(stops[..earlier], traits)
        }
      }

      invariant every traits: List<Text> {
        if meets_all(stop.conditions, traits)
            and stop.screen.turns_away[..done].any(each => traits.has(each)) {
          leaves_before(exits, at + 1, traits)
        }
      }

      who = stop.conditions + [:has(name)]
      if get_past(exits, at, who, []) is not none { exits.push(Exit { stop: at, who }) }
    }
  }

  exits
}

// The traits of the plainest traveler who meets these conditions.
pub fn fewest_traits(who: [Condition]) -> List<Text> {
  claim if is_possible(who) { meets_all(who, result) }

  who.filter(condition => condition is :has(_)).map(condition => match condition {
    :has(name) | :lacks(name) => name
  })
}

// Returns conditions that include `known` and keep a traveler out of every nest, such that the
// plainest traveler who meets them takes no exit before this stop.
pub fn get_past(
  exits: [Exit],
  at: Size,
  known: [Condition],
  take nests: List<Nest>,
) -> List<Condition>? {
  claim if result is some(who) {
    (every condition in known { who.has(condition) })
      and (every nest in old nests { rules_out(who, nest) })
      and any traits: List<Text> {
        meets_all(who, traits) and not leaves_before(exits, at, traits)
      }
  }

  claim if result is none {
    every traits: List<Text> {
      if meets_all(known, traits) {
        leaves_before(exits, at, traits) or any nest in old nests { meets_all(nest, traits) }
      }
    }
  }

  if rules_out(known, known) { return none }

  // Most exits are for traits that this traveler needn't have, so the search is only told of one
  // once it's in the way. Each round adds a new one, so the rounds come to an end.
  loop {
    invariant every traits: List<Text> {
      if any nest in nests { meets_all(nest, traits) } {
        leaves_before(exits, at, traits) or any nest in old nests { meets_all(nest, traits) }
      }
    }

    who = try traveler_search.avoid(known, nests)
    plainest = fewest_traits(who)
    taken = exits.filter(exit => exit.stop < at and meets_all(exit.who, plainest))
    if taken.is_empty() { return who }
    nests.append(taken.map(exit => exit.who))
  }
}
