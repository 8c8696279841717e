// The two rules about order, checked for every route and not only for the sample travelers.
part rules_lemmas

import ./asking { are_branch_needs, asks_first, is_asked_in_time, visits, was_asked }
import ./exits { Exit, are_exits, get_past, leaves_before }
import ./flow { Stop, route, screen_rows, shown, stand_for }
import ./kiosk { Condition, Screen, meets_all }
import ./outline { Row, Step, rows }
import ./traveler_search
import ./trip { reaches, rejects, visited }

// All that it takes for an outline to be valid. The first rule is that a screen has the facts that
// it needs: those that it lists, and those that decide its branches. The second is about printing.
// Both are about the part of a route that the traveler really visits.
pub spec fn keeps_rules(screens: [Screen], steps: [Step]) -> Bool {
  every traits: List<Text> {
    has_facts_ready(visited(route(screens, steps, traits), traits))
      and asks_first(screens, steps, traits)
      and wastes_no_printout(visited(route(screens, steps, traits), traits), traits)
  }
}

// A screen relies only on facts that an earlier screen collected.
pub spec fn has_facts_ready(route: [Screen]) -> Bool {
  every at, screen in route {
    every fact in screen.needs {
      any earlier in route[..at] { earlier.collects.has(fact) }
    }
  }
}

// The traveler doesn't get a printout and then get turned away at a later screen.
pub spec fn wastes_no_printout(route: [Screen], traits: [Text]) -> Bool {
  every at, screen in route {
    if screen.prints {
      every later in route[at + 1..] { not rejects(later, traits) }
    }
  }
}

// The harm that the second rule is for: nobody gets a printout and is then sent to a desk.
pub proof fn no_printout_is_wasted(route: [Screen], traits: [Text]) {
  require wastes_no_printout(visited(route, traits), traits),
    any screen in route { rejects(screen, traits) }
  claim every screen in visited(route, traits) { rejects(screen, traits) or not screen.prints }
}

pub type Fault = missing_fact(Text) | printed_before(check: Size)

// A stop that breaks a rule for some of the travelers who meet the conditions in `who`.
pub data Problem { stop: Size, fault: Fault, who: List<Condition> }

// What the problem says does happen, at the stop that it names, to someone who meets `who`. The
// others who meet it are only spared by being turned away sooner, or by passing the named check.
pub spec fn is_accurate(stops: [Stop], problem: Problem) -> Bool {
  (any traits: List<Text> {
    meets_all(problem.who, traits) and happens(stops, problem.stop, problem.fault, traits)
  })
    and every traits: List<Text> {
      if meets_all(problem.who, traits) { is_at_risk(stops, problem.stop, problem.fault, traits) }
    }
}

// It would happen to this traveler, going by the branches alone.
pub spec fn is_at_risk(stops: [Stop], at: Int, fault: Fault, traits: [Text]) -> Bool {
  0 <= at < stops.size and meets_all(stops[at].conditions, traits) and match fault {
    :missing_fact(fact) => (stops[at].screen.needs.has(fact) or stops[at].branch_needs.has(fact))
      and not is_collected(stops[..at], fact, traits)
    :printed_before(check) => stops[at].screen.prints
      and at < check < stops.size
      and meets_all(stops[check].conditions, traits)
  }
}

pub spec fn happens(stops: [Stop], at: Int, fault: Fault, traits: [Text]) -> Bool {
  is_at_risk(stops, at, fault, traits) and reaches(stops, at, traits) and match fault {
    :missing_fact(_) => true
    :printed_before(check) => reaches(stops, check, traits) and rejects(stops[check].screen, traits)
  }
}

pub spec fn is_flagged_if_broken(stops: [Stop], at: Int, problems: [Problem]) -> Bool {
  (any problem in problems { problem.stop == at })
    or every traits: List<Text> { is_sound_at(stops, at, traits) }
}

pub fn find_problems(stops: [Stop]) -> List<Problem> {
  // By `rules_at_each_stop`, this is to say that the outline keeps the rules.
  claim result.is_empty() == is_sound_at_each_stop(stops)
  claim every problem in result { is_accurate(stops, problem) }

  // Each stop where some route breaks a rule has a problem of its own.
  claim every at in 0..stops.size { is_flagged_if_broken(stops, at, result) }

  ways_out = exits.find(stops)
  var problems = List<Problem>()
  for at in 0..stops.size {
    invariant every done in 0..at { is_flagged_if_broken(stops, done, problems) }

    problems.append(missing_facts(stops, ways_out, at))
    if early_print(stops, ways_out, at) is some(problem) { problems.push(problem) }
  }

  problems
}

fn missing_facts(stops: [Stop], ways_out: [Exit], at: Size) -> List<Problem> {
  require at < stops.size
  proved require are_exits(ways_out, stops)
  claim if result.is_empty() {
    every traits: List<Text> {
      is_ready_at(stops, at, traits) and is_decided_at(stops, at, traits)
    }
  }

  claim every problem in result { is_accurate(stops, problem) and problem.stop == at }

  var problems = List<Problem>()
  needs = stops[at].needs()
  for done, fact in needs {
    invariant if problems.is_empty() {
      every traits: List<Text> {
        if reaches(stops, at, traits) {
          every met in needs[..done] { is_collected(stops[..at], met, traits) }
        }
      }
    }

    if arrives_without(stops, ways_out, at, fact) is some(who) {
      problems.push(Problem { stop: at, fault: :missing_fact(fact), who })
    }
  }

  problems
}

// Finds travelers who reach this stop without having given the fact.
fn arrives_without(stops: [Stop], ways_out: [Exit], at: Size, fact: Text) -> List<Condition>? {
  require at < stops.size
  proved require are_exits(ways_out, stops)
  claim if result is some(who) {
    (any traits: List<Text> { meets_all(who, traits) and reaches(stops, at, traits) })
      and every traits: List<Text> {
        if meets_all(who, traits) {
          meets_all(stops[at].conditions, traits) and not is_collected(stops[..at], fact, traits)
        }
      }
  }

  claim if result is none {
    every traits: List<Text> {
      if reaches(stops, at, traits) { is_collected(stops[..at], fact, traits) }
    }
  }

  sources = stops[..at].filter(earlier => earlier.screen.collects.has(fact))
  get_past(ways_out, at, stops[at].conditions, sources.map(source => source.conditions))
}

// Names the last check that can turn away someone with the printout, since that's the one to move
// it behind.
fn early_print(stops: [Stop], ways_out: [Exit], at: Size) -> Problem? {
  require at < stops.size
  proved require are_exits(ways_out, stops)
  claim if result is none {
    every traits: List<Text> { is_safe_at(stops, at, traits) }
  }

  claim if result is some(problem) { is_accurate(stops, problem) and problem.stop == at }

  if not stops[at].screen.prints { return none }
  for exit in reverse ways_out {
    if exit.stop <= at or traveler_search.rules_out(stops[at].conditions, exit.who) { continue }
    if get_past(ways_out, exit.stop, stops[at].conditions + exit.who, []) is not none {
      who = stops[at].conditions + stops[exit.stop].conditions
      return Problem { stop: at, fault: :printed_before(exit.stop), who }
    }
  }

  prove every traits: List<Text> { is_safe_at(stops, at, traits) } by {
    prove every later in at + 1..stops.size {
      if reaches(stops, later, traits) and rejects(stops[later].screen, traits) {
        not meets_all(stops[at].conditions, traits)
      }
    } by {
      prove if reaches(stops, later, traits) and rejects(stops[later].screen, traits) {
        leaves_before(ways_out, later + 1, traits) and not leaves_before(ways_out, later, traits)
      }
    }
  }

  none
}
