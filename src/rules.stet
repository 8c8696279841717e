// The two rules about order, checked for every route and not only for the sample travelers.
part rules_lemmas

import ./flow { Stop, shown }
import ./kiosk { Condition, Screen, meets_all }
import ./search { is_possible }
import ./trip { rejects, visited }

// A screen relies only on facts that an earlier screen collected.
pub spec fn has_facts_ready(route: [Screen]) -> Bool {
  every at, screen in route {
    every fact in screen.needs {
      any earlier in route[..at] { earlier.collects.has(fact) }
    }
  }
}

// Nothing is printed ahead of a check.
pub spec fn prints_after_checks(route: [Screen]) -> Bool {
  every at, screen in route {
    if screen.prints {
      every later in route[at + 1..] { later.turns_away.size == 0 }
    }
  }
}

pub spec fn keeps_rules(route: [Screen]) -> Bool {
  has_facts_ready(route) and prints_after_checks(route)
}

// The harm that the second rule is for: nobody gets a printout and is then sent to a desk.
pub proof fn no_printout_is_wasted(route: [Screen], traits: [Text]) {
  require keeps_rules(route), any screen in route { rejects(screen, traits) }
  claim every screen in visited(route, traits) { rejects(screen, traits) or not screen.prints }
}

pub type Fault = missing_fact(Text) | printed_before(check: Size)

// A stop that breaks a rule for all travelers who meet the conditions in `who`.
pub data Problem { stop: Size, fault: Fault, who: List<Condition> }

// Some traveler meets `who`, and the route of each one who does breaks a rule.
pub spec fn is_harmed(stops: [Stop], who: [Condition]) -> Bool {
  is_possible(who) and every traits: List<Text> {
    if meets_all(who, traits) { not keeps_rules(shown(stops, traits)) }
  }
}

// What the problem says does happen, at the stop that it names, to everyone who meets `who`.
pub spec fn is_accurate(stops: [Stop], problem: Problem) -> Bool {
  problem.stop < stops.size and every traits: List<Text> {
    if meets_all(problem.who, traits) { happens(stops, problem.stop, problem.fault, traits) }
  }
}

pub spec fn happens(stops: [Stop], at: Int, fault: Fault, traits: [Text]) -> Bool {
  0 <= at < stops.size and meets_all(stops[at].conditions, traits) and match fault {
    :missing_fact(fact) =>
      stops[at].screen.needs.has(fact) and not is_collected(stops[..at], fact, traits)
    :printed_before(check) => stops[at].screen.prints
      and at < check < stops.size
      and meets_all(stops[check].conditions, traits)
      and stops[check].screen.turns_away.size > 0
  }
}

pub spec fn is_flagged_if_broken(stops: [Stop], at: Int, problems: [Problem]) -> Bool {
  (any problem in problems { problem.stop == at }) or every traits: List<Text> {
    is_ready_at(stops, at, traits) and is_safe_at(stops, at, traits)
  }
}

pub fn find_problems(stops: [Stop]) -> List<Problem> {
  claim result.is_empty() == every traits: List<Text> { keeps_rules(shown(stops, traits)) }

  claim every problem in result {
    is_harmed(stops, problem.who) and is_accurate(stops, problem)
  }

  // Each stop where some route breaks a rule has a problem of its own.
  claim every at in 0..stops.size { is_flagged_if_broken(stops, at, result) }

  var problems = List<Problem>()
  for at in 0..stops.size {
    invariant every done in 0..at { is_flagged_if_broken(stops, done, problems) }
    invariant every problem in problems {
      is_harmed(stops, problem.who) and is_accurate(stops, problem)
    }

    problems.append(missing_facts(stops, at))
    if early_print(stops, at) is some(problem) { problems.push(problem) }
  }

  prove if problems.is_empty() {
    every traits: List<Text> { keeps_rules(shown(stops, traits)) }
  } by {
    prove every traits: List<Text> { keeps_rules(shown(stops, traits)) } by {
      ready_at_each_stop(stops, traits)
      safe_at_each_stop(stops, traits)
    }
  }

  prove if not problems.is_empty() {
    any traits: List<Text> { not keeps_rules(shown(stops, traits)) }
  } by {
    someone_meets(problems[0].who)
  }

  problems
}

fn missing_facts(stops: [Stop], at: Size) -> List<Problem> {
  require at < stops.size
  claim if result.is_empty() {
    every traits: List<Text> { is_ready_at(stops, at, traits) }
  }

  claim every problem in result {
    is_harmed(stops, problem.who) and is_accurate(stops, problem)
  }

  claim every problem in result { problem.stop == at }

  var problems = List<Problem>()
  for fact in stops[at].screen.needs {
    if arrives_without(stops, at, fact) is some(who) {
      prove every traits: List<Text> {
        if meets_all(who, traits) { not keeps_rules(shown(stops, traits)) }
      } by {
        ready_at_each_stop(stops, traits)
      }

      problems.push(Problem { stop: at, fault: :missing_fact(fact), who })
    }
  }

  problems
}

// Finds travelers who reach this stop without having given the fact.
fn arrives_without(stops: [Stop], at: Size, fact: Text) -> List<Condition>? {
  require at < stops.size
  claim if result is some(who) {
    is_possible(who) and every traits: List<Text> {
      if meets_all(who, traits) {
        meets_all(stops[at].conditions, traits) and not is_collected(stops[..at], fact, traits)
      }
    }
  }

  claim if result is none {
    every traits: List<Text> {
      if meets_all(stops[at].conditions, traits) { is_collected(stops[..at], fact, traits) }
    }
  }

  conditions = stops[at].conditions
  if search.rules_out(conditions, conditions) { return none }
  sources = stops[..at].filter(earlier => earlier.screen.collects.has(fact))
  search.avoid(conditions, sources.map(source => source.conditions))
}

// Names the last check that can follow the printing, since that's the one to move it behind.
fn early_print(stops: [Stop], at: Size) -> Problem? {
  require at < stops.size
  claim if result is none {
    every traits: List<Text> { is_safe_at(stops, at, traits) }
  }

  claim if result is some(problem) {
    is_harmed(stops, problem.who) and is_accurate(stops, problem)
  }

  claim if result is some(problem) { problem.stop == at }

  if not stops[at].screen.prints { return none }
  for later in reverse at + 1..stops.size {
    if not stops[later].screen.is_check() { continue }
    who = stops[at].conditions + stops[later].conditions
    if not search.rules_out(who, who) {
      prove every traits: List<Text> {
        if meets_all(who, traits) { not keeps_rules(shown(stops, traits)) }
      } by {
        safe_at_each_stop(stops, traits)
      }

      return Problem { stop: at, fault: :printed_before(later), who }
    }
  }

  none
}
