// Finds a kind of traveler who gets past every one of some nests of branches, if there is one.
//
// Trying every mix of traits would take 2^n steps, so this only decides the traits that matter.
import ./kiosk { Condition, meets_all }

// The conditions of branches that are nested in each other. A traveler enters by meeting them all.
pub type Nest = List<Condition>

// No trait is both had and lacked, so some traveler meets all of these.
pub spec fn is_possible(conditions: [Condition]) -> Bool {
  every condition in conditions { not conditions.has(condition.opposite()) }
}

pub fn rules_out(known: [Condition], nest: [Condition]) -> Bool {
  nest.any(condition => known.has(condition.opposite()))
}

// Returns conditions that include `known` and keep a traveler out of every nest.
pub fn avoid(known: [Condition], nests: [Nest]) -> List<Condition>? {
  proved require is_possible(known)
  claim if result is some(found) {
    is_possible(found)
      and (every condition in known { found.has(condition) })
      and (every nest in nests { rules_out(found, nest) })
  }

  claim if result is none {
    every traits: List<Text> {
      if meets_all(known, traits) {
        any nest in nests { meets_all(nest, traits) }
      }
    }
  }

  // A nest's last condition leaves no choice. There may be one for each branch that collects a
  // fact, so they're decided here, where each costs far less than a step of `explore`.
  var decided = Set.of(known), open = nests.filter(nest => not rules_out(known, nest))
  while open.find_where(nest => not leaves_a_choice(decided, nest)) is some(at) {
    invariant every condition in decided { not decided.has(condition.opposite()) }
    invariant every condition in known { decided.has(condition) }
    invariant every nest in open { nests.has(nest) }
    invariant every nest in nests {
      open.has(nest) or any condition in nest { decided.has(condition.opposite()) }
    }

    // Whoever keeps out of every nest meets all that's been decided.
    invariant every traits: List<Text> {
      if meets_all(known, traits) and not any nest in nests { meets_all(nest, traits) } {
        every condition in decided { condition.is_met(traits) }
      }
    }

    forced = try open[at].first_where(condition => not decided.has(condition))
    decided.add(forced.opposite())
    _ = open.remove(at)
  }

  if explore(decided.keys(), open) is :way_past(found) { found } else { none }
}

// At least two of its conditions aren't known to be met.
fn leaves_a_choice(decided: Set<Condition>, nest: Nest) -> Bool {
  nest.find_last_where(condition => not decided.has(condition)) is some(last)
    and nest[..last].any(condition => not decided.has(condition))
}

// A dead end has those of the known conditions that lead to it.
type Exploration = way_past(List<Condition>) | dead_end(List<Condition>)

fn explore(known: [Condition], nests: [Nest]) -> Exploration {
  proved require is_possible(known)
  claim if result is :way_past(found) {
    is_possible(found)
      and (every condition in known { found.has(condition) })
      and (every nest in nests { rules_out(found, nest) })
  }

  claim if result is :dead_end(causes) {
    (every cause in causes { known.has(cause) }) and every traits: List<Text> {
      if meets_all(causes, traits) {
        any nest in nests { meets_all(nest, traits) }
      }
    }
  }

  open = nests.filter(nest => not rules_out(known, nest))
  if open.is_empty() { return :way_past(copy known) }
  if open.first_where(nest => nest.all(condition => known.has(condition))) is some(entered) {
    return :dead_end(entered)
  }

  // A choice that had no part in a dead end isn't tried the other way, since that would only lead
  // there again. Otherwise each unrelated choice would double the work.
  next = next_to_decide(known, open)
  first = explore(known + [next.opposite()], open)
  :dead_end(first_causes) = first else return first
  if not first_causes.has(next.opposite()) { return first }

  second = explore(known + [next], open)
  :dead_end(second_causes) = second else return second
  if not second_causes.has(next) { return second }

  :dead_end(known.filter(cause => first_causes.has(cause) or second_causes.has(cause)))
}

// Any undecided condition would give the right answer, but this order keeps the search short. A
// nest's last condition leaves no choice. After those come traits that the nests use both ways,
// since once they're decided, no later choice has to be undone.
fn next_to_decide(known: [Condition], open: [Nest]) -> Condition {
  claim not known.has(result)
  claim any nest in open { nest.has(result) }

  if open.first_where(nest => nest.count(condition => not known.has(condition)) == 1)
      is some(nest) {
    return nest.first_where(condition => not known.has(condition)) else panic("one is undecided")
  }

  undecided = open.flat_map(nest => nest.filter(condition => not known.has(condition)))
  used = Set.of(undecided)
  undecided.first_where(condition => used.has(condition.opposite())) else undecided[0]
}
