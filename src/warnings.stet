// Traits that match nothing, and so are probably mistyped.
import ./outline { branches_on, rows }
import ./plan { Plan }

// A listed check, or a branch in any arrangement, names the trait.
spec fn is_named(whole: Plan, name: Text) -> Bool {
  (any screen in whole.screens { screen.turns_away.has(name) })
    or any arrangement in whole.arrangements { branches_on(rows(arrangement.steps), name) }
}

pub fn unmatched_traits(whole: Plan) -> Set<Text> {
  claim every name: Text {
    result.has(name)
      == (is_named(whole, name) != any traveler in whole.travelers { traveler.traits.has(name) })
  }

  had = Set.of(whole.traits_had())
  named = Set.of(whole.traits_named())
  named.difference(had).union(had.difference(named))
}
