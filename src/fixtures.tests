// Helpers for building outlines and plans in tests.
import ./kiosk { Screen, Traveler }
import ./model { Kiosk }
import ./outline { Branch, Step }
import ./plan { Plan }

pub fn step(name: Str) -> Step { :screen(name) }

pub fn pinned(name: Str) -> Step { :pinned(name) }

pub fn if_has(name: Str, take steps: List<Step>) -> Step {
  :branch(Branch { when: :has(name), steps })
}

pub fn if_lacks(name: Str, take steps: List<Step>) -> Step {
  :branch(Branch { when: :lacks(name), steps })
}

// A plan whose screens ask about bags and pets. None of them collects the seat that Pay needs.
pub fn bags_and_pets(take steps: List<Step>) -> Plan {
  screens = [
    Screen { name: "Welcome", seconds: 4 },
    Screen { name: "Any bags?", seconds: 8, collects: ["bags"] },
    Screen { name: "Any pets?", seconds: 3, collects: ["pet"] },
    Screen { name: "Pay", seconds: 5, needs: ["seat"] },
    Screen { name: "Bag directions", seconds: 6 },
    Screen { name: "Survey", seconds: 9 },
    Screen { name: "Check pet", seconds: 2, turns_away: ["pet"] },
    Screen { name: "Bag form", seconds: 3, collects: ["bags"], prints: true },
  ]
  model.plan_of(Kiosk { screens, steps }, [
    Traveler { name: "Commuter", weight: 6 },
    Traveler { name: "Family", weight: 3, traits: ["bags"] },
    Traveler { name: "Dog owner", weight: 1, traits: ["pet"] },
  ])
}
