// Helpers for building outlines and plans in tests, and for reading outlines back.
import ./kiosk { Screen, Traveler }
import ./model { Kiosk }
import ./outline { Branch, Step }
import ./plan { Plan }
import ./words

pub const check_pet = Screen { name: "Check pet", seconds: 2, turns_away: ["pet"] }
pub const print_pass = Screen { name: "Print pass", seconds: 8, prints: true }
pub const dog_owner = Traveler { name: "Dog owner", weight: 1, traits: ["pet"] }

// Screens that only take time, numbered from 1.
pub fn notices(count: Size, name: Str = "Notice") -> List<Screen> {
  List.filled_by(count, at => Screen { name: "{name} {at + 1}", seconds: 5 })
}

pub fn step(name: Str) -> Step { :screen(name) }

pub fn steps_of(screens: [Str]) -> List<Step> { screens.map(name => step(name)) }

pub fn pinned(name: Str) -> Step { :pinned(name) }

pub fn if_has(name: Str, take steps: List<Step>) -> Step {
  :branch(Branch { when: :has(name), steps })
}

pub fn if_lacks(name: Str, take steps: List<Step>) -> Step {
  :branch(Branch { when: :lacks(name), steps })
}

// Writes an outline as in "A, with bags (B, C (pinned))".
pub fn sketch(steps: [Step]) -> Text {
  steps
    .map(line => match line {
      :screen(name) => "{name}"
      :pinned(name) => "{name} (pinned)"
      :branch(branch) => "{words.condition(branch.when)} ({sketch(branch.steps)})"
    })
    .join(", ")
}

// A plan whose screens ask about bags and pets. None of them collects the seat that Pay needs.
pub fn bags_and_pets(take steps: List<Step>) -> Plan {
  screens = [
    Screen { name: "Welcome", seconds: 4 },
    Screen { name: "Any bags?", seconds: 8, collects: ["bags"] },
    Screen { name: "Any pets?", seconds: 3, collects: ["pet"] },
    Screen { name: "Pay", seconds: 5, needs: ["seat"] },
    Screen { name: "Bag directions", seconds: 6 },
    Screen { name: "Survey", seconds: 9 },
    check_pet,
    Screen { name: "Bag form", seconds: 3, collects: ["bags"], prints: true },
  ]
  model.plan_of(Kiosk { screens, steps }, [
    Traveler { name: "Commuter", weight: 6 },
    Traveler { name: "Family", weight: 3, traits: ["bags"] },
    dog_owner,
  ])
}
