// The things that a kiosk team describes.
import json { Json }

// One screen of the kiosk. `needs` and `collects` name facts, such as "booking".
pub data Screen is Json {
  name: Text,
  seconds: u32,
  needs: List<Text> = [],
  collects: List<Text> = [],
  // A traveler who has any of these traits is sent to a desk at the end of this screen.
  turns_away: List<Text> = [],
  prints: Bool = false,
}

pub fn Screen.is_check(self) -> Bool { not @turns_away.is_empty() }

pub fn Screen.sends_to_desk(self, traits: [Text]) -> Bool {
  @turns_away.any(name => traits.has(name))
}

// A kind of traveler. One of weight 6 is twice as common as one of weight 3.
pub data Traveler is Json { name: Text, weight: u32, traits: List<Text> = [] }

// Picks out the travelers who have a trait, such as "bags", or those who don't.
pub type Condition = has(Text) | lacks(Text)

pub Condition is Json

pub fn Condition.subject(self) -> Str {
  match self {
    :has(name) | :lacks(name) => name
  }
}

pub fn Condition.opposite(self) -> Condition {
  match self {
    :has(name) => :lacks(name)
    :lacks(name) => :has(name)
  }
}

pub fn Condition.is_met(self, traits: [Text]) -> Bool {
  match self {
    :has(name) => traits.has(name)
    :lacks(name) => not traits.has(name)
  }
}

pub fn meets_all(conditions: [Condition], traits: [Text]) -> Bool {
  conditions.all(condition => condition.is_met(traits))
}
