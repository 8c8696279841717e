// The things that a kiosk team describes.
import json { Json }

// One screen of the kiosk. `needs` and `collects` name facts, such as "booking".
pub data Screen is Json {
  name: Text,
  seconds: u32,
  needs: List<Text> = [],
  collects: List<Text> = [],
  // A traveler who has any of these traits is sent to a desk at the end of this screen.
  turns_away: List<Text> = [],
  prints: Bool = false,
}

pub fn Screen.is_check(self) -> Bool { not @turns_away.is_empty() }
