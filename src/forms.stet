// What's typed into a dialog, and how it becomes a part of the plan.
import unicode
import ./kiosk { Screen, Traveler }
import ./plan { Refusal }

// A form's `replaces` is the position of what's being edited, or none for something new.
pub type Form = screen(ScreenForm) | traveler(TravelerForm) | arrangement(ArrangementForm)

pub data ScreenForm {
  replaces: Size? = none,
  name: Text = "",
  seconds: Text = "",
  needs: Text = "",
  collects: Text = "",
  turns_away: Text = "",
  prints: Bool = false,
}

pub fn ScreenForm.editing(position: Size, screen: Screen) -> ScreenForm {
  ScreenForm {
    replaces: position,
    name: screen.name,
    seconds: "{screen.seconds}",
    needs: screen.needs.join(", "),
    collects: screen.collects.join(", "),
    turns_away: screen.turns_away.join(", "),
    prints: screen.prints,
  }
}

pub fn ScreenForm.to_screen(self) -> Screen {
  Screen {
    name: unicode.trim(@name),
    seconds: whole_number(@seconds, "Seconds"),
    needs: tags(@needs),
    collects: tags(@collects),
    turns_away: tags(@turns_away),
    prints: @prints,
  }
}

pub data TravelerForm {
  replaces: Size? = none,
  name: Text = "",
  weight: Text = "",
  traits: Text = "",
}

pub fn TravelerForm.editing(position: Size, traveler: Traveler) -> TravelerForm {
  TravelerForm {
    replaces: position,
    name: traveler.name,
    weight: "{traveler.weight}",
    traits: traveler.traits.join(", "),
  }
}

pub fn TravelerForm.to_traveler(self) -> Traveler {
  Traveler {
    name: unicode.trim(@name),
    weight: whole_number(@weight, "Weight"),
    traits: tags(@traits),
  }
}

// `rename` and `duplicate` act on the current arrangement.
pub type Naming = add | duplicate | rename

pub data ArrangementForm { purpose: Naming, name: Text = "" }

fn whole_number(typed: Str, label: Str) -> u32 {
  if unicode.trim(typed).to_int() is some(number) and u32.of(number) is some(fitting) {
    return fitting
  }

  fail Refusal {
    reason: "{label} must be a whole number from 0 to {Int(u32.max_value()).with_commas()}.",
  }
}

// Reads facts or traits that are separated by commas. Case and spaces around them don't count.
fn tags(typed: Str) -> List<Text> {
  Set.of(typed.split(',').map(part => unicode.name_key(part)))
    .keys()
    .filter(tag => not tag.is_empty())
}

expect tags(" Bag Count,seat,, bag count ,") == ["bag count", "seat"] and tags("").is_empty()
expect whole_number(" 4294967295 ", "Weight") == 4294967295

test "a number has to be whole and in range" {
  expect whole_number(each("", "-1", "1.5", "ten", "4294967296"), "Weight") fails Refusal { .. }
}
