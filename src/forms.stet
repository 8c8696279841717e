// What's typed into a dialog, and how it becomes a part of the plan.
import unicode
import ./kiosk { Condition, Screen, Traveler }
import ./plan { Refusal, tag_spelling }

// In a screen's or a traveler's form, `replaces` is the position of the one that's being edited.
pub type Form =
  | screen(ScreenForm)
  | traveler(TravelerForm)
  | arrangement(ArrangementForm)
  | branch(BranchForm)
  | picker(Picker)

pub data ScreenForm {
  replaces: Size? = none,
  name: Text = "",
  seconds: Text = "",
  needs: Text = "",
  collects: Text = "",
  turns_away: Text = "",
  prints: Bool = false,
  // The new screen also goes into the outline.
  is_for_outline: Bool = false,
}

pub fn ScreenForm.editing(position: Size, screen: Screen) -> ScreenForm {
  ScreenForm {
    replaces: position,
    name: screen.name,
    seconds: "{screen.seconds}",
    needs: screen.needs.join(", "),
    collects: screen.collects.join(", "),
    turns_away: screen.turns_away.join(", "),
    prints: screen.prints,
  }
}

pub fn ScreenForm.to_screen(self) -> Screen {
  Screen {
    name: unicode.trim(@name),
    seconds: whole_number(@seconds, "Seconds"),
    needs: tags(@needs),
    collects: tags(@collects),
    turns_away: tags(@turns_away),
    prints: @prints,
  }
}

pub data TravelerForm {
  replaces: Size? = none,
  name: Text = "",
  weight: Text = "",
  traits: Text = "",
}

pub fn TravelerForm.editing(position: Size, traveler: Traveler) -> TravelerForm {
  TravelerForm {
    replaces: position,
    name: traveler.name,
    weight: "{traveler.weight}",
    traits: traveler.traits.join(", "),
  }
}

pub fn TravelerForm.to_traveler(self) -> Traveler {
  Traveler {
    name: unicode.trim(@name),
    weight: whole_number(@weight, "Weight"),
    traits: tags(@traits),
  }
}

// `rename` and `duplicate` act on the current arrangement.
pub type Naming = add | duplicate | rename

pub data ArrangementForm { purpose: Naming, name: Text = "" }

// One that isn't new changes the selected branch.
pub data BranchForm { is_new: Bool, subject: Text = "", is_without: Bool = false }

pub fn BranchForm.editing(condition: Condition) -> BranchForm {
  BranchForm { is_new: false, subject: condition.subject(), is_without: condition is :lacks(_) }
}

pub fn BranchForm.to_condition(self) -> Condition {
  name = tag_spelling(@subject)
  if @is_without { :lacks(name) } else { :has(name) }
}

// Chooses a screen to put in the outline. The row below the last match makes a new screen.
pub data Picker { search: Text = "", selected: Size = 0 }

pub fn Picker.matches(self, screens: [Screen]) -> List<Text> {
  wanted = unicode.name_key(@search)
  names = screens.map(screen => screen.name).filter(name => unicode.name_key(name).contains(wanted))
  names.sorted_by(name => unicode.name_key(name) != wanted)  // An exact match comes first.
}

fn whole_number(typed: Str, label: Str) -> u32 {
  if unicode.trim(typed).to_int() is some(number) and u32.of(number) is some(fitting) {
    return fitting
  }

  fail Refusal {
    reason: "{label} must be a whole number from 0 to {Int(u32.max_value()).with_commas()}.",
  }
}

// Reads facts or traits that are separated by commas. Case and spaces around them don't count.
fn tags(typed: Str) -> List<Text> {
  Set.of(typed.split(',').map(part => tag_spelling(part))).keys().filter(tag => not tag.is_empty())
}

expect tags(" Bag Count,seat,, bag count ,") == ["bag count", "seat"] and tags("").is_empty()
expect whole_number(" 4294967295 ", "Weight") == 4294967295

test "a number has to be whole and in range" {
  expect whole_number(each("", "-1", "1.5", "ten", "4294967296"), "Weight") fails Refusal { .. }
}
