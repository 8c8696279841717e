// Everything that the team has written down, and its form in a file.
import json { Json }
import unicode
import ./kiosk { Screen, Traveler }
import ./outline { Step }

// One way of ordering and nesting the plan's screens. It may use a screen any number of times.
pub data Arrangement { name: Text, steps: List<Step> = [] }

pub data Plan {
  screens: List<Screen> = [],
  travelers: List<Traveler> = [],
  arrangements: List<Arrangement> = [Arrangement { name: "First draft" }],
}

pub Plan is Json { is_saved = true }

// Why a file or an edit was rejected, in words for the user.
pub data Refusal { reason: Text }

pub fn Plan.from_json(source: [u8]) -> Plan {
  plan = json.decode_saved<Plan>(source) catch e {
    fail Refusal { reason: if e.path.is_empty() { "{e}" } else { "{e.path}: {e.reason}" } }
  }

  plan.validate()
  plan
}

pub fn Plan.to_json(self) -> Text {
  json.pretty(json.encode_deep(self) catch _ { panic("a valid plan isn't too deep") }) + "\n"
}

const sample_json: [u8] = embed "sample.json"

// A small airport, to try the program on.
pub fn Plan.sample() -> Plan {
  Plan.from_json(sample_json) catch _ { panic("the sample is valid") }
}

// Every trait that a traveler has, or that a check or a branch names.
pub fn Plan.traits(self) -> List<Text> { Set.of(@traits_had() + @traits_named()).keys() }

pub fn Plan.traits_had(self) -> List<Text> { @travelers.flat_map(traveler => traveler.traits) }

// The traits that a listed check, or a branch in any arrangement, names.
pub fn Plan.traits_named(self) -> List<Text> {
  @screens.flat_map(screen => screen.turns_away)
    + @arrangements.flat_map(arrangement => outline.traits(arrangement.steps))
}

// Every fact that a screen collects or needs.
pub fn Plan.facts(self) -> List<Text> {
  Set.of(@screens.flat_map(screen => screen.collects + screen.needs)).keys()
}

// The name that's wanted, or if that's taken, the same with 2, 3 and so on after it.
pub fn Plan.unused_arrangement_name(self, wanted: Str) -> Text {
  taken = Set.of(@arrangements.map(arrangement => unicode.name_key(arrangement.name)))
  var name: Text = wanted, number = 1
  while taken.has(unicode.name_key(name)) {
    number += 1
    name = "{wanted} {number}"
  }

  name
}

// Fails unless the plan can be saved, every name is usable, and every screen that an arrangement
// uses is listed.
pub fn Plan.validate(self) {
  _ = json.encode_deep(self) catch _ {
    fail Refusal { reason: "Branches nested that deeply can't be saved." }
  }

  validate_names("screen", @screens.map(screen => screen.name))
  for screen in @screens {
    validate_tags("fact", screen.needs)
    validate_tags("fact", screen.collects)
    validate_tags("trait", screen.turns_away)
  }

  validate_names("traveler", @travelers.map(traveler => traveler.name))
  for traveler in @travelers { validate_tags("trait", traveler.traits) }

  if @arrangements.is_empty() {
    fail Refusal { reason: "A plan needs at least one arrangement." }
  }

  validate_names("arrangement", @arrangements.map(arrangement => arrangement.name))
  listed = Set.of(@screens.map(screen => screen.name))
  for arrangement in @arrangements {
    for line in outline.lines(arrangement.steps) {
      match line.entry {
        :branch(condition) => validate_tags("trait", [condition.subject()])
        :screen(name) => if not listed.has(name) {
          fail Refusal {
            reason: "\"{arrangement.name}\" uses \"{name}\", which isn't a listed screen.",
          }
        }
      }
    }
  }

  validate_distinct("fact", @facts())
  validate_distinct("trait", @traits())
}

// A space at either end of a name would spoil its markup in an export.
fn validate_names(kind: Str, names: [Text]) {
  validate_usable(kind, names)
  for name in names {
    if name != unicode.trim(name) {
      fail Refusal { reason: "Write the {kind} \"{name}\" as \"{unicode.trim(name)}\"." }
    }
  }
}

fn validate_usable(kind: Str, names: [Text]) {
  var seen = Set<Text>()
  for name in names {
    if unicode.trim(name).is_empty() { fail Refusal { reason: "Every {kind} needs a name." } }
    if name.chars.any(char => char.is_unsafe_to_print()) {
      fail Refusal { reason: "No {kind} can have a control character in its name." }
    }

    if not seen.add(unicode.name_key(name)) {
      fail Refusal { reason: "The {kind} \"{name}\" is listed twice." }
    }
  }
}

// How a fact or a trait is written in a plan.
pub fn tag_spelling(typed: Str) -> Text { unicode.nfc(unicode.lower(unicode.trim(typed))) }

// Facts and traits are matched exactly, so each has only one spelling. Commas separate them.
fn validate_tags(kind: Str, tags: [Text]) {
  validate_usable(kind, tags)
  for tag in tags {
    if tag.has(',') {
      fail Refusal { reason: "The {kind} \"{tag}\" can't have a comma in it." }
    }

    if tag != tag_spelling(tag) {
      fail Refusal { reason: "Write the {kind} \"{tag}\" as \"{tag_spelling(tag)}\"." }
    }
  }
}

// Words that are the same in capitals may be one word (größe, grösse) or two (maße, masse). Only
// the user can tell, so a plan can't have both.
fn validate_distinct(kind: Str, tags: [Text]) {
  var spellings = Map<Text, Text>()
  for tag in tags {
    first = spellings.get_or_insert(unicode.name_key(tag), tag)
    if first != tag {
      fail Refusal { reason: "The {kind} \"{tag}\" is too like \"{first}\"." }
    }
  }
}
