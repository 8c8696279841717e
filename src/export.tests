import ./fixtures { if_has, if_lacks, step }
import ./model { Kiosk, Stroke, TravelerSketch }
import ./outline { Branch }

test "the document has the whole flow and each traveler's results" {
  whole = Plan {
    screens: [
      Screen { name: "Find", seconds: 15, collects: ["booking"] },
      Screen { name: "Pets", seconds: 50, needs: ["booking"], turns_away: ["pet"] },
      Screen { name: "Pass", seconds: 8, prints: true },
    ],
    travelers: [
      Traveler { name: "A | <b>", weight: 3, traits: ["bags"] },
      Traveler { name: "Owner", weight: 1, traits: ["bags", "pet"] },
    ],
  }

  steps = [
    step("Find"),
    if_has("bags", [if_lacks("pet", [step("Find")]), step("Pets")]),
    step("Pass"),
  ]
  expect document(whole, Arrangement { name: "Plan #1", steps }) == """
    # Plan \\#1

    ## Flow

    - **Find** (0:15): collects booking
    - *Only travelers with bags:*
      - *Only travelers without pet:*
        - **Find** (0:15): collects booking
      - **Pets** (0:50): needs booking; turns away pet
    - **Pass** (0:08): prints

    ## Travelers

    | Traveler | Traits | Weight | Time | Wasted | Ending | Asked again for |
    |-|-|-:|-:|-:|-|-|
    | A \\| \\<b\\> | bags | 3 | 1:28 | 0:15 | finishes | booking at Find |
    | Owner | bags, pet | 1 | 1:05 | 1:05 | is sent to a desk at Pets |  |

    Average 82.3 s, 27.5 s wasted, 0.8 repeated questions. 25% go to a desk.

    """
}

test "an arrangement that breaks a rule has no document, even with no sample travelers" {
  whole = Plan { ..Plan.sample(), travelers: [] }
  expect whole.arrangements.map(arrangement => document(whole, arrangement) is not none)
    == [true, true, false]
}

test "a name with a semicolon in it isn't read as another duty" {
  whole = Plan { screens: [Screen { name: "Pets", seconds: 5, turns_away: ["pet; prints"] }] }
  text = document(whole, Arrangement { name: "A", steps: [step("Pets")] }) else panic("it's valid")
  expect section(text, "Flow") == [`- **Pets** (0:05): turns away "pet; prints"`]
}

// Cuts the text at each mark that isn't escaped, and undoes the escapes.
fn cut_at(text: Str, mark: Char) -> List<Text> {
  var pieces: List<Text> = [""], is_escaped = false
  for char in text.chars {
    if is_escaped or (char != mark and char != '\\') {
      pieces[pieces.size - 1].push_char(char)
    } else if char == mark {
      pieces.push("")
    }

    is_escaped = char == '\\' and not is_escaped
  }

  pieces
}

// Reads a flow as whoever builds the kiosk would, going by its indents.
fn read_steps(lines: [Str], edit at: Int, indent: Str, edit screens: List<Screen>) -> List<Step> {
  var steps = List<Step>()
  while lines.get(at) is some(line) and line.strip_prefix("{indent}- ") is some(item) {
    at += 1
    match cut_at(item, '*') {
      ["", "", name, "", details] => {
        screens.push_unique(read_screen(name, details))
        steps.push(:screen(name))
      }
      ["", heading, ""] => {
        (word, subject) = heading.trim_prefix("Only travelers ").trim_suffix(":").cut(' ')
        name = subject else panic("a branch names a trait")
        when = if word == "with" { Condition.has(name) } else { Condition.lacks(name) }
        inside = read_steps(lines, edit at, "{indent}  ", edit screens)
        steps.push(:branch(Branch { when, steps: inside }))
      }
      else => panic("a line is a screen or a branch")
    }
  }

  steps
}

fn read_screen(name: Str, details: Str) -> Screen {
  (time, some(duties)) = details.trim_prefix(" (").cut_text("): ") else panic("a screen has duties")
  [minutes, seconds] = time.split(':').filter_map(part => part.to_int()) else panic("it has a time")
  var screen = Screen { name, seconds: u32(minutes * 60 + seconds) }
  if duties == "needs and collects nothing" { return screen }
  for duty in duties.split_text("; ") {
    if duty.strip_prefix("needs ") is some(names) { screen.needs = listed(names) }
    if duty.strip_prefix("collects ") is some(names) { screen.collects = listed(names) }
    if duty.strip_prefix("turns away ") is some(names) { screen.turns_away = listed(names) }
    if duty == "prints" { screen.prints = true }
  }

  screen
}

fn listed(names: Str) -> List<Text> { names.split_text(", ").map(name => "{name}") }

fn section(text: Str, title: Str) -> List<Str> {
  from text

  (_, some(rest)) = text.cut_text("\n## {title}\n\n") else panic("the section is there")
  lines = rest.lines()
  copy lines[..lines.find_where(line => line.is_empty()) else lines.size]
}

const odd_endings: [Str] = ["", "**", "\\", "** (0:01): prints", " | é_[x]", "`<b>&#~"]

test "the flow that a reader finds in the document is the outline, and keeps both rules" (
  strokes: List<Stroke>,
) {
  var built = model.mended(model.build(strokes))
  for at, edit screen in built.screens {
    name = screen.name + odd_endings[at % odd_endings.size]
    outline.rename_screen(edit built.steps, screen.name, name)
    screen.name = name
  }

  whole = model.plan_of(built, [])
  text = document(whole, whole.arrangements[0]) else panic("a mended outline is exported")
  lines = section(text, "Flow")
  var screens = List<Screen>(), at = 0
  steps = read_steps(lines, edit at, "", edit screens)
  expect at == lines.size
  expect Kiosk { screens, steps } == Kiosk { ..built, steps: model.without_pins(built.steps) }
  expect document(whole, Arrangement { name: "A", steps }) == text
  expect model.faults(Kiosk { screens, steps }).is_empty()
}

test "the document's results agree with a plain walk" (
  strokes: List<Stroke>,
  sketches: List<TravelerSketch>,
) {
  built = model.mended(model.build(strokes))
  whole = model.plan_of(built, model.travelers_from(sketches))
  text = document(whole, whole.arrangements[0]) else panic("a mended outline is exported")
  table_rows = section(text, "Travelers")[2..]
  expect table_rows.size == whole.travelers.size
  for at, person in whole.travelers {
    made = model.journey(built, person.traits)
    ending: Text = if made.desk is some(check) {
      "is sent to a desk at {check}"
    } else {
      "finishes"
    }

    expect cut_at(table_rows[at], '|')[1..8].map(cell => "{cell.trim()}") == [
      person.name,
      words.traits(person),
      "{person.weight}",
      words.clock(made.seconds),
      words.clock(made.wasted),
      ending,
      made.repeats.join(", "),
    ]
  }

  expect text.ends_with("\n\n{words.summary(model.totals(built, whole.travelers))}\n")
}
