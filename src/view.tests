import ./driver { after_keys, down, escape, picture, render, up }
import ./fixtures { bags_and_pets, step }
import ./kiosk { Traveler }
import ./model { Kiosk, Stroke, TravelerSketch }
import ./plan { Plan }

test "the outline shows each screen's time, who sees it, and the followed traveler's clock" {
  shown = picture(after_keys(""))
  expect shown.contains("Outline, following Commuter") and shown.contains("Today ✓ valid")
  expect shown.contains("│ Count bags 0:08 54% │")
    and shown.contains("Print boarding pass · print 0:08 88% 1:41")
  expect picture(after_keys("t")).contains("│ Count bags 0:08 54% 1:38")
  expect shown.contains("Visa missing desk 2:43") and shown.contains("Average 137.7 s")
}

test "T and t follow the previous and the next traveler, and go round at either end" {
  (keys, name) = each(("T", "Lone child"), ("TT", "Hunter"), ("TTtt", "Commuter"))
  expect picture(after_keys(keys)).contains("Outline, following {name}")
}

test "a line that breaks a rule is marked, and explained when it's selected" {
  shown = picture(after_keys("[" + down.repeat(4)))
  expect shown.contains("Pass first ✗ 3 problems") and shown.contains("✗ Print boarding pass")
  expect shown.contains("✗ Travelers with foreign trip get a printout")
}

test "the screens are listed with their times and facts" {
  expect picture(after_keys("2")).contains("Choose seat 0:25 needs flight; collects seat")
}

test "each traveler's waste and repeated questions are reported" {
  shown = picture(after_keys("3" + down.repeat(4)))
  expect shown.contains("Vacationer 20 20% 3:04 0:07 3 finishes")
  expect shown.contains("Visa missing 4 4% 2:43 2:43 3 desk after 12")
  expect shown.contains("(bags, foreign trip, no visa) is sent to a desk at Check visa.")
  expect shown.contains("Asked again for name at Contact details, name at Scan passport")
}

test "arrangements are compared, and the selected one becomes current" {
  state = after_keys("4" + down)
  expect state.arrangement().name == "Checks first"
  expect picture(state).contains("Today ✓ valid 137.7 s 18.6 s 1.7 12%")
  expect picture(state).contains("Checks first ✓ valid 123.1 s 4.0 s 1.2 12%")
}

test "the details grow to hold all of an arrangement's problems" {
  expect picture(after_keys("[4"))
    .replace("\n", " ")
    .contains("reach Check visa before any screen collects passport.")
}

test "the top line counts every problem, and Compare lists the first ten" {
  shown = picture(after_keys("4", bags_and_pets(List.filled(12, step("Pay")))), (120, 30))
  expect shown.lines()[0].ends_with("A ✗ 12 problems 1 warning")
  expect shown.lines().filter(line => line.starts_with("✗")).map(line => "{line}")
    == List.filled(10, "✗ Travelers reach Pay before any screen collects seat.")
}

test "weights that are a year's passengers are shown whole" {
  var busy = Plan.sample()
  (busy.travelers[0].weight, busy.travelers[1].weight) = (12_500_000, 1_250_000)
  shown = picture(after_keys("3", busy))
  expect shown.contains("Commuter 12500000 91%") and shown.contains("Family 1250000 9%")
}

test "a narrow terminal doesn't cut the averages, or make a count of screens look like seconds" {
  shown = picture(after_keys("3"), (70, 24)).replace("\n", " ")
  expect shown.contains("desk after 12 screens") and shown.contains("12% go to a desk.")
}

test "? lists the keys" {
  expect picture(after_keys("?")).contains("u U undo or redo")
  shown = picture(after_keys("?"), (80, 24))
  expect shown.contains("s suggest the quickest order") and shown.contains("p pin a screen")
  expect shown.contains("1 2 3 4 go to a tab") and shown.contains("Esc close")
  expect not after_keys("?" + escape).is_help_open
}

// These fit on one page of a terminal of this size.
type PageOfStrokes = List<Stroke> where it.size <= 20
type FewTravelers = List<TravelerSketch> where 1 <= it.size <= 4
const roomy = (160, 40)

// The words in each row of a tab's first panel, below its headings.
fn panel_rows(state: App) -> List<Text> {
  picture(state, roomy)
    .lines()[3..]
    .map(line => "{line.trim_prefix("│").cut_text("││").0.trim_suffix("│").trim()}")
}

fn warning_mark(names: [Text], unmatched: [Text]) -> Text {
  if names.any(name => unmatched.has(name)) { "! " } else { "" }
}

// Expects each line of the outline, while the traveler at position `followed` is followed.
fn check_outline(built: Kiosk, people: [Traveler], followed: Size) {
  journeys = people.map(person => model.journey(built, person.traits))
  faults = model.faults(built)
  unmatched = model.unmatched(model.plan_of(built, people))
  shown = panel_rows(after_keys("t".repeat(followed), model.plan_of(built, people)))
  for row, line in model.rows(built.steps) {
    mark = if faults.any(fault => fault.0 == row) {
      "✗ "
    } else {
      warning_mark(model.traits_named(line.entry, built.screens), unmatched)
    }

    var expected = mark + "│ ".repeat(line.under.size)
    match line.entry {
      :branch(condition) => expected.add("▾ {words.condition(condition)}")
      :screen(name) => {
        screen = built.screens.first_where(screen => screen.name == name) else panic("it's listed")
        var seen = 0
        for at, person in people {
          if journeys[at].clocks.has(row) { seen += person.weight }
        }

        expected.add(name)
        if screen.turns_away.size > 0 { expected.add(" · check") }
        if screen.prints { expected.add(" · print") }
        if line.is_pinned { expected.add(" · pinned") }
        expected.add(
          " {words.clock(screen.seconds)} {words.share(seen, model.totals(built, people).weight)}"
        )
        if journeys[followed].clocks.get(row) is some(clock) {
          expected.add(" {words.clock(clock)}")
        }
      }
    }

    expect shown[row] == expected
  }
}

test "each line's mark, Time, Seen and Clock agree with a plain walk" (
  strokes: PageOfStrokes,
  sketches: FewTravelers,
) {
  (built, people) = (model.build(strokes), model.travelers_from(sketches))
  for followed in 0..people.size { check_outline(built, people, followed) }
}

test "the sample's columns agree with a plain walk, whoever is followed" {
  sample = Plan.sample()
  built = Kiosk { screens: sample.screens, steps: sample.arrangements[each(0..2)].steps }
  check_outline(built, sample.travelers, each(0..8))
}

test "the travelers' results and the averages agree with a plain walk" (
  strokes: PageOfStrokes,
  sketches: FewTravelers,
) {
  (built, people) = (model.build(strokes), model.travelers_from(sketches))
  sums = model.totals(built, people)
  shown = panel_rows(after_keys("3", model.plan_of(built, people)))
  for at, person in people {
    made = model.journey(built, person.traits)
    ending: Text = if made.desk is not none {
      "desk after {made.clocks.size.with_noun("screen", "screens")}"
    } else {
      "finishes"
    }

    times = "{words.clock(made.seconds)} {words.clock(made.wasted)}"
    share = words.share(person.weight, sums.weight)
    mark = warning_mark(person.traits, model.unmatched(model.plan_of(built, people)))
    expect shown[at]
      == "{mark}{person.name} {person.weight} {share} {times} {made.repeats.size} {ending}"
  }

  averages = [
    words.verdict(model.faults(built).size),
    words.average(sums.seconds, sums.weight, " s"),
    words.average(sums.wasted_seconds, sums.weight, " s"),
    words.average(sums.repeats, sums.weight),
    words.share(sums.sent_to_desk, sums.weight),
  ]
  compared = panel_rows(after_keys("4", model.plan_of(built, people)))
  expect compared[0].starts_with("A {averages.join(" ")}") and compared.has(words.summary(sums))
}

// Commands, and the fillings of forms, which random letters would seldom make.
const key_groups: [Str] = [
  "1",
  "2",
  "3",
  "4",
  "[",
  "]",
  "a",
  "b",
  "c",
  "d",
  "e",
  "n",
  "p",
  "s",
  "t",
  "T",
  "u",
  "U",
  "J",
  "K",
  "<",
  ">",
  "?",
  "\r",
  "\t",
  " ",
  "é",
  up,
  down,
  "\x1b[F",
  "aZ\t7\r",
  "bbags\r",
  "a\r",
]

test "no keys crash it at any size, no figure goes stale, and undo leads back to the start" (
  choices: List<u8>,
  is_sample: Bool,
  columns: u8,
  rows: u8,
) {
  set_time_limit(480s)  // A few runs have thousands of keys.
  start = if is_sample { Plan.sample() } else { Plan {} }
  var state = App.new(start), session = ui.Session.new((columns, rows % 50))
  for choice in choices {
    if key_groups.get(choice % (key_groups.size + 2)) is some(keys) {
      session.send_keys(keys)
    } else {
      session.send_event(:key(:escape, :plain))
    }

    _ = render(edit session, edit state)
    fresh = App.new(state.plan.value)
    expect state.studies == fresh.studies and state.unmatched == fresh.unmatched
  }

  while not state.past.is_empty() { state.undo() }
  expect state.plan.value == start
}
