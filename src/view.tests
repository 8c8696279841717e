import ./driver { after_keys, down, escape, picture, render }
import ./plan { Plan }

test "the outline shows each screen's time, who sees it, and the followed traveler's clock" {
  shown = picture(after_keys(""))
  expect shown.contains("Outline, following Commuter") and shown.contains("Today ✓ valid")
  expect shown.contains("│ Count bags 0:08 54% │")
    and shown.contains("Print boarding pass · print 0:08 88% 1:41")
  expect picture(after_keys("t")).contains("│ Count bags 0:08 54% 1:38")
  expect shown.contains("Visa missing desk 2:43") and shown.contains("Average 137.7 s")
}

test "a line that breaks a rule is marked, and explained when it's selected" {
  shown = picture(after_keys("[" + down.repeat(4)))
  expect shown.contains("Pass first ✗ 3 problems") and shown.contains("✗ Print boarding pass")
  expect shown.contains("✗ Travelers with foreign trip get a printout")
}

test "the screens are listed with their times and facts" {
  expect picture(after_keys("2")).contains("Choose seat 0:25 needs flight; collects seat")
}

test "each traveler's waste and repeated questions are reported" {
  shown = picture(after_keys("3" + down.repeat(4)))
  expect shown.contains("Vacationer 20 20% 3:04 0:07 3 finishes")
  expect shown.contains("Visa missing 4 4% 2:43 2:43 3 desk after 12")
  expect shown.contains("(bags, foreign trip, no visa) is sent to a desk at Check visa.")
  expect shown.contains("Asked again for name at Contact details, name at Scan passport")
}

test "arrangements are compared, and the selected one becomes current" {
  state = after_keys("4" + down)
  expect state.arrangement().name == "Checks first"
  expect picture(state).contains("Today ✓ valid 137.7 s 18.6 s 1.7 12%")
  expect picture(state).contains("Checks first ✓ valid 123.1 s 4.0 s 1.2 12%")
}

test "the details grow to hold all of an arrangement's problems" {
  expect picture(after_keys("[4"))
    .replace("\n", " ")
    .contains("reach Check visa before any screen collects passport.")
}

test "? lists the keys" {
  expect picture(after_keys("?")).contains("u U undo or redo")
  expect not after_keys("?" + escape).is_help_open
}

// Commands, and the fillings of forms, which random letters would seldom make.
const key_groups: [Str] = [
  "1",
  "2",
  "3",
  "4",
  "[",
  "]",
  "a",
  "b",
  "c",
  "d",
  "e",
  "n",
  "t",
  "T",
  "u",
  "U",
  "J",
  "K",
  "<",
  ">",
  "?",
  "\r",
  "\t",
  " ",
  "é",
  "\x1b[A",
  down,
  "\x1b[F",
  "aZ\t7\r",
  "bbags\r",
  "a\r",
]

test "no keys crash it at any size, no figure goes stale, and undo leads back to the start" (
  choices: List<u8>,
  is_sample: Bool,
  columns: u8,
  rows: u8,
) {
  set_time_limit(120s)
  start = if is_sample { Plan.sample() } else { Plan {} }
  var state = App.new(start), session = ui.Session.new((columns, rows % 50))
  for choice in choices {
    if key_groups.get(choice % (key_groups.size + 2)) is some(keys) {
      session.send_keys(keys)
    } else {
      session.send_event(:key(:escape, :plain))
    }

    _ = render(edit session, edit state)
    expect state.studies == App.new(state.plan.value).studies
  }

  while not state.past.is_empty() { state.undo() }
  expect state.plan.value == start
}
