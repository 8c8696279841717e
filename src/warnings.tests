import ./app { App }
import ./driver { after_keys, clear_field, down, picture }
import ./export
import ./model { Kiosk, Stroke, TravelerSketch }
import ./plan { Arrangement, Plan }

fn top_line(state: App) -> Text { "{picture(state).lines()[0]}" }

// The rows of the first panel that have the mark.
fn marked(state: App) -> List<Text> {
  picture(state).lines().filter_map(line => line.strip_prefix("│! ").map(rest => "{rest}"))
}

const mistype_pet = "{down.repeat(14)}e\t\t\t\t{clear_field}no guardian, pets\r"

test "the sample has no warnings" {
  state = after_keys(each("1", "2", "3", "]", "["))
  expect not picture(state).contains("warning") and not picture(state).contains("!")
}

test "a check's mistyped trait is marked, and so is the traveler that it now misses" {
  in_outline = after_keys(mistype_pet)
  expect top_line(in_outline).ends_with("Today ✓ valid 2 warnings")
  expect marked(in_outline) is [line] and line.starts_with("Check booking")
  expect picture(in_outline).contains(`No traveler has "pets".`)

  in_screens = after_keys("{mistype_pet}2")
  expect marked(in_screens) is [screen] and screen.starts_with("Check booking")
  expect picture(in_screens).contains(`No traveler has "pets".`)

  in_travelers = after_keys("{mistype_pet}3{down.repeat(5)}")
  expect marked(in_travelers) is [traveler] and traveler.starts_with("Dog owner")
  expect picture(in_travelers).contains(`No branch or check uses "pet".`)

  undone = picture(after_keys("{mistype_pet}u"))
  expect not undone.contains("warning") and not undone.contains("!")
}

test "a warning isn't a problem" {
  state = after_keys("{mistype_pet}n")
  expect picture(state).contains("keeps both rules") and picture(state).contains("Average 138.2 s")
  text = export.document(state.plan, state.arrangement()) else panic("it's valid")
  expect not text.contains("!")
    and not text.contains("warning")
    and not text.contains("No traveler")
}

test "a traveler's mistyped trait marks only that traveler" {
  keys = "3{down}e\t\t{clear_field}bag\r"
  expect top_line(after_keys(keys)).ends_with("✓ valid 1 warning")
  expect marked(after_keys(keys)) is [traveler] and traveler.starts_with("Family")
  expect not picture(after_keys(keys + each("1", "2"))).contains("!")
}

test "a problem takes a warning's mark, and is explained first" {
  state = after_keys(mistype_pet + "K".repeat(8))
  expect top_line(state).ends_with("✗ 1 problem 2 warnings")
  expect marked(state).is_empty() and picture(state).contains("│✗ Check booking")
  (_, some(rest)) =
    picture(state).cut_text("✗ Travelers reach Check booking") else panic("it's shown")
  expect rest.contains(`No traveler has "pets".`)
}

type FewStrokes = List<Stroke> where it.size <= 12
type FewTravelers = List<TravelerSketch> where it.size <= 3

// Selects a row, and expects its mark, and a sentence for each of these traits and no other.
fn check_row(
  whole: Plan,
  tab: Str,
  row: Size,
  names: [Text],
  opening: Str,
  is_broken: Bool = false,
) {
  shown =
    picture(after_keys(tab + down.repeat(row), whole), (160, 40)).lines().map(line => "{line}")
  warned = names.filter(name => model.unmatched(whole).has(name))
  expect shown[3 + row].starts_with("│! ") == (not warned.is_empty() and not is_broken)
  expect shown.filter(line => line.starts_with("! "))
    == warned.map(name => "! {opening} \"{name}\".")
}

test "just the unmatched traits get warnings, wherever in the plan they're named" (
  strokes: FewStrokes,
  sketches: FewTravelers,
) {
  // A third of the steps go in each of two arrangements, which leaves some screens unused.
  built = model.build(strokes)
  third = built.steps.size.ceil_div(3)
  first = Kiosk { ..built, steps: built.steps.first_items(third) }
  var whole = model.plan_of(first, model.travelers_from(sketches))
  whole.arrangements.push(Arrangement { name: "B", steps: built.steps[third..].first_items(third) })

  count = model.unmatched(whole).size
  expect top_line(App.new(whole)).ends_with(" {count.with_noun("warning", "warnings")}")
    == (count > 0)

  for row, line in model.rows(first.steps) {
    names = model.traits_named(line.entry, whole.screens)
    check_row(
      whole,
      "1",
      row,
      names,
      "No traveler has",
      model.faults(first).any(fault => fault.0 == row),
    )
  }

  for row, screen in whole.screens {
    check_row(whole, "2", row, screen.turns_away, "No traveler has")
  }

  for row, person in whole.travelers {
    check_row(whole, "3", row, person.traits, "No branch or check uses")
  }
}
