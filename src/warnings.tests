import ./app { App }
import ./driver { after_keys, clear_field, down, picture }
import ./export

fn top_line(state: App) -> Text { "{picture(state).lines()[0]}" }

// The rows of the first panel that have the mark.
fn marked(state: App) -> List<Text> {
  picture(state).lines().filter_map(line => line.strip_prefix("│! ").map(rest => "{rest}"))
}

const mistype_pet = "{down.repeat(14)}e\t\t\t\t{clear_field}no guardian, pets\r"

test "the sample has no warnings" {
  state = after_keys(each("1", "2", "3", "]", "["))
  expect not picture(state).contains("warning") and not picture(state).contains("!")
}

test "a check's mistyped trait is marked, and so is the traveler that it now misses" {
  in_outline = after_keys(mistype_pet)
  expect top_line(in_outline).ends_with("Today ✓ valid 2 warnings")
  expect marked(in_outline) is [line] and line.starts_with("Check booking")
  expect picture(in_outline).contains(`No traveler has "pets".`)

  in_screens = after_keys("{mistype_pet}2")
  expect marked(in_screens) is [screen] and screen.starts_with("Check booking")
  expect picture(in_screens).contains(`No traveler has "pets".`)

  in_travelers = after_keys("{mistype_pet}3{down.repeat(5)}")
  expect marked(in_travelers) is [traveler] and traveler.starts_with("Dog owner")
  expect picture(in_travelers).contains(`No branch or check uses "pet".`)

  undone = picture(after_keys("{mistype_pet}u"))
  expect not undone.contains("warning") and not undone.contains("!")
}

test "a warning isn't a problem" {
  state = after_keys("{mistype_pet}n")
  expect picture(state).contains("keeps both rules") and picture(state).contains("Average 138.2 s")
  text = export.document(state.plan, state.arrangement()) else panic("it's valid")
  expect not text.contains("!")
    and not text.contains("warning")
    and not text.contains("No traveler")
}

test "a traveler's mistyped trait marks only that traveler" {
  keys = "3{down}e\t\t{clear_field}bag\r"
  expect top_line(after_keys(keys)).ends_with("✓ valid 1 warning")
  expect marked(after_keys(keys)) is [traveler] and traveler.starts_with("Family")
  expect not picture(after_keys(keys + each("1", "2"))).contains("!")
}

test "a problem takes a warning's mark, and is explained first" {
  state = after_keys(mistype_pet + "K".repeat(8))
  expect top_line(state).ends_with("✗ 1 problem 2 warnings")
  expect marked(state).is_empty() and picture(state).contains("│✗ Check booking")
  (_, some(rest)) =
    picture(state).cut_text("✗ Travelers reach Check booking") else panic("it's shown")
  expect rest.contains(`No traveler has "pets".`)
}
