import ./driver { after_keys, down, picture }
import ./plan { Plan }

test "the selection follows a line that's moved, and the rules are checked at once" {
  state = after_keys("J")
  expect state.line()?.entry == :screen("Find booking") and state.cursor.line == 1
  expect picture(state).contains("✗ Confirm flight")
  expect after_keys("\x1b[1;2B").plan == state.plan
}

test "moving a check up cuts the waste" {
  state = after_keys(down.repeat(14) + "K".repeat(7))
  expect state.cursor.line == 1 and state.study().problems.is_empty()
  expect state.study().report.outcomes[7].wasted_seconds == 18
}

test "a line moves into a branch and out again" {
  to_check_booking = down.repeat(14)
  expect after_keys(to_check_booking + ">").line()?.place == [7, 3]
  expect after_keys(to_check_booking + "><").plan.value == Plan.sample()
}

test "a move that can't be made says why, until the next key" {
  expect picture(after_keys("K")).contains("already at the top") and after_keys("K").past.is_empty()
  expect after_keys("K" + down).notice is none
}

test "undo goes back to where the change was, and redo makes it again" {
  undone = after_keys(down.repeat(6) + "d]3u")
  expect undone.plan.value == Plan.sample() and undone.tab == :outline
  expect undone.cursor.arrangement == 0 and undone.cursor.line == 6
  expect after_keys("JJuuUU").plan == after_keys("JJ").plan
  expect picture(after_keys("JudU")).contains("nothing to redo")
}

test "an outline can be emptied" {
  expect picture(after_keys("d".repeat(20) + "JKn")).contains("This outline is empty.")
}

test "n goes round the lines that break a rule" {
  expect after_keys("[n").line()?.entry == :screen("Print boarding pass")
  expect after_keys("[nnn").line()?.entry == :screen("Check visa")
  expect after_keys("[nnnn").cursor == after_keys("[n").cursor
}
