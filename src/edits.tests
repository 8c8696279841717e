import ./driver { after_keys, arrangement_names, clear_field, down, escape, picture, up }
import ./fixtures { if_has, pinned, step }
import ./kiosk { Screen, Traveler }
import ./plan { Plan }

test "the selection follows a line that's moved, and the rules are checked at once" {
  state = after_keys("J")
  expect state.line()?.entry == :screen("Find booking") and state.cursor.line == 1
  expect picture(state).contains("✗ Confirm flight")
  expect after_keys("\x1b[1;2B").plan == state.plan
}

test "moving a check up cuts the waste" {
  state = after_keys(down.repeat(14) + "K".repeat(7))
  expect state.cursor.line == 1 and state.study().problems.is_empty()
  expect state.study().report.outcomes[7].wasted_seconds == 18
}

test "a line moves into a branch and out again" {
  to_check_booking = down.repeat(14)
  expect after_keys(to_check_booking + ">").line()?.place == [7, 3]
  expect after_keys(to_check_booking + "><").plan.value == Plan.sample()
}

test "a move that can't be made says why, until the next key" {
  expect picture(after_keys("K")).contains("already at the top") and after_keys("K").past.is_empty()
  expect after_keys("K" + down).notice is none
}

test "undo goes back to where the change was, and redo makes it again" {
  undone = after_keys(down.repeat(6) + "d]3u")
  expect undone.plan.value == Plan.sample() and undone.tab == :outline
  expect undone.cursor.arrangement == 0 and undone.cursor.line == 6
  expect after_keys("JJuuUU").plan == after_keys("JJ").plan
  expect picture(after_keys("JudU")).contains("nothing to redo")
}

test "a branch is deleted with all that's under it, and one u brings it back" {
  to_bags = down.repeat(6)
  expect picture(after_keys(to_bags))
    .contains("Only travelers with bags see the steps under this branch.")

  deleted = picture(after_keys(to_bags + "d"))
  expect deleted.ends_with("\nRemoved the branch and all that was under it. Press u to undo.")
  expect not deleted.contains("Count bags") and not deleted.contains("Average 137.7 s")
  expect picture(after_keys(to_bags + "du")).contains("Average 137.7 s")
  expect picture(after_keys(to_bags + "duu")).ends_with("\nThere's nothing to undo.")
}

test "an outline can be emptied" {
  expect picture(after_keys("d".repeat(20) + "JKn")).contains("This outline is empty.")
}

test "n goes round the lines that break a rule" {
  expect after_keys("[n").line()?.entry == :screen("Print boarding pass")
  expect after_keys("[nnn").line()?.entry == :screen("Check visa")
  expect after_keys("[nnnn").cursor == after_keys("[n").cursor
}

test "a screen is added from its form" {
  state = after_keys("2a Sign \t12\tBooking\tSignature, name\tpet\t \r")
  expect state.form is none
    and state.plan.screens[state.cursor.screen] == Screen {
      name: "Sign",
      seconds: 12,
      needs: ["booking"],
      collects: ["signature", "name"],
      turns_away: ["pet"],
      prints: true,
    }
}

test "a screen that's edited changes in every arrangement" {
  state = after_keys("2e!\t{clear_field}16\r")
  expect state.studies.all(studied => studied.lines[0].entry == :screen("Find booking!"))
  expect state.studies.all(studied => studied.stops[0].screen.seconds == 16)
}

test "a form that's refused stays open with its text, and changes nothing" {
  state = after_keys("2achoose SEAT\t5\r")
  expect state.plan.value == Plan.sample() and state.past.is_empty()
  expect picture(state).contains("is listed twice") and picture(state).contains("Name choose SEAT")
  expect picture(after_keys("2aSign\r")).contains("Seconds must be a whole number")
}

test "Esc drops a form, and letters in one aren't commands" {
  state = after_keys("2adqu3{escape}")
  expect state.form is none and state.tab == :screens and state.plan.value == Plan.sample()
}

test "a screen can be deleted only when no arrangement uses it" {
  expect picture(after_keys("2d")).contains("Find booking is still in the outline of Today.")
  expect after_keys("2aSign\t5\rd").plan.value == Plan.sample()
}

test "travelers are added, edited and deleted" {
  added = after_keys("3aPilot\t100\tCrew\r")
  expect added.plan.travelers[8] == Traveler { name: "Pilot", weight: 100, traits: ["crew"] }
  expect picture(added).contains("6% go to a desk")
  expect after_keys("3\r\t0\r").plan.travelers[0].weight == 340
  expect picture(after_keys("3" + "d".repeat(9) + "e1t")).contains("no travelers to average over")
}

test "arrangements are copied, added and renamed, and the last can't be deleted" {
  copied = after_keys("4c\r1d")
  expect copied.arrangement().name == "Today copy" and copied.study().lines.size == 17
  expect copied.studies[0].lines.size == 18
  expect after_keys("4aNew\r").study().lines.is_empty()
  expect after_keys("4e!\r").arrangement().name == "Today!"
  expect picture(after_keys("4ddd")).contains("A plan needs at least one arrangement.")
}

test "a second copy is refused until it has a name of its own" {
  copy_twice = "4c\r{up}c\r"
  refused = after_keys(copy_twice)
  expect refused.form is not none
  expect picture(refused).contains(`The arrangement "Today copy" is listed twice.`)
  expect arrangement_names(after_keys(copy_twice + "2\r"))
    == ["Today", "Today copy2", "Today copy", "Checks first", "Pass first"]
}

test "a plan is built from nothing, in the outline" {
  state = after_keys("aHello\r\t5\rbBags\raTags\r\t10\rahel\r<", Plan {})
  expect state.plan.screens.map(screen => screen.name) == ["Hello", "Tags"]
  expect state.arrangement().steps == [step("Hello"), if_has("bags", [step("Tags")]), step("Hello")]
}

test "the picker prefers an exact match, and the arrows choose another" {
  start = Plan {
    screens: [Screen { name: "Seat map", seconds: 1 }, Screen { name: "Seat", seconds: 1 }],
  }

  expect after_keys("aseat\r", start).arrangement().steps == [step("Seat")]
  expect after_keys("aseat{down}\r", start).arrangement().steps == [step("Seat map")]
}

test "a screen that's made in the outline is undone in one step" {
  expect after_keys("aSign\r\t5\ru").plan.value == Plan.sample()
}

test "a branch is turned round, and keeps its steps" {
  state = after_keys(down.repeat(6) + "e\t \r")
  expect state.line()?.entry == :branch(:lacks("bags")) and state.study().lines.size == 18
  expect picture(state).contains("✗ 2 problems")
  expect picture(after_keys("b\r")).contains("Every trait needs a name.")
}

test "e in the outline edits the screen on that line" {
  expect after_keys("]{down}e!\r").plan.screens[12].name == "Check booking!"
}

test "a form lists the traits that only a branch has, and the facts that are only needed" {
  expect picture(after_keys("bchecked bags\r3a", Plan {})).contains("Traits in use: checked bags")
  expect picture(after_keys("2aPay\t5\tbag count\ra", Plan {})).contains("Facts in use: bag count")
}

test "facts and traits keep their spelling" {
  expect after_keys("3aAnn\t1\tÜbergröße, Αποσκευές\r", Plan {}).plan.travelers[0].traits
    == ["übergröße", "αποσκευές"]
}

test "a bag's mass isn't taken for its measurements" {
  state = after_keys("aWeigh\r\t5\t\tMasse\raPay\r\t5\tMaße\r", Plan {})
  expect state.plan.screens.size == 1
  expect picture(state).contains(`The fact "maße" is too like "masse".`)
}

test "p pins and unpins a screen's line, and not a branch" {
  expect picture(after_keys("p")).contains("Find booking · pinned 0:15")
  expect after_keys(each("pp", "pu")).plan.value == Plan.sample()
  expect after_keys("p", Plan {}).past.is_empty()

  on_branch = after_keys(down.repeat(6) + "p")
  expect picture(on_branch).contains("Only a screen can be pinned.") and on_branch.past.is_empty()
}

test "a pin stays with its own line through a move, a rename and a copy" {
  state = after_keys("aHello\r\t5\rbbags\rahello\r<pKe!\r4c\r", Plan {})
  expect state.plan.arrangements.size == 2
  for arrangement in state.plan.arrangements {
    expect arrangement.steps == [step("Hello!"), pinned("Hello!"), if_has("bags", [])]
  }
}

test "a pin shows on a long line in a terminal of 80 columns" {
  expect picture(after_keys(down.repeat(15) + "p")).contains("Print boarding pass… · pinned 0:08")
}
