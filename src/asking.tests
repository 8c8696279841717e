import ./driver { after_keys, arrangement_names, down, picture, problems, said }
import ./export
import ./fixtures { bags_and_pets, if_has, if_lacks, sketch, step, steps_of }
import ./kiosk { Traveler }
import ./model { Kiosk }
import ./plan { Plan }

fn bag_drop(take steps: List<Step>) -> Plan {
  screens = [
    Screen { name: "Welcome", seconds: 4 },
    Screen { name: "Any bags?", seconds: 8, collects: ["bags"] },
    Screen { name: "Dangerous goods", seconds: 10, turns_away: ["restricted item"] },
    Screen { name: "Cabin rules", seconds: 6 },
    Screen { name: "Weigh bags", seconds: 12, collects: ["bags"] },
  ]
  model.plan_of(Kiosk { screens, steps }, [
    Traveler { name: "Commuter", weight: 6 },
    Traveler { name: "Family", weight: 3, traits: ["bags"] },
    Traveler { name: "Hunter", weight: 1, traits: ["bags", "restricted item"] },
  ])
}

const goods = if_has("bags", [step("Dangerous goods")])
const cabin = if_lacks("bags", [step("Cabin rules")])

test "a branch stays below the question that decides it" {
  start = bag_drop([step("Any bags?"), goods])
  unmoved = after_keys("s", start)
  expect problems(unmoved).is_empty()
  expect unmoved.plan.value == start and said(unmoved) == "No order is quicker."

  state = after_keys("s", bag_drop([step("Welcome"), step("Any bags?"), goods]))
  expect sketch(state.arrangement().steps) == "Any bags?, with bags (Dangerous goods), Welcome"
  expect said(state) == "Average 16.0 s → 15.6 s. No order is quicker."
}

test "a branch above its question is flagged and not exported, and s mends it" {
  start = bag_drop([goods, cabin, step("Any bags?")])
  expect problems(after_keys("", start)) == [
    "Travelers with bags reach Dangerous goods before any screen collects bags.",
    "Travelers without bags reach Cabin rules before any screen collects bags.",
  ]
  expect export.document(start, start.arrangements[0]) is none

  state = after_keys("s", start)
  expect sketch(state.arrangement().steps)
    == "Any bags?, with bags (Dangerous goods), without bags (Cabin rules)"
  expect said(state) == "Average 14.8 s → 15.6 s. No order is quicker."

  blocked = after_keys(down.repeat(4) + "ps", start)
  expect said(blocked) == "No order keeps the rules and the pins."
    and arrangement_names(blocked).size == 1
}

test "a screen that's unused, or under a branch on its trait, doesn't ask it" {
  expect problems(after_keys("", bag_drop([goods, cabin]))).is_empty()

  start = bag_drop([step("Welcome"), if_has("bags", steps_of(["Weigh bags", "Dangerous goods"]))])
  expect problems(after_keys("", start)).is_empty()
  state = after_keys("s", start)
  expect sketch(state.arrangement().steps)
    == "with bags (Dangerous goods), Welcome, with bags (Weigh bags)"
  expect said(state) == "Average 12.8 s → 11.2 s. No order is quicker."
}

test "a trait counts once, however many branches and lists need it" {
  var start = bag_drop([if_has("bags", [if_lacks("pet", [goods])]), step("Any bags?")])
  if each(false, true) { start.screens[2].needs = ["bags"] }
  expect problems(after_keys("", start)) == [
    "Travelers with bags and without pet reach Dangerous goods before any screen collects bags.",
  ]
}

test "a screen's needs are shown and exported as they were typed" {
  state = after_keys(down + down, bag_drop([step("Any bags?"), cabin]))
  expect picture(state).contains("Cabin rules: needs and collects nothing")
  document = export.document(state.plan, state.arrangement()) else panic("it's valid")
  expect document.contains("**Cabin rules** (0:06): needs and collects nothing")
}

const bag_directions = if_has("bags", [step("Bag directions")])

test "a screen's own needs are listed first, and then its branches' from the outermost inward" {
  pay = if_has("pet", [if_lacks("bags", [step("Pay")])])
  state = after_keys("n", bags_and_pets([pay, step("Any bags?"), step("Any pets?")]))
  expected = ["seat", "pet", "bags"].map(
    fact => "Travelers with pet and without bags reach Pay before any screen collects {fact}."
  )
  expect state.line()?.entry == :screen("Pay") and problems(state) == expected
  expect picture(state, (120, 30)).contains(expected.map(problem => "✗ {problem}").join("\n"))
}

test "a question that only some travelers get can't decide a branch for the others" {
  start = bags_and_pets([if_has("pet", [step("Any bags?")]), bag_directions])
  state = after_keys("s", start)
  expect problems(state)
    == ["Travelers with bags and without pet reach Bag directions before any screen collects bags."]
  expect said(state) == "No order keeps the rules." and state.plan.value == start
}

test "a printout stays above the branch that it decides" {
  start = bags_and_pets([
    step("Bag form"),
    step("Welcome"),
    bag_directions,
    step("Survey"),
    step("Check pet"),
  ])
  expect problems(after_keys("", start)).size == 1
  state = after_keys("s", start)
  expect sketch(state.arrangement().steps)
    == "Check pet, Welcome, Bag form, with bags (Bag directions), Survey"
  expect said(state) == "Average 19.8 s → 18.2 s. No order is quicker."
}
