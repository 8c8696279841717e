// How times, screens and findings are worded, on the terminal and in an export alike.
import ./flow { Stop }
import ./kiosk { Condition, Screen, Traveler }
import ./report { Outcome, Totals }
import ./rules { Problem }

// Minutes and seconds, as in 1:05.
pub fn clock(seconds: Int) -> Text { "{seconds / 60}:{(seconds % 60).zero_pad(2)}" }

// What a screen does, as in "needs booking; collects seat".
pub fn duties(screen: Screen) -> Text {
  var parts = List<Text>()
  if not screen.needs.is_empty() { parts.push("needs {name_list(screen.needs)}") }
  if not screen.collects.is_empty() { parts.push("collects {name_list(screen.collects)}") }
  if screen.is_check() { parts.push("turns away {name_list(screen.turns_away)}") }
  if screen.prints { parts.push("prints") }
  if parts.is_empty() { "needs and collects nothing" } else { parts.join("; ") }
}

fn name_list(names: [Text]) -> Text { names.map(name => quoted_if_unclear(name)).join(", ") }

// A name goes in quotes if it could be read as a part of the wording around it.
fn quoted_if_unclear(name: Text) -> Text {
  if name.has(';') or name.starts_with("\"") or name == "and collects nothing" {
    "\"{name.replace("\"", "\"\"")}\""
  } else {
    name
  }
}

pub fn condition(when: Condition) -> Text {
  match when {
    :has(name) => "with {name}"
    :lacks(name) => "without {name}"
  }
}

pub fn problem(found: Problem, stops: [Stop]) -> Text {
  conditions = Set.of(found.who).keys().map(when => condition(when))
  who: Text = if conditions.is_empty() {
    "Travelers"
  } else {
    "Travelers {conditions.join(" and ")}"
  }

  name = stops[found.stop].screen.name
  match found.fault {
    :missing_fact(fact) => "{who} reach {name} before any screen collects {fact}."
    :printed_before(check) =>
      "{who} get a printout at {name}, and {stops[check].screen.name} could still turn them away."
  }
}

// The warnings for an unmatched trait: where a check or a branch names it, and where it's had.
pub fn nobody_has(name: Str) -> Text { "No traveler has \"{name}\"." }

pub fn nothing_uses(name: Str) -> Text { "No branch or check uses \"{name}\"." }

pub fn verdict(problem_count: Size) -> Text {
  if problem_count == 0 { "✓ valid" } else { "✗ {problem_count.with_noun("problem", "problems")}" }
}

pub fn ending(outcome: Outcome, stops: [Stop]) -> Text {
  if outcome.trip.is_sent_to_desk and outcome.trip.visits.last() is some(check) {
    "is sent to a desk at {stops[check].screen.name}"
  } else {
    "finishes"
  }
}

pub fn traits(traveler: Traveler) -> Text {
  if traveler.traits.is_empty() { "no traits" } else { traveler.traits.join(", ") }
}

// As in "name at Scan passport, name at Confirm name".
pub fn repeats(outcome: Outcome, stops: [Stop]) -> Text {
  outcome.repeats.map(repeat => "{repeat.fact} at {stops[repeat.stop].screen.name}").join(", ")
}

// `rounded` is the whole number that's nearest to amount / weight, with halves going up.
pub spec fn is_nearest(rounded: Int, amount: Int, weight: Int) -> Bool {
  -weight < 2 * (rounded * weight - amount) <= weight
}

// An average to one decimal place, with halves rounded up. With no travelers there isn't one.
pub fn average(total: i128, weight: i128, unit: Str = "") -> Text {
  claim if total >= 0 and weight > 0 {
    any tenths: i128 {
      is_nearest(tenths, 10 * total, weight) and result == "{tenths / 10}.{tenths % 10}{unit}"
    }
  }

  if weight == 0 { return "-" }
  tenths = (total * 20 + weight) / (weight * 2)
  "{tenths / 10}.{tenths % 10}{unit}"
}

// Rounding never turns a few travelers into nobody, or most of them into everybody.
pub fn share(part: i128, weight: i128) -> Text {
  claim if 0 <= part <= weight and weight > 0 {
    (result == "0%") == (part == 0) and (result == "100%") == (part == weight)
  }

  claim if 0 <= part <= weight and weight > 0 {
    any percent: i128 {
      is_nearest(percent, 100 * part, weight)
        and (result == "{percent}%"
          or (percent == 0 and result == "<1%")
          or (percent == 100 and result == ">99%"))
    }
  }

  if weight == 0 { return "-" }
  percent = (part * 200 + weight) / (weight * 2)
  prove if 0 <= part <= weight {
    is_nearest(percent, 100 * part, weight) and 0 <= percent <= 100
  }

  if percent == 0 and part > 0 { return "<1%" }
  if percent == 100 and part < weight { return ">99%" }
  "{percent}%"
}

pub fn summary(totals: Totals) -> Text {
  if totals.weight == 0 { return "There are no travelers to average over." }
  time = average(totals.seconds, totals.weight, " s")
  wasted = average(totals.wasted_seconds, totals.weight, " s")
  repeats = average(totals.repeats, totals.weight)
  desk = share(totals.sent_to_desk, totals.weight)
  "Average {time}, {wasted} wasted, {repeats} repeated questions. {desk} go to a desk."
}

pub fn no_valid_order(stops: [Stop]) -> Text {
  if stops.any(stop => stop.is_pinned) {
    "No order keeps the rules and the pins."
  } else {
    "No order keeps the rules."
  }
}

pub fn nothing_quicker(is_exhaustive: Bool) -> Text {
  if is_exhaustive { "No order is quicker." } else { "No quicker order was found." }
}

pub fn suggested(before: Totals, after: Totals, is_exhaustive: Bool) -> Text {
  outlook: Text = if is_exhaustive { "No order is quicker." } else { "A quicker order may exist." }
  if before.weight == 0 { return outlook }
  from = average(before.seconds, before.weight, " s")
  to = average(after.seconds, after.weight, " s")
  "Average {from} → {to}. {outlook}"
}
