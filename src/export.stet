// An arrangement as a Markdown document, to hand to whoever builds the kiosk.
part export_spec

import ./flow { named }
import ./kiosk { Condition, Screen, Traveler }
import ./outline { Entry, Row, Step, rows }
import ./plan { Arrangement, Plan }
import ./rules { keeps_rules }
import ./study { Study, follows }
import ./words

// Returns none if the arrangement breaks a rule.
pub fn document(whole: Plan, arrangement: Arrangement) -> Text? {
  claim (result is not none) == keeps_rules(whole.screens, arrangement.steps)

  // Its flow is the outline that was checked: the same lines, in order, under the same branches.
  claim if result is some(text) {
    flow_section(whole.screens, arrangement).is_prefix_of(text.bytes)
  }

  studied = Study.new(whole.screens, whole.travelers, arrangement.steps)
  if not studied.problems.is_empty() { return none }
  list = flow_list(studied, proof_only(whole.screens), proof_only(arrangement.steps))
  results = "{traveler_table(whole.travelers, studied)}\n{words.summary(studied.report.totals)}\n"
  "# {escaped(arrangement.name)}\n\n## Flow\n\n{list}\n## Travelers\n\n{results}"
}

// `screens` and `steps` are what was studied.
fn flow_list(
  studied: Study,
  screens: ProofOnly<List<Screen>>,
  steps: ProofOnly<List<Step>>,
) -> Text {
  proved require follows(studied, screens, rows(steps))
  claim result.bytes == bullets(screens, rows(steps))

  var list = ""
  for at, line in studied.lines {
    // The list has a bullet for each row so far.
    invariant list.bytes == bullets(screens, rows(steps)[..at])

    item = match studied.content_at(at) {
      :branch(condition) => branch_item(condition)
      :screen(found) => screen_item(found.stop.screen)
    }

    list.add("{"  ".repeat(line.depth())}- {item}\n")
  }

  list
}

fn branch_item(when: Condition) -> Text {
  claim result.bytes == branch_text(when)

  "*Only travelers {escaped(words.condition(when))}:*"
}

fn screen_item(screen: Screen) -> Text {
  claim result.bytes == screen_text(screen)

  duties = words.duties(screen)
  prove duties.bytes == duties_text(screen)
  "**{escaped(screen.name)}** ({words.clock(screen.seconds)}): {escaped(duties)}"
}

fn traveler_table(travelers: [Traveler], studied: Study) -> Text {
  var rows = "| Traveler | Traits | Weight | Time | Wasted | Ending | Asked again for |\n|-|-|-:|-:|-:|-|-|\n"
  for at, traveler in travelers {
    outcome = studied.report.outcomes[at]
    cells: List<Text> = [
      traveler.name,
      words.traits(traveler),
      "{traveler.weight}",
      words.clock(outcome.trip.seconds),
      words.clock(outcome.wasted_seconds),
      words.ending(outcome, studied.stops),
      words.repeats(outcome, studied.stops),
    ]
    rows.add("| {cells.map(cell => escaped(cell)).join(" | ")} |\n")
  }

  rows
}

// Keeps a name from being read as markup.
fn escaped(text: Str) -> Text {
  claim result.bytes == escaped_text(text.bytes)

  var safe = ""
  for char in text.chars {
    invariant safe.bytes + escaped_text(_rest.bytes) == escaped_text(text.bytes)

    if char is '\\' | '`' | '*' | '_' | '[' | ']' | '<' | '>' | '|' | '#' | '&' | '~' {
      safe.push('\\')
    }

    safe.push_char(char)
  }

  safe
}
