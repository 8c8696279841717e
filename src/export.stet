// An arrangement as a Markdown document, to hand to whoever builds the kiosk.
import ./flow { route }
import ./kiosk { Traveler }
import ./plan { Arrangement, Plan }
import ./rules { keeps_rules }
import ./study { Study }
import ./words

// Returns none if the arrangement breaks a rule.
pub fn document(whole: Plan, arrangement: Arrangement) -> Text? {
  claim (result is not none)
    == every traits: List<Text> { keeps_rules(route(whole.screens, arrangement.steps, traits)) }

  studied = Study.new(whole, arrangement)
  if not studied.problems.is_empty() { return none }
  "# {escaped(arrangement.name)}\n\n## Flow\n\n{flow_list(studied)}\n## Travelers\n\n{traveler_table(whole.travelers, studied)}\n{words.summary(studied.report.totals)}\n"
}

fn flow_list(studied: Study) -> Text {
  var list = ""
  for at, line in studied.lines {
    item = match line.entry {
      :branch(condition) => "*Only travelers {escaped(words.condition(condition))}:*"
      :screen(name) => {
        screen =
          studied.stops[studied.stop_of_line[at] else panic("each screen's line has a stop")].screen
        "**{escaped(name)}** ({words.clock(screen.seconds)}): {escaped(words.duties(screen))}"
      }
    }

    list.add("{"  ".repeat(line.depth())}- {item}\n")
  }

  list
}

fn traveler_table(travelers: [Traveler], studied: Study) -> Text {
  var rows = "| Traveler | Traits | Weight | Time | Wasted | Ending | Asked again for |\n|-|-|-:|-:|-:|-|-|\n"
  for at, traveler in travelers {
    outcome = studied.report.outcomes[at]
    cells: List<Text> = [
      traveler.name,
      words.traits(traveler),
      "{traveler.weight}",
      words.clock(outcome.trip.seconds),
      words.clock(outcome.wasted_seconds),
      words.ending(outcome, studied.stops),
      words.repeats(outcome, studied.stops),
    ]
    rows.add("| {cells.map(cell => escaped(cell)).join(" | ")} |\n")
  }

  rows
}

// Keeps a name from being read as markup.
fn escaped(text: Str) -> Text {
  var safe = ""
  for char in text.chars {
    if char is '\\' | '`' | '*' | '_' | '[' | ']' | '<' | '>' | '|' | '#' | '&' | '~' {
      safe.push('\\')
    }

    safe.push_char(char)
  }

  safe
}
