// All that's worked out about one arrangement, so that drawing it computes nothing.
import ./flow { Stop, named, route, screen_rows, stand_for }
import ./kiosk { Screen }
import ./outline { Line, Row, lists, rows }
import ./plan { Arrangement, Plan }
import ./report { Report, adds_up, is_outcome_of }
import ./rules { Problem, keeps_rules }
import ./trip { visited }

pub data Study {
  lines: List<Line>,
  stops: List<Stop>,
  // For each line, its position in `stops`, or none if it's a branch.
  stop_of_line: List<Size?>,
  // For each stop, the total weight of the travelers who see it.
  audience: List<i128>,
  problems: List<Problem>,
  report: Report,
}

// The study lists these rows, and pairs each screen's line with its own stop: the first with the
// first, and so on. That stop has the line's screen, and is under the line's branches.
pub spec fn follows(studied: Study, screens: [Screen], rows: [Row]) -> Bool {
  lists(studied.lines, rows, 0)
    and studied.stops.size == screen_rows(rows).size
    and studied.stop_of_line.size == rows.size
    and every at, row in rows {
      match row.entry {
        :branch(_) => studied.stop_of_line[at] is none
        :screen(name) => studied.stop_of_line[at] is some(stop)
          and stop == screen_rows(rows[..at]).size
          and stop < studied.stops.size
          and named(screens, name) == studied.stops[stop].screen
          and studied.stops[stop].conditions == row.under
      }
    }
}

pub fn Study.new(whole: Plan, arrangement: Arrangement) -> Study {
  claim follows(result, whole.screens, rows(arrangement.steps))

  // An arrangement has problems exactly when some route breaks a rule.
  claim result.problems.is_empty()
    == every traits: List<Text> { keeps_rules(route(whole.screens, arrangement.steps, traits)) }

  // Each traveler's time is the sum of the screens on their route, up to a check that rejects them.
  claim result.report.outcomes.size == whole.travelers.size
  claim every at, traveler in whole.travelers {
    result.report.outcomes[at].trip.seconds
      == visited(route(whole.screens, arrangement.steps, traveler.traits), traveler.traits)
        .sum(screen => screen.seconds)
  }

  // Their ending, waste and repeated questions are that route's too, and count by their weight.
  claim every at, traveler in whole.travelers {
    is_outcome_of(
      result.report.outcomes[at],
      result.stops,
      route(whole.screens, arrangement.steps, traveler.traits),
      traveler.traits,
    )
  }

  claim adds_up(result.report.totals, result.report.outcomes, whole.travelers)

  lines = outline.lines(arrangement.steps)
  stops = flow.lay_out(whole.screens, arrangement.steps)
  spec outline_rows = rows(arrangement.steps)
  prove every at, row in outline_rows {
    if row.entry is :screen(_) {
      screen_rows(outline_rows).get(screen_rows(outline_rows[..at]).size) == row
    }
  }

  prove every at in 0..lines.size {
    lines[..at].count(line => line.entry is :screen(_)) == screen_rows(outline_rows[..at]).size
  }

  results = report.run(stops, whole.travelers)
  var audience = List.filled(stops.size, i128(0))
  for at, traveler in whole.travelers {
    for stop in results.outcomes[at].trip.visits { audience[stop] += traveler.weight }
  }

  Study {
    lines,
    stops,
    stop_of_line: number_screens(lines),
    audience,
    problems: rules.find_problems(stops),
    report: results,
  }
}

fn number_screens(lines: [Line]) -> List<Size?> {
  claim result.size == lines.size
  claim every at, line in lines {
    if line.entry is :screen(_) {
      result[at] is some(number)
        and number == lines[..at].count(earlier => earlier.entry is :screen(_))
    } else {
      result[at] is none
    }
  }

  var numbers = List<Size?>(), count: Size = 0
  for at, line in lines {
    invariant count == lines[..at].count(earlier => earlier.entry is :screen(_))

    if line.entry is :screen(_) {
      numbers.push(count)
      count += 1
    } else {
      numbers.push(none)
    }
  }

  numbers
}

pub fn Study.is_broken(self, line: Size) -> Bool {
  @problems.any(problem => problem.stop == @stop_of_line[line])
}

// How long a traveler has spent by the end of each stop, or none for a stop that they don't see.
pub fn Study.running_times(self, traveler: Size) -> List<Int?> {
  var times: List<Int?> = List.filled(@stops.size, none), spent = 0
  for stop in @report.outcomes[traveler].trip.visits {
    spent += @stops[stop].screen.seconds
    times[stop] = spent
  }

  times
}
