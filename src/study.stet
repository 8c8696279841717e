// All that's worked out about one arrangement, so that drawing it computes nothing.
import ./flow { Stop, named, route, screen_rows, shown, stand_for }
import ./kiosk { Condition, Screen, Traveler }
import ./outline { Line, Row, Step, lists, rows }
import ./report { Outcome, Report, adds_up, is_outcome_of }
import ./rules { Problem, is_accurate, is_flagged_if_broken, keeps_rules }
import ./trip { goes_through, reaches, time_at, visited }

pub type Study {
  pub readonly lines: List<Line>,
  pub readonly stops: List<Stop>,
  // For each line, its position in `stops`, or none if it's a branch.
  stop_of_line: List<Size?>,
  // For each stop, the total weight of the travelers who see it.
  audience: List<i128>,
  pub readonly problems: List<Problem>,
  pub readonly report: Report,
}
  claim every outcome in @report.outcomes { goes_through(outcome.trip, @stops) }

// What's on one line of a study.
pub type Content = branch(read Condition) | screen(ScreenLine)

// `position` is the stop's, by which problems and running times refer to it.
pub data ScreenLine { stop: read Stop, position: Size, audience: i128 }

// The study lists these rows, and pairs each screen's line with its own stop: the first with the
// first, and so on. That stop has the line's screen, and is under the line's branches.
pub spec fn follows(studied: Study, screens: [Screen], rows: [Row]) -> Bool {
  lists(studied.lines, rows, 0)
    and studied.stops.size == screen_rows(rows).size
    and studied.stop_of_line.size == rows.size
    and every at, row in rows {
      match row.entry {
        :branch(_) => studied.stop_of_line[at] is none
        :screen(name) => studied.stop_of_line[at] is some(stop)
          and stop == screen_rows(rows[..at]).size
          and stop < studied.stops.size
          and named(screens, name) == studied.stops[stop].screen
          and studied.stops[stop].conditions == row.under
      }
    }
}

pub spec fn weight_reaching(stops: [Stop], at: Int, travelers: [Traveler]) -> Int {
  travelers.sum(traveler => if reaches(stops, at, traveler.traits) { traveler.weight } else { 0 })
}

pub fn Study.new(screens: [Screen], travelers: [Traveler], steps: [Step]) -> Study {
  claim follows(result, screens, rows(steps))
  claim stand_for(result.stops, screens, screen_rows(rows(steps)), [])
  claim every traits: List<Text> { shown(result.stops, traits) == route(screens, steps, traits) }

  // An arrangement has problems exactly when some route breaks a rule.
  claim result.problems.is_empty() == keeps_rules(screens, steps)

  claim every problem in result.problems { is_accurate(result.stops, problem) }
  claim every at in 0..result.stops.size { is_flagged_if_broken(result.stops, at, result.problems) }

  // Each traveler's time is the sum of the screens on their route, up to a check that rejects them.
  claim result.report.outcomes.size == travelers.size
  claim every at, traveler in travelers {
    result.report.outcomes[at].trip.seconds
      == visited(route(screens, steps, traveler.traits), traveler.traits)
        .sum(screen => screen.seconds)
  }

  // Their ending, waste and repeated questions are that route's too, and count by their weight.
  claim every at, traveler in travelers {
    is_outcome_of(
      result.report.outcomes[at],
      result.stops,
      route(screens, steps, traveler.traits),
      traveler.traits,
    )
  }

  claim adds_up(result.report.totals, result.report.outcomes, travelers)

  // Seen is the weight of the travelers who reach that stop.
  claim result.audience.size == result.stops.size
  claim every at, weight in result.audience {
    weight == weight_reaching(result.stops, at, travelers)
  }

  lines = outline.lines(steps)
  stops = flow.lay_out(screens, steps)
  spec outline_rows = rows(steps)
  prove every at, row in outline_rows {
    if row.entry is :screen(_) {
      screen_rows(outline_rows).get(screen_rows(outline_rows[..at]).size) == row
    }
  }

  prove every at in 0..lines.size {
    lines[..at].count(line => line.entry is :screen(_)) == screen_rows(outline_rows[..at]).size
  }

  proof rules.rules_at_each_stop(stops, screens, steps)
  results = report.run(stops, travelers)
  Study {
    lines,
    stops,
    stop_of_line: number_screens(lines),
    audience: weigh_audience(stops, travelers, results.outcomes),
    problems: rules.find_problems(stops),
    report: results,
  }
}

fn weigh_audience(stops: [Stop], travelers: [Traveler], outcomes: [Outcome]) -> List<i128> {
  proved require outcomes.size == travelers.size
  proved require every at, outcome in outcomes {
    goes_through(outcome.trip, stops) and every stop in 0..stops.size {
      outcome.trip.visits.has(stop) == reaches(stops, stop, travelers[at].traits)
    }
  }

  claim result.size == stops.size
  claim every stop, weight in result { weight == weight_reaching(stops, stop, travelers) }

  var audience = List.filled(stops.size, i128(0))
  for at, traveler in travelers {
    // The travelers so far are counted. No trip visits a stop twice, so each is counted once.
    invariant every stop, weight in audience {
      weight == weight_reaching(stops, stop, travelers[..at])
    }

    visits = outcomes[at].trip.visits
    spec before = audience
    for done, visit in visits {
      invariant every stop, weight in audience {
        weight == before[stop] + if visits[..done].has(stop) { traveler.weight } else { 0 }
      }

      audience[visit] += traveler.weight
    }
  }

  audience
}

fn number_screens(lines: [Line]) -> List<Size?> {
  claim result.size == lines.size
  claim every at, line in lines {
    if line.entry is :screen(_) {
      result[at] is some(number)
        and number == lines[..at].count(earlier => earlier.entry is :screen(_))
    } else {
      result[at] is none
    }
  }

  var numbers = List<Size?>(), count: Size = 0
  for line in lines {
    if line.entry is :screen(_) {
      numbers.push(count)
      count += 1
    } else {
      numbers.push(none)
    }
  }

  numbers
}

pub fn Study.content_at(self, line: Size) -> Content {
  if @lines[line].entry is :branch(condition) { return :branch(condition) }
  position = @stop_of_line[line] else panic("each screen's line has a stop")
  :screen(ScreenLine { stop: @stops[position], position, audience: @audience[position] })
}

pub fn Study.problems_at(self, line: Size) -> List<Problem> {
  @problems.filter(problem => problem.stop == @stop_of_line[line])
}

pub fn Study.is_broken(self, line: Size) -> Bool {
  @problems.any(problem => problem.stop == @stop_of_line[line])
}

// The trait of a line's branch, or those that its screen turns away.
pub fn Study.traits_at(self, line: Size) -> List<Text> {
  match @content_at(line) {
    :branch(condition) => [condition.subject()]
    :screen(found) => found.stop.screen.turns_away
  }
}

// How long a traveler has spent by the end of each stop, or none for a stop that they don't see.
pub fn Study.running_times(self, traveler: Size) -> List<Int?> {
  require traveler < @report.outcomes.size
  spec trip = @report.outcomes[traveler].trip

  // Each visit has a Clock, which is the time of the visits so far, and no other stop has one.
  claim result.size == @stops.size
  claim every at, stop in trip.visits {
    result[stop] is some(time) and time == time_at(@stops, trip.visits[..at + 1])
  }

  claim every stop, time in result { (time is not none) == trip.visits.has(stop) }

  // The last Clock is the traveler's time.
  claim if result.find_last_where(time => time is not none) is some(last) {
    result[last] == trip.seconds
  } else {
    trip.seconds == 0
  }

  visits = @report.outcomes[traveler].trip.visits
  var times: List<Int?> = List.filled(@stops.size, none), spent = 0
  for done, visit in visits {
    invariant times.size == @stops.size and spent == time_at(@stops, visits[..done])

    spent += @stops[visit].screen.seconds
    times[visit] = spent
  }

  times
}
