// All that's worked out about one arrangement, so that drawing it computes nothing.
import ./flow { Stop, route }
import ./outline { Line, Place }
import ./plan { Arrangement, Plan }
import ./report { Report, adds_up, is_outcome_of }
import ./rules { Problem, keeps_rules }
import ./trip { visited }

pub data Study {
  lines: List<Line>,
  stops: List<Stop>,
  // For each line, its position in `stops`, or none if it's a branch.
  stop_of_line: List<Size?>,
  // For each stop, the total weight of the travelers who see it.
  audience: List<i128>,
  problems: List<Problem>,
  report: Report,
}

pub fn Study.new(whole: Plan, arrangement: Arrangement) -> Study {
  // An arrangement has problems exactly when some route breaks a rule.
  claim result.problems.is_empty()
    == every traits: List<Text> { keeps_rules(route(whole.screens, arrangement.steps, traits)) }

  // Each traveler's time is the sum of the screens on their route, up to a check that rejects them.
  claim result.report.outcomes.size == whole.travelers.size
  claim every at, traveler in whole.travelers {
    result.report.outcomes[at].trip.seconds
      == visited(route(whole.screens, arrangement.steps, traveler.traits), traveler.traits)
        .sum(screen => screen.seconds)
  }

  // Their ending, waste and repeated questions are that route's too, and count by their weight.
  claim every at, traveler in whole.travelers {
    is_outcome_of(
      result.report.outcomes[at],
      result.stops,
      route(whole.screens, arrangement.steps, traveler.traits),
      traveler.traits,
    )
  }

  claim adds_up(result.report.totals, result.report.outcomes, whole.travelers)

  lines = outline.lines(arrangement.steps)
  stops = flow.lay_out(whole.screens, arrangement.steps)
  var stop_at = Map<Place, Size>()
  for at, stop in stops { stop_at[stop.place] = at }

  results = report.run(stops, whole.travelers)
  var audience = List.filled(stops.size, i128(0))
  for at, traveler in whole.travelers {
    for stop in results.outcomes[at].trip.visits { audience[stop] += traveler.weight }
  }

  Study {
    lines,
    stops,
    stop_of_line: lines.map(line => stop_at.get(line.place)),
    audience,
    problems: rules.find_problems(stops),
    report: results,
  }
}

pub fn Study.is_broken(self, line: Size) -> Bool {
  @problems.any(problem => problem.stop == @stop_of_line[line])
}

// How long a traveler has spent by the end of each stop, or none for a stop that they don't see.
pub fn Study.running_times(self, traveler: Size) -> List<Int?> {
  var times: List<Int?> = List.filled(@stops.size, none), spent = 0
  for stop in @report.outcomes[traveler].trip.visits {
    spent += @stops[stop].screen.seconds
    times[stop] = spent
  }

  times
}
