// Which lines have to come before which, for an order to keep the rules.
//
// A line is given by its position among the original's stops. Whether one may come next depends on
// which lines are placed, and not on their order, and placing more never stands in its way. So if
// any order is valid, no choice of a line that may come next leads to a dead end.
import bitset { BitSet }
import ./exits { Exit, fewest_traits, get_past }
import ./flow { Stop }
import ./kiosk { Condition, meets_all }

// Returns none if the line may come next. Otherwise some traveler would be harmed, and it returns
// the lines that would spare them. None of those is placed, and one of them has to come first.
pub fn obstacle(stops: [Stop], placed: BitSet, line: Size) -> BitSet? {
  stop = stops[line]
  needs = stop.needs()
  if needs.is_empty() and not stop.screen.prints { return none }

  earlier = placed.list()
  var ways_out = earlier.flat_map(at => exits_at(stops, at))
  for fact in needs {
    sources = earlier.filter(at => stops[at].screen.collects.has(fact))
    who = get_past(ways_out, stops.size, stop.conditions, sources.map(at => stops[at].conditions))
      else continue
    traits = fewest_traits(who)
    return lines_where(
      stops,
      other => turns_away(other, traits) or collects_from(other, traits, fact),
    )
  }

  if not stop.screen.prints { return none }

  // A screen that both checks and prints checks first.
  ways_out.append(exits_at(stops, line))
  for later in reverse 0..stops.size {
    if later == line or placed.has(later) { continue }
    for exit in exits_at(stops, later) {
      who = get_past(ways_out, stops.size, exit.who + copy stop.conditions, []) else continue
      traits = fewest_traits(who)
      return lines_where(stops, other => turns_away(other, traits))
    }
  }

  none
}

// For each line, the first that always has the same obstacle, so that it's found once for both.
pub fn find_twins(stops: [Stop]) -> List<Size> {
  var first = Map<(List<Text>, List<Condition>), Size>()
  List.filled_by(stops.size, line => if stops[line].screen.prints {
    line
  } else {
    first.get_or_insert((stops[line].needs(), copy stops[line].conditions), line)
  })
}

fn exits_at(stops: [Stop], at: Size) -> List<Exit> {
  stops[at].screen.turns_away.map(name => Exit {
    stop: at,
    who: stops[at].conditions + [:has(name)],
  })
}

pub fn turns_away(stop: Stop, traits: [Text]) -> Bool {
  stop.screen.sends_to_desk(traits) and meets_all(stop.conditions, traits)
}

fn collects_from(stop: Stop, traits: [Text], fact: Text) -> Bool {
  stop.screen.collects.has(fact) and meets_all(stop.conditions, traits)
}

pub fn lines_where(stops: [Stop], is_wanted: fn(Stop) -> Bool) -> BitSet {
  var found = BitSet.new()
  for line, stop in stops {
    if is_wanted(stop) { found.add(line) }
  }

  found
}

// Lines that are being placed one by one. It remembers each line's last obstacle, so that trying
// a line that has to wait costs little the next time.
pub type Progress { placed: BitSet, obstacles: Map<Size, BitSet> = Map() }

pub fn Progress.new(take placed: BitSet) -> Progress { Progress { placed } }

pub fn Progress.allows(edit self, stops: [Stop], line: Size) -> Bool {
  if @obstacles.get(line) is some(helpers) and not helpers.has_any(@placed) { return false }
  helpers = obstacle(stops, @placed, line) else return true
  @obstacles[line] = helpers
  false
}

pub fn Progress.place(edit self, line: Size) { @placed.add(line) }

// Orders the lines to follow those in `before`, by always taking the first that may come next.
// Returns none if no order of them keeps the rules.
pub fn valid_order(stops: [Stop], before: BitSet, lines: [Size]) -> List<Size>? {
  var progress = Progress.new(before), left = copy lines, order = List<Size>()
  while not left.is_empty() {
    next = left.remove(try left.find_where(line => progress.allows(stops, line)))
    progress.place(next)
    order.push(next)
  }

  order
}
