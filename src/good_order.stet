// A good valid order of more lines than `quickest` can take.
//
// The checks come forward with the screens that they may need, and those are often few enough for
// `quickest`. If not, the check that costs the least for each traveler it turns away goes first,
// and so on, and then each short run of lines gets its best order.
import bitset { BitSet }
import ./flow { Stop }
import ./precedence { Progress, obstacle, valid_order }
import ./quickest { Leaver, leaving_among }

// Longer runs, or more passes, take longer and seldom find a quicker order.
const run_length = 12
const passes = 3

// Orders the lines to follow those in `before`. Returns none if no order of them keeps the rules.
pub fn order(stops: [Stop], leavers: [Leaver], before: BitSet, lines: [Size]) -> List<Size>? {
  front = checks_and_sources(stops, lines)
  first = try if front.size <= quickest.max_lines {
    quickest.order(stops, leavers, before, front)
  } else {
    estimate(stops, leaving_among(leavers, before, front), before, front)
  }

  completed(stops, before, first, lines)
}

// The checks, the lines that collect what those need, and so on. No other line can be an obstacle's
// helper for one of these, so no traveler loses time if all the others come after them.
fn checks_and_sources(stops: [Stop], lines: [Size]) -> List<Size> {
  var found = List<Size>(), needed = Set<Text>()
  loop {
    more = lines.filter(
      line => stops[line].screen.is_check()
        or stops[line].screen.collects.any(fact => needed.has(fact))
    )
    if more == found { return found }
    for line in more { needed.extend(stops[line].needs()) }
    found = more
  }
}

// Adds the rest of the lines to the first few, in their own order as far as the rules allow.
fn completed(stops: [Stop], before: BitSet, first: [Size], lines: [Size]) -> List<Size>? {
  var placed = BitSet.of(first)
  placed.add_all(before)
  first + try valid_order(stops, placed, lines.filter(line => not placed.has(line)))
}

// It's never slower than the order that the lines are in, if that's valid.
fn estimate(stops: [Stop], leavers: [Leaver], before: BitSet, lines: [Size]) -> List<Size>? {
  as_it_was = try valid_order(stops, before, lines)
  forward = try completed(stops, before, checks_forward(stops, leavers, before, lines), lines)
  is_worse = time_of(stops, leavers, forward) > time_of(stops, leavers, as_it_was)
  var found = if is_worse { as_it_was } else { forward }
  for _ in 0..passes {
    time = time_of(stops, leavers, found)
    improve_runs(stops, leavers, before, edit found)
    if time_of(stops, leavers, found) == time { break }
  }

  found
}

// The leavers' time on these lines, by weight.
fn time_of(stops: [Stop], leavers: [Leaver], lines: [Size]) -> i128 {
  var total: i128 = 0
  for leaver in leavers {
    for line in lines {
      if leaver.sees.has(line) { total += i128(leaver.weight) * stops[line].screen.seconds }
      if leaver.leaves_at.has(line) { break }
    }
  }

  total
}

// Places lines until all the leavers have left. Some order of the lines has to be valid.
fn checks_forward(stops: [Stop], leavers: [Leaver], before: BitSet, lines: [Size]) -> List<Size> {
  var placed = copy before, found = List<Size>()
  twins = precedence.find_twins(stops)
  loop {
    left = lines.filter(line => not placed.has(line))
    still_here = leaving_among(leavers, placed, left)
    if still_here.is_empty() { return found }
    costs = List.filled_by(stops.size, line => time_of(stops, still_here, [line]))
    paths = find_paths(stops, twins, costs, placed, left)
      .filter(path => still_here.any(leaver => leaver.leaves_at.has(path.goal)))
    best = paths.min_by(path => F64(path.cost) / F64(weight_leaving(still_here, path.lines)))
      else panic("there's a path to each leaver's check")
    placed.add_all(BitSet.of(best.lines))
    found.extend(best.lines)
  }
}

fn weight_leaving(leavers: [Leaver], lines: [Size]) -> Int {
  among = BitSet.of(lines)
  leavers.sum(leaver => if leaver.leaves_at.has_any(among) { Int(leaver.weight) } else { 0 })
}

// The lines that it takes to get to `goal`, in a valid order that ends with it.
data Path { goal: Size, lines: List<Size>, cost: i128 }

// Finds a cheap path to each line. As in Dijkstra's algorithm, the cheapest are settled first, and
// the others are built from those.
fn find_paths(
  stops: [Stop],
  twins: [Size],
  costs: [i128],
  before: BitSet,
  lines: [Size],
) -> List<Path> {
  var progress = Progress.new(before), waiting = copy lines
  var open = List<Path>(), settled = List<Path>()
  loop {
    ready = waiting.filter(line => progress.allows(stops, twins[line]))
    waiting.retain(line => not ready.has(line))
    var approaches = Map<Size, List<Size>>()
    for goal in ready {
      path = approaches.get_or_insert_by(twins[goal], () => approach(goal, stops, before, settled))
        + [goal]
      open.push(Path { goal, cost: path.sum(line => costs[line]), lines: path })
    }

    cheapest = open.remove(open.find_min_by(path => path.cost) else return settled)
    progress.place(cheapest.goal)
    settled.push(cheapest)
  }
}

// The lines of a path that come before its goal, which has to be allowed after all the settled
// ones.
fn approach(goal: Size, stops: [Stop], before: BitSet, settled: [Path]) -> List<Size> {
  var placed = copy before, lines = List<Size>()
  while obstacle(stops, placed, goal) is some(helpers) {
    helper = settled.first_where(path => helpers.has(path.goal)) else panic("the goal is allowed")
    for line in helper.lines {
      if placed.add(line) { lines.push(line) }
    }
  }

  lines
}

// The runs overlap, so a line that has come too far forward is carried all the way back.
fn improve_runs(stops: [Stop], leavers: [Leaver], before: BitSet, edit lines: List<Size>) {
  for start in 0..lines.size by run_length / 3 {
    var placed = BitSet.of(lines[..start])
    placed.add_all(before)
    run = copy lines[start..min(start + run_length, lines.size)]
    if leaving_among(leavers, placed, run).is_empty() { continue }
    best = quickest.order(stops, leavers, placed, run) else panic("the run's own order is valid")
    for at, line in best { lines[start + at] = line }
  }
}
