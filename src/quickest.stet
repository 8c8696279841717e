// The quickest valid order of a few lines, found by working through every set of them.
//
// A line's cost depends only on which lines come before it, as whether it's allowed does. In this
// module, a set of the lines that are being ordered is a number with a bit for each.
import bitset { BitSet }
import ./flow { Stop }
import ./kiosk { Traveler, meets_all }
import ./precedence { lines_where, obstacle, turns_away }

// The work doubles with each line.
pub const max_lines = 16

// A sample traveler who's sent to a desk. `sees` has the lines whose branches they enter.
pub data Leaver { weight: u32, sees: BitSet, leaves_at: BitSet }

// The only travelers whose time counts in the average and depends on the order.
pub fn find_leavers(stops: [Stop], travelers: [Traveler]) -> List<Leaver> {
  travelers
    .map(traveler => Leaver {
      weight: traveler.weight,
      sees: lines_where(stops, stop => meets_all(stop.conditions, traveler.traits)),
      leaves_at: lines_where(stops, stop => turns_away(stop, traveler.traits)),
    })
    .filter(leaver => leaver.weight > 0 and not leaver.leaves_at.is_empty())
}

// Those who get past the lines in `before`, and leave at one of the others.
pub fn leaving_among(leavers: [Leaver], before: BitSet, lines: [Size]) -> List<Leaver> {
  leavers.filter(
    leaver => not leaver.leaves_at.has_any(before) and lines.any(line => leaver.leaves_at.has(line))
  )
}

// Between equally quick orders, a check wins, and otherwise the line that was earlier.
fn by_preference(stops: [Stop], lines: [Size]) -> List<Size> {
  lines.sorted_by(line => (not stops[line].screen.is_check(), line))
}

// The best way to go on from a set of lines: what the rest then take, and the bit of the next.
data Way { time: i128, next: Size }

// Orders the lines to follow those in `before`. Returns none if no order of them keeps the rules.
pub fn order(stops: [Stop], leavers: [Leaver], before: BitSet, lines: [Size]) -> List<Size>? {
  require lines.size <= max_lines

  ranked = by_preference(stops, lines)
  all = (1 << ranked.size) - 1
  allowed = allowed_after_each_set(stops, before, ranked)
  counted = leaving_among(leavers, before, ranked)

  // Only checks change an audience, and they have the lowest bits.
  checks = ranked.filter(line => stops[line].screen.is_check())
  all_checks = (1 << checks.size) - 1
  audiences = ranked.map(line => audience_after_each_set(counted, checks, line))

  var ways: List<Way?> = List.filled(all + 1, none)
  for done in reverse 0..all {
    if allowed[done] == 0 { continue }
    for bit, line in ranked {
      if not has(allowed[done], bit) { continue }
      then = done | (1 << bit)
      rest: i128 = if then == all { 0 } else { (ways[then] else continue).time }
      time = rest + i128(audiences[bit][done & all_checks]) * stops[line].screen.seconds
      if ways[done] is some(best) and best.time <= time { continue }
      ways[done] = Way { time, next: bit }
    }
  }

  var found = List<Size>(), done = 0
  while done != all {
    way = try ways[done]
    found.push(ranked[way.next])
    done |= 1 << way.next
  }

  found
}

fn has(set: Int, bit: Size) -> Bool { ((set >> bit) & 1) == 1 }

fn bits_of(chosen: BitSet, ranked: [Size]) -> Int {
  var set = 0
  for bit, line in ranked {
    if chosen.has(line) { set |= 1 << bit }
  }

  set
}

// For each set that a valid order can start with, the other lines that may come next. Looking for
// an obstacle is slow, so it's only done if no smaller set allows the line, and no obstacle that
// was found before still stands.
fn allowed_after_each_set(stops: [Stop], before: BitSet, ranked: [Size]) -> List<Int> {
  var allowed = List.filled(1 << ranked.size, 0), obstacles = List.filled(ranked.size, List<Int>())
  for done in 0..(1 << ranked.size) {
    if done > 0 and allowed[done] == 0 { continue }
    var next = allowed[done]
    for bit, line in ranked {
      if has(done | next, bit) or obstacles[bit].any(helpers => (helpers & done) == 0) { continue }
      var placed = lines_of(done, ranked)
      placed.add_all(before)
      if obstacle(stops, placed, line) is some(helpers) {
        obstacles[bit].push(bits_of(helpers, ranked))
      } else {
        next |= 1 << bit
      }
    }

    // The sets that this leads to allow at least the same lines. That includes the one that leads
    // there, so a set whose entry is still 0 at its turn can't be reached.
    allowed[done] = next & ~done
    for bit in 0..ranked.size {
      if has(allowed[done], bit) { allowed[done | (1 << bit)] |= next }
    }
  }

  allowed
}

fn lines_of(set: Int, ranked: [Size]) -> BitSet {
  var chosen = BitSet.new()
  for bit, line in ranked {
    if has(set, bit) { chosen.add(line) }
  }

  chosen
}

// For each set of the checks, the weight of the leavers who get past it and would see this line.
fn audience_after_each_set(leavers: [Leaver], checks: [Size], line: Size) -> List<Int> {
  all = (1 << checks.size) - 1

  // Each leaver starts in the largest set that they get past, and is then added to its subsets.
  var audience = List.filled(all + 1, 0)
  for leaver in leavers {
    if leaver.sees.has(line) {
      audience[all ^ bits_of(leaver.leaves_at, checks)] += leaver.weight
    }
  }

  for bit in 0..checks.size {
    for set in 0..=all {
      if has(set, bit) { audience[set ^ (1 << bit)] += audience[set] }
    }
  }

  audience
}
