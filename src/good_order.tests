import random
import ./fixtures { dog_owner, if_has, notices, step }
import ./flow
import ./kiosk { Screen, Traveler }
import ./model { Kiosk }
import ./order_model { crowd, in_a_row, is_valid, range_of, reordered, scrambled }
import ./outline { Step }
import ./quickest { find_leavers, quickest_order }

fn good(built: Kiosk, people: [Traveler]) -> List<Size>? {
  stops = flow.lay_out(built.screens, built.steps)
  order(stops, find_leavers(stops, people), BitSet.new(), range_of(stops.size))
}

fn time_in(lines: [Size], built: Kiosk, people: [Traveler]) -> i128 {
  order_model.time_of(reordered(built, lines), people)
}

// Like a real kiosk, it has many facts, and each check has its own travelers to turn away.
fn airport(seed: u32, line_count: Size) -> (Kiosk, List<Traveler>) {
  var rng = random.new(seed), screens = List<Screen>(), steps = List<Step>()
  var people = List<Traveler>(), facts = List<Text>()
  for at in 0..line_count {
    var screen = Screen { name: "S{at}", seconds: u32(1 + rng.below(30)) }
    for _ in 0..rng.below(3) {
      if rng.choice(facts) is some(fact) { screen.needs.push_unique(fact) }
    }

    if rng.below(3) == 0 {
      screen.turns_away = ["t{at}"]
      traits: List<Text> = if rng.below(3) > 0 { ["t{at}", "bags"] } else { ["t{at}"] }
      people.push(Traveler { name: "T{at}", weight: u32(1 + rng.below(20)), traits })
    }

    if rng.below(4) == 0 {
      steps.push(if_has("bags", [step(screen.name)]))
    } else {
      screen.collects = ["f{rng.below(line_count)}"]
      facts.extend(screen.collects)
      steps.push(step(screen.name))
    }

    screens.push(screen)
  }

  (Kiosk { screens, steps }, people)
}

test "it finds a valid order whenever there is one, and is never slower than a valid outline" (
  seed: u32,
  extra: u8,
) {
  set_time_limit(120s)
  count = 13 + extra % 28
  (built, people) = (scrambled(seed, count), crowd(seed))
  found = good(built, people)
  mended = valid_order(flow.lay_out(built.screens, built.steps), BitSet.new(), range_of(count))
  expect (found is none) == (mended is none)
  if found is some(lines) and mended is some(start) {
    expect lines.sorted() == range_of(count) and is_valid(reordered(built, lines))
    expect time_in(lines, built, people) <= time_in(start, built, people)
  }
}

test "spread through a long outline, an airport's lines still get their best order" {
  set_time_limit(120s)
  (core, people) = airport(u32(each(0..30)), 14)
  var built = Kiosk { screens: core.screens, steps: [] }
  for at, line in core.steps {
    padding = notices(10, "Notice {at}")
    built.screens.extend(padding)
    built.steps.append(padding.map(screen => step(screen.name)) + [line])
  }

  found = good(built, people) else panic("it's valid")

  // Those who finish see the padding in any order.
  sent = people.filter(person => model.journey(core, person.traits).desk is not none)
  least = time_in(quickest_order(core, sent) else panic("it's valid"), core, sent)
  expect time_in(found, built, sent) == least
}

test "a check brings the cheapest screens that give what it needs, wherever they are" {
  screens = [
    Screen { name: "Type name", seconds: 30, collects: ["name"] },
    Screen { name: "Check", seconds: 1, needs: ["name"], turns_away: ["pet"] },
    Screen { name: "Look up", seconds: 4, needs: ["card"], collects: ["name"] },
    Screen { name: "Scan card", seconds: 5, collects: ["card"] },
  ]
  built = in_a_row(screens[..2] + notices(50) + screens[2..])
  expect good(built, [dog_owner])?.first_items(4) == [53, 52, 1, 0]
}

test "checks come in order of the time that they take for each traveler they turn away" {
  built = in_a_row(List.filled_by(60, at => Screen {
    name: "S{at}",
    seconds: u32(100 + at),
    turns_away: ["t{at}"],
  }))

  people =
    List.filled_by(60, at => Traveler { name: "T{at}", weight: u32(10 + at), traits: ["t{at}"] })
  expect good(built, people) == range_of(60).reversed()
}

test "over many airports, an estimate takes under 1% longer than the best order" {
  set_time_limit(120s)
  var estimated = i128(0), least = i128(0)
  for seed in 0..30 {
    (built, people) = airport(u32(seed), 15)
    stops = flow.lay_out(built.screens, built.steps)
    found = estimate(stops, find_leavers(stops, people), BitSet.new(), range_of(15))
    estimated += time_in(found else panic("it's valid"), built, people)
    least += time_in(quickest_order(built, people) else panic("it's valid"), built, people)
  }

  expect estimated * 100 < least * 101
}

test "a check's path is chosen in the light of what's already placed" {
  built = in_a_row([
    Screen { name: "Scan card", seconds: 20, collects: ["card"], turns_away: ["minor"] },
    Screen { name: "Type name", seconds: 15, collects: ["name"] },
    Screen { name: "Look up", seconds: 1, needs: ["card"], collects: ["name"] },
    Screen { name: "Check", seconds: 1, needs: ["name"], turns_away: ["pet"] },
  ])
  stops = flow.lay_out(built.screens, built.steps)
  leavers =
    find_leavers(stops, [dog_owner, Traveler { name: "Child", weight: 9, traits: ["minor"] }])
  expect checks_forward(stops, leavers, BitSet.new(), range_of(4)) == [0, 2, 3]
}
