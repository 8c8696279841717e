// Kiosks whose order matters, and a model of reordering that tries every order.
import random
import ./kiosk { Condition, Screen, Traveler }
import ./model { Fact, Feature, Kiosk, Row }
import ./outline { Branch, Step }

// `one_in` is how rare each is, as in one line in 3.
fn some_of(edit rng: random.Rng, names: [Text], one_in: Int) -> List<Text> {
  names.filter(_ => rng.below(one_in) == 0)
}

// Few kiosks from `model.build` have many valid orders that differ in time, or that tie.
pub fn scrambled(seed: u32, line_count: Size, has_pins: Bool = false) -> Kiosk {
  var rng = random.new(seed), screens = List<Screen>(), lines = List<Row>()
  facts = Fact.all.map(fact => "{fact.name}")
  features = Feature.all.map(feature => "{feature.name}")
  longest = [2, 30][rng.below(2)]
  for _ in 0..line_count {
    is_new = screens.is_empty() or rng.below(8) > 0
    if is_new {
      screens.push(Screen {
        name: "S{screens.size}",
        seconds: u32(rng.below(longest + 1)),
        needs: some_of(edit rng, facts, 12),
        collects: some_of(edit rng, facts, 3),
        turns_away: some_of(edit rng, features, 6),
        prints: rng.below(6) == 0,
      })
    }

    var under = List<Condition>()
    while rng.below(3) == 0 {
      name = features[rng.below(features.size)]
      under.push(if rng.below(2) == 0 { :has(name) } else { :lacks(name) })
    }

    screen = screens[if is_new { screens.size - 1 } else { rng.below(screens.size) }]
    lines.push(Row {
      under,
      entry: :screen(screen.name),
      is_pinned: has_pins and rng.below(6) == 0,
    })
  }

  Kiosk { screens, steps: lines.map(line => alone(line)) }
}

// Some mixes of traits have no traveler, and now and then nobody has any weight.
pub fn crowd(seed: u32) -> List<Traveler> {
  var rng = random.new(seed + u64(1))
  heaviest = [0, 1, 9, 9, 4_294_967_295][rng.below(5)]
  List.filled_by(1 + rng.below(6), at => Traveler {
    name: "T{at}",
    weight: u32(rng.below(heaviest + 1)),
    traits: model.traits_of(rng.below(8)),
  })
}

pub fn in_a_row(take screens: List<Screen>) -> Kiosk {
  Kiosk { steps: screens.map(screen => Step.screen(screen.name)), screens }
}

pub fn screen_lines(steps: [Step]) -> List<Row> {
  model.rows(steps).filter(row => row.entry is :screen(_))
}

// A line under branches of its own.
fn alone(line: Row) -> Step {
  :screen(name) = line.entry else panic("it's a screen's line")
  var step: Step = if line.is_pinned { :pinned(name) } else { :screen(name) }
  for when in reverse line.under { step = :branch(Branch { when, steps: [step] }) }
  step
}

pub fn reordered(built: Kiosk, order: [Size]) -> Kiosk {
  lines = screen_lines(built.steps)
  Kiosk { ..built, steps: order.map(at => alone(lines[at])) }
}

pub fn is_valid(built: Kiosk) -> Bool {
  range_of(8).all(mix => model.harms(built, model.traits_of(mix)).is_empty())
}

pub fn range_of(count: Size) -> List<Size> { List.filled_by(count, at => at) }

pub fn all_orders(count: Size) -> List<List<Size>> {
  if count == 0 { return [[]] }
  all_orders(count - 1)
    .flat_map(order => List.filled_by(count, at => order[..at] + [count - 1] + order[at..]))
}

// Pins play no part in this.
pub fn valid_orders(built: Kiosk) -> List<List<Size>> {
  all_orders(screen_lines(built.steps).size).filter(order => is_valid(reordered(built, order)))
}

pub fn time_of(built: Kiosk, people: [Traveler]) -> i128 { model.totals(built, people).seconds }

// The quickest of these orders. Among equals, it goes by the first place where two differ.
pub fn best_of(orders: [List<Size>], built: Kiosk, people: [Traveler]) -> List<Size>? {
  is_check = screen_lines(built.steps)
    .map(line => not model.traits_named(line.entry, built.screens).is_empty())
  var best: (i128, List<Size>)? = none
  for order in orders {
    time = time_of(reordered(built, order), people)
    if best is some((least, rival)) {
      at = range_of(order.size).first_where(at => order[at] != rival[at]) else panic("they differ")
      (ours, theirs) = (order[at], rival[at])
      wins_tie = if is_check[ours] == is_check[theirs] { ours < theirs } else { is_check[ours] }
      if time > least or (time == least and not wins_tie) { continue }
    }

    best = (time, order)
  }

  best.map(found => found.1)
}

// Of the orders that keep `start`'s printouts in their order, and its other lines in theirs, the
// one that has each printout at least as low as any other does.
pub fn printing_last(start: [Size], orders: [List<Size>], built: Kiosk) -> List<Size> {
  printers = built.screens.filter(screen => screen.prints and screen.turns_away.is_empty())
  is_printout = screen_lines(built.steps)
    .map(line => printers.any(screen => line.entry == :screen(screen.name)))
  by_kind = start.sorted_by(line => is_printout[line])
  alike = orders.filter(order => order.sorted_by(line => is_printout[line]) == by_kind)
  places = alike.map(order => range_of(order.size).filter(at => is_printout[order[at]]))
  lowest = places.find_where(
    ours => places.all(theirs => range_of(ours.size).all(at => ours[at] >= theirs[at]))
  )
  alike[lowest else panic("one order is lowest for every printout")]
}

// The lines above each pinned line are the same as they were.
pub fn keeps_pins(order: [Size], built: Kiosk) -> Bool {
  for at, line in screen_lines(built.steps) {
    if line.is_pinned and not (order[at] == at and order[..at].sorted() == range_of(at)) {
      return false
    }
  }

  true
}

// The outline of these lines, in which each opens the branches that the one above doesn't share.
pub fn outline_of(lines: [Row]) -> List<Row> {
  var found = List<Row>(), open = List<Condition>()
  for line in lines {
    while not (open.size <= line.under.size and line.under[..open.size] == open) { _ = open.pop() }
    for when in line.under[open.size..] {
      found.push(Row { under: open, entry: :branch(when) })
      open.push(when)
    }

    found.push(line)
  }

  found
}
