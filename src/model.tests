// Small generated kiosks, and a slow, plain walk through them that shares no code with the program.
import ./kiosk { Condition, Screen, Traveler }
import ./outline { Branch, Entry, Step }
import ./plan { Arrangement, Plan }
import ./report { Totals }

// With so few of each, generated screens and branches often share them. Two of the facts are
// traits too, so that outlines ask those.
pub type Fact = booking | seat | passport | bags | pet
pub type Feature = bags | pet | minor

// A sketch may name any of them, in any order. One that's named twice counts once.
pub type Facts = List<Fact> where it.size <= 4
pub type Features = List<Feature> where it.size <= 4

pub data ScreenSketch {
  seconds: u32,
  needs: Facts,
  collects: Facts,
  // This is optional so that many screens aren't checks, and trips get past the first few.
  turns_away: Features?,
  prints: Bool,
}

pub type Stroke = add(ScreenSketch) | reuse(u8) | open(Feature, Bool) | close | pin
pub data TravelerSketch { weight: u32, mix: Mix }
pub type Mix = Int where 0 <= it < 8

pub data Kiosk { screens: List<Screen>, steps: List<Step> }

pub fn build(strokes: [Stroke]) -> Kiosk {
  var screens = List<Screen>(), at = 0
  steps = build_steps(strokes, edit at, edit screens, is_top: true)
  Kiosk { screens, steps }
}

fn build_steps(
  strokes: [Stroke],
  edit at: Int,
  edit screens: List<Screen>,
  is_top: Bool,
) -> List<Step> {
  var steps = List<Step>()
  while at < strokes.size {
    at += 1
    match strokes[at - 1] {
      :add(sketch) => {
        name = "S{screens.size}"
        screens.push(screen_from(name, sketch))
        steps.push(:screen(name))
      }
      :reuse(choice) => if not screens.is_empty() {
        steps.push(:screen(screens[choice % screens.size].name))
      }
      :open(feature, is_with) => steps.push(:branch(Branch {
        when: if is_with { :has(feature.name) } else { :lacks(feature.name) },
        steps: build_steps(strokes, edit at, edit screens, is_top: false),
      }))
      :close => if not is_top { break }
      :pin => if steps.last() is some(:screen(name)) { steps[steps.size - 1] = :pinned(name) }
    }
  }

  steps
}

fn screen_from(name: Str, sketch: ScreenSketch) -> Screen {
  Screen {
    name,
    seconds: sketch.seconds,
    needs: Set.of(sketch.needs).keys().map(fact => "{fact.name}"),
    collects: Set.of(sketch.collects).keys().map(fact => "{fact.name}"),
    turns_away: Set.of(sketch.turns_away else []).keys().map(feature => "{feature.name}"),
    prints: sketch.prints,
  }
}

// Each bit of `mix` stands for a feature.
pub fn traits_of(mix: Int) -> List<Text> {
  var traits = List<Text>()
  for bit, feature in Feature.all {
    if ((mix >> bit) & 1) == 1 { traits.push(feature.name) }
  }

  traits
}

pub fn travelers_from(sketches: [TravelerSketch]) -> List<Traveler> {
  List.filled_by(sketches.size, at => Traveler {
    name: "T{at}",
    weight: sketches[at].weight,
    traits: traits_of(sketches[at].mix),
  })
}

pub fn plan_of(built: Kiosk, people: [Traveler]) -> Plan {
  Plan {
    screens: built.screens,
    travelers: people,
    arrangements: [Arrangement { name: "A", steps: built.steps }],
  }
}

// A line of an outline, with the conditions of the branches that it's under.
pub data Row { under: List<Condition>, entry: Entry, is_pinned: Bool = false }

pub fn rows(steps: [Step], under: [Condition] = []) -> List<Row> {
  steps.flat_map(step => match step {
    :screen(name) => [Row { under, entry: :screen(name) }]
    :pinned(name) => [Row { under, entry: :screen(name), is_pinned: true }]
    :branch(branch) =>
      [Row { under, entry: :branch(branch.when) }] + rows(branch.steps, under + [branch.when])
  })
}

pub fn without_pins(steps: [Step]) -> List<Step> {
  steps.map(step => match step {
    :screen(name) | :pinned(name) => Step.screen(name)
    :branch(branch) => Step.branch(Branch { ..branch, steps: without_pins(branch.steps) })
  })
}

// A screen on a route, and its line of the outline.
pub data Sight { row: Size, screen: Screen }

// The screens on the route of a traveler with these traits, as if every check passed.
pub fn walk(built: Kiosk, traits: [Text]) -> List<Sight> {
  var seen = List<Sight>()
  for row, line in rows(built.steps) {
    :screen(name) = line.entry else continue
    enters = line.under.all(when => match when {
      :has(subject) => traits.has(subject)
      :lacks(subject) => not traits.has(subject)
    })

    for screen in built.screens {
      if enters and screen.name == name { seen.push(Sight { row, screen }) }
    }
  }

  seen
}

// What one traveler goes through. `clocks` has the time so far at each line that they visit.
pub data Journey {
  clocks: Map<Size, Int> = Map(),
  seconds: Int = 0,
  wasted: Int = 0,
  repeats: List<Text> = [],
  // The screen that sent them to a desk.
  desk: Text? = none,
}

pub fn journey(built: Kiosk, traits: [Text]) -> Journey {
  var so_far = Journey {}, asked = List<Text>()
  for sight in walk(built, traits) {
    screen = sight.screen
    so_far.seconds += screen.seconds
    so_far.clocks[sight.row] = so_far.seconds
    again = screen.collects.filter(fact => asked.has(fact))
    asked.extend(screen.collects)
    so_far.repeats.append(again.map(fact => "{fact} at {screen.name}"))
    if 0 < again.size
        and again.size == screen.collects.size
        and not screen.prints
        and screen.turns_away.size == 0 {
      so_far.wasted += screen.seconds
    }

    if screen.turns_away.any(name => traits.has(name)) {
      return Journey { ..so_far, wasted: so_far.seconds, desk: screen.name }
    }
  }

  so_far
}

pub fn totals(built: Kiosk, people: [Traveler]) -> Totals {
  var sums = Totals { weight: 0, seconds: 0, wasted_seconds: 0, repeats: 0, sent_to_desk: 0 }
  for person in people {
    (weight, made) = (i128(person.weight), journey(built, person.traits))
    sums.weight += weight
    sums.seconds += weight * made.seconds
    sums.wasted_seconds += weight * made.wasted
    sums.repeats += weight * made.repeats.size
    if made.desk is not none { sums.sent_to_desk += weight }
  }

  sums
}

pub type Fault = lacks(fact: Text) | prints_early

// The traits that an outline asks.
fn questions(built: Kiosk) -> List<Text> {
  rows(built.steps).flat_map(
    line => built.screens
      .filter(screen => line.entry == :screen(screen.name))
      .flat_map(screen => screen.collects)
      .filter(fact => not line.under.has(:has(fact)) and not line.under.has(:lacks(fact)))
  )
}

// Each line where a traveler with these traits is harmed, and how.
pub fn harms(built: Kiosk, traits: [Text]) -> List<(Size, Fault)> {
  var found = List<(Size, Fault)>(), given = List<Text>(), printed = List<Size>()
  (lines, asked) = (rows(built.steps), questions(built))
  for sight in walk(built, traits) {
    var needs = copy sight.screen.needs
    for when in lines[sight.row].under {
      if when is :has(name) | :lacks(name) and asked.has(name) { needs.push_unique(name) }
    }

    for fact in needs.filter(fact => not given.has(fact)) { found.push((sight.row, :lacks(fact))) }

    if sight.screen.turns_away.any(name => traits.has(name)) {
      for row in printed { found.push((row, :prints_early)) }
      break
    }

    given.extend(sight.screen.collects)
    if sight.screen.prints { printed.push(sight.row) }
  }

  found
}

// Each line that breaks a rule on some route, and how.
pub fn faults(built: Kiosk) -> Set<(Size, Fault)> {
  var found = Set<(Size, Fault)>()
  for mix in 0..8 { found.extend(harms(built, traits_of(mix))) }
  found
}

// Few generated kiosks keep the rules, so this drops just the needs and printing that break them.
// A need that comes from a branch is dropped by no longer asking its trait.
pub fn mended(built: Kiosk) -> Kiosk {
  var screens = copy built.screens
  lines = rows(built.steps)
  for (row, fault) in faults(built) {
    at = screens.find_where(screen => lines[row].entry == :screen(screen.name))
      else panic("only a screen has a fault")
    match fault {
      :lacks(fact) if built.screens[at].needs.has(fact) =>
        screens[at].needs.retain(needed => needed != fact)
      :lacks(fact) => for edit screen in screens { screen.collects.retain(other => other != fact) }
      :prints_early => screens[at].prints = false
    }
  }

  if screens == built.screens { built } else { mended(Kiosk { screens, steps: built.steps }) }
}

// The traits that a check or a branch names and nobody has, and those that are had and never named.
pub fn unmatched(whole: Plan) -> List<Text> {
  var named = List<Text>(), had = List<Text>()
  for screen in whole.screens { named.extend(screen.turns_away) }
  for arrangement in whole.arrangements {
    for line in rows(arrangement.steps) { named.append(traits_named(line.entry, [])) }
  }

  for person in whole.travelers { had.extend(person.traits) }
  Set.of(named.filter(name => not had.has(name)) + had.filter(name => not named.has(name))).keys()
}

pub fn traits_named(entry: Entry, screens: [Screen]) -> List<Text> {
  match entry {
    :branch(:has(name)) | :branch(:lacks(name)) => [name]
    :screen(name) =>
      screens.filter(screen => screen.name == name).flat_map(screen => screen.turns_away)
  }
}
