// Small generated kiosks, and a slow, plain walk through them that shares no code with the program.
import ./kiosk { Screen, Traveler }
import ./outline { Branch, Step }

// With so few of each, generated screens and branches often share them.
pub type Fact = booking | seat
pub type Feature = bags | pet | minor

pub data ScreenSketch {
  seconds: u32,
  needs: Fact?,
  collects: (Bool, Bool),
  turns_away: Feature?,
  prints: Bool,
}

pub type Stroke = add(ScreenSketch) | reuse(u8) | open(Feature, Bool) | close
pub data TravelerSketch { weight: u32, mix: Mix }
pub type Mix = Int where 0 <= it < 8

pub data Kiosk { screens: List<Screen>, steps: List<Step> }

pub fn build(strokes: [Stroke]) -> Kiosk {
  var screens = List<Screen>(), at = 0
  steps = build_steps(strokes, edit at, edit screens, is_top: true)
  Kiosk { screens, steps }
}

fn build_steps(
  strokes: [Stroke],
  edit at: Int,
  edit screens: List<Screen>,
  is_top: Bool,
) -> List<Step> {
  var steps = List<Step>()
  while at < strokes.size {
    at += 1
    match strokes[at - 1] {
      :add(sketch) => {
        name = "S{screens.size}"
        screens.push(screen_from(name, sketch))
        steps.push(:screen(name))
      }
      :reuse(choice) => if not screens.is_empty() {
        steps.push(:screen(screens[choice % screens.size].name))
      }
      :open(feature, is_with) => steps.push(:branch(Branch {
        when: if is_with { :has(feature.name) } else { :lacks(feature.name) },
        steps: build_steps(strokes, edit at, edit screens, is_top: false),
      }))
      :close => if not is_top { break }
    }
  }

  steps
}

fn screen_from(name: Str, sketch: ScreenSketch) -> Screen {
  var screen = Screen { name, seconds: sketch.seconds, prints: sketch.prints }
  if sketch.needs is some(fact) { screen.needs.push(fact.name) }
  if sketch.collects.0 { screen.collects.push("booking") }
  if sketch.collects.1 { screen.collects.push("seat") }
  if sketch.turns_away is some(feature) { screen.turns_away.push(feature.name) }
  screen
}

// Each bit of `mix` stands for a feature.
pub fn traits_of(mix: Int) -> List<Text> {
  var traits = List<Text>()
  for bit, feature in Feature.all {
    if ((mix >> bit) & 1) == 1 { traits.push(feature.name) }
  }

  traits
}

pub fn travelers_from(sketches: [TravelerSketch]) -> List<Traveler> {
  List.filled_by(sketches.size, at => Traveler {
    name: "T{at}",
    weight: sketches[at].weight,
    traits: traits_of(sketches[at].mix),
  })
}

// The screens on the route of a traveler with these traits, as if every check passed.
pub fn walk(screens: [Screen], steps: [Step], traits: [Text]) -> List<Screen> {
  var seen = List<Screen>()
  for step in steps {
    match step {
      :screen(name) => seen.append(screens.filter(screen => screen.name == name))
      :branch(branch) => {
        enters = match branch.when {
          :has(name) => traits.has(name)
          :lacks(name) => not traits.has(name)
        }

        if enters { seen.append(walk(screens, branch.steps, traits)) }
      }
    }
  }

  seen
}
