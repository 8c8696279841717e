// An outline of screens nested under branches.
import json { Json }
import ./kiosk { Condition }

// A screen is given by its name.
pub type Step = screen(Text) | branch(Branch)

// Only travelers who meet the condition see the steps. Everyone carries on after them.
pub data Branch { when: Condition, steps: List<Step> = [] }

pub Step is Json

// Where a step is: its position at each level of the outline, from the top.
pub type Place = List<Size>

// A step without the steps that are nested under it.
pub type Entry = screen(Text) | branch(Condition)

pub data Line { place: Place, entry: Entry }

pub fn Line.depth(self) -> Int { @place.size - 1 }

// Lists every step, from top to bottom.
pub fn lines(steps: [Step]) -> List<Line> {
  var found = List<Line>()
  add_lines(steps, [], edit found)
  found
}

fn add_lines(steps: [Step], parent: Place, edit found: List<Line>) {
  for at, step in steps {
    place = parent + [at]
    match step {
      :screen(name) => found.push(Line { place, entry: :screen(name) })
      :branch(branch) => {
        found.push(Line { place, entry: :branch(branch.when) })
        add_lines(branch.steps, place, edit found)
      }
    }
  }
}

// Where a new step goes: first inside a branch, or just below a screen.
pub fn Line.place_below(self) -> Place {
  if @entry is :branch(_) { @place + [0] } else { next_to(@place) }
}

fn next_to(place: [Size]) -> Place {
  (parent, at) = split(place)
  parent + [at + 1]
}

// Returns the place of the branch that a step is under, and the step's position in it.
fn split(place: [Size]) -> (Place, Size) { (copy place[..place.size - 1], place[place.size - 1]) }

fn change_steps_under(edit steps: List<Step>, parent: [Size], change: fn(edit List<Step>)) {
  [at, ..] = parent else return change(edit steps)
  :branch(branch) = edit steps[at] else panic("a place leads through branches")
  change_steps_under(edit branch.steps, parent[1..], change)
}

fn steps_under(steps: [Step], parent: [Size]) -> [Step] {
  [at, ..] = parent else return steps
  :branch(branch) = steps[at] else panic("a place leads through branches")
  steps_under(branch.steps, parent[1..])
}

pub fn insert(edit steps: List<Step>, place: [Size], step: Step) {
  (parent, at) = split(place)
  change_steps_under(edit steps, parent, (edit siblings) => siblings.insert(at, step))
}

// A branch goes with all that's under it.
pub fn remove(edit steps: List<Step>, place: [Size]) {
  (parent, at) = split(place)
  change_steps_under(edit steps, parent, (edit siblings) => { _ = siblings.remove(at) })
}

pub fn set_condition(edit steps: List<Step>, place: [Size], condition: Condition) {
  (parent, at) = split(place)
  change_steps_under(edit steps, parent, (edit siblings) => {
    :branch(branch) = edit siblings[at] else panic("only a branch has a condition")
    branch.when = condition
  })
}

pub fn rename_screen(edit steps: List<Step>, old_name: Str, new_name: Str) {
  for edit step in steps {
    match edit step {
      :screen(name) => if name == old_name { name = new_name }
      :branch(branch) => rename_screen(edit branch.steps, old_name, new_name)
    }
  }
}

// `inward` is into the branch just above. A step at either end of a branch leaves it by going on.
pub type Direction = up | down | inward | outward

// Moves a step with all that's under it. Returns its new place, or none if it can't go that way.
pub fn move(edit steps: List<Step>, place: [Size], direction: Direction) -> Place? {
  (parent, at) = split(place)
  siblings = steps_under(steps, parent)
  target = try destination(siblings, parent, at, direction)
  moved = copy siblings[at]
  remove(edit steps, place)
  insert(edit steps, target, moved)
  target
}

fn destination(siblings: [Step], parent: Place, at: Size, direction: Direction) -> Place? {
  match direction {
    :up if at > 0 => parent + [at - 1]
    :up => if parent.is_empty() { none } else { parent }
    :down if at + 1 < siblings.size => parent + [at + 1]
    :down | :outward => if parent.is_empty() { none } else { next_to(parent) }
    :inward => {
      :branch(above) = try siblings.get(at - 1) else return none
      parent + [at - 1, above.steps.size]
    }
  }
}
