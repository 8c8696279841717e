// An outline of screens nested under branches.
import json { Json }
import ./flow { nesting_keeps_screens, screen_rows }
import ./kiosk { Condition }

// A screen is given by its name. A pinned one differs only in that a suggestion keeps it in place.
pub type Step = screen(Text) | pinned(Text) | branch(Branch)

// Only travelers who meet the condition see the steps. Everyone carries on after them.
pub data Branch { when: Condition, steps: List<Step> = [] }

pub Step is Json

// Where a step is: its position at each level of the outline, from the top.
pub type Place = List<Size>

// A step without its pin, or the steps that are nested under it.
pub type Entry = screen(Text) | branch(Condition)

pub data Line { place: Place, entry: Entry }

pub fn Line.depth(self) -> Int { @place.size - 1 }

// A line as the claims see it, with the conditions of the branches that it's under.
pub spec data Row { under: [Condition], entry: Entry, is_pinned: Bool = false }

// What an outline says, from top to bottom.
pub spec fn rows(steps: [Step]) -> [Row] { steps.flat_map(step => step_rows(step)) }

pub spec fn step_rows(step: Step) -> [Row] {
  match step {
    :screen(name) => [Row { under: [], entry: :screen(name) }]
    :pinned(name) => [Row { under: [], entry: :screen(name), is_pinned: true }]
    :branch(branch) => branch_rows(branch.when, rows(branch.steps))
  }
}

pub spec fn branch_rows(when: Condition, inside: [Row]) -> [Row] {
  [Row { under: [], entry: :branch(when) }]
    + inside.map(row => Row { ..row, under: [when] + row.under })
}

// The same, leaving out the step at a place and all that's under it.
pub spec fn other_rows(steps: [Step], place: [Size]) -> [Row] {
  if place.size == 0 or place[0] >= steps.size { return rows(steps) }
  at = place[0]
  middle = if place.size > 1 and steps[at] is :branch(branch) {
    branch_rows(branch.when, other_rows(branch.steps, place[1..]))
  } else {
    []
  }

  rows(steps[..at]) + middle + rows(steps[at + 1..])
}

pub spec fn step_at(steps: [Step], place: [Size]) -> Step? {
  if place.size == 0 or place[0] >= steps.size { return none }
  if place.size == 1 { return steps[place[0]] }
  if steps[place[0]] is :branch(branch) { step_at(branch.steps, place[1..]) } else { none }
}

pub spec fn times_in(rows: [Row], entry: Entry) -> Int { rows.count(row => row.entry == entry) }

// The lines have the same entries as the rows, each `indent` levels further in.
pub spec fn lists(lines: [Line], rows: [Row], indent: Int) -> Bool {
  lines.size == rows.size and every at, line in lines {
    line.entry == rows[at].entry and line.place.size - 1 == indent + rows[at].under.size
  }
}

// Lists every step, from top to bottom.
pub fn lines(steps: [Step]) -> List<Line> {
  claim lists(result, rows(steps), 0)

  var found = List<Line>()
  add_lines(steps, [], edit found)
  found
}

fn add_lines(steps: [Step], parent: Place, edit found: List<Line>) {
  claim (old found).is_prefix_of(found)
    and lists(found[(old found).size..], rows(steps), parent.size)

  for at, step in steps {
    invariant lists(found[(old found).size..], rows(steps[..at]), parent.size)

    place = parent + [at]
    match step {
      :screen(name) | :pinned(name) => found.push(Line { place, entry: :screen(name) })
      :branch(branch) => {
        found.push(Line { place, entry: :branch(branch.when) })
        add_lines(branch.steps, place, edit found)
      }
    }
  }
}

pub spec fn branches_on(rows: [Row], name: Text) -> Bool {
  any row in rows { row.entry is :branch(when) and when.subject() == name }
}

// The trait of each branch, from top to bottom.
pub fn traits(steps: [Step]) -> List<Text> {
  claim every name: Text { result.has(name) == branches_on(rows(steps), name) }

  var found = List<Text>()
  for line in lines(steps) {
    if line.entry is :branch(condition) { found.push(condition.subject()) }
  }

  found
}

// Where a new step goes: first inside a branch, or just below a screen.
pub fn Line.place_below(self) -> Place {
  if @entry is :branch(_) { @place + [0] } else { next_to(@place) }
}

fn next_to(place: [Size]) -> Place {
  (parent, at) = split(place)
  parent + [at + 1]
}

// Returns the place of the branch that a step is under, and the step's position in it.
fn split(place: [Size]) -> (Place, Size) { (copy place[..place.size - 1], place[place.size - 1]) }

// The steps under the branch at this position.
fn nested(steps: [Step], at: Size) -> edit List<Step> {
  :branch(branch) = edit steps[at] else panic("a place leads through branches")
  branch.steps
}

fn steps_under(steps: [Step], parent: [Size]) -> [Step] {
  from steps
  claim every at, step in result { step_at(steps, parent + [at]) == step }

  [at, ..] = parent else return steps
  steps_under(nested(steps, at), parent[1..])
}

pub fn insert(edit steps: List<Step>, place: [Size], take step: Step) {
  claim step_at(steps, place) == old step
  claim other_rows(steps, place) == rows(old steps)

  if place is [at] { return steps.insert(at, step) }
  insert(edit nested(edit steps, place[0]), place[1..], step)
}

// Adds a step at the bottom, under these branches. It shares those of the line above, from the
// outermost inward, as far as they agree.
pub fn append(edit steps: List<Step>, under: [Condition], take step: Step) {
  claim screen_rows(rows(steps))
    == screen_rows(rows(old steps))
      + screen_rows(step_rows(old step)).map(row => Row { ..row, under: under + row.under })

  [when, ..] = under else return steps.push(step)
  if not (steps.last() is some(:branch(above)) and above.when == when) {
    steps.push(:branch(Branch { when }))
  }

  last = steps.size - 1
  spec before = steps
  prove screen_rows(rows(before)) == screen_rows(rows(old steps))
  append(edit nested(edit steps, last), under[1..], step)
  proof last_branch_screens(before, when)
  proof last_branch_screens(steps, when)
}

// A branch goes with all that's under it.
pub fn remove(edit steps: List<Step>, place: [Size]) {
  claim rows(steps) == other_rows(old steps, place)

  if place is [at] {
    _ = steps.remove(at)
  } else {
    remove(edit nested(edit steps, place[0]), place[1..])
  }
}

pub fn set_condition(edit steps: List<Step>, place: [Size], condition: Condition) {
  [at] = place else return set_condition(edit nested(edit steps, place[0]), place[1..], condition)
  :branch(branch) = edit steps[at] else panic("only a branch has a condition")
  branch.when = condition
}

pub fn toggle_pin(edit steps: List<Step>, place: [Size]) {
  [at] = place else return toggle_pin(edit nested(edit steps, place[0]), place[1..])
  steps[at] = match steps[at] {
    :screen(name) => :pinned(name)
    :pinned(name) => :screen(name)
    :branch(_) => panic("only a screen has a pin")
  }
}

pub fn rename_screen(edit steps: List<Step>, old_name: Str, new_name: Str) {
  for edit step in steps {
    match edit step {
      :screen(name) | :pinned(name) => if name == old_name { name = new_name }
      :branch(branch) => rename_screen(edit branch.steps, old_name, new_name)
    }
  }
}

// `inward` is into the branch just above. A step at either end of a branch leaves it by going on.
pub type Direction = up | down | inward | outward

// Moves a step with all that's under it. Returns its new place, or none if it can't go that way.
pub fn move(edit steps: List<Step>, place: [Size], direction: Direction) -> Place? {
  // The step arrives whole, and all the other lines keep their order and their branches.
  claim if result is some(target) {
    step_at(steps, target) is not none
      and step_at(steps, target) == step_at(old steps, place)
      and other_rows(steps, target) == other_rows(old steps, place)
  } else {
    steps == old steps
  }

  // No line is lost or duplicated.
  claim every entry: Entry {
    times_in(rows(steps), entry) == times_in(rows(old steps), entry)
  }

  (parent, at) = split(place)
  siblings = steps_under(steps, parent)
  target = try destination(siblings, parent, at, direction)
  moved = copy siblings[at]
  remove(edit steps, place)
  insert(edit steps, target, moved)
  prove every entry: Entry {
    times_in(rows(steps), entry) == times_in(rows(old steps), entry)
  } by {
    step_and_others_are_all(old steps, place, entry)
    step_and_others_are_all(steps, target, entry)
  }

  target
}

fn destination(siblings: [Step], parent: Place, at: Size, direction: Direction) -> Place? {
  match direction {
    :up if at > 0 => parent + [at - 1]
    :up => if parent.is_empty() { none } else { parent }
    :down if at + 1 < siblings.size => parent + [at + 1]
    :down | :outward => if parent.is_empty() { none } else { next_to(parent) }
    :inward => {
      :branch(above) = try siblings.get(at - 1) else return none
      parent + [at - 1, above.steps.size]
    }
  }
}

proof fn step_and_others_are_all(steps: [Step], place: [Size], entry: Entry) {
  claim if step_at(steps, place) is some(step) {
    times_in(rows(steps), entry)
      == times_in(step_rows(step), entry) + times_in(other_rows(steps, place), entry)
  }

  if place.size == 0 or place[0] >= steps.size { return }
  at = place[0]
  prove rows(steps) == rows(steps[..at]) + step_rows(steps[at]) + rows(steps[at + 1..])
  if place.size > 1 and steps[at] is :branch(branch) {
    step_and_others_are_all(branch.steps, place[1..], entry)
    branch_adds_one(branch.when, rows(branch.steps), entry)
    branch_adds_one(branch.when, other_rows(branch.steps, place[1..]), entry)
  }
}

proof fn branch_adds_one(when: Condition, inside: [Row], entry: Entry) {
  claim times_in(branch_rows(when, inside), entry)
    == times_in(inside, entry) + if entry == :branch(when) { 1 } else { 0 }
}

proof fn last_branch_screens(steps: [Step], when: Condition) {
  claim if steps.last() is some(:branch(branch)) and branch.when == when {
    screen_rows(rows(steps))
      == screen_rows(rows(steps[..steps.size - 1]))
        + screen_rows(rows(branch.steps)).map(row => Row { ..row, under: [when] + row.under })
  }

  some(:branch(branch)) = steps.last() else return
  nesting_keeps_screens(branch.when, rows(branch.steps))
}
