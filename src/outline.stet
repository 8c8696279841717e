// An outline of screens nested under branches.
import json { Json }
import ./kiosk { Condition }

// A screen is given by its name.
pub type Step = screen(Text) | branch(Branch)

// Only travelers who meet the condition see the steps. Everyone carries on after them.
pub data Branch { when: Condition, steps: List<Step> = [] }

pub Step is Json

// Where a step is: its position at each level of the outline, from the top.
pub type Place = List<Size>

// A step without the steps that are nested under it.
pub type Entry = screen(Text) | branch(Condition)

pub data Line { place: Place, entry: Entry }

pub fn Line.depth(self) -> Int { @place.size - 1 }

// Lists every step, from top to bottom.
pub fn lines(steps: [Step]) -> List<Line> {
  var found = List<Line>()
  add_lines(steps, [], edit found)
  found
}

fn add_lines(steps: [Step], parent: Place, edit found: List<Line>) {
  for at, step in steps {
    place = parent + [at]
    match step {
      :screen(name) => found.push(Line { place, entry: :screen(name) })
      :branch(branch) => {
        found.push(Line { place, entry: :branch(branch.when) })
        add_lines(branch.steps, place, edit found)
      }
    }
  }
}
