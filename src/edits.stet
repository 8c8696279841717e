// The changes that the user can make to a plan. Each acts on what's selected.
import ./app { App }
import ./outline { Direction, Place, Step }
import ./plan { Refusal }

// Changes the current outline, and selects the line at the place that `apply` returns.
fn change_outline(edit state: App, apply: fn(edit List<Step>) -> Place fails Refusal) {
  current = state.cursor.arrangement
  var selected: Place = []
  state.change((edit draft) => { selected = apply(edit draft.arrangements[current].steps) })
  if state.study().lines.find_where(line => line.place == selected) is some(row) {
    state.cursor.line = row
  }
}

pub fn move_line(edit state: App, direction: Direction) {
  line = state.line() else return
  change_outline(edit state, (edit steps) => {
    outline.move(edit steps, line.place, direction)
      else fail Refusal { reason: why_stuck(direction) }
  })
}

table why_stuck(direction: Direction) -> Str {
  :up      => "That's already at the top."
  :down    => "That's already at the bottom."
  :inward  => "There's no branch just above to move it into."
  :outward => "That isn't under a branch."
}

pub fn remove_line(edit state: App) {
  line = state.line() else return
  change_outline(edit state, (edit steps) => {
    outline.remove(edit steps, line.place)
    line.place
  })

  if line.entry is :branch(_) {
    state.tell("Removed the branch and all that was under it. Press u to undo.")
  }
}

// Goes to the next line that breaks a rule, and from the last one back to the first.
pub fn select_next_problem(edit state: App) {
  current = state.study()
  for offset in 1..=current.lines.size {
    row = (state.cursor.line + offset) % current.lines.size
    if current.is_broken(row) {
      state.cursor.line = row
      return
    }
  }

  state.tell("This arrangement keeps both rules.")
}
