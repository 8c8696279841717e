// The changes that the user can make to a plan. Each acts on what's selected.
import unicode
import ./app { App }
import ./forms { ArrangementForm, BranchForm, Form, Picker, ScreenForm, TravelerForm }
import ./outline { Branch, Direction, Place, Step }
import ./plan { Arrangement, Refusal }
import ./suggestion
import ./words

// Changes the current outline, and selects the line at the place that `apply` returns.
fn change_outline(edit state: App, apply: fn(edit List<Step>) -> Place fails Refusal) {
  current = state.cursor.arrangement
  var selected: Place = []
  state.change((edit draft) => { selected = apply(edit draft.arrangements[current].steps) })
  select_place(edit state, selected)
}

fn select_place(edit state: App, place: Place) {
  if state.study().lines.find_where(line => line.place == place) is some(row) {
    state.cursor.line = row
  }
}

fn place_for_new_step(state: App) -> Place {
  if state.line() is some(line) { line.place_below() } else { [0] }
}

fn add_step(edit state: App, step: Step) {
  place = place_for_new_step(state)
  change_outline(edit state, (edit steps) => {
    outline.insert(edit steps, place, step)
    place
  })
}

// Opens the form for the selected branch or screen.
pub fn edit_line(edit state: App) {
  line = state.line() else return
  state.form = match line.entry {
    :branch(condition) => :branch(BranchForm.editing(condition))
    :screen(name) => {
      at = state.plan.screens.find_where(screen => screen.name == name)
        else panic("a plan lists the screens that it uses")
      :screen(ScreenForm.editing(at, state.plan.screens[at]))
    }
  }
}

pub fn move_line(edit state: App, direction: Direction) {
  line = state.line() else return
  change_outline(edit state, (edit steps) => {
    outline.move(edit steps, line.place, direction)
      else fail Refusal { reason: why_stuck(direction) }
  })
}

table why_stuck(direction: Direction) -> Str {
  :up      => "That's already at the top."
  :down    => "That's already at the bottom."
  :inward  => "There's no branch just above to move it into."
  :outward => "That isn't under a branch."
}

pub fn toggle_pin(edit state: App) {
  line = state.line() else return
  if line.entry is :branch(_) { fail Refusal { reason: "Only a screen can be pinned." } }
  change_outline(edit state, (edit steps) => {
    outline.toggle_pin(edit steps, line.place)
    line.place
  })
}

pub fn remove_line(edit state: App) {
  line = state.line() else return
  change_outline(edit state, (edit steps) => {
    outline.remove(edit steps, line.place)
    line.place
  })

  if line.entry is :branch(_) {
    state.tell("Removed the branch and all that was under it. Press u to undo.")
  }
}

// Goes to the next line that breaks a rule, and from the last one back to the first.
pub fn select_next_problem(edit state: App) {
  current = state.study()
  for offset in 1..=current.lines.size {
    row = (state.cursor.line + offset) % current.lines.size
    if current.is_broken(row) {
      state.cursor.line = row
      return
    }
  }

  state.tell("This arrangement keeps both rules.")
}

// Applies a form and closes it. If it's refused, it stays open.
pub fn submit(edit state: App, form: Form) {
  match form {
    :screen(screen) => save_screen(edit state, screen)
    :traveler(traveler) => save_traveler(edit state, traveler)
    :arrangement(arrangement) => name_arrangement(edit state, arrangement)
    :branch(branch) => save_branch(edit state, branch)
    :picker(picker) => return pick_screen(edit state, picker)
  }

  state.form = none
}

fn pick_screen(edit state: App, picker: Picker) {
  if picker.matches(state.plan.screens).get(picker.selected) is some(name) {
    add_step(edit state, :screen(name))
    state.form = none
  } else {
    state.form = :screen(ScreenForm { name: picker.search, is_for_outline: true })
  }
}

fn save_branch(edit state: App, form: BranchForm) {
  when = form.to_condition()
  if form.is_new { return add_step(edit state, :branch(Branch { when })) }
  line = state.line() else panic("a branch is selected while it's edited")
  change_outline(edit state, (edit steps) => {
    outline.set_condition(edit steps, line.place, when)
    line.place
  })
}

fn save_screen(edit state: App, form: ScreenForm) {
  screen = form.to_screen()
  (current, place) = (state.cursor.arrangement, place_for_new_step(state))
  state.change((edit draft) => {
    if form.is_for_outline {
      outline.insert(edit draft.arrangements[current].steps, place, :screen(screen.name))
    }

    at = form.replaces else return draft.screens.push(screen)
    for edit arrangement in draft.arrangements {
      outline.rename_screen(edit arrangement.steps, draft.screens[at].name, screen.name)
    }

    draft.screens[at] = screen
  })

  state.cursor.screen = form.replaces else (state.plan.screens.size - 1)
  if form.is_for_outline { select_place(edit state, place) }
}

pub fn remove_screen(edit state: App) {
  at = state.cursor.screen
  name = copy (state.plan.screens.get(at) else return).name
  if state.studies.find_where(studied => studied.stops.any(stop => stop.screen.name == name))
      is some(user) {
    fail Refusal {
      reason: "{name} is still in the outline of {state.plan.arrangements[user].name}.",
    }
  }

  state.change((edit draft) => { _ = draft.screens.remove(at) })
}

fn save_traveler(edit state: App, form: TravelerForm) {
  traveler = form.to_traveler()
  state.change((edit draft) => {
    if form.replaces is some(at) {
      draft.travelers[at] = traveler
    } else {
      draft.travelers.push(traveler)
    }
  })

  state.cursor.traveler = form.replaces else (state.plan.travelers.size - 1)
}

pub fn remove_traveler(edit state: App) {
  if state.plan.travelers.is_empty() { return }
  at = state.cursor.traveler
  state.change((edit draft) => { _ = draft.travelers.remove(at) })
}

fn name_arrangement(edit state: App, form: ArrangementForm) {
  at = state.cursor.arrangement
  name = unicode.trim(form.name)
  state.change((edit draft) => match form.purpose {
    :add => draft.arrangements.insert(at + 1, Arrangement { name })
    :duplicate => draft.arrangements.insert(at + 1, Arrangement { ..draft.arrangements[at], name })
    :rename => draft.arrangements[at].name = name
  })

  if form.purpose is not :rename { state.select_arrangement(at + 1) }
}

// Adds a quicker order of the current arrangement just after it, if there's one to suggest.
pub fn suggest_order(edit state: App) {
  original = state.study()
  is_exhaustive = suggestion.is_exhaustive(original.stops)
  advice = suggestion.suggest(state.plan.screens, state.plan.travelers, state.arrangement().steps)
  match advice {
    :no_valid_order => fail Refusal { reason: words.no_valid_order(original.stops) }
    :nothing_quicker => state.tell(words.nothing_quicker(is_exhaustive))
    :found(suggested) => {
      at = state.cursor.arrangement
      name = state.plan.unused_arrangement_name("{state.arrangement().name} reordered")
      state.change((edit draft) => draft.arrangements.insert(at + 1, Arrangement {
        name,
        steps: suggested.steps,
      }))

      state.select_arrangement(at + 1)
      state.tell(
        words.suggested(original.report.totals, state.study().report.totals, is_exhaustive)
      )
    }
  }
}

pub fn remove_arrangement(edit state: App) {
  at = state.cursor.arrangement
  state.change((edit draft) => { _ = draft.arrangements.remove(at) })
}
