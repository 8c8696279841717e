// The dialogs: forms to fill in, and questions.
import extra/term_ui as ui
import ./app { App }
import ./edits
import ./forms { BranchForm, Form, Picker, ScreenForm, TravelerForm }
import ./plan { Plan }
import ./widgets { bad, muted }

pub fn show_export_conflict(edit app: App) {
  name = copy (app.export_conflict else return)
  ui.dialog("replace", "Export", () => {
    ui.text("{name} already exists. Replace it?")
    ui.label("y replace  n keep", style: muted)
    if ui.is_pressed(:char('y')) {
      (app.export_conflict, app.request) = (none, :export(may_replace: true))
    }

    if ui.is_pressed(:char('n')) or ui.is_pressed(:escape) { app.export_conflict = none }
  })
}

pub fn show_form(edit app: App) {
  var form = copy (app.form else return)
  var is_submitted = false, is_canceled = false
  heading = title(form)
  ui.dialog(heading, heading, width: :fixed(66), () => {
    is_submitted = match edit form {
      :screen(screen) => screen_fields(edit screen, app.plan)
      :traveler(traveler) => traveler_fields(edit traveler, app.plan)
      :arrangement(arrangement) => field("Name", edit arrangement.name, "")
      :branch(branch) => branch_fields(edit branch, app.plan)
      :picker(picker) => picker_fields(edit picker, app.plan)
    }

    ui.label("")
    if app.notice is some(notice) {
      ui.text(notice.text, style: bad)
    } else if form is :picker(_) {
      ui.label("Enter add  ↑ ↓ choose  Esc cancel", style: muted)
    } else {
      ui.label("Enter save  Tab next field  Esc cancel", style: muted)
    }

    is_canceled = ui.is_pressed(:escape)
  })

  app.form = if is_canceled { none } else { form }
  if is_submitted {
    edits.submit(edit app, form) catch refusal { app.refuse(refusal) }
  }
}

fn title(form: Form) -> Text {
  match form {
    :screen(screen) => if screen.replaces is none { "New screen" } else { "Edit screen" }
    :traveler(traveler) => if traveler.replaces is none { "New traveler" } else { "Edit traveler" }
    :branch(branch) => if branch.is_new { "New branch" } else { "Edit branch" }
    :picker(_) => "Add a screen to the outline"
    :arrangement(arrangement) => match arrangement.purpose {
      :add => "New arrangement"
      :duplicate => "Copy arrangement"
      :rename => "Rename arrangement"
    }
  }
}

// Each of these returns true when Enter is pressed.
fn screen_fields(edit form: ScreenForm, whole: Plan) -> Bool {
  entered = [
    field("Name", edit form.name, ""),
    field("Seconds", edit form.seconds, "how long it usually takes"),
    field("Needs", edit form.needs, "facts, with commas between"),
    field("Collects", edit form.collects, "facts, with commas between"),
    field("Turns away", edit form.turns_away, "traits that send a traveler to a desk"),
    toggle("Prints something", edit form.prints),
  ]
  if ui.has_focus("Turns away") {
    in_use("Traits", whole.traits())
  } else {
    in_use("Facts", whole.facts())
  }

  entered.has(true)
}

fn traveler_fields(edit form: TravelerForm, whole: Plan) -> Bool {
  entered = [
    field("Name", edit form.name, ""),
    field("Weight", edit form.weight, "how common they are, next to the others"),
    field("Traits", edit form.traits, "such as bags, with commas between"),
  ]
  in_use("Traits", whole.traits())
  entered.has(true)
}

fn branch_fields(edit form: BranchForm, whole: Plan) -> Bool {
  entered = [
    field("Trait", edit form.subject, "such as bags"),
    toggle("For travelers without it", edit form.is_without),
  ]
  in_use("Traits", whole.traits())
  entered.has(true)
}

fn picker_fields(edit picker: Picker, whole: Plan) -> Bool {
  before = copy picker.search
  is_entered = field("Find", edit picker.search, "part of a name")
  if picker.search != before { picker.selected = 0 }
  names = picker.matches(whole.screens)
  picker.selected = ui.list(
    "matches",
    names.size + 1,
    picker.selected,
    takes_focus: false,
    height: :fixed(10),
    row => {
      if names.get(row) is some(name) { ui.label(name) } else { ui.label("+ a new screen") }
    },
  )
  is_entered
}

// A reminder of how the plan spells its facts or traits.
fn in_use(kind: Str, names: [Text]) {
  if names.is_empty() { return }
  ui.label("")
  ui.column(height: :fixed(3), () => ui.text("{kind} in use: {names.join(", ")}", style: muted))
}

fn field(label: Str, edit value: Text, hint: Str) -> Bool {
  var is_entered = false
  ui.row(() => {
    ui.label(label, width: :fixed(12))
    is_entered = ui.text_input(label, edit value, placeholder: hint)
  })

  is_entered
}

// A checkbox would take Enter as a click, but here Enter always saves.
fn toggle(label: Str, edit is_on: Bool) -> Bool {
  var is_entered = false
  ui.intercept_keys(event => {
    is_entered = event is :key(:enter, :plain) and ui.has_focus(label)
    is_entered
  })

  ui.row(padding: (12, 0), () => ui.checkbox(label, "{label} (Space)", edit is_on))
  is_entered
}
