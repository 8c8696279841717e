// The dialogs in which the user fills in a form.
import extra/term_ui as ui
import ./app { App }
import ./edits
import ./forms { Form, ScreenForm, TravelerForm }
import ./widgets { bad, muted }

pub fn show(edit app: App) {
  var form = copy (app.form else return)
  var is_submitted = false, is_canceled = false
  ui.dialog("form", title(form), width: :fixed(66), () => {
    is_submitted = match edit form {
      :screen(screen) => screen_fields(edit screen)
      :traveler(traveler) => traveler_fields(edit traveler)
      :arrangement(arrangement) => field("Name", edit arrangement.name, "")
    }

    ui.label("")
    if app.notice is some(notice) {
      ui.text(notice.text, style: bad)
    } else {
      ui.label("Enter save  Tab next field  Esc cancel", style: muted)
    }

    is_canceled = ui.is_pressed(:escape)
  })

  app.form = if is_canceled { none } else { form }
  if is_submitted {
    edits.submit(edit app, form) catch refusal { app.refuse(refusal) }
  }
}

fn title(form: Form) -> Text {
  match form {
    :screen(screen) => if screen.replaces is none { "New screen" } else { "Edit screen" }
    :traveler(traveler) => if traveler.replaces is none { "New traveler" } else { "Edit traveler" }
    :arrangement(arrangement) => match arrangement.purpose {
      :add => "New arrangement"
      :duplicate => "Copy arrangement"
      :rename => "Rename arrangement"
    }
  }
}

// Each of these returns true when Enter is pressed.
fn screen_fields(edit form: ScreenForm) -> Bool {
  entered = [
    field("Name", edit form.name, ""),
    field("Seconds", edit form.seconds, "how long it usually takes"),
    field("Needs", edit form.needs, "facts, with commas between"),
    field("Collects", edit form.collects, "facts, with commas between"),
    field("Turns away", edit form.turns_away, "traits that send a traveler to a desk"),
    toggle("Prints something", edit form.prints),
  ]
  entered.has(true)
}

fn traveler_fields(edit form: TravelerForm) -> Bool {
  entered = [
    field("Name", edit form.name, ""),
    field("Weight", edit form.weight, "how common they are, next to the others"),
    field("Traits", edit form.traits, "such as bags, with commas between"),
  ]
  entered.has(true)
}

fn field(label: Str, edit value: Text, hint: Str) -> Bool {
  var is_entered = false
  ui.row(() => {
    ui.label(label, width: :fixed(12))
    is_entered = ui.text_input(label, edit value, placeholder: hint)
  })

  is_entered
}

// A checkbox would take Enter as a click, but here Enter always saves.
fn toggle(label: Str, edit is_on: Bool) -> Bool {
  var is_entered = false
  ui.intercept_keys(event => {
    is_entered = event is :key(:enter, :plain) and ui.has_focus(label)
    is_entered
  })

  ui.row(padding: (12, 0), () => ui.checkbox(label, "{label} (Space)", edit is_on))
  is_entered
}
