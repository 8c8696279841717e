// The sample travelers, and what each goes through in the current arrangement.
import extra/term_ui as ui
import ./app { App }
import ./edits
import ./forms { TravelerForm }
import ./kiosk { Traveler }
import ./report { Outcome }
import ./study { Study }
import ./widgets { good, muted, number, number_column, plain, text_column, waste }
import ./words

const columns = [
  text_column("Traveler"),
  number_column("Weight"),
  number_column("Share"),
  number_column("Time"),
  number_column("Wasted"),
  number_column("Repeats"),
  text_column("Ending", :fit),
]

pub fn show(edit app: App) {
  whole = app.plan
  current = app.study()
  ui.panel("Travelers", height: :fill, () => {
    if whole.travelers.is_empty() {
      return ui.text("There are no travelers yet. Press a to add one.", style: muted)
    }

    app.cursor.traveler = ui.table_list(
      "travelers",
      columns,
      whole.travelers.size,
      app.cursor.traveler,
      (row, column) => cell(
        app,
        whole.travelers[row],
        current.report.outcomes[row],
        current,
        column,
      ),
    )
  })

  widgets.details(() => if whole.travelers.get(app.cursor.traveler) is some(traveler) {
    outcome = current.report.outcomes[app.cursor.traveler]
    ui.text("{traveler.name} ({words.traits(traveler)}) {words.ending(outcome, current.stops)}.")
    if not outcome.repeats.is_empty() {
      ui.text("Asked again for {words.repeats(outcome, current.stops)}.", style: waste)
    }

    for name in app.unmatched_among(traveler.traits) { widgets.warning(words.nothing_uses(name)) }
  })

  if ui.is_pressed(:char('a')) { app.form = :traveler(TravelerForm {}) }
  if widgets.is_edit_pressed() and whole.travelers.get(app.cursor.traveler) is some(traveler) {
    app.form = :traveler(TravelerForm.editing(app.cursor.traveler, traveler))
  }

  if ui.is_pressed(:char('d')) {
    edits.remove_traveler(edit app) catch refusal { app.refuse(refusal) }
  }
}

fn cell(app: App, traveler: Traveler, outcome: Outcome, current: Study, column: Size) {
  match column {
    0 => widgets.row_name(traveler.name, app.unmatched_among(traveler.traits))
    1 => number("{traveler.weight}")
    2 => number(words.share(traveler.weight, current.report.totals.weight))
    3 => number(words.clock(outcome.trip.seconds))
    4 => number(
      words.clock(outcome.wasted_seconds),
      if outcome.wasted_seconds > 0 { waste } else { plain },
    )
    5 => number("{outcome.repeats.size}", if outcome.repeats.is_empty() { plain } else { waste })
    _ if outcome.trip.is_sent_to_desk =>
      ui.label("desk after {outcome.trip.visits.size.with_noun("screen", "screens")}", style: waste)
    else => ui.label("finishes", style: good)
  }
}
