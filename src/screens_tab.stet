// The screens that the arrangements can use.
import extra/term_ui as ui
import ./app { App }
import ./edits
import ./forms { ScreenForm }
import ./widgets { muted, number, number_column, text_column }
import ./words

const columns = [
  text_column("Screen", :percent(28)),
  number_column("Time"),
  text_column("What it does"),
]

pub fn show(edit app: App) {
  whole = app.plan
  ui.panel("Screens", height: :fill, () => {
    if whole.screens.is_empty() {
      return ui.text("There are no screens yet. Press a to add one.", style: muted)
    }

    app.cursor.screen = ui.table_list(
      "screens",
      columns,
      whole.screens.size,
      app.cursor.screen,
      (row, column) => {
        screen = whole.screens[row]
        match column {
          0 => widgets.row_name(screen.name, app.unmatched_among(screen.turns_away))
          1 => number(words.clock(screen.seconds))
          else => ui.label(words.duties(screen))
        }
      },
    )
  })

  widgets.details(() => if whole.screens.get(app.cursor.screen) is some(screen) {
    ui.text("{screen.name}: {words.duties(screen)}")
    for name in app.unmatched_among(screen.turns_away) { widgets.warning(words.nobody_has(name)) }
  })

  if ui.is_pressed(:char('a')) { app.form = :screen(ScreenForm {}) }
  if widgets.is_edit_pressed() and whole.screens.get(app.cursor.screen) is some(screen) {
    app.form = :screen(ScreenForm.editing(app.cursor.screen, screen))
  }

  if ui.is_pressed(:char('d')) {
    edits.remove_screen(edit app) catch refusal { app.refuse(refusal) }
  }
}
