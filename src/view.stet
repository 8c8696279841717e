// What the terminal shows, and what each key does.
import extra/term_ui as ui
import ./app { App }
import ./words

const screen_columns = [
  ui.TableColumn { title: "Screen", width: :percent(30) },
  ui.TableColumn { title: "Time", width: :fixed(6), align: :right },
  ui.TableColumn { title: "What it does" },
]

pub fn show(edit app: App) {
  screens = app.plan.screens
  app.screen = ui.table_list("screens", screen_columns, screens.size, app.screen, (row, column) => {
    screen = screens[row]
    match column {
      0 => ui.label(screen.name)
      1 => ui.label(words.clock(screen.seconds), align: :right)
      else => ui.label(words.duties(screen))
    }
  })

  if ui.is_pressed(:char('q'), help: "quit") { ui.quit() }
  ui.key_help()
}
