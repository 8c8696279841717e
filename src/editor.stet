// The view's thread: it handles the keys, and hands each edit to the saver.
import screen_io { ScreenIo }
import terminal
import extra/term_ui as ui
import ./app { App }
import ./export_file
import ./handover { DuePlan, Trouble }
import ./options { Paths }
import ./view

// Runs until the user quits, the input ends or the saver takes no more edits.
pub fn run(take state: App, paths: Paths, screen: terminal.Screen) -> ui.Ending {
  redrawing = ui.Options { redraw_on: handover.changes }
  with ScreenIo = screen.io() {
    ui.run(edit state, redrawing, (edit draft, edit provider) => with ui.View = edit provider {
      draft.save_trouble = Trouble.current()
      view.show(edit draft)

      // The saver has each edit before it's drawn, and before the next key is handled.
      if not DuePlan.offer(draft.plan) { return ui.quit() }
      do_request(edit draft, paths)
    })
  }
}

fn do_request(edit state: App, paths: Paths) {
  match state.request.take() else return {
    :overwrite_plan => Trouble.allow_overwrite()
    :export(may_replace) => export_file.export_flow(edit state, paths, may_replace)
  }
}
