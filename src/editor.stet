// The view's thread: it handles the keys, and hands each edit to the saver.
import screen_io { ScreenIo }
import terminal
import extra/term_ui as ui
import ./app { App }
import ./export_file
import ./handover { DuePlan, Trouble }
import ./options { Paths }
import ./view

// Runs until the user quits, the input ends or the saver takes no more edits.
pub fn run(take state: App, paths: Paths, screen: terminal.Screen) -> ui.Ending {
  redrawing = ui.Options { redraw_on: handover.changes }
  with ScreenIo = screen.io() {
    ui.run(edit state, redrawing, (edit draft, edit provider) => with ui.View = edit provider {
      run_pass(edit draft, paths)
    })
  }
}

// This runs for each event, and again before each frame is drawn. So the saver has an edit before
// it's drawn, and before the next key is handled.
fn run_pass(edit state: App, paths: Paths) {
  // Whatever edit, undo or redo was made, the saver is left with the plan as it is now. If it takes
  // no more, the view ends.
  claim last DuePlan.offer(offered) returned is_taken
    and offered == state.plan
    and (is_taken or ui.quit called)

  // An export may be slow, so the saver has the plan first.
  claim before do_request(current, _) { last DuePlan.offer(current.plan) returned true }

  state.save_trouble = Trouble.current()
  view.show(edit state)
  if not DuePlan.offer(state.plan) { return ui.quit() }
  do_request(edit state, paths)
}

fn do_request(edit state: App, paths: Paths) {
  match state.request.take() else return {
    :overwrite_plan => Trouble.allow_overwrite()
    :export(may_replace) => export_file.export_flow(edit state, paths, may_replace)
  }
}
