// Helpers that run the view with no terminal.
import extra/term_ui as ui
import extra/tui { Frame }
import ./app { App }
import ./plan { Plan }
import ./view
import ./words

pub const up = "\x1b[A"
pub const down = "\x1b[B"
pub const escape = "\x1b"
pub const clear_field = "\x15"

pub fn render(edit session: ui.Session, edit state: App) -> Frame {
  session.render((edit provider) => with ui.View = edit provider { view.show(edit state) })
}

pub fn after_keys(keys: Str, take start: Plan = Plan.sample()) -> App {
  var state = App.new(start), session = ui.Session.new((80, 24))
  session.send_keys(keys, uses_alt: false)
  _ = render(edit session, edit state)
  state
}

// The text on the terminal, with each run of spaces cut to one.
pub fn picture(take state: App, size: (Size, Size) = (80, 30)) -> Text {
  var session = ui.Session.new(size)
  render(edit session, edit state)
    .text()
    .lines()
    .map(line => line.words().list().join(" "))
    .join("\n")
}

// The message on the status line.
pub fn said(state: App) -> Text { state.notice?.text else "" }

pub fn arrangement_names(state: App) -> List<Text> {
  state.plan.arrangements.map(arrangement => arrangement.name)
}

pub fn problems(state: App) -> List<Text> {
  state.study().problems.map(problem => words.problem(problem, state.study().stops))
}
