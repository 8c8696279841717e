// The outline of one arrangement, beside the time that each traveler spends in it.
import extra/term_ui as ui
import extra/tui { Key, Run, Style }
import ./app { App }
import ./edits
import ./forms { BranchForm, Picker }
import ./outline { Direction }
import ./study { Study }
import ./widgets { bad, caution, muted, number, number_column, plain, text_column, waste }
import ./words

const line_columns = [
  text_column("  Step"),
  number_column("Time"),
  number_column("Seen"),
  number_column("Clock"),
]

pub fn show(edit app: App) {
  current = app.study()
  ui.row(height: :fill, () => {
    ui.panel(title(app), width: :weighted(5), () => line_list(edit app, current))
    ui.panel("Travelers (t to follow)", width: :weighted(3), () => traveler_times(app, current))
  })

  widgets.details(() => if not current.lines.is_empty() {
    line_details(current, app.cursor.line)
    for name in app.unmatched_among(current.traits_at(app.cursor.line)) {
      widgets.warning(words.nobody_has(name))
    }
  })

  handle_keys(edit app) catch refusal { app.refuse(refusal) }
}

fn handle_keys(edit app: App) {
  for direction in Direction.all {
    (letter, arrow) = move_keys(direction)
    if ui.is_pressed(:char(letter)) or ui.is_pressed(arrow, mods: :shift) {
      edits.move_line(edit app, direction)
    }
  }

  if ui.is_pressed(:char('a')) { app.form = :picker(Picker {}) }
  if ui.is_pressed(:char('b')) { app.form = :branch(BranchForm { is_new: true }) }
  if widgets.is_edit_pressed() { edits.edit_line(edit app) }
  if ui.is_pressed(:char('d')) { edits.remove_line(edit app) }
  if ui.is_pressed(:char('p')) { edits.toggle_pin(edit app) }
  if ui.is_pressed(:char('s')) { edits.suggest_order(edit app) }
  if ui.is_pressed(:char('n')) { edits.select_next_problem(edit app) }
  if ui.is_pressed(:char('t')) { app.cycle_traveler(1) }
  if ui.is_pressed(:char('T')) { app.cycle_traveler(-1) }
}

table move_keys(direction: Direction) -> (Char, Key) {
  :up      => ('K', :up)
  :down    => ('J', :down)
  :inward  => ('>', :right)
  :outward => ('<', :left)
}

fn title(app: App) -> Text {
  followed = app.plan.travelers.get(app.cursor.traveler) else return "Outline"
  "Outline, following {followed.name}"
}

fn line_list(edit app: App, current: Study) {
  if current.lines.is_empty() {
    ui.text("This outline is empty. Press a to add a screen, or b to add a branch.", style: muted)
    return ui.spacer()
  }

  has_traveler = not app.plan.travelers.is_empty()
  times = if has_traveler { current.running_times(app.cursor.traveler) } else { List<Int?>() }
  app.cursor.line = ui.table_list(
    "lines",
    line_columns,
    current.lines.size,
    app.cursor.line,
    (row, column) => {
      :screen(line) = current.content_at(row) else {
        if column == 0 { line_name(app, current, row, Style { color: :cyan }) }
        return
      }

      style = if has_traveler and times[line.position] is none { muted } else { plain }
      match column {
        0 => line_name(app, current, row, style)
        1 => number(words.clock(line.stop.screen.seconds), style)
        2 => number(words.share(line.audience, current.report.totals.weight), style)
        else => if has_traveler and times[line.position] is some(time) { number(words.clock(time)) }
      }
    },
  )
}

fn line_name(app: App, current: Study, row: Size, style: Style) {
  content = current.content_at(row)
  is_broken = current.is_broken(row)
  name: Text = match content {
    :screen(line) => line.stop.screen.name
    :branch(condition) => "▾ {words.condition(condition)}"
  }

  mark = if is_broken {
    Run { text: "✗ ", style: bad }
  } else if app.unmatched_among(current.traits_at(row)).is_empty() {
    Run { text: "  ", style: plain }
  } else {
    Run { text: "! ", style: caution }
  }

  var runs: List<Run> = [
    mark,
    Run { text: "│ ".repeat(current.lines[row].depth()), style: muted },
    Run { text: name, style: if is_broken { bad } else { style } },
  ]
  if content is :screen(line) {
    if line.stop.screen.is_check() { runs.push(Run { text: " · check", style: waste }) }
    if line.stop.screen.prints {
      runs.push(Run { text: " · print", style: Style { color: :magenta } })
    }

    if line.stop.is_pinned { return pinned_name(runs) }
  }

  ui.styled_text(runs, wraps: false)
}

// Nothing else shows the pin, so it's the rest that's cut when there isn't room.
fn pinned_name(runs: [Run]) {
  pin = " · pinned"
  ui.with_size(height: :fixed(1), (columns, _) => ui.row(() => {
    ui.styled_text(runs, wraps: false, width: :at_most(max(columns - pin.char_count(), 0)))
    ui.label(pin)
  }))
}

// Shows the page of travelers that has the one who's being followed.
fn traveler_times(app: App, current: Study) {
  outcomes = current.report.outcomes
  if outcomes.is_empty() {
    ui.text("There are no travelers yet. Press 3, and then a to add one.", style: muted)
  }

  longest = outcomes.map(outcome => outcome.trip.seconds).max() else return ui.spacer()
  ui.with_size((_, rows) => {
    per_page = max(rows / 2, 1)
    first = app.cursor.traveler / per_page * per_page
    for at in first..min(first + per_page, outcomes.size) {
      outcome = outcomes[at]
      is_followed = at == app.cursor.traveler
      ui.row(gap: 1, () => {
        name = app.plan.travelers[at].name
        ui.label(
          "{if is_followed { "▸" } else { " " }}{name}",
          style: Style { bold: is_followed },
          width: :fill,
        )
        if outcome.trip.is_sent_to_desk { ui.label("desk", style: waste) }
        ui.label(words.clock(outcome.trip.seconds))
      })

      ui.row(
        padding: (1, 0),
        () => widgets.time_bar(
          F64(outcome.trip.seconds),
          F64(outcome.wasted_seconds),
          F64(longest),
        ),
      )
    }
  })
}

fn line_details(current: Study, row: Size) {
  for problem in current.problems_at(row) {
    ui.text("✗ {words.problem(problem, current.stops)}", style: bad)
  }

  match current.content_at(row) {
    :branch(condition) =>
      ui.text("Only travelers {words.condition(condition)} see the steps under this branch.")
    :screen(line) => ui.text("{line.stop.screen.name}: {words.duties(line.stop.screen)}")
  }
}
