// The frame around the tabs, and the keys that work in all of them.
import extra/term_ui as ui
import extra/tui { Style }
import ./app { App, Tab }
import ./compare_tab
import ./dialogs
import ./help
import ./outline_tab
import ./screens_tab
import ./travelers_tab
import ./widgets { bad, caution, good, muted }
import ./words

pub fn show(edit app: App) {
  ui.intercept_keys(event => {
    if event is :key(_, _) { app.notice = none }
    false
  })

  header(edit app)
  save_warning(edit app)
  match app.tab {
    :outline => outline_tab.show(edit app)
    :screens => screens_tab.show(edit app)
    :travelers => travelers_tab.show(edit app)
    :compare => compare_tab.show(edit app)
  }

  ui.column(padding: (1, 0), () => {
    ui.text(words.summary(app.study().report.totals), style: Style { bold: true })
    status_line(app)
  })

  if ui.is_pressed(:char('[')) { app.cycle_arrangement(-1) }
  if ui.is_pressed(:char(']')) { app.cycle_arrangement(1) }
  if ui.is_pressed(:char('u')) { app.undo() }
  if ui.is_pressed(:char('U')) { app.redo() }
  if ui.is_pressed(:char('x')) { app.request = :export(may_replace: false) }
  if ui.is_pressed(:char('?')) { app.is_help_open = true }
  if ui.is_pressed(:char('q')) { ui.quit() }
  help.show(edit app)
  dialogs.show_form(edit app)
  dialogs.show_export_conflict(edit app)
}

fn header(edit app: App) {
  ui.row(() => {
    for at, tab in Tab.all {
      ui.label(" {at + 1} {tab.title} ", style: Style { reverse: tab == app.tab })
      if ui.is_pressed(:char(Char(u8('1' + at)))) { app.tab = tab }
    }

    ui.label(app.arrangement().name, style: Style { bold: true }, align: :right, width: :fill)
    count = app.study().problems.size
    ui.label(" {words.verdict(count)} ", style: if count == 0 { good } else { bad })
    if not app.unmatched.is_empty() {
      ui.label("{app.unmatched.size.with_noun("warning", "warnings")} ", style: caution)
    }
  })
}

fn save_warning(edit app: App) {
  match app.save_trouble else return {
    :failed(reason) => ui.text("Not saved: {reason}", style: bad)
    :changed_by_another => {
      ui.text(
        "Not saved: someone else changed the file. Press W to overwrite their changes.",
        style: bad,
      )
      if ui.is_pressed(:char('W')) { app.request = :overwrite_plan }
    }
  }
}

fn status_line(app: App) {
  if app.form is none and app.notice is some(notice) {
    return ui.text(notice.text, style: if notice.is_bad { bad } else { good })
  }

  ui.label("? keys  {tab_keys(app.tab)}  u undo  x export  q quit", style: muted)
}

table tab_keys(tab: Tab) -> Str {
  :outline   => "a screen  b branch  J K < > move  d delete"
  :screens   => "a add  e edit  d delete"
  :travelers => "a add  e edit  d delete  [ ] arrangement"
  :compare   => "a add  c copy  e rename  d delete"
}
