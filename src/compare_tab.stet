// Every arrangement, with its averages over the sample travelers.
import extra/term_ui as ui
import ./app { App }
import ./edits
import ./forms { ArrangementForm }
import ./study { Study }
import ./widgets { bad, good, number, number_column, text_column }
import ./words

const columns = [
  text_column("Arrangement"),
  text_column("Rules", :fit),
  number_column("Average"),
  number_column(" Wasted"),
  number_column("Repeats"),
  number_column("Desk"),
  text_column(""),
]

pub fn show(edit app: App) {
  longest = app.studies.map(each_study => each_study.report.totals.seconds).max()
    else panic("a plan has an arrangement")
  ui.panel("Arrangements", height: :fill, () => {
    selected = ui.table_list(
      "arrangements",
      columns,
      app.studies.size,
      app.cursor.arrangement,
      (row, column) => cell(app.plan.arrangements[row].name, app.studies[row], longest, column),
    )
    app.select_arrangement(selected)
  })

  current = app.study()
  widgets.details(
    () => for problem in current.problems.first_items(10) {
      ui.text("✗ {words.problem(problem, current.stops)}", style: bad)
    }
  )

  name = copy app.arrangement().name
  if ui.is_pressed(:char('a')) { app.form = :arrangement(ArrangementForm { purpose: :add }) }
  if ui.is_pressed(:char('c')) {
    app.form = :arrangement(ArrangementForm { purpose: :duplicate, name: "{name} copy" })
  }

  if widgets.is_edit_pressed() {
    app.form = :arrangement(ArrangementForm { purpose: :rename, name })
  }

  if ui.is_pressed(:char('s')) {
    edits.suggest_order(edit app) catch refusal { app.refuse(refusal) }
  }

  if ui.is_pressed(:char('d')) {
    edits.remove_arrangement(edit app) catch refusal { app.refuse(refusal) }
  }
}

fn cell(name: Str, studied: Study, longest: i128, column: Size) {
  totals = studied.report.totals
  match column {
    0 => ui.label(name)
    1 => ui.label(
      words.verdict(studied.problems.size),
      style: if studied.problems.is_empty() { good } else { bad },
    )
    2 => number(words.average(totals.seconds, totals.weight, " s"))
    3 => number(words.average(totals.wasted_seconds, totals.weight, " s"))
    4 => number(words.average(totals.repeats, totals.weight))
    5 => number(words.share(totals.sent_to_desk, totals.weight))
    else => widgets.time_bar(F64(totals.seconds), F64(totals.wasted_seconds), F64(longest))
  }
}
