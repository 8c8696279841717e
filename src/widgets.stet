// Styles and small pieces that the tabs share.
import extra/term_ui as ui
import extra/tui { Run, Style }

pub const plain = Style {}
pub const muted = Style { dim: true }
pub const bad = Style { color: :red }
pub const good = Style { color: :green }
pub const waste = Style { color: :yellow }
pub const caution = Style { color: :yellow, bold: true }

pub fn text_column(title: Str, width: ui.Length = :fill) -> ui.TableColumn {
  ui.TableColumn { title, width }
}

// It grows to hold its figures, so that it's a name beside them that gets cut.
pub fn number_column(title: Str) -> ui.TableColumn {
  ui.TableColumn { title, width: :fit, align: :right }
}

pub fn number(text: Str, style: Style = plain) { ui.label(text, style: style, align: :right) }

// A name in a list, which is marked if its row has unmatched traits.
pub fn row_name(name: Str, unmatched: [Text]) {
  if unmatched.is_empty() { ui.label(name) } else { ui.label("! {name}", style: caution) }
}

pub fn warning(text: Str) { ui.text("! {text}", style: caution) }

// A bar as long as `total` is against `longest`, whose wasted part is shaded.
pub fn time_bar(total: F64, wasted: F64, longest: F64) {
  ui.canvas(height: :fixed(1), (edit frame) => {
    cells = cells_for(total, longest, frame.columns)
    useful = cells - cells_for(wasted, longest, frame.columns)
    frame.put_row(0, 0, [
      Run { text: "━".repeat(useful), style: good },
      Run { text: "╍".repeat(cells - useful), style: waste },
    ])
  })
}

fn cells_for(amount: F64, longest: F64, width: Size) -> Int {
  if amount == 0.0 {
    0
  } else {
    (amount / longest * F64(width)).ceil().to_int_clamped(0, width)
  }
}

// The area below a list, which says more about the selected row. It has three rows even when it
// needs fewer, so that the list seldom changes size as the selection moves.
pub fn details(children: fn()) {
  ui.row(height: :at_most(10), () => {
    ui.column(width: :fixed(1), height: :fixed(3), () => {})
    ui.column(width: :fill, children)
  })
}

pub fn is_edit_pressed() -> Bool { ui.is_pressed(:char('e')) or ui.is_pressed(:enter) }
