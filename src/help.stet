// The list of keys.
import extra/term_ui as ui
import extra/tui { Style }
import ./app { App }
import ./widgets { muted }

const keys: [(Str, Str)] = [
  ("1 2 3 4", "go to a tab"),
  ("↑ ↓", "select a row"),
  ("[ ]", "go to the previous or next arrangement"),
  ("a e d", "add, edit or delete a row (Enter edits too)"),
  ("c", "copy an arrangement, in Compare"),
  ("s", "suggest the quickest order, in Outline or Compare"),
  ("u U", "undo or redo"),
  ("x", "export the arrangement"),
  ("q", "quit (changes are saved as you make them)"),
  ("", ""),
  ("b", "add a branch to the outline"),
  ("K J", "move a line up or down (or Shift and an arrow)"),
  ("> <", "move it into the branch above, or out of its own"),
  ("p", "pin a screen, so that suggestions keep it in place"),
  ("t T", "follow the next or previous traveler"),
  ("n", "go to the next line that breaks a rule"),
  ("", ""),
  ("!", "a trait that matches nothing, and may be mistyped"),
  ("Seen", "the share of travelers who see a screen"),
  ("Clock", "the followed traveler's time so far"),
  ("━━╍╍", "a traveler's time, with the wasted part dashed"),
]

pub fn show(edit app: App) {
  if not app.is_help_open { return }
  ui.dialog("help", "Keys", width: :fixed(64), () => {
    for (key, meaning) in keys {
      ui.row(() => {
        ui.label(key, style: Style { bold: true }, width: :fixed(9))
        ui.label(meaning)
      })
    }

    ui.label("Esc close", style: muted, align: :right)
    if [tui.Key.escape, :char('?'), :char('q')].any(key => ui.is_pressed(key)) {
      app.is_help_open = false
    }
  })
}
