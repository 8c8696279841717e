// What the document says about the flow, in terms of the outline itself and not of its study.
part of export

spec fn flow_section(screens: [Screen], arrangement: Arrangement) -> [u8] {
  "# ".bytes
    + escaped_text(arrangement.name.bytes)
    + "\n\n## Flow\n\n".bytes
    + bullets(screens, rows(arrangement.steps))
    + "\n## Travelers\n\n".bytes
}

// One for each row, indented once for each branch that it's under.
spec fn bullets(screens: [Screen], rows: [Row]) -> [u8] {
  rows.flat_map(
    row => "  ".repeat(row.under.size) + "- ".bytes + item_text(screens, row.entry) + "\n".bytes
  )
}

spec fn item_text(screens: [Screen], entry: Entry) -> [u8] {
  match entry {
    :branch(when) => branch_text(when)
    :screen(name) => if named(screens, name) is some(screen) { screen_text(screen) } else { [] }
  }
}

spec fn branch_text(when: Condition) -> [u8] {
  who = match when {
    :has(name) => "with ".bytes + name.bytes
    :lacks(name) => "without ".bytes + name.bytes
  }

  "*Only travelers ".bytes + escaped_text(who) + ":*".bytes
}

spec fn screen_text(screen: Screen) -> [u8] {
  time = signed_decimal(screen.seconds / 60) + ":".bytes + zero_padded(screen.seconds % 60, 2)
  "**".bytes
    + escaped_text(screen.name.bytes)
    + "** (".bytes
    + time
    + "): ".bytes
    + escaped_text(duties_text(screen))
}

// All that the two rules of order are about.
spec fn duties_text(screen: Screen) -> [u8] {
  parts = duty("needs ", screen.needs)
    + duty("collects ", screen.collects)
    + duty("turns away ", screen.turns_away)
    + if screen.prints { ["prints".bytes] } else { [] }
  if parts.size == 0 { "needs and collects nothing".bytes } else { parts.join("; ") }
}

spec fn duty(verb: Str, names: [Text]) -> [[u8]] {
  if names.size == 0 { [] } else { [verb.bytes + names.map(name => name_text(name)).join(", ")] }
}

spec fn name_text(name: Text) -> [u8] {
  if name.has(';') or name.starts_with("\"") or name == "and collects nothing" {
    "\"".bytes + name.replace("\"", "\"\"").bytes + "\"".bytes
  } else {
    name.bytes
  }
}

spec fn escaped_text(text: [u8]) -> [u8] {
  text.flat_map(
    byte => if byte is '\\' | '`' | '*' | '_' | '[' | ']' | '<' | '>' | '|' | '#' | '&' | '~' {
      ['\\', byte]
    } else {
      [byte]
    }
  )
}
