// How times and screens are worded, on the terminal and in an export alike.
import ./kiosk { Screen }

// Minutes and seconds, as in 1:05.
pub fn clock(seconds: Int) -> Text { "{seconds / 60}:{(seconds % 60).zero_pad(2)}" }

// What a screen does, as in "needs booking; collects seat".
pub fn duties(screen: Screen) -> Text {
  var parts = List<Text>()
  if not screen.needs.is_empty() { parts.push("needs {screen.needs.join(", ")}") }
  if not screen.collects.is_empty() { parts.push("collects {screen.collects.join(", ")}") }
  if screen.is_check() { parts.push("turns away {screen.turns_away.join(", ")}") }
  if screen.prints { parts.push("prints") }
  parts.join("; ")
}

expect clock(0) == "0:00" and clock(65) == "1:05" and clock(3600) == "60:00"
