import ./plan { Plan }

// What each of the forms makes of a fact or a trait.
fn as_entered(typed: Str) -> List<Text> {
  screen = ScreenForm {
    name: "A",
    seconds: "1",
    needs: typed,
    collects: typed,
    turns_away: typed,
  }.to_screen()

  traveler = TravelerForm { name: "A", weight: "1", traits: typed }.to_traveler()
  Plan { screens: [screen], travelers: [traveler] }.validate()
  condition = BranchForm { is_new: true, subject: typed }.to_condition()
  screen.needs + screen.collects + screen.turns_away + traveler.traits + ["{condition.subject()}"]
}

test "a word in lower case is kept as it was typed, whatever its letters" {
  for code in 0..0x20000 {
    letter = Char.of(u32(code)) else continue
    if not unicode.is_lower(letter) { continue }
    word = unicode.nfc("a{letter}")
    expect as_entered(word) == List.filled(5, word)
    expect as_entered(" A{unicode.nfd("{letter}")} ") == List.filled(5, word)
  }
}
