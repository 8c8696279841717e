test "a time is in minutes and seconds" {
  expect clock(0) == "0:00" and clock(65) == "1:05" and clock(3600) == "60:00"
}

test "an average is rounded to the nearest tenth" {
  expect average(1, 3) == "0.3" and average(2, 3) == "0.7" and average(1, 4, " s") == "0.3 s"
  expect average(199, 20) == "10.0" and average(0, 0) == "-"
}

test "only nobody is 0%, and only everybody is 100%" {
  expect share(0, 1000) == "0%" and share(1, 1000) == "<1%" and share(125, 1000) == "13%"
  expect share(999, 1000) == ">99%" and share(1000, 1000) == "100%" and share(0, 0) == "-"
}

fn some_names() -> List<Text> {
  each([], ["a"], ["a", "b"], ["a; b"], [`"a`, `b"`], ["a;"], ["b;"])
}

// A name can be any text without a comma, so it can be a piece of another screen's duties.
test "no two screens' duties read the same, even if one's names are taken from the other's" {
  blank = Screen { name: "A", seconds: 1 }
  screen = Screen {
    ..blank,
    needs: some_names(),
    collects: some_names(),
    turns_away: some_names(),
    prints: each(false, true),
  }

  text = duties(screen)
  for start in 0..text.size {
    for piece in [text[start..], text[start..].trim_chars("\"")] {
      names = piece.split_text(", ").map(name => "{name}")
      for rival in [
        Screen { ..blank, needs: names },
        Screen { ..blank, collects: names },
        Screen { ..blank, turns_away: names },
      ] {
        expect duties(rival) != text or rival == screen
      }
    }
  }
}
