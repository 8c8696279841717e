import ./fixtures { if_has, step }
import ./model { Stroke, TravelerSketch }

// Returns why the text isn't a plan, or "" if it is one.
fn complaint(source: Str) -> Text {
  _ = Plan.from_json(source) catch e { return e.reason }
  ""
}

fn with_screen(fields: Str) -> Text { `{"screens":[{` + fields + `}]}` }

test "a screen needs only a name and a duration" {
  expect Plan.from_json(with_screen(`"name":"Hello","seconds":5`)).screens
    == [Screen { name: "Hello", seconds: 5 }]
}

test "a negative duration or a misspelled field is rejected" {
  expect complaint(with_screen(`"name":"A","seconds":-1`)).contains("screens[0].seconds")
  expect complaint(with_screen(`"name":"A","seconds":1,"need":["x"]`)).contains("need")
}

test "names can't be blank, unprintable or the same but for case" {
  expect complaint(with_screen(`"name":" ","seconds":1`)) == "Every screen needs a name."
  expect complaint(with_screen(`"name":"\u001b[2J","seconds":1`))
    == "No screen can have a control character in its name."
  expect complaint(with_screen(`"name":"A","seconds":1},{"name":"a","seconds":2`))
    == `The screen "a" is listed twice.`
}

test "no name begins or ends with a space of any kind, though it may have one inside" {
  (kind, fields) =
    each(("screen", `,"seconds":1`), ("traveler", `,"weight":1`), ("arrangement", ""))
  for code in 0..0x10000 {
    space = Char.of(u32(code)) else continue
    if not space.is_space() or space.is_unsafe_to_print() { continue }
    plain = "A{space}b"
    for name in [plain, "{space}{plain}", "{plain}{space}", "{space} {plain} {space}"] {
      expected: Text = if name == plain {
        ""
      } else {
        "Write the {kind} \"{name}\" as \"{plain}\"."
      }

      expect complaint("\{\"{kind}s\":[\{\"name\":\"{name}\"{fields}}]}") == expected
    }
  }
}

test "a fact has one spelling" {
  expect complaint(with_screen(`"name":"A","seconds":1,"needs":["Seat "]`))
    == `Write the fact "Seat " as "seat".`
  expect complaint(with_screen(`"name":"A","seconds":1,"collects":["a,b"]`))
    == `The fact "a,b" can't have a comma in it.`
}

test "a file can have facts in lower case in any language" {
  expect complaint(with_screen(`"name":"A","seconds":1,"collects":["größe","αποσκευές"]`)) == ""
}

test "an arrangement uses only listed screens, however deep" {
  steps = `[{"branch":{"when":{"has":"bags"},"steps":[{"screen":"Tags"}]}}]`
  arrangements = `"arrangements":[{"name":"Today","steps":` + steps + "}]}"
  expect complaint(`{"screens":[{"name":"Tags","seconds":1}],` + arrangements) == ""
  expect complaint("\{" + arrangements) == `"Today" uses "Tags", which isn't a listed screen.`
}

test "there is always an arrangement" {
  expect Plan.from_json(`{}`).arrangements.size == 1
  expect complaint(`{"arrangements":[]}`) == "A plan needs at least one arrangement."
}

test "a plan reads back as it was saved" (strokes: List<Stroke>, sketches: List<TravelerSketch>) {
  written = model.plan_of(model.build(strokes), model.travelers_from(sketches))
  written.validate() catch e {
    expect e.reason.contains("nested that deeply")
    return
  }

  expect Plan.from_json(written.to_json()) == written
}

test "a fact or a trait is listed as in use exactly when it's anywhere in the file" (
  strokes: List<Stroke>,
  sketches: List<TravelerSketch>,
) {
  var whole = model.plan_of(model.build(strokes), model.travelers_from(sketches))

  // This tells a fact from a trait of the same name in the file's text.
  for edit screen in whole.screens {
    for edit fact in screen.needs { fact += " fact" }
    for edit fact in screen.collects { fact += " fact" }
  }

  whole.validate() catch e {
    expect e.reason.contains("nested that deeply")
    return
  }

  saved = whole.to_json()
  for fact in model.Fact.all {
    expect whole.facts().has("{fact.name} fact") == saved.contains("\"{fact.name} fact\"")
  }

  for feature in model.Feature.all {
    expect whole.traits().has(feature.name) == saved.contains("\"{feature.name}\"")
  }
}

test "the deepest plan that's valid can be read back" {
  var deep = Plan { screens: [Screen { name: "A", seconds: 1 }] }, depth = 0
  deep.arrangements[0].steps = [step("A")]
  loop {
    deep.validate() catch _ { break }
    expect Plan.from_json(deep.to_json()) == deep
    deep.arrangements[0].steps = [if_has("bags", deep.arrangements[0].steps)]
    depth += 1
  }

  expect depth == 128
}
