// These tests run the real main on a simulated machine, with a terminal and a disk.
import file_details
import io
import tasks
import extra/tui
import server/scenarios {
  HostProcess, becomes_true, main_host, read_file, run_command, start_command, write_file,
}
import ./driver { after_keys, down }

const leave_full_screen = "\x1b[?1049l"

fn screen(process: HostProcess) -> Text {
  var pane = tui.Pane.new(80, 24, 0)
  _ = pane.push(process.terminal_output().bytes)
  pane.frame(0).text()
}

// Types the keys, and waits for the screen to show the text.
fn press(process: HostProcess, keys: Str, expected: Str) {
  process.type_text(keys)
  expect becomes_true(2s, () => screen(process).contains(expected))
}

fn launch(arguments: Str) -> HostProcess {
  process = start_command(arguments, has_terminal: true)
  press(process, "", "Outline")
  process
}

fn saved_travelers() -> List<Text> {
  Plan.from_json(read_file("plan.json") else return []).travelers.map(traveler => traveler.name)
}

test "a change is saved by itself, and is there the next time" with scenarios {
  scenarios.run(main, autostart: false, () => {
    first = launch("plan.json")
    press(first, "3aAnn\t1\r", "finishes")
    expect becomes_true(1s, () => saved_travelers() == ["Ann"])
    first.signal(:kill)

    second = launch("plan.json --sample")
    press(second, "", "following Ann")
    second.type_text("q")
    expect second.wait_for_exit(1s) == 0
  })
}

test "README.md's example runs as shown" with scenarios {
  scenarios.run(main, autostart: false, () => {
    process = launch("plan.json --sample")
    press(process, "", "Average 137.7 s, 18.6 s wasted")
    press(process, "s", "Average 137.7 s → 125.2 s. No order is quicker.")
    press(process, "x", "Exported to flow.md.")
    process.type_text("q")
    expect process.wait_for_exit(1s) == 0
    expect (read_file("flow.md") else "").starts_with("""
      # Today reordered

      ## Flow

      - **Find booking** (0:15): collects booking, name
      - **Check booking** (0:03): needs booking; turns away no guardian, pet
      - **Confirm flight** (0:06): needs booking; collects flight
      - *Only travelers with foreign trip:*
        - **Scan passport** (0:18): needs booking; collects passport, name
      """)
  })
}

test "a pin is there the next time, and isn't in the export" with scenarios {
  scenarios.run(main, autostart: false, () => {
    first = launch("plan.json --sample --export before.md")
    press(first, "x", "Exported to before.md")
    press(first, down + down + "p", "Contact details · pinned")
    first.type_text("q")
    expect first.wait_for_exit(1s) == 0

    second = launch("plan.json")
    press(second, "", "Contact details · pinned")
    press(second, "x", "Exported to flow.md")
    expect read_file("flow.md") == read_file("before.md")
    press(second, "s", "Average 137.7 s → 127.8 s.")
  })
}

test "the last change is saved and the terminal is put back after q, Ctrl-C or SIGTERM"
    with scenarios {
  way = each(0..3)
  scenarios.run(main, autostart: false, () => {
    process = launch("plan.json")
    press(process, "3aAnn\t1\r", "finishes")
    if way == 2 { process.signal(:term) } else { process.type_text(["q", "\x03"][way]) }
    expect process.wait_for_exit(6s) == [0, 130, 143][way]
    expect saved_travelers() == ["Ann"] and process.terminal_output().contains(leave_full_screen)
  })
}

test "a new file is made only when there's something to put in it" with scenarios {
  scenarios.run(main, autostart: false, () => {
    for arguments in ["plan.json", "plan.json --sample"] {
      expect read_file("plan.json") is none
      process = launch(arguments)
      process.type_text("q")
      expect process.wait_for_exit(1s) == 0
    }

    expect saved_travelers().size == 8
  })
}

test "of two people who edit at once, one is saved and the other is told" with scenarios {
  scenarios.run(main, autostart: false, () => {
    both = [launch("plan.json"), launch("plan.json")]
    both[0].type_text("3aAnn\t1\r")
    both[1].type_text("3aBob\t1\r")
    expect becomes_true(2s, () => both.any(process => screen(process).contains("someone else")))
    (loser, lost, kept) = if screen(both[0]).contains("someone else") {
      (0, "Ann", "Bob")
    } else {
      (1, "Bob", "Ann")
    }

    expect saved_travelers() == [kept]

    both[loser].type_text("W")
    expect becomes_true(
      2s,
      () => saved_travelers() == [lost] and not screen(both[loser]).contains("Not saved"),
    )
  })
}

test "a plan that can't be saved or rescued is printed at the end" with scenarios {
  scenarios.run(main, autostart: false, () => {
    process = launch("plan.json")
    write_file("plan.json", `{}`)
    main_host().edit_disk(disk => disk.free_bytes = 0)
    press(process, "3aAnn\t1\r", "Not saved")
    process.type_text("q")
    expect process.wait_for_exit(1s) == 1 and read_file("plan.json") == `{}`
    expect process.terminal_output().contains(`"name": "Ann"`)
    expect read_file("plan.json.unsaved") is none
  })
}

fn plan_in(path: Str) -> Plan? { Plan.from_json(try read_file(path)) }

// The first of two people deletes a line, and the second moves one. Returns the second.
fn lose_a_conflict() -> HostProcess {
  write_file("p.json", Plan.sample().to_json())
  (first, second) = (launch("p.json"), launch("p.json"))
  first.type_text("dq")
  expect first.wait_for_exit(1s) == 0
  press(second, "J", "Not saved")
  second
}

test "an unsaved plan goes to a new file each time, and a saved one makes none" with scenarios {
  scenarios.run(main, autostart: false, () => {
    (deleted, moved) = (after_keys("d").plan.value, after_keys("J").plan.value)
    closed = lose_a_conflict()
    expect read_file("p.json.unsaved") is none
    closed.signal(:hup)
    expect closed.wait_for_exit(6s) == 129
    expect plan_in("p.json") == deleted and plan_in("p.json.unsaved") == moved

    quitter = lose_a_conflict()
    quitter.type_text("Jq")
    expect quitter.wait_for_exit(1s) == 1
    expect plan_in("p.json.unsaved2") == after_keys("JJ").plan.value
    expect plan_in("p.json") == deleted and plan_in("p.json.unsaved") == moved
    said = quitter.terminal_output() + quitter.stderr()
    expect said.contains("p.json.unsaved2") and not said.contains(`"screens"`)
    expect read_file("p.json.unsaved3") is none
  })
}

type Obstacle = changed | no_access | slow_colleague

fn obstruct(path: Path, obstacle: Obstacle) {
  match obstacle {
    :changed => io.save(path, `{}`)
    :no_access => main_host().edit_disk(disk => disk.denied = [path.display()])
    :slow_colleague => io.update(path, _ => {
      _ = tasks.sleep(10s)
      []
    })
  }
}

type WayOut = q | control_c | closed_input | hangup | terminate | interrupt

// Ends the program, and returns the exit code that it should have if its plan is unsaved.
fn leave(process: HostProcess, way: WayOut) -> Int {
  match way {
    :q => process.type_text("q")
    :control_c => process.type_text("\x03")
    :closed_input => process.close_input()
    :hangup => process.signal(:hup)
    :terminate => process.signal(:term)
    :interrupt => process.signal(:int)
  }

  match way {
    :q | :control_c | :closed_input => 1
    :hangup => 129
    :terminate => 143
    :interrupt => 130
  }
}

test "whatever stops the save and however it ends, the edits are in a file that's new"
    with scenarios {
  (obstacle, way, taken) = (each(Obstacle.all), each(WayOut.all), each(0..3))
  scenarios.run(main, autostart: false, () => {
    names = ["p.json.unsaved", "p.json.unsaved2", "p.json.unsaved3"]
    write_file("team/p.json", Plan.sample().to_json())
    for name in names[..taken] { write_file(name, "someone's work") }
    process = launch("team/p.json")
    _ = tasks.all(
      () => obstruct("team/p.json", obstacle),
      () => {
        _ = tasks.sleep(1s)
        process.type_text("J")
        _ = tasks.sleep(1s)
        code = leave(process, way)
        expect process.wait_for_exit(6s) == code
      },
    )

    expect plan_in(names[taken]) == after_keys("J").plan.value
    expect names[..taken].all(name => read_file(name) == "someone's work")
    said = process.terminal_output() + process.stderr()
    expect said.contains("it's in {names[taken]}") and not said.contains(`"screens"`)
    expect names.all(name => read_file("team/{name}") is none)
  })
}

test "edits that come during a slow save are saved too, and leave no rescue file" with scenarios {
  (way, delay) = (each(WayOut.all), each(100ms, 900ms, 1s, 1100ms, 2s))
  scenarios.run(main, autostart: false, () => {
    write_file("p.json", Plan.sample().to_json())
    process = launch("p.json")
    _ = tasks.all(
      () => io.update("p.json", _ => {
        _ = tasks.sleep(2s)
        Plan.sample().to_json().into_bytes()
      }),
      () => {
        process.type_text("J")
        _ = tasks.sleep(1s)
        process.type_text("J")
        _ = tasks.sleep(delay)
        _ = leave(process, way)
        expect process.wait_for_exit(6s) is some(code) and code != 1
      },
    )

    expect plan_in("p.json") == after_keys("JJ").plan.value and read_file("p.json.unsaved") is none
  })
}

test "W counts even just before q, and only for the conflict that's shown" with scenarios {
  scenarios.run(main, autostart: false, () => {
    hasty = lose_a_conflict()
    hasty.type_text("Wq")
    expect hasty.wait_for_exit(1s) == 0 and plan_in("p.json") == after_keys("J").plan.value

    insistent = lose_a_conflict()
    for _ in 0..200 {
      insistent.type_text("W")
      _ = tasks.sleep(3ms)
    }

    write_file("p.json", `{}`)
    press(insistent, "J", "Not saved")
    expect read_file("p.json") == `{}`
  })
}

test "saving resumes when a full disk has room again" with scenarios {
  scenarios.run(main, autostart: false, () => {
    process = launch("plan.json")
    main_host().edit_disk(disk => disk.free_bytes = 0)
    press(process, "3aAnn\t1\r", "Not saved")
    main_host().edit_disk(disk => disk.free_bytes = 1 << 20)
    expect becomes_true(
      2s,
      () => saved_travelers() == ["Ann"] and not screen(process).contains("Not saved"),
    )
  })
}

test "a file that isn't a plan is reported, and left alone" with scenarios {
  scenarios.run(main, autostart: false, () => {
    write_file("plan.json", "shopping list")
    result = run_command("plan.json --sample")
    expect result.exit_code == 1 and result.stderr.contains("can't open the plan")
    expect read_file("plan.json") == "shopping list"
  })
}

test "a file with spaces around a screen's name is reported, and left alone" with scenarios {
  scenarios.run(main, autostart: false, () => {
    source = `{"screens": [{"name": " Print pass ", "seconds": 8}]}`
    write_file("plan.json", source)
    result = run_command("plan.json")
    expect result.stderr.contains(`Write the screen " Print pass " as "Print pass".`)
    expect result.exit_code == 1 and read_file("plan.json") == source
  })
}

test "it says so if there's no terminal" with scenarios {
  scenarios.run(main, autostart: false, () => {
    result = run_command("plan.json")
    expect result.exit_code == 1 and result.stderr.contains("can't use the terminal")
  })
}

test "x exports a valid arrangement, and asks before replacing a file" with scenarios {
  scenarios.run(main, autostart: false, () => {
    process = launch("plan.json --sample")
    press(process, "x", "Exported to flow.md")
    press(process, "]x", "flow.md already exists")
    press(process, "n3", "Weight")
    expect read_file("flow.md")?.starts_with("# Today") == true
    press(process, "xy", "Exported to flow.md")
    expect read_file("flow.md")?.starts_with("# Checks first") == true
  })
}

test "an arrangement that breaks a rule isn't exported" with scenarios {
  scenarios.run(main, autostart: false, () => {
    process = launch("plan.json --sample --export out.md")
    press(process, "Jx", "it breaks a rule")
    expect read_file("out.md") is none
    press(process, "ux", "Exported to out.md")
  })
}

test "an export never replaces the plan, and one that fails says why" with scenarios {
  scenarios.run(main, autostart: false, () => {
    write_file("plan.json", `{}`)
    press(launch("plan.json --export ./plan.json"), "xy", "Outline")
    press(launch("plan.json --export ./plan.json"), "x", "would replace the plan itself")
    press(launch("plan.json --export missing/out.md"), "x", "no such file or folder")
    expect read_file("plan.json") == `{}`
  })
}

test "an export doesn't take the place of a plan that has no file yet" with scenarios {
  scenarios.run(main, autostart: false, () => {
    process = launch("flow.md")
    press(process, "x", "would replace the plan itself")
    expect read_file("flow.md") is none
    press(process, "3aAnn\t1\r", "finishes")
    process.type_text("q")
    expect process.wait_for_exit(1s) == 0
  })
}

test "an export doesn't reach a plan that has no file yet through a link" with scenarios {
  is_plan_a_link = each(false, true)
  scenarios.run(main, autostart: false, () => {
    if is_plan_a_link {
      file_details.make_symlink("flow.md", "plan.json")
    } else {
      file_details.make_symlink("plan.json", "flow.md")
    }

    press(launch("plan.json"), "x", "would replace the plan itself")
    expect read_file("plan.json") is none and read_file("flow.md") is none
  })
}
