// kioskflow FILE
//
// Edits the plan in FILE on the terminal, and saves it as it changes.
import cli
import file_details
import io
import screen_io { ScreenIo }
import system
import tasks
import terminal
import extra/term_ui as ui
import ./app { App }
import ./export
import ./plan { Plan, Refusal }
import ./plan_file { PlanFile }
import ./view

// Arranges an airport kiosk's check-in screens, and shows how long each kind of traveler spends.
data Options {
  file: cli.File,
  sample: Bool,       // if FILE doesn't exist, start with a sample airport
  export: cli.File?,  // where x writes the flow (default: flow.md)
}

Options is cli.Cli { file as "FILE", export as "--export OUT" }

// How long the program has to finish after a signal such as SIGTERM.
const time_to_stop = 5s

// A save that's kept waiting has to leave some of that time for a rescue.
const time_for_last_save = time_to_stop / 2
const save_interval = 250ms

// The plan's file is only written by a save that looks for a colleague's change, and any other file
// only by an export or a rescue.
claim never uses files except [
  plan_file.open,
  PlanFile.save,
  PlanFile.allow_overwrite,
  plan_file.rescue,
  export_flow,
]

type State { app: App, file: PlanFile }

fn State.save(edit self, path: Path) {
  // The plan counts as saved only once it has been.
  claim if succeeds {
    any PlanFile.save(_, _, version) returned _ { version == @app.plan.value }
  } else {
    @app.is_saved == old @app.is_saved
  }

  @file.save(path, @app.plan)
  @app.is_saved = true
  @app.save_trouble = none
}

// The work goes on after a failure, and the save is tried again.
fn State.autosave(edit self, path: Path) {
  if not @app.is_saved and ui.every("save", save_interval) {
    @save(path) catch e {
      @app.save_trouble = if e.reason is :changed { :changed_by_another } else { :failed("{e}") }
    }
  }
}

fn State.do_request(edit self, options: Options) {
  match @app.request.take() else return {
    :overwrite_plan => @file.allow_overwrite(options.file.path()) catch e {
      @app.save_trouble = :failed("{e}")
    }
    :export(may_replace) => export_flow(edit @app, options, may_replace) catch e {
      @app.refuse(match e {
        Refusal(refusal) => refusal
        io.Error(error) => Refusal { reason: "Not exported: {error}" }
      })
    }
  }
}

fn export_flow(edit state: App, options: Options, may_replace: Bool) {
  // All that's written is a checked document, and a file is replaced only with the user's leave.
  claim before io.save(target, contents) {
    may_replace
      and last is_plan_file(target, _) returned false
      and last export.document(_, _) returned some(text)
      and contents == text.bytes
  }

  claim before io.save_new(target, contents) {
    last is_plan_file(target, _) returned false
      and last export.document(_, _) returned some(text)
      and contents == text.bytes
  }

  claim never uses files except [files.read, io.save, io.save_new]

  path: Path = if options.export is some(file) { file.path() } else { "flow.md" }
  document = export.document(state.plan, state.arrangement()) else fail Refusal {
    reason: "Not exported: it breaks a rule. Press n in the outline to see where.",
  }

  if is_plan_file(path, options.file.path()) {
    fail Refusal { reason: "Not exported: that would replace the plan itself." }
  }

  if may_replace {
    io.save(path, document)
  } else {
    io.save_new(path, document) catch io.Error { reason: :exists, .. } {
      state.export_conflict = path.display()
      return
    }
  }

  state.tell("Exported to {path.display()}.")
}

// A new plan has no file yet. `is_same_file` is false for a missing one, and `is_within` doesn't
// follow a link to one.
fn is_plan_file(path: Path, plan_path: Path) -> Bool {
  io.is_same_file(path, plan_path)
    or io.is_within(file_details.resolve_link(path), file_details.resolve_link(plan_path))
}

// Takes over the terminal, runs the view until it ends, and then puts the terminal back.
fn run_on_screen(edit state: State, options: Options) -> ui.Ending {
  (ending, received) = terminal.full_screen(time_to_stop, screen => with ScreenIo = screen.io() {
    ui.run(edit state, (edit draft, edit provider) => with ui.View = edit provider {
      view.show(edit draft.app)
      draft.do_request(options)
      draft.autosave(options.file.path())
    })
  })

  // If a signal stopped the program, it exits by that signal once main has returned.
  if received is some(signal) { Signals.exit_with_signal(signal) }
  ending
}

fn start(options: Options) -> State {
  (file, found) = plan_file.open(options.file.path())
  if found is none and options.sample {
    var sample = App.new(Plan.sample())
    sample.is_saved = false
    return State { app: sample, file }
  }

  State { app: App.new(found else Plan {}), file }
}

// Returns false if the plan couldn't be saved, and was rescued instead.
fn save_or_rescue(edit state: State, path: Path) -> Bool {
  claim result == state.app.is_saved

  // An unsaved plan goes to a file of its own, and is printed only if that fails.
  claim result
    or (any plan_file.rescue(_, version) returned _ { version == state.app.plan.value })
    or Console.print called
  claim before Console.print(_) { plan_file.rescue called and not plan_file.rescue returned _ }
  claim if result { plan_file.rescue never called }

  if state.app.is_saved { return true }
  tasks.limit_waits(time_for_last_save, () => state.save(path)) catch e {
    name = plan_file.rescue(path, state.app.plan) catch second {
      Console.print(state.app.plan.to_json())
      Log.line("kioskflow: can't save the plan, so it's printed above: {e}; {second}")
      return false
    }

    Log.line("kioskflow: can't save the plan, so it's in {name}: {e}")
    return false
  }

  true
}

fn main() -> u8 {
  options = cli.read<Options>("kioskflow") catch e { return cli.report(e) }
  var state = start(options) catch e {
    return io.report(1, "kioskflow: can't open the plan: {system.unquoted_line(e.reason)}")
  }

  ending: ui.Ending? = run_on_screen(edit state, options) catch e {
    Log.line("kioskflow: can't use the terminal: {e}")
    none
  }

  if not save_or_rescue(edit state, options.file.path()) { return 1 }
  match ending {
    some(:quit) => 0
    some(:interrupted) => 130  // as a shell reports Ctrl-C
    none => 1
  }
}
