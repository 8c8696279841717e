// kioskflow FILE
//
// Edits the plan in FILE on the terminal, and saves it as it changes.
import cli
import cores
import file_details
import io
import screen_io { ScreenIo }
import sockets { SignalQueue }
import system
import tasks
import terminal
import unix { SignalKind }
import extra/term_ui as ui
import ./app { App }
import ./export
import ./handover {
  DuePlan, LatestPlan, LatestTrouble, Results, ThreadResults, Trouble, wait_for_view,
}
import ./plan { Plan, Refusal }
import ./plan_file { PlanFile }
import ./saver
import ./view

// Arranges an airport kiosk's check-in screens, and shows how long each kind of traveler spends.
data Options {
  file: cli.File,
  sample: Bool,       // if FILE doesn't exist, start with a sample airport
  export: cli.File?,  // where x writes the flow (default: flow.md)
}

Options is cli.Cli { file as "FILE", export as "--export OUT" }

// The most that the program may take to end after a signal such as SIGTERM, as on a slow disk.
const time_to_stop = 30s

// Once the plan is in a file, a signal waits only this long for the view.
const time_for_view_to_end = 500ms

// Every signal that would end the program, and that it can catch.
const ending_signals: List<SignalKind> = SignalKind.all.filter(
  kind => kind.can_be_received and kind is not :winch | :chld | :cont | :tstp | :urg
)

// The plan's file is only written by a save that looks for a colleague's change, and any other file
// only by an export or a rescue.
claim never uses files except [
  plan_file.open,
  PlanFile.save,
  PlanFile.allow_overwrite,
  plan_file.rescue,
  export_flow,
]

fn do_request(edit state: App, options: Options) {
  match state.request.take() else return {
    :overwrite_plan => Trouble.allow_overwrite()
    :export(may_replace) => export_flow(edit state, options, may_replace) catch e {
      state.refuse(match e {
        Refusal(refusal) => refusal
        io.Error(error) => Refusal { reason: "Not exported: {error}" }
      })
    }
  }
}

fn export_flow(edit state: App, options: Options, may_replace: Bool) {
  // All that's written is a checked document, and a file is replaced only with the user's leave.
  claim before io.save(target, contents) {
    may_replace
      and last is_plan_file(target, _) returned false
      and last export.document(_, _) returned some(text)
      and contents == text.bytes
  }

  claim before io.save_new(target, contents) {
    last is_plan_file(target, _) returned false
      and last export.document(_, _) returned some(text)
      and contents == text.bytes
  }

  claim never uses files except [files.read, io.save, io.save_new]

  path: Path = if options.export is some(file) { file.path() } else { "flow.md" }
  document = export.document(state.plan, state.arrangement()) else fail Refusal {
    reason: "Not exported: it breaks a rule. Press n in the outline to see where.",
  }

  if is_plan_file(path, options.file.path()) {
    fail Refusal { reason: "Not exported: that would replace the plan itself." }
  }

  if may_replace {
    io.save(path, document)
  } else {
    io.save_new(path, document) catch io.Error { reason: :exists, .. } {
      state.export_conflict = path.display()
      return
    }
  }

  state.tell("Exported to {path.display()}.")
}

// A new plan has no file yet. `is_same_file` is false for a missing one, and `is_within` doesn't
// follow a link to one.
fn is_plan_file(path: Path, plan_path: Path) -> Bool {
  io.is_same_file(path, plan_path)
    or io.is_within(file_details.resolve_link(path), file_details.resolve_link(plan_path))
}

fn run_view(take state: App, options: Options, screen: terminal.Screen) {
  redrawing = ui.Options { redraw_on: handover.changes }
  ending = with ScreenIo = screen.io() {
    ui.run(edit state, redrawing, (edit draft, edit provider) => with ui.View = edit provider {
      draft.save_trouble = Trouble.current()
      view.show(edit draft)

      // The saver has each edit before it's drawn, and before the next key is handled.
      if not DuePlan.offer(draft.plan) { return ui.quit() }
      do_request(edit draft, options)
    })
  }

  Results.end_view(ending)
}

// Saves until the view ends or a signal comes. The view may be busy or stuck for good, so nothing
// here waits for it, or writes to the terminal, until the plan has been saved or rescued.
fn run_saver(take file: PlanFile, path: Path, signals: SignalQueue) {
  claim saver.save_or_rescue returned _
  claim before Signals.exit_with_signal(_) { saver.save_or_rescue returned _ }

  (_, _, received) =
    tasks.race(() => saver.autosave(edit file, path), () => wait_for_view(), () => signals.next())
  tasks.uncanceled(forever, () => {
    fate = saver.save_or_rescue(file, path)
    Results.settle(fate)
    signal = received else signals.next(wait: 0s) else return
    Signals.exit_with_signal(signal)

    // A plan that has to be printed needs the view to give the terminal back first.
    if fate is not :unwritten(_, _, _) and not wait_for_view(time_for_view_to_end) {
      fate.announce()
      tasks.quit(signal.exit_code())
    }
  })
}

// Takes over the terminal, runs the view and the saver until both end, and puts the terminal back.
fn run_on_screen(state: App, file: PlanFile, options: Options) {
  (_, received) = terminal.full_screen(time_to_stop, screen => {
    // If `full_screen` saw SIGINT, one that followed another signal would end the program at once.
    // It has to see SIGTERM and SIGHUP, to wake from Ctrl-Z without taking the terminal again.
    sockets.ignore_signals([:int], () => sockets.receive_signals(ending_signals, signals => {
      cores.each(2, core => if core == 0 {
        run_view(state, options, screen)
      } else {
        run_saver(file, options.file.path(), signals)
      })
    }))
  })

  // If a signal stopped the program, it exits by that signal once main has returned.
  if received is some(signal) { Signals.exit_with_signal(signal) }
}

fn main() -> u8 {
  // The user hears of a plan that wasn't saved.
  claim after plan_file.open(_) returned _ { saver.Fate.announce called }

  options = cli.read<Options>("kioskflow") catch e { return cli.report(e) }
  (file, found) = plan_file.open(options.file.path()) catch e {
    return io.report(1, "kioskflow: can't open the plan: {system.unquoted_line(e.reason)}")
  }

  is_new_sample = found is none and options.sample
  state = App.new(if is_new_sample { Plan.sample() } else { found else Plan {} })
  with DuePlan = LatestPlan.new(state.plan, is_saved: not is_new_sample),
      Trouble = LatestTrouble.new(),
      Results = ThreadResults.new() {
    run_on_screen(state, file, options) catch e {
      Log.line("kioskflow: can't use the terminal: {e}")
    }

    // With no terminal, the saver hasn't run.
    fate = Results.fate() else saver.save_or_rescue(file, options.file.path())
    fate.announce()
    if fate is not :saved { return 1 }
    match Results.view_ending() {
      some(:quit) => 0
      some(:interrupted) => 130  // as a shell reports Ctrl-C
      none => 1
    }
  }
}
