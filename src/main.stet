// kioskflow FILE
//
// Edits the plan in FILE on the terminal, and saves it as it changes.
import cli
import cores
import io
import sockets { SignalQueue }
import system
import tasks
import terminal
import unix { SignalKind }
import ./app { App }
import ./editor
import ./export_file
import ./handover {
  DuePlan, LatestPlan, LatestTrouble, Results, ThreadResults, Trouble, wait_for_view,
}
import ./options { Options, Paths }
import ./plan { Plan }
import ./plan_file { PlanFile }
import ./saver

// The most that the program may take to end after a signal such as SIGTERM, as on a slow disk.
const time_to_stop = 30s

// Once the plan is in a file, a signal waits only this long for the view.
const time_for_view_to_end = 500ms

// Every signal that would end the program, and that it can catch.
const ending_signals: List<SignalKind> = SignalKind.all.filter(
  kind => kind.can_be_received and kind is not :winch | :chld | :cont | :tstp | :urg
)

// The plan's file is only written by a save that looks for a colleague's change, and any other file
// only by an export or a rescue.
claim never uses files except [
  plan_file.open,
  PlanFile.save,
  PlanFile.allow_overwrite,
  plan_file.rescue,
  export_file.write,
]

// Saves until the view ends or a signal comes. The view may be busy or stuck for good, so nothing
// here waits for it, or writes to the terminal, until the plan has been saved or rescued.
fn run_saver(take file: PlanFile, path: Path, signals: SignalQueue) {
  claim saver.save_or_rescue returned _
  claim before Signals.exit_with_signal(_) { saver.save_or_rescue returned _ }

  (_, _, received) =
    tasks.race(() => saver.autosave(edit file, path), () => wait_for_view(), () => signals.next())
  tasks.uncanceled(forever, () => {
    fate = saver.save_or_rescue(file, path)
    Results.settle(fate)
    signal = received else signals.next(wait: 0s) else return
    Signals.exit_with_signal(signal)

    // A plan that has to be printed needs the view to give the terminal back first.
    if fate is not :unwritten(_, _, _) and not wait_for_view(time_for_view_to_end) {
      fate.announce()
      tasks.quit(signal.exit_code())
    }
  })
}

// Takes over the terminal, runs the view and the saver until both end, and puts the terminal back.
fn run_on_screen(state: App, file: PlanFile, paths: Paths) {
  (_, received) = terminal.full_screen(time_to_stop, screen => {
    // If `full_screen` saw SIGINT, one that followed another signal would end the program at once.
    // It has to see SIGTERM and SIGHUP, to wake from Ctrl-Z without taking the terminal again.
    sockets.ignore_signals([:int], () => sockets.receive_signals(ending_signals, signals => {
      cores.each(2, core => if core == 0 {
        Results.end_view(editor.run(state, paths, screen))
      } else {
        run_saver(file, paths.plan, signals)
      })
    }))
  })

  // If a signal stopped the program, it exits by that signal once main has returned.
  if received is some(signal) { Signals.exit_with_signal(signal) }
}

fn main() -> u8 {
  // The user hears of a plan that wasn't saved.
  claim after plan_file.open(_) returned _ { saver.Fate.announce called }

  options = cli.read<Options>("kioskflow") catch e { return cli.report(e) }
  paths = options.paths()
  (file, found) = plan_file.open(paths.plan) catch e {
    return io.report(1, "kioskflow: can't open the plan: {system.unquoted_line(e.reason)}")
  }

  is_new_sample = found is none and options.sample
  state = App.new(if is_new_sample { Plan.sample() } else { found else Plan {} })
  with DuePlan = LatestPlan.new(state.plan, is_saved: not is_new_sample),
      Trouble = LatestTrouble.new(),
      Results = ThreadResults.new() {
    run_on_screen(state, file, paths) catch e { Log.line("kioskflow: can't use the terminal: {e}") }

    // With no terminal, the saver hasn't run.
    fate = Results.fate() else saver.save_or_rescue(file, paths.plan)
    fate.announce()
    if fate is not :saved { return 1 }
    match Results.view_ending() {
      some(:quit) => 0
      some(:interrupted) => 130  // as a shell reports Ctrl-C
      none => 1
    }
  }
}
