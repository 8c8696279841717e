// Runs the view and the saver on a thread each, and ends the program without losing an edit.
//
// Every ending takes these steps:
// 1. The view ends, at q, Ctrl-C or the end of its input, or else a signal comes. Closing the
//    terminal sends one.
// 2. The saver takes no more edits, which ends the view at its next pass if it's still running.
// 3. The saver saves or rescues the last plan. It doesn't wait for the view, which may be busy or
//    stuck for good.
// 4. Once both threads have ended, the terminal is put back, the user hears where an unsaved plan
//    is, and main returns. After a signal, `end_by_signal` cuts this short if the view is slow.
import cores
import sockets { SignalQueue }
import tasks
import terminal
import unix { SignalKind }
import ./app { App }
import ./editor
import ./handover { Results, wait_for_view }
import ./options { Paths }
import ./plan_file { PlanFile }
import ./saver { Fate }

// The most that the program may take to end after a signal such as SIGTERM, as on a slow disk.
const time_to_stop = 30s

// Once the plan is in a file, a signal waits only this long for the view.
const time_for_view_to_end = 500ms

// Every signal that would end the program, and that it can catch.
const ending_signals: List<SignalKind> = SignalKind.all.filter(
  kind => kind.can_be_received and kind is not :winch | :chld | :cont | :tstp | :urg
)

// Returns the exit code, which counts unless a signal ended the program.
pub fn run_to_end(state: App, file: PlanFile, paths: Paths) -> u8 {
  // The view and the saver share the one `DuePlan` that the caller provides.
  claim never uses handover.LatestPlan.new

  run_on_screen(state, file, paths) catch e { Log.line("kioskflow: can't use the terminal: {e}") }

  // With no terminal, the saver hasn't run.
  fate = Results.fate() else saver.save_or_rescue(file, paths.plan)
  fate.announce()
  if fate is not :saved { return 1 }
  match Results.view_ending() {
    some(:quit) => 0
    some(:interrupted) => 130  // as a shell reports Ctrl-C
    none => 1
  }
}

// Takes over the terminal, runs the two threads until both end, and puts the terminal back.
fn run_on_screen(state: App, file: PlanFile, paths: Paths) {
  (_, received) = terminal.full_screen(time_to_stop, screen => {
    // If `full_screen` saw SIGINT, one that followed another signal would end the program at once.
    // It has to see SIGTERM and SIGHUP, to wake from Ctrl-Z without taking the terminal again.
    sockets.ignore_signals([:int], () => sockets.receive_signals(ending_signals, signals => {
      cores.each(2, core => {
        // A signal doesn't end the program before the last save or the rescue.
        claim before Signals.exit_with_signal(_) { saver.save_or_rescue returned _ }

        if core == 0 { return Results.end_view(editor.run(state, paths, screen)) }
        (fate, heard) = saver.run(file, paths.plan, signals)
        Results.settle(fate)
        if heard is some(signal) { end_by_signal(signal, fate) }
      })
    }))
  })

  // This makes the program exit by the signal once main has returned. `end_by_signal` makes the
  // same call, because neither listener hears everything. The saver hears every kind of signal, but
  // only until the plan is safe. `full_screen` listens until the view has ended too, which may be
  // much later, but only for SIGTERM, SIGHUP and SIGQUIT.
  if received is some(signal) { Signals.exit_with_signal(signal) }
}

// For a signal that the saver heard. It can't be left to `run_on_screen`, which may not have heard
// it, and never returns if the view is stuck.
fn end_by_signal(signal: SignalKind, fate: Fate) {
  tasks.uncanceled(forever, () => {
    Signals.exit_with_signal(signal)

    // A plan that has to be printed needs the view to give the terminal back first.
    if fate is not :unwritten(_, _, _) and not wait_for_view(time_for_view_to_end) {
      fate.announce()
      tasks.quit(signal.exit_code())
    }
  })
}
