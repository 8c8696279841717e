// kioskflow FILE
//
// Shows the plan in FILE on the terminal until the user quits.
import cli
import io
import screen_io { ScreenIo }
import system
import terminal
import extra/term_ui as ui
import ./app { App }
import ./plan { Plan, Refusal }
import ./view

// Arranges an airport kiosk's check-in screens, and shows how long each kind of traveler spends.
data Options { file: cli.File }

Options is cli.Cli { file as "FILE" }

// How long the program has to finish after a signal such as SIGTERM.
const time_to_stop = 5s

// Takes over the terminal, runs the view until it ends, and then puts the terminal back.
fn run_on_screen(edit app: App) -> ui.Ending {
  (ending, received) = terminal.full_screen(time_to_stop, screen => with ScreenIo = screen.io() {
    ui.run(edit app, (edit draft, edit provider) => with ui.View = edit provider {
      view.show(edit draft)
    })
  })

  // If a signal stopped the program, it exits by that signal once main has returned.
  if received is some(signal) { Signals.exit_with_signal(signal) }
  ending
}

fn load(path: Path) -> Plan {
  Plan.from_json(io.read(path) catch e { fail Refusal { reason: "{e}" } })
}

fn main() -> u8 {
  options = cli.read<Options>("kioskflow") catch e { return cli.report(e) }
  loaded = load(options.file.path()) catch e {
    return io.report(1, "kioskflow: can't open the plan: {system.unquoted_line(e.reason)}")
  }

  var app = App.new(loaded)
  ending = run_on_screen(edit app) catch e {
    return io.report(1, "kioskflow: can't use the terminal: {e}")
  }

  match ending {
    :quit => 0
    :interrupted => 130  // as a shell reports Ctrl-C
  }
}
