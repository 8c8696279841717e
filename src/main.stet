// kioskflow FILE
//
// Edits the plan in FILE on the terminal, and saves it as it changes.
import cli
import io
import system
import ./app { App }
import ./editor
import ./ending
import ./export_file
import ./handover { DuePlan, LatestPlan, LatestTrouble, Results, ThreadResults, Trouble }
import ./options { Options }
import ./plan { Plan }
import ./plan_file { PlanFile }
import ./saver

// The plan's file is only written by a save that looks for a colleague's change, and any other file
// only by an export or a rescue.
claim never uses files except [
  plan_file.open,
  PlanFile.save,
  PlanFile.allow_overwrite,
  plan_file.rescue,
  export_file.write,
]

// The plan changes only in a pass of the view, which hands it to the saver. Nothing else hands one
// over, only a save says that it's saved, and edits are taken until the last save begins.
claim never uses App.adopt except [editor.run_pass]
claim never uses DuePlan.offer except [editor.run_pass]
claim never uses DuePlan.confirm except [saver.save]
claim never uses DuePlan.close except [saver.save_or_rescue]

fn main() -> u8 {
  // The user hears of a plan that wasn't saved.
  claim after plan_file.open(_) returned _ { saver.Fate.announce called }

  options = cli.read<Options>("kioskflow") catch e { return cli.report(e) }
  paths = options.paths()
  (file, found) = plan_file.open(paths.plan) catch e {
    return io.report(1, "kioskflow: can't open the plan: {system.unquoted_line(e.reason)}")
  }

  is_new_sample = found is none and options.sample
  state = App.new(if is_new_sample { Plan.sample() } else { found else Plan {} })
  with DuePlan = LatestPlan.new(state.plan, is_saved: not is_new_sample),
      Trouble = LatestTrouble.new(),
      Results = ThreadResults.new() {
    ending.run_to_end(state, file, paths)
  }
}
