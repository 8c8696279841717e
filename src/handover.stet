// What the view and the saver tell each other. Each runs on a thread of its own.
import tasks
import extra/term_ui as ui
import ./app { SaveTrouble }
import ./plan { Plan }
import ./saver { Fate }

// This wakes whichever thread is waiting for one of the ports below to change.
pub const changes = tasks.Notify.new()

// The plan that's due to be saved. The view offers each version, and the saver does the rest.
pub locked port DuePlan = LatestPlan { offer, unsaved, confirm, close }

pub type LatestPlan {
  // The plan as of the last edit that was carried out.
  plan: Frozen<Plan>,
  is_saved: Bool,
  // The program is ending, so the plan is final.
  is_final: Bool = false,
}
  // So the plan that the last save reads is the last that was taken.
  claim every method {
    if old @is_final { @is_final and @plan == old @plan }
  }

pub fn LatestPlan.new(take plan: Frozen<Plan>, is_saved: Bool) -> LatestPlan {
  LatestPlan { plan, is_saved }
}

// Returns false if the program is ending, and takes no more edits.
fn LatestPlan.offer(edit self, version: Frozen<Plan>) -> Bool {
  claim result == not @is_final and @is_final == old @is_final
  claim @plan == if result { version } else { old @plan }

  // A plan that has changed is due to be saved, whatever changed it.
  claim @is_saved == (old @is_saved and @plan == old @plan)

  if @is_final { return false }
  if version != @plan {
    (@plan, @is_saved) = (version, false)
    changes.wake_all()
  }

  true
}

fn LatestPlan.unsaved(self) -> Frozen<Plan>? {
  claim if @is_saved { result is none } else { result == @plan }

  if @is_saved { none } else { @plan }
}

// Records that this version is in the plan's file.
fn LatestPlan.confirm(edit self, version: Frozen<Plan>) {
  // An edit that came during the save is still due.
  claim @plan == old @plan and @is_saved == (version == @plan) and @is_final == old @is_final

  @is_saved = version == @plan
}

fn LatestPlan.close(edit self) {
  claim @is_final and @plan == old @plan and @is_saved == old @is_saved

  @is_final = true
  changes.wake_all()
}

// Why the plan isn't being saved, which the saver reports and the view shows, and the user's answer
// to a conflict.
pub locked port Trouble = LatestTrouble { report, clear, current, allow_overwrite, take_overwrite }

pub type LatestTrouble { trouble: SaveTrouble? = none, may_overwrite: Bool = false }

pub fn LatestTrouble.new() -> LatestTrouble { LatestTrouble {} }

fn LatestTrouble.report(edit self, take trouble: SaveTrouble) {
  @trouble = trouble
  changes.wake_all()
}

fn LatestTrouble.clear(edit self) {
  (@trouble, @may_overwrite) = (none, false)
  changes.wake_all()
}

fn LatestTrouble.current(self) -> SaveTrouble? { @trouble }

// A W that comes just after the conflict is over mustn't count for the next one.
fn LatestTrouble.allow_overwrite(edit self) { @may_overwrite = @trouble == :changed_by_another }

fn LatestTrouble.take_overwrite(edit self) -> Bool { replace(edit @may_overwrite, false) }

// How the view ended, and where the saver left the plan. Each is none until its thread gets there.
pub locked port Results = ThreadResults { end_view, view_ending, settle, fate }

pub type ThreadResults { of_view: ui.Ending? = none, of_saver: Fate? = none }

pub fn ThreadResults.new() -> ThreadResults { ThreadResults {} }

fn ThreadResults.end_view(edit self, ending: ui.Ending) {
  @of_view = ending
  changes.wake_all()
}

fn ThreadResults.view_ending(self) -> ui.Ending? { @of_view }

fn ThreadResults.settle(edit self, take fate: Fate) { @of_saver = fate }

fn ThreadResults.fate(self) -> Fate? { @of_saver }

// Returns false if the view hasn't ended in time, or the wait is canceled.
pub fn wait_for_view(limit: Duration = forever) -> Bool {
  changes.wait_until(limit, () => Results.view_ending() is not none)
}
