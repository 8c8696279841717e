// What the view and the saver tell each other. Each runs on a thread of its own.
import tasks
import extra/term_ui as ui
import ./app { SaveTrouble }
import ./plan { Plan }
import ./saver { Fate }

// This is woken at each change to the state below.
pub const changes = tasks.Notify.new()

pub locked port Handover = State {
  offer,
  unsaved,
  confirm,
  report_trouble,
  trouble,
  allow_overwrite,
  take_overwrite,
  close,
  end_view,
  ending,
  settle,
  fate,
}

pub type State {
  // The plan as of the last edit that was carried out.
  plan: Frozen<Plan>,
  is_saved: Bool,
  save_trouble: SaveTrouble? = none,
  may_overwrite: Bool = false,
  // The program is ending, so the plan is final.
  is_final: Bool = false,
  // Each thread leaves its result here.
  view_ending: ui.Ending? = none,
  plan_fate: Fate? = none,
}

pub fn State.new(take plan: Frozen<Plan>, is_saved: Bool) -> State { State { plan, is_saved } }

// Returns false if the program is ending, and takes no more edits.
fn State.offer(edit self, version: Frozen<Plan>) -> Bool {
  claim result == not @is_final
  claim @plan == if result { version } else { old @plan }

  // A plan that has changed is due to be saved, whatever changed it.
  claim @is_saved == (old @is_saved and @plan == old @plan)

  if @is_final { return false }
  if version != @plan {
    (@plan, @is_saved) = (version, false)
    changes.wake_all()
  }

  true
}

fn State.unsaved(self) -> Frozen<Plan>? {
  claim if @is_saved { result is none } else { result == @plan }

  if @is_saved { none } else { @plan }
}

// Records that this version is in the plan's file.
fn State.confirm(edit self, version: Frozen<Plan>) {
  // An edit that came during the save is still due.
  claim @plan == old @plan and @is_saved == (version == @plan)

  (@is_saved, @save_trouble, @may_overwrite) = (version == @plan, none, false)
  changes.wake_all()
}

fn State.report_trouble(edit self, take trouble: SaveTrouble) {
  claim @plan == old @plan and @is_saved == old @is_saved

  @save_trouble = trouble
  changes.wake_all()
}

fn State.trouble(self) -> SaveTrouble? { @save_trouble }

// A W that comes just after the conflict is over mustn't count for the next one.
fn State.allow_overwrite(edit self) { @may_overwrite = @save_trouble == :changed_by_another }

fn State.take_overwrite(edit self) -> Bool { replace(edit @may_overwrite, false) }

fn State.close(edit self) {
  @is_final = true
  changes.wake_all()
}

fn State.end_view(edit self, ending: ui.Ending) {
  @view_ending = ending
  changes.wake_all()
}

fn State.ending(self) -> ui.Ending? { @view_ending }

fn State.settle(edit self, take fate: Fate) { @plan_fate = fate }

fn State.fate(self) -> Fate? { @plan_fate }
