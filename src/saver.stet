// The saver's thread: it saves the plans that the view hands over, and saves or rescues the last.
import io
import sockets { SignalQueue }
import tasks
import unix { SignalKind }
import ./handover { DuePlan, Trouble, changes, wait_for_view }
import ./plan { Plan }
import ./plan_file { PlanFile }

const save_interval = 250ms

// How long the last save waits for a colleague's to finish.
const time_for_last_save = 2.5s

// Where the plan is at the end, and what kept it from being saved or rescued.
pub type Fate =
  | saved
  | rescued(name: Text, save_error: io.Error)
  | unwritten(version: Frozen<Plan>, save_error: io.Error, rescue_error: io.Error)

// Saves until the view ends or a signal comes, and then saves or rescues the last plan. Returns
// where that is, and the signal if one has come by then. The view may be busy or stuck for good, so
// nothing here needs it to end, or writes to the terminal.
pub fn run(take file: PlanFile, path: Path, signals: SignalQueue) -> (Fate, SignalKind?) {
  claim any save_or_rescue returned fate { fate == result.0 }

  (_, _, heard) =
    tasks.race(() => autosave(edit file, path), () => wait_for_view(), () => signals.next())

  // Some signals also cancel this thread, which mustn't stop the last save.
  tasks.uncanceled(forever, () => {
    fate = save_or_rescue(file, path)
    (fate, heard else signals.next(wait: 0s))
  })
}

// Runs until it's canceled. A save that fails is tried again.
fn autosave(edit file: PlanFile, path: Path) {
  while changes.wait_until(() => DuePlan.unsaved() is not none)
      and tasks.sleep(save_interval) is :woke
      and DuePlan.unsaved() is some(version) {
    save(edit file, path, version) catch e {
      if tasks.is_canceled() { return }
      Trouble.report(if e.reason is :changed { :changed_by_another } else { :failed("{e}") })
    }
  }
}

fn save(edit file: PlanFile, path: Path, version: Frozen<Plan>) {
  // A plan counts as saved only once it has been.
  claim before DuePlan.confirm(confirmed) {
    any PlanFile.save(_, _, written) returned _ { written == confirmed.value }
  }

  claim if succeeds {
    any PlanFile.save(_, _, written) returned _ { written == version.value }
  }

  claim if fails { DuePlan.confirm never called }
  claim before PlanFile.allow_overwrite(_, _) { last Trouble.take_overwrite returned true }

  if Trouble.take_overwrite() { file.allow_overwrite(path) }
  file.save(path, version)
  DuePlan.confirm(version)
  Trouble.clear()
}

// No edit is taken after this has begun.
pub fn save_or_rescue(take file: PlanFile, path: Path) -> Fate {
  claim before DuePlan.unsaved { DuePlan.close called }

  // An unsaved plan goes to its file, or else to a new one, and is given up only if both fail.
  claim any DuePlan.unsaved returned due {
    match result {
      :saved => due is none or any PlanFile.save(_, _, written) returned _ { written == due?.value }
      :rescued(_, _) => any plan_file.rescue(_, written) returned _ { written == due?.value }
      :unwritten(version, _, _) =>
        due == version and plan_file.rescue called and not plan_file.rescue returned _
    }
  }

  claim if result is :saved { plan_file.rescue never called }

  DuePlan.close()
  latest = DuePlan.unsaved() else return :saved
  tasks.limit_waits(time_for_last_save, () => save(edit file, path, latest)) catch e {
    name = plan_file.rescue(path, latest) catch second { return :unwritten(latest, e, second) }
    return :rescued(name, e)
  }

  :saved
}

pub fn Fate.announce(self) {
  claim (self is :unwritten(_, _, _)) == (Console.print called)

  match self {
    :saved => {}
    :rescued(name, e) => Log.line("kioskflow: can't save the plan, so it's in {name}: {e}")
    :unwritten(version, e, second) => {
      Console.print(version.to_json())
      Log.line("kioskflow: can't save the plan, so it's printed above: {e}; {second}")
    }
  }
}
