// The file that a plan is kept in, which a colleague may be changing too.
import file_changes { Snapshot }
import io
import ./plan { Plan, Refusal }

// `seen` is what the file held when this program last read or wrote it.
pub type PlanFile { seen: Snapshot }

// The plan is none if there's no such file yet.
pub fn open(path: Path) -> (PlanFile, Plan?) {
  seen = file_changes.snapshot(path) catch e { fail Refusal { reason: "{e}" } }
  found: Plan? = if seen.bytes is some(bytes) { Plan.from_json(bytes) } else { none }
  (PlanFile { seen }, found)
}

// Fails with `changed` if someone else has changed the file.
pub fn PlanFile.save(edit self, path: Path, version: Plan) fails io.Error {
  text = version.to_json()
  @seen.replace_if_unchanged(path, text)
  @seen = Snapshot { bytes: text.into_bytes() }
}

// Lets the next save replace what the file holds now.
pub fn PlanFile.allow_overwrite(edit self, path: Path) { @seen = file_changes.snapshot(path) }
