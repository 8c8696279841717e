// The file that a plan is kept in, which a colleague may be changing too.
import file_changes { Snapshot }
import io
import ./plan { Plan, Refusal }

pub type PlanFile {
  // What the file held when this program last read or wrote it.
  seen: Snapshot,
  // The contents of a save that failed. It may have failed after the file was replaced.
  unconfirmed: List<u8>? = none,
}

// The plan is none if there's no such file yet.
pub fn open(path: Path) -> (PlanFile, Plan?) {
  claim never uses files except [file_changes.snapshot]

  seen = file_changes.snapshot(path) catch e { fail Refusal { reason: "{e}" } }
  found: Plan? = if seen.bytes is some(bytes) { Plan.from_json(bytes) } else { none }
  (PlanFile { seen }, found)
}

// Fails with `changed` if someone else has changed the file.
pub fn PlanFile.save(edit self, path: Path, version: Plan) fails io.Error {
  // It replaces only what we last saw there, or what we tried to write ourselves.
  claim before Snapshot.replace_if_unchanged(expected, _, _) {
    expected.bytes == (old self).seen.bytes
      or (expected.bytes is not none and expected.bytes == (old self).unconfirmed)
  }

  // What it writes is this version, and it never comes to take a colleague's contents for ours.
  claim before Snapshot.replace_if_unchanged(_, _, written) { written == version.to_json().bytes }
  claim if succeeds {
    @seen.bytes is some(bytes) and bytes == version.to_json().bytes
  } else {
    @seen.bytes == (old self).seen.bytes
      or (@seen.bytes is not none and @seen.bytes == (old self).unconfirmed)
  }

  claim if @unconfirmed is some(bytes) {
    bytes == version.to_json().bytes or @unconfirmed == (old self).unconfirmed
  }

  claim if succeeds { Snapshot.replace_if_unchanged returned _ }
  claim never uses files except [file_changes.snapshot, Snapshot.replace_if_unchanged]

  if @unconfirmed is some(ours) {
    found = file_changes.snapshot(path)
    if found.bytes == ours { @seen = found }
    @unconfirmed = none
  }

  contents = version.to_json().into_bytes()
  @seen.replace_if_unchanged(path, contents) catch e {
    if e.reason is not :changed { @unconfirmed = contents }
    fail e
  }

  @seen = Snapshot { bytes: contents }
}

// Lets the next save replace what the file holds now.
pub fn PlanFile.allow_overwrite(edit self, path: Path) {
  claim never uses files except [file_changes.snapshot]

  @seen = file_changes.snapshot(path)
}

// Writes a plan that can't be saved to a new file in the working folder, and returns its name.
pub fn rescue(path: Path, version: Plan) -> Text fails io.Error {
  // It writes this version, and only by a call that never replaces a file.
  claim never uses files except [io.save_new]
  claim before io.save_new(_, written, _) { written == version.to_json().bytes }
  claim if succeeds { io.save_new returned _ }

  name = path.name() else fail io.error(path, :invalid)
  contents = version.to_json()
  var taken = 0
  loop {
    ending: Text = if taken == 0 { "unsaved" } else { "unsaved{taken + 1}" }
    io.save_new("./{name}.{ending}", contents) catch io.Error { reason: :exists, .. } {
      taken += 1
      continue
    }

    return "{name}.{ending}"
  }
}
