// Writes the current arrangement's document to the export's file.
import file_details
import io
import ./app { App }
import ./export
import ./options { Paths }
import ./plan { Refusal }

// Tells the user how it went, or asks them before it replaces a file.
pub fn export_flow(edit state: App, paths: Paths, may_replace: Bool) {
  write(edit state, paths, may_replace) catch e {
    state.refuse(match e {
      Refusal(refusal) => refusal
      io.Error(error) => Refusal { reason: "Not exported: {error}" }
    })
  }
}

fn write(edit state: App, paths: Paths, may_replace: Bool) {
  // All that's written is a checked document, and a file is replaced only with the user's leave.
  claim before io.save(target, contents) {
    may_replace
      and last is_plan_file(target, _) returned false
      and last export.document(_, _) returned some(text)
      and contents == text.bytes
  }

  claim before io.save_new(target, contents) {
    last is_plan_file(target, _) returned false
      and last export.document(_, _) returned some(text)
      and contents == text.bytes
  }

  claim never uses files except [files.read, io.save, io.save_new]

  document = export.document(state.plan, state.arrangement()) else fail Refusal {
    reason: "Not exported: it breaks a rule. Press n in the outline to see where.",
  }

  if is_plan_file(paths.export, paths.plan) {
    fail Refusal { reason: "Not exported: that would replace the plan itself." }
  }

  if may_replace {
    io.save(paths.export, document)
  } else {
    io.save_new(paths.export, document) catch io.Error { reason: :exists, .. } {
      state.export_conflict = paths.export.display()
      return
    }
  }

  state.tell("Exported to {paths.export.display()}.")
}

// A new plan has no file yet. `is_same_file` is false for a missing one, and `is_within` doesn't
// follow a link to one.
fn is_plan_file(path: Path, plan_path: Path) -> Bool {
  io.is_same_file(path, plan_path)
    or io.is_within(file_details.resolve_link(path), file_details.resolve_link(plan_path))
}
