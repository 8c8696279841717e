import file_details
import sim
import system { FakeDisk }
import tasks

fn disk_with_plan() -> FakeDisk {
  var disk = FakeDisk.new()
  disk.files["plan.json"] = Plan {}.to_json().into_bytes()
  disk
}

with Fs, Disk, FileInfo, FileControl = disk_with_plan()

fn try_to_save() -> Bool {
  var file = (open("plan.json") catch _ { return false }).0
  file.save("plan.json", Plan.sample()) catch _ { return false }
  true
}

test "whatever fails, the file has the old plan or the new, and the new if the save succeeded" {
  is_saved = simulate(() => sim.with_crashes(try_to_save))
  Disk.restart(Sim.below(9))
  found = open("plan.json").1
  expect found == Plan.sample() or (found == Plan {} and not is_saved)
}

test "a save that failed can be tried again, and isn't taken for a colleague's" {
  var file = open("plan.json").0
  simulate(
    () => for version in [Plan.sample(), Plan { screens: Plan.sample().screens }] {
      file.save("plan.json", version) catch _ {}
    }
  )

  later = Plan { ..Plan.sample(), travelers: [] }
  expect file.save("plan.json", later) succeeds
  expect open("plan.json").1 == later
}

test "whatever fails, a colleague's change is never overwritten" {
  var file = open("plan.json").0
  theirs = Plan { ..Plan.sample(), travelers: [] }
  simulate(() => {
    file.save("plan.json", Plan.sample()) catch _ {}
  })

  Fs.files["plan.json"] = theirs.to_json().into_bytes()
  simulate(() => for _ in 0..2 { expect file.save("plan.json", Plan.sample()) fails _ })
  expect open("plan.json").1 == theirs
}

test "whatever fails, a rescue replaces nothing, and one that succeeds has the whole plan" {
  io.save("plan.json.unsaved", "earlier")
  name: Text? =
    simulate(() => sim.with_crashes(() => rescue("plan.json", Plan.sample()) catch _ { none }))
  Disk.restart(Sim.below(9))
  expect io.read_text("plan.json.unsaved") == "earlier" and open("plan.json").1 == Plan {}
  if name is some(file) { expect open("./{file}").1 == Plan.sample() }
}

test "two rescues at once get a file each" {
  versions = [Plan.sample(), Plan { screens: Plan.sample().screens }]
  names = tasks.map(versions, version => rescue("plan.json", version))
  expect names.sorted() == ["plan.json.unsaved", "plan.json.unsaved2"]
  for at, name in names { expect open("./{name}").1 == versions[at] }
}

test "a name that a folder or a link has is taken" {
  io.make_folders("plan.json.unsaved")
  file_details.make_symlink("missing", "plan.json.unsaved2")
  file_details.make_symlink("/tmp/elsewhere", "plan.json.unsaved3")
  expect rescue("plan.json", Plan.sample()) == "plan.json.unsaved4"
}
