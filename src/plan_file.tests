import sim
import system { FakeDisk }

fn disk_with_plan() -> FakeDisk {
  var disk = FakeDisk.new()
  disk.files["plan.json"] = Plan {}.to_json().into_bytes()
  disk
}

with Fs, Disk, FileInfo, FileControl = disk_with_plan()

fn try_to_save() -> Bool {
  var file = (open("plan.json") catch _ { return false }).0
  file.save("plan.json", Plan.sample()) catch _ { return false }
  true
}

test "whatever fails, the file has the old plan or the new, and the new if the save succeeded" {
  is_saved = simulate(() => sim.with_crashes(try_to_save))
  Disk.restart(Sim.below(9))
  found = open("plan.json").1
  expect found == Plan.sample() or (found == Plan {} and not is_saved)
}

test "a save that failed can be tried again, and isn't taken for a colleague's" {
  var file = open("plan.json").0
  simulate(
    () => for version in [Plan.sample(), Plan { screens: Plan.sample().screens }] {
      file.save("plan.json", version) catch _ {}
    }
  )

  later = Plan { ..Plan.sample(), travelers: [] }
  expect file.save("plan.json", later) succeeds
  expect open("plan.json").1 == later
}

test "whatever fails, a colleague's change is never overwritten" {
  var file = open("plan.json").0
  theirs = Plan { ..Plan.sample(), travelers: [] }
  simulate(() => {
    file.save("plan.json", Plan.sample()) catch _ {}
  })

  Fs.files["plan.json"] = theirs.to_json().into_bytes()
  simulate(() => for _ in 0..2 { expect file.save("plan.json", Plan.sample()) fails _ })
  expect open("plan.json").1 == theirs
}
