import sim
import system { FakeDisk }

fn disk_with_plan() -> FakeDisk {
  var disk = FakeDisk.new()
  disk.files["plan.json"] = Plan {}.to_json().into_bytes()
  disk
}

with Fs, Disk, FileInfo, FileControl = disk_with_plan()

fn try_to_save() -> Bool {
  var file = (open("plan.json") catch _ { return false }).0
  file.save("plan.json", Plan.sample()) catch _ { return false }
  true
}

test "whatever fails, the file has the old plan or the new, and the new if the save succeeded" {
  is_saved = simulate(() => sim.with_crashes(try_to_save))
  Disk.restart(Sim.below(9))
  found = open("plan.json").1
  expect found == Plan.sample() or (found == Plan {} and not is_saved)
}
