import sim
import system { FakeDisk, FakeLog }
import tasks
import ./sample_drawings { row_of }
import ./plant { Difference }

with Fs, Disk, FileInfo, FileControl = disk_with_plan(), Log = FakeLog.new()

fn disk_with_plan() -> FakeDisk {
  var disk = FakeDisk.new()
  disk.files["plan.json"] = plan_format.encode(row_of([:d])).into_bytes()
  disk
}

fn with_drop(drop: Difference) -> Document {
  var work = Document(row_of([:d]))
  work.change(drawing => drawing.rules.grade_drop = drop)
  work
}

fn saved_drop() -> Int? {
  load("plan.json").1.map(drawing => Int(drawing.rules.grade_drop))
}

fn try_save(take file: PlanFile, drop: Difference) -> Bool {
  file.save("plan.json", with_drop(drop)) catch ChangedElsewhere(_) { return false }
  true
}

test "of two runs that save at once, one wins and the other is told" {
  (file, _) = load("plan.json")
  drops: List<Difference> = [11, 12]
  results = tasks.map(drops, drop => try_save(file, drop))
  expect results[0] != results[1]
  expect saved_drop() == if results[0] { 11 } else { 12 }
}

test "a save that fails leaves a whole plan, and doesn't stop the next" {
  var file = load("plan.json").0
  simulate(() => {
    file.save("plan.json", with_drop(11)) catch _ {}
  })

  expect saved_drop() == 11 or (saved_drop() == 10 and file.is_behind(with_drop(11)))

  var work = with_drop(11)
  work.change(drawing => drawing.rules.grade_drop = 12)
  file.save("plan.json", work)
  expect saved_drop() == 12
}
