import file_details
import system { FakeDisk, FakeLog }
import tasks

with Fs, Disk, FileInfo, FileControl = FakeDisk.new(), Log = FakeLog.new()

const heading = "Opening,From,From grade,From Pa,To,To grade,To Pa,Drop Pa\n"
const earlier = "{heading}door,Lab,C,20,Wash,D,10,10\n"
const later = "{heading}hatch,Lab,C,25,Wash,D,10,15\n"

test "the schedule goes beside the plan, with the last ending of its name changed" {
  (plan_name, path, name): (Setting, Str, Str) = each(
    ("factory.json", "factory.csv", "factory.csv"),
    ("site.v2.json", "site.v2.csv", "site.v2.csv"),
    ("site", "site.csv", "site.csv"),
    (".site", ".site.csv", ".site.csv"),
    ("plans.old/site", "plans.old/site.csv", "site.csv"),
  )
  io.make_folders("plans.old")
  expect "{save(plan_name, earlier)}" == name
  expect Fs.files.keys() == [path] and Fs.files[path] == earlier
}

test "a new schedule replaces an earlier one" {
  Fs.files["plant.csv"] = copy each(heading, earlier, later).bytes
  _ = save("plant.json", later)
  expect Fs.files["plant.csv"] == later
}

test "any other file stays as it is" {
  contents: Text = each(
    "",
    "Supplier,Price\nAcme,12\n",
    "{earlier}Measured on Monday,,,,,,,\n",
    "{heading}door,Lab,C,20,Wash,D,10,10,sticks\n",
    "{heading}door,\"Lab\n",
    earlier.replace("Drop Pa", "Drop Pa,Measured"),
    earlier.replace("\n", "\r\n"),
    "{heading}door,Lab,C,20,Wash,D,10,\"10\"\n",
    "{heading}door,Lab,C,{Int.max_value()},Wash,D,-1,0\n",
  )
  Fs.files["plant.csv"] = copy contents.bytes
  expect save("plant.json", later) fails :other_file(_)
  expect Fs.files["plant.csv"] == contents
}

test "a schedule never takes the plan's name, even before the plan is saved" {
  expect save(each("plant.csv", "./plant.csv"), later) fails :same_name_as_plan
  expect Fs.files.is_empty()
}

test "a link to the plan doesn't let the schedule overwrite it" {
  Fs.files["plant.json"] = copy `{"rooms":[]}`.bytes
  file_details.make_symlink("plant.json", "plant.csv")
  expect save("plant.json", later) fails :other_file(_)
  expect Fs.files["plant.json"] == `{"rooms":[]}`
}

test "two runs that write at once leave one whole schedule" {
  _ = tasks.map([earlier, later], text => save("plant.json", text))
  expect Fs.files["plant.csv"] == earlier or Fs.files["plant.csv"] == later
}

test "a write that fails leaves a whole schedule, and doesn't stop the next" {
  _ = save("plant.json", earlier)
  var is_written = false
  simulate(() => {
    _ = save("plant.json", later) catch _ { return }
    is_written = true
  })

  expect Fs.files["plant.csv"] == later or (not is_written and Fs.files["plant.csv"] == earlier)
  _ = save("plant.json", heading)
  expect Fs.files["plant.csv"] == heading
}
