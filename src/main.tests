// These tests run the real main on a fake terminal. Time is simulated, so waiting takes no time.
import file_details
import sockets { FakeSignals }
import system { FakeDisk, FakeEnv, FakeLog, FakeStdin, FakeStdout }
import tasks
import unix { FakeTerminal }
import extra/tui
import ./plan { Door, Room }
import ./sample_drawings { gowning_suite, mill_and_press, right_of, room, suite_of }

with Env = FakeEnv { vars: Map(), arguments: ["plan.json"] },
  Fs, Disk, FileInfo, FileControl = FakeDisk.new(),
  Log = FakeLog.new(),
  Signals = FakeSignals.new(),
  Stdin = FakeStdin { input: [], stays_open: true },
  Stdout, Console = FakeStdout.new(),
  Terminal = FakeTerminal.new()

fn saved_rooms() -> List<Text> {
  (_, some(drawing)) = plan_file.load("plan.json") else return []
  drawing.rooms.map(room => room.name)
}

test "q saves and quits, and the next run carries on" {
  run_as_written()  // If the q were lost, the program would rightly keep running.
  Stdin.after(1s, "r\rStore\rq")
  expect main() == 0 and Terminal.mode is :normal
  Stdin.after(1s, "\x1b[C\x1b[Cr\rLab\rq")
  expect main() == 0 and saved_rooms() == ["Outside", "Store", "Lab"]
}

test "an airlock's kind is still there after quitting and reopening" {
  run_as_written()
  Stdin.after(1s, "r\rGowning\rkktttuq")
  expect main() == 0
  Stdout.out.clear()
  Stdin.after(1s, "q")
  expect main() == 0 and Stdout.out.contains("Gowning: grade D, bubble airlock")
}

test "Ctrl-C saves, but isn't a success" {
  run_as_written()
  Stdin.after(1s, "r\rStore\r\x03")
  expect main() == 130 and saved_rooms() == ["Outside", "Store"]
}

test "the plan is saved and the terminal is put back after SIGTERM" {
  run_as_written()  // If the signal were lost, the program would rightly keep running.
  Stdin.after(900ms, "r\rStore\r")
  Signals.after(1s, :term)
  _ = main()
  expect Terminal.mode is :normal and Signals.exit_signal == :term
  expect saved_rooms() == ["Outside", "Store"]
}

test "a plan that can't be saved is reported, and printed at the end" {
  run_as_written()
  Fs.free_bytes = 0
  Stdin.after(1s, "r\rStore\r")
  Stdin.after(2s, "q")
  expect main() == 1
  expect Stdout.out.contains("Not saved") and Stdout.out.contains(`"name":"Store"`)
}

test "a plan that can't be saved is printed after SIGTERM too, and the signal ends the run" {
  run_as_written()
  Fs.free_bytes = 0
  Stdin.after(1s, "r\rStore\r")
  Signals.after(2s, :term)
  _ = main()
  expect Signals.exit_signal == :term and Stdout.out.contains(`"name":"Store"`)
}

// Runs main, while something else changes the file two seconds in. None removes it.
fn run_with_meddling(contents: Str?) -> u8 {
  codes = tasks.map([true, false], is_main => {
    if is_main { return main() }
    _ = tasks.sleep(2s)
    if contents is some(text) { io.save("plan.json", text) } else { io.remove("plan.json") }
    0
  })

  codes[0]
}

test "if the file is replaced, before the last change or after it, the plan is printed" {
  run_as_written()
  Stdin.after(each(1s, 3s), "r\rStore\r")
  Stdin.after(4s, "q")
  expect run_with_meddling("shopping list") == 1 and Fs.files["plan.json"] == "shopping list"
  expect Stdout.out.contains(`"name":"Store"`)
  expect Log.lines.any(line => line.contains("something else has changed the file"))
}

test "if the file is removed after the last change, it's saved again" {
  run_as_written()
  Stdin.after(1s, "r\rStore\r")
  Stdin.after(4s, "q")
  expect run_with_meddling(none) == 0 and saved_rooms() == ["Outside", "Store"]
}

test "a run that only looks at a plan doesn't mind what happens to the file" {
  run_as_written()
  Fs.files["plan.json"] = plan_format.encode(Plan()).into_bytes()
  Stdin.after(4s, "q")
  expect run_with_meddling("shopping list") == 0 and Fs.files["plan.json"] == "shopping list"
}

test "a save that failed is tried again, with no key pressed" {
  run_as_written()
  room = replace(edit Fs.free_bytes, 0)
  Stdin.after(1s, "r\rStore\r")
  Stdin.after(4s, "q")
  _ = tasks.map([true, false], is_main => {
    if is_main { return main() }
    _ = tasks.sleep(2s)
    expect saved_rooms().is_empty() and Stdout.out.contains("Not saved")
    Fs.free_bytes = room
    _ = tasks.sleep(1s)
    expect saved_rooms() == ["Outside", "Store"]
    0
  })
}

test "a file that isn't a plan is left alone" {
  Fs.files["plan.json"] = copy "[1, 2]".bytes
  Stdin.after(1s, "q")
  expect main() == 1 and Fs.files["plan.json"] == "[1, 2]"
}

test "the example goes only in a new file" {
  run_as_written()
  Env.arguments.push("--example")
  Stdin.after(1s, "xq")
  expect main() == 0 and saved_rooms().size == 9
  expect main() == 1 and saved_rooms().size == 9
}

test "it says so if there's no terminal" {
  Terminal.attached = false
  expect main() == 1 and Log.lines.any(line => line.contains("can't use the terminal"))
  expect not Fs.files.has("plan.json")
}

const heading = "Opening,From,From grade,From Pa,To,To grade,To Pa,Drop Pa\n"

const gowning_schedule =
  "{heading}door,Gowning,D,10,Lobby,U,0,10\ndoor,Corridor,D,15,Gowning,D,10,5\n"

fn open_with(drawing: Plan, name: Setting = "plant.json") {
  Env.arguments = [copy Str(name)]
  Fs.files["{name}"] = plan_format.encode(drawing).into_bytes()
}

// Runs main, types each of `bursts` a second apart, and quits. Returns the screen after each.
fn screens_after(bursts: [Str]) -> List<Text> {
  for at, keys in bursts { Stdin.after(1s * (at + 1), keys) }
  Stdin.after(1s * (bursts.size + 1), "q")
  seen = tasks.map([true, false], is_main => {
    if is_main {
      expect main() == 0
      return []
    }

    _ = tasks.sleep(500ms)
    bursts.map(_ => {
      _ = tasks.sleep(1s)
      var screen = tui.Pane.new(80, 24, 0)
      _ = screen.push(Stdout.out)
      screen.frame(0).text()
    })
  })

  seen[1]
}

test "w writes the schedule and names it, until the next key" {
  run_as_written()
  open_with(gowning_suite(:cascade))
  screens = screens_after(["w", "\x1b[C"])
  expect screens[0].contains("Wrote plant.csv") and not screens[1].contains("Wrote")
  expect Fs.files["plant.csv"] == gowning_schedule
}

test "a schedule has the pressures at the last w, however fast the keys come" {
  run_as_written()
  open_with(gowning_suite(:cascade))
  Stdin.after(1s, each("wq", "wgq", "gwuwgq"))
  expect main() == 0 and Fs.files["plant.csv"] == gowning_schedule
}

test "w writes nothing while no pressures work, and says so" {
  run_as_written()
  open_with(mill_and_press())
  expect screens_after(["w"])[0].contains("No pressures work, so no schedule was written.")
  expect Fs.files.keys() == ["plant.json"]
}

test "w works once an airlock is built, and the file stays when u takes that away" {
  run_as_written()
  open_with(mill_and_press())
  screens = screens_after(["{"\x1b[C".repeat(5)}\x1b[Baw", "u", "w"])
  expect screens[0].contains("Wrote plant.csv") and screens[2].contains("no schedule was written")
  expect Fs.files["plant.json"] == plan_format.encode(mill_and_press())
  expect Fs.files["plant.csv"]
    == "{heading}door,Airlock 1,D,10,Mill,D,0,10\ndoor,Airlock 1,D,10,Press,D,0,10\n"
}

test "the schedule is named after the plan" {
  run_as_written()
  (plan_name, name): (Setting, Str) = each(("site.v2.json", "site.v2.csv"), ("site", "site.csv"))
  open_with(suite_of([room("Store", :d)]), plan_name)
  expect screens_after(["w"])[0].contains("Wrote {name}") and Fs.files[name] == heading
}

test "in a folder that can't be written to, w says why, and the arrows still work" {
  run_as_written()
  open_with(gowning_suite(:cascade))
  file_details.chmod(".", 0o555)
  screens = screens_after(["w", "\x1b[C".repeat(6)])
  expect screens[0].contains("The schedule wasn't written: access is denied.")
  expect screens[1].contains("Gowning: grade D") and Fs.files.keys() == ["plant.json"]
}

test "w says so if its file holds something else" {
  run_as_written()
  open_with(gowning_suite(:cascade))
  Fs.files["plant.csv"] = copy "shopping list".bytes
  expect screens_after(["w"])[0]
    .contains("wasn't written: move or delete plant.csv, which holds other data.")
  expect Fs.files["plant.csv"] == "shopping list"
}

const regrade_corridor_and_write = "{"\x1b[C".repeat(12)}gw"

test "w spares a schedule that has a reading typed into it, and says what to do" {
  run_as_written()
  open_with(gowning_suite(:cascade))
  _ = screens_after(["w"])
  (was, typed) = each(
    (",5\n", ",7\n"),
    (",5\n", ",12.5\n"),
    (",5\n", ",measured 7 FAIL\n"),
    ("Corridor,D", "Corridor,D?"),
  )
  edited = Fs.files["plant.csv"].replace(was, typed)
  Fs.files["plant.csv"] = edited
  screens = screens_after([regrade_corridor_and_write])
  expect Fs.files["plant.csv"] == edited and screens[0].contains("move or delete plant.csv")
}

test "w spares a schedule with a blank line, no last newline or a byte-order mark" {
  run_as_written()
  open_with(gowning_suite(:cascade))
  _ = screens_after(["w"])
  written = Fs.files["plant.csv"].utf8() else panic("a schedule is text")
  edited: Text = each("{written}\n", "{written.trim_end()}", "\u{feff}{written}")
  Fs.files["plant.csv"] = copy edited.bytes
  expect screens_after(["w"])[0].contains("move or delete plant.csv")
  expect Fs.files["plant.csv"] == edited
}

test "w replaces a schedule in which only a name has been changed" {
  run_as_written()
  open_with(gowning_suite(:cascade))
  _ = screens_after(["w"])
  Fs.files["plant.csv"] = Fs.files["plant.csv"].replace("Lobby", "Foyer")
  expect screens_after(["w"])[0].contains("Wrote plant.csv")
  expect Fs.files["plant.csv"] == gowning_schedule
}

test "w writes the new pressures if the last schedule is untouched or deleted" {
  run_as_written()
  open_with(gowning_suite(:cascade))
  _ = screens_after(["w"])
  if each(false, true) { io.remove("plant.csv") }
  expect screens_after([regrade_corridor_and_write])[0].contains("Wrote plant.csv")
  expect Fs.files["plant.csv"]
    == "{heading}door,Gowning,D,10,Lobby,U,0,10\ndoor,Corridor,C,20,Gowning,D,10,10\n"
}

test "w replaces a schedule that has a quoted name and a negative pressure" {
  run_as_written()
  var drawing = suite_of([Room { name: `Waste, "wet"`, grade: :unclassified, purpose: :dusty }])
  drawing.put_door(right_of(2, 1), Door {})
  open_with(drawing)
  expect screens_after(["w", "nWaste\r", "w"])[2].contains("Wrote plant.csv")
  expect Fs.files["plant.csv"] == "{heading}door,Outside,U,0,Waste,U,-10,10\n"
}

test "w leaves a plan whose name ends in .csv" {
  run_as_written()
  open_with(gowning_suite(:cascade), "plant.csv")
  expect screens_after(["w"])[0].contains("wasn't written: it would have the plan's own name.")
  expect Fs.files["plant.csv"] == plan_format.encode(gowning_suite(:cascade))
}

test "a w in a room's name writes no schedule" {
  run_as_written()
  open_with(suite_of([room("Store", :d)]))
  expect screens_after(["nWash row\r"])[0].contains("Wash row: grade D")
  expect Fs.files.keys() == ["plant.json"]
}
