// These tests run the real main on a fake terminal. Time is simulated, so waiting takes no time.
import sockets { FakeSignals }
import system { FakeDisk, FakeEnv, FakeLog, FakeStdin, FakeStdout }
import tasks
import unix { FakeTerminal }

with Env = FakeEnv { vars: Map(), arguments: ["plan.json"] },
  Fs, Disk, FileInfo, FileControl = FakeDisk.new(),
  Log = FakeLog.new(),
  Signals = FakeSignals.new(),
  Stdin = FakeStdin { input: [], stays_open: true },
  Stdout, Console = FakeStdout.new(),
  Terminal = FakeTerminal.new()

fn saved_rooms() -> List<Text> {
  (_, some(drawing)) = plan_file.load("plan.json") else return []
  drawing.rooms.map(room => room.name)
}

test "q saves and quits, and the next run carries on" {
  run_as_written()  // If the q were lost, the program would rightly keep running.
  Stdin.after(1s, "r\rStore\rq")
  expect main() == 0 and Terminal.mode is :normal
  Stdin.after(1s, "\x1b[C\x1b[Cr\rLab\rq")
  expect main() == 0 and saved_rooms() == ["Outside", "Store", "Lab"]
}

test "an airlock's kind is still there after quitting and reopening" {
  run_as_written()
  Stdin.after(1s, "r\rGowning\rkktttuq")
  expect main() == 0
  Stdout.out.clear()
  Stdin.after(1s, "q")
  expect main() == 0 and Stdout.out.contains("Gowning: grade D, bubble airlock")
}

test "Ctrl-C saves, but isn't a success" {
  run_as_written()
  Stdin.after(1s, "r\rStore\r\x03")
  expect main() == 130 and saved_rooms() == ["Outside", "Store"]
}

test "the plan is saved and the terminal is put back after SIGTERM" {
  run_as_written()  // If the signal were lost, the program would rightly keep running.
  Stdin.after(900ms, "r\rStore\r")
  Signals.after(1s, :term)
  _ = main()
  expect Terminal.mode is :normal and Signals.exit_signal == :term
  expect saved_rooms() == ["Outside", "Store"]
}

test "a plan that can't be saved is reported, and printed at the end" {
  run_as_written()
  Fs.free_bytes = 0
  Stdin.after(1s, "r\rStore\r")
  Stdin.after(2s, "q")
  expect main() == 1
  expect Stdout.out.contains("Not saved") and Stdout.out.contains(`"name":"Store"`)
}

test "a plan that can't be saved is printed after SIGTERM too, and the signal ends the run" {
  run_as_written()
  Fs.free_bytes = 0
  Stdin.after(1s, "r\rStore\r")
  Signals.after(2s, :term)
  _ = main()
  expect Signals.exit_signal == :term and Stdout.out.contains(`"name":"Store"`)
}

// Runs main, while something else changes the file two seconds in. None removes it.
fn run_with_meddling(contents: Str?) -> u8 {
  codes = tasks.map([true, false], is_main => {
    if is_main { return main() }
    _ = tasks.sleep(2s)
    if contents is some(text) { io.save("plan.json", text) } else { io.remove("plan.json") }
    0
  })

  codes[0]
}

test "if the file is replaced, before the last change or after it, the plan is printed" {
  run_as_written()
  Stdin.after(each(1s, 3s), "r\rStore\r")
  Stdin.after(4s, "q")
  expect run_with_meddling("shopping list") == 1 and Fs.files["plan.json"] == "shopping list"
  expect Stdout.out.contains(`"name":"Store"`)
  expect Log.lines.any(line => line.contains("something else has changed the file"))
}

test "if the file is removed after the last change, it's saved again" {
  run_as_written()
  Stdin.after(1s, "r\rStore\r")
  Stdin.after(4s, "q")
  expect run_with_meddling(none) == 0 and saved_rooms() == ["Outside", "Store"]
}

test "a run that only looks at a plan doesn't mind what happens to the file" {
  run_as_written()
  Fs.files["plan.json"] = plan_format.encode(Plan()).into_bytes()
  Stdin.after(4s, "q")
  expect run_with_meddling("shopping list") == 0 and Fs.files["plan.json"] == "shopping list"
}

test "a save that failed is tried again, with no key pressed" {
  run_as_written()
  room = replace(edit Fs.free_bytes, 0)
  Stdin.after(1s, "r\rStore\r")
  Stdin.after(4s, "q")
  _ = tasks.map([true, false], is_main => {
    if is_main { return main() }
    _ = tasks.sleep(2s)
    expect saved_rooms().is_empty() and Stdout.out.contains("Not saved")
    Fs.free_bytes = room
    _ = tasks.sleep(1s)
    expect saved_rooms() == ["Outside", "Store"]
    0
  })
}

test "a file that isn't a plan is left alone" {
  Fs.files["plan.json"] = copy "[1, 2]".bytes
  Stdin.after(1s, "q")
  expect main() == 1 and Fs.files["plan.json"] == "[1, 2]"
}

test "the example goes only in a new file" {
  run_as_written()
  Env.arguments.push("--example")
  Stdin.after(1s, "xq")
  expect main() == 0 and saved_rooms().size == 9
  expect main() == 1 and saved_rooms().size == 9
}

test "it says so if there's no terminal" {
  Terminal.attached = false
  expect main() == 1 and Log.lines.any(line => line.contains("can't use the terminal"))
  expect not Fs.files.has("plan.json")
}
