// These tests run the real main on a fake terminal. Time is simulated, so waiting takes no time.
import sockets { FakeSignals }
import system { FakeDisk, FakeEnv, FakeLog, FakeStdin, FakeStdout }
import unix { FakeTerminal }

with Env = FakeEnv { vars: Map(), arguments: ["plan.json"] },
  Fs, Disk, FileInfo, FileControl = FakeDisk.new(),
  Log = FakeLog.new(),
  Signals = FakeSignals.new(),
  Stdin = FakeStdin { input: [], stays_open: true },
  Stdout, Console = FakeStdout.new(),
  Terminal = FakeTerminal.new()

fn saved_rooms() -> List<Text> {
  (_, some(drawing)) = plan_file.load("plan.json") else return []
  drawing.rooms.map(room => room.name)
}

test "q saves and quits, and the next run carries on" {
  run_as_written()  // If the q were lost, the program would rightly keep running.
  Stdin.after(1s, "r\rStore\rq")
  expect main() == 0 and Terminal.mode is :normal
  Stdin.after(1s, "\x1b[C\x1b[Cr\rLab\rq")
  expect main() == 0 and saved_rooms() == ["Outside", "Store", "Lab"]
}

test "Ctrl-C saves, but isn't a success" {
  run_as_written()
  Stdin.after(1s, "r\rStore\r\x03")
  expect main() == 130 and saved_rooms() == ["Outside", "Store"]
}

test "the plan is saved and the terminal is put back after SIGTERM" {
  run_as_written()  // If the signal were lost, the program would rightly keep running.
  Stdin.after(900ms, "r\rStore\r")
  Signals.after(1s, :term)
  _ = main()
  expect Terminal.mode is :normal and Signals.exit_signal == :term
  expect saved_rooms() == ["Outside", "Store"]
}

test "a plan that can't be saved is reported, and printed at the end" {
  run_as_written()
  Fs.free_bytes = 0
  Stdin.after(1s, "r\rStore\r")
  Stdin.after(2s, "q")
  expect main() == 1
  expect Stdout.out.contains("Not saved") and Stdout.out.contains(`"name":"Store"`)
}

test "a file that isn't a plan is left alone" {
  Fs.files["plan.json"] = copy "[1, 2]".bytes
  Stdin.after(1s, "q")
  expect main() == 1 and Fs.files["plan.json"] == "[1, 2]"
}

test "the example goes only in a new file" {
  run_as_written()
  Env.arguments.push("--example")
  Stdin.after(1s, "xq")
  expect main() == 0 and saved_rooms().size == 9
  expect main() == 1 and saved_rooms().size == 9
}

test "it says so if there's no terminal" {
  Terminal.attached = false
  expect main() == 1 and Log.lines.any(line => line.contains("can't use the terminal"))
  expect not Fs.files.has("plan.json")
}
