// doorplan FILE [--example]
//
// Draws a medicine plant's rooms and doors, and assigns their air pressures.
import cli
import io
import screen_io { ScreenIo }
import system { Setting }
import terminal
import extra/term_ui as ui
import extra/tui { Style }
import ./app { App }
import ./example
import ./plan { Plan }
import ./plan_file { PlanFile }
import ./plan_format
import ./schedule_file
import ./view

// Draw a medicine plant's rooms and doors, and get their air pressures. Each change is saved in
// FILE.
data Options {
  file: cli.File,
  example: Bool,  // start a new FILE from a small tablet factory
}

Options is cli.Cli { file as "FILE" }

// Only these two write, and each checks what it's about to replace.
claim never uses files except [files.read, PlanFile.save, schedule_file.save]

// How long the program has to finish after a signal such as SIGTERM.
const time_to_stop = 5s
const save_interval = 300ms

type State { app: App, file: PlanFile, plan_name: Setting, save_problem: Text? = none }

// A save that fails stays on the screen, and is tried again.
fn autosave(path: Path, edit state: State) {
  if state.file.is_behind(state.app.work) and ui.every("save", save_interval) {
    state.save_problem = none
    state.file.save(path, state.app.work) catch e { state.save_problem = "Not saved: {e}" }
  }

  if state.save_problem is some(problem) {
    ui.label(problem, style: Style { color: :red, bold: true })
  }
}

// This runs before the next key is read, so a schedule can't be lost to a quick q.
fn write_schedule(plan_name: Setting, edit app: App) {
  text = app.unwritten_schedule.take() else return
  name = schedule_file.save(plan_name, text) catch e {
    app.notice = match e {
      schedule_file.Obstacle(obstacle) => "The schedule wasn't written: {obstacle}."
      // The path is left out, since a long one would push the reason off the screen.
      io.Error(failure) => "The schedule wasn't written: {failure.reason}."
    }

    return
  }

  app.notice = "Wrote {name}"
}

// Takes over the terminal, runs the view until it ends, and then puts the terminal back.
fn run_on_screen(path: Path, edit state: State) -> ui.Ending {
  (ending, received) = terminal.full_screen(time_to_stop, screen => with ScreenIo = screen.io() {
    options = ui.Options { uses_mouse: false, uses_alt: false }
    ui.run(edit state, options, (edit draft, edit provider) => with ui.View = edit provider {
      view.show(edit draft.app)
      write_schedule(draft.plan_name, edit draft.app)
      autosave(path, edit draft)
    })
  })

  // If a signal stopped the program, it exits by that signal once main has returned.
  if received is some(signal) { Signals.exit_with_signal(signal) }
  ending
}

fn edit_plan(path: Path, edit state: State) -> u8 {
  claim state.app.work.revision == 0 or any save_and_exit(_, _, _) returned code { result == code }

  ending = run_on_screen(path, edit state) catch e {
    code = io.report(1, "doorplan: can't use the terminal: {e}")
    return if state.app.work.revision == 0 { code } else { save_and_exit(path, edit state, code) }
  }

  save_and_exit(path, edit state, match ending {
    :quit => 0
    :interrupted => 130  // as a shell reports Ctrl-C
  })
}

fn save_and_exit(path: Path, edit state: State, code: u8) -> u8 {
  claim PlanFile.save_at_end returned _
    or (result == 1
      and any Console.print(text) returned _ { text == plan_format.encode(state.app.drawing()) })

  state.file.save_at_end(path, state.app.work) catch e {
    Console.print(plan_format.encode(state.app.drawing()))
    return io.report(1, "doorplan: can't save the plan, so it's printed above: {e}")
  }

  code
}

fn main() -> u8 {
  claim every edit_plan(_, _) returned code { result == code }

  options = cli.read<Options>("doorplan") catch e { return cli.report(e) }
  path = options.file.path()
  (file, saved) = plan_file.load(path) catch e {
    return io.report(1, "doorplan: can't read the plan: {e}")
  }

  if options.example and saved is not none {
    return io.report(1, "doorplan: --example needs a new file, and that one already has a plan")
  }

  drawing = saved else if options.example { example.tablet_factory() } else { Plan() }
  var state = State { app: App(drawing), file, plan_name: options.file.setting() }
  edit_plan(path, edit state)
}
