// What each key does on the drawing.
import extra/term_ui as ui
import extra/tui { Event, Key }
import ./app { App }
import ./grid { Direction }

const steps_with_shift = 4
const pascals_with_shift = 5

table direction_of(key: Key) -> Direction? {
  :left  => :left
  :right => :right
  :up    => :up
  :down  => :down
  else   => none
}

// Returns false for an event that's left to a dialog or the interface library, such as Ctrl-C.
pub fn handle(edit state: App, event: Event) -> Bool {
  :key(key, mods) = event else return false
  if mods is not :plain | :shift or state.mode is :asking(_, _) | :help { return false }

  state.notice.clear()
  press(edit state, key, mods.has_shift) catch refusal { state.notice = refusal.message }
  true
}

fn press(edit state: App, key: Key, has_shift: Bool) {
  if direction_of(key) is some(direction) {
    if state.mode is :adjusting(dial) {
      return state.adjust(dial, direction, if has_shift { pascals_with_shift } else { 1 })
    }

    for _ in 0..if has_shift { steps_with_shift } else { 1 } { state.walk(direction) }

    return
  }

  if key is :escape { return state.cancel() }
  match state.mode {
    :moving => command(edit state, key, has_shift)
    :outlining(corner, purpose) => if key is :enter { state.finish_outline(corner, purpose) }
    :tracing(route) => match key {
      :enter => state.finish_route(route)
      :backspace => state.step_back(route)
      else => {}
    }
    :adjusting(_) => if key is :enter | :char('o') { state.cancel() }
    :asking(_, _) | :help => {}
  }
}

fn command(edit state: App, key: Key, has_shift: Bool) {
  match key {
    :char('r') => state.start_outline(:new_room)
    :char('e') => state.start_outline(:extension)
    :char('c') => state.start_outline(:cut)
    :char('n') => state.ask(:name)
    :char('p') => state.ask(:fixed_pressure)
    :char('g') => state.next_grade(1)
    :char('G') => state.next_grade(-1)
    :char('k') => state.next_purpose()
    :char('t') => state.next_kind()
    :char('d') => state.put_door(:door)
    :char('h') => state.put_door(:hatch)
    :char('f') => state.next_flow()
    :char('a') => state.build_airlock()
    :char('x') | :delete => state.erase()
    :char('s') => state.start_route(:staff)
    :char('m') => state.start_route(:materials)
    :char('v') => state.show_next_route()
    :char('X') => state.erase_route()
    :char('w') => state.ask_for_schedule()
    :char('o') => state.mode = :adjusting(:grade_drop)
    :char('?') => state.mode = :help
    :char('u') => state.undo()
    :char('U') => state.redo()
    :tab => state.jump(if has_shift { -1 } else { 1 })
    :char('q') => ui.quit()
    else => {}
  }
}

// Returns two lines of hints for the keys that work now.
pub fn hints(state: App) -> [Str; 2] {
  match state.mode {
    :moving => [
      hints_at_cursor(state),
      "s/m staff/material route, Tab next flag, o rules, u undo, ? help, q quit",
    ]
    :outlining(_, _) => ["Arrows stretch the rectangle", "Enter finish, Esc cancel"]
    :tracing(_) => ["Arrows walk the route, Backspace step back", "Enter finish, Esc cancel"]
    :adjusting(_) => ["↑↓ choose a rule, ←→ change it, Shift by 5 Pa", "Enter close"]
    :help => ["", "Esc close"]
    :asking(_, _) => ["", "Enter accept, Esc cancel"]
  }
}

fn hints_at_cursor(state: App) -> Str {
  if state.door() is not none {
    return "a build an airlock, f set the flow, d door, h hatch, x erase"
  }

  if state.wall() is not none { return "Arrows move, d door, h hatch" }
  at = state.room() else return "Arrows move, r new room"
  if state.drawing().rooms[at].purpose is :airlock {
    return "t plain/cascade/bubble/sink, g grade, k ordinary, n name, p pressure, x erase"
  }

  "r new room, g grade, k dusty/airlock, n name, p pressure, e extend, x erase"
}
