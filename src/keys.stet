// What each key does on the drawing.
import extra/term_ui as ui
import extra/tui { Event, Key }
import ./app { App }
import ./grid { Direction }

const steps_with_shift = 4

table direction_of(key: Key) -> Direction? {
  :left  => :left
  :right => :right
  :up    => :up
  :down  => :down
  else   => none
}

// Returns false for an event that's left to the interface library, such as Ctrl-C.
pub fn handle(edit state: App, event: Event) -> Bool {
  :key(key, mods) = event else return false
  if mods is not :plain | :shift { return false }

  state.notice.clear()
  if direction_of(key) is some(direction) {
    for _ in 0..if mods.has_shift { steps_with_shift } else { 1 } { state.move(direction) }
  } else {
    command(edit state, key, mods.has_shift)
  }

  true
}

fn command(edit state: App, key: Key, has_shift: Bool) {
  match key {
    :tab => state.jump(if has_shift { -1 } else { 1 })
    :char('q') => ui.quit()
    else => {}
  }
}

// Returns two lines of hints: for where the cursor is, and for anywhere.
pub fn hints(_state: App) -> [Str; 2] { ["Arrows move", "Tab next flag, q quit"] }
