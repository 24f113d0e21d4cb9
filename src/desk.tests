// Types into the interface with no terminal, for tests.
import extra/term_ui as ui
import extra/tui
import ./app { App }
import ./grid { Place }
import ./plan { Plan }
import ./view

pub data Desk { state: App, session: ui.Session }

pub fn Desk.new(take drawing: Plan, size: (Int, Int) = (80, 24)) -> Desk {
  Desk { state: App(drawing), session: ui.Session.new(size) }
}

// Arrows in `keys` stand for the arrow keys. Returns the text on the screen afterward.
pub fn Desk.press(edit self, keys: Str) -> Text {
  typed =
    keys.replace("↑", "\x1b[A").replace("↓", "\x1b[B").replace("→", "\x1b[C").replace("←", "\x1b[D")
  @session.send_keys(typed, uses_alt: false)
  @render().text()
}

pub fn Desk.press_at(edit self, place: Place, keys: Str) -> Text {
  @state.cursor = place
  @press(keys)
}

pub fn Desk.render(edit self) -> tui.Frame {
  @session.render((edit provider) => with ui.View = edit provider { view.show(edit @state) })
}
