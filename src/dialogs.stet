// The boxes that open over the drawing.
import extra/term_ui as ui
import extra/tui { Style }
import ./app { App, Question }

pub fn ask(edit state: App, question: Question, at: Size) {
  name = state.drawing().rooms[at].name
  (title, placeholder) = match question {
    :name => ("Name this room", "{name}")
    :fixed_pressure => ("Fix this room's pressure, in Pa", "Leave empty to have it assigned")
  }

  ui.dialog("question", title, () => {
    if ui.text_input("answer", edit state.typed, placeholder: placeholder) {
      state.answer(question, at) catch refusal { state.notice = refusal.message }
    }

    if not state.notice.is_empty() { ui.text(state.notice, style: Style { color: :red }) }
    if ui.is_pressed(:escape) { state.cancel() }
  })
}
