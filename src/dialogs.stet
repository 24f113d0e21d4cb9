// The boxes that open over the drawing.
import extra/term_ui as ui
import extra/tui { Style }
import ./app { App, Question }
import ./dials { Dial }

pub fn ask(edit state: App, question: Question, at: Size) {
  name = state.drawing().rooms[at].name
  (title, placeholder) = match question {
    :name => ("Name this room", "{name}")
    :fixed_pressure => ("Fix this room's pressure, in Pa", "Leave empty to have it assigned")
  }

  ui.dialog("question", title, () => {
    if ui.text_input("answer", edit state.typed, placeholder: placeholder) {
      state.answer(question, at) catch refusal { state.notice = refusal.message }
    }

    if not state.notice.is_empty() { ui.text(state.notice, style: Style { color: :red }) }
    if ui.is_pressed(:escape) { state.cancel() }
  })
}

pub fn rules(state: App, chosen: Dial) {
  ui.overlay(:top_left, width: :fixed(49), () => ui.panel("Rules", padding: (1, 0), () => {
    for dial in Dial.all {
      reading = dial.reading(state.drawing().rules)
      ui.label("{dial.title}{reading.pad_start(45 - dial.title.size)}", style: Style {
        reverse: dial == chosen,
      })
    }
  }))
}

const help_text = """
  Arrows  move over tiles and walls    Tab  go to the next flag
  Shift   with an arrow, move faster   o    change the rules
  u / U   undo / redo                  q    quit

  r    draw a room                     d / h  put a door / hatch in a wall
  e    extend this room                f      set which way its air flows
  c    cut a rectangle away            a      build an airlock at a door
  g/G  make it cleaner / dirtier       x      erase this room or door
  k    ordinary, dusty or airlock      s / m  trace a staff / material route
  t    plain, cascade, bubble or sink  v      show each route in turn
  n    name it                         X      erase the route that's shown
  p    fix its pressure                w      write the door schedule (.csv)

  Grades, from dirty to clean: U D C B A. Pressures are in Pa above outside.
  Air passes through a cascade (CAS), leaves a bubble (BUB) at every door,
  and enters a sink (SNK). A plain airlock has no tag, and acts as any room.

  ► ▷  airflow at a door, a hatch      1 2 3  a chain of conflicting doors
  ■ □  still air, or no pressures      #      a room's limit in that chain
  ░    a dusty room                    ◆ / ✗  airlock needed / none found
  • ▪  a staff, a material route       ! / ?  a route's fault / a warning
  """

pub fn help(edit state: App) {
  ui.dialog("help", "Help", width: :fixed(79), () => {
    for line in help_text.lines() { ui.label(line) }
    for key in [tui.Key.escape, :enter, :char('?'), :char('q')] {
      if ui.is_pressed(key) { state.cancel() }
    }
  })
}
