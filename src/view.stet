// The screen: the drawing, the findings beside it, and a few lines about the cursor and the keys.
import extra/term_ui as ui
import extra/tui { Frame, Run, Style }
import ./app { App }
import ./dialogs
import ./grid { Edge }
import ./keys
import ./picture { Picture, signed }

const faint = Style { dim: true }

// This runs several times for each key, so the plan may change only inside a handler.
pub fn show(edit state: App) {
  ui.with_size((columns, _) => ui.row(height: :fill, gap: 1, () => {
    ui.canvas((edit frame) => sheet(edit state, edit frame))
    findings(state, width: min(columns * 3 / 8, 48))
  }))

  ui.label(" {describe_cursor(state)}", style: Style { reverse: true })
  hints(state)
  ui.intercept_keys(event => keys.handle(edit state, event))
  match state.mode {
    :asking(question, room) => dialogs.ask(edit state, question, room)
    :adjusting(dial) => dialogs.rules(state, dial)
    :help => dialogs.help(edit state)
    :moving | :outlining(_, _) | :tracing(_) => {}
  }
}

fn sheet(edit state: App, edit frame: Frame) {
  state.follow_cursor(frame.columns, frame.rows)
  var painted = Picture(
    (frame.columns, frame.rows),
    state.origin,
    state.drawing(),
    state.report(),
    state.route_on_screen(),
  )
  if state.mode is :outlining(corner, _) {
    painted.highlight_tiles(corner, state.cursor.near_tile())
  } else {
    painted.highlight(state.cursor)
  }

  frame.put_frame(0, 0, painted.frame)
}

fn findings(state: App, width: Size) {
  report = state.report()
  (title, color): (Str, tui.Color) = match report.verdict {
    :assigned(_) => ("Pressures work", :green)
    :impossible(_) => ("No pressures work", :red)
  }

  ui.panel(title, width: :fixed(width), border_style: Style { color }, () => {
    ui.text(summary(state), style: Style { bold: true })
    if report.advice.is_cut_short {
      ui.text("The search for airlocks was cut short. Better advice may exist.", style: Style {
        color: :yellow,
      })
    }

    ui.scroll_list(
      "findings",
      report.findings.size,
      takes_focus: false,
      at => ui.row(gap: 1, () => {
        finding = report.findings[at]
        ui.styled_text([picture.mark(finding.topic)], width: :fixed(1))
        ui.text(finding.text, style: Style { reverse: state.finding == at }, width: :fill)
      }),
    )

    shown = state.finding else 0
    if ui.has_changed("finding", "{shown}") { ui.scroll_to("findings", shown) }
    if state.shown_route is some(route) {
      ui.label("Showing {state.drawing().route_name(route)}", style: Style {
        color: picture.route_color,
      })
    }

    ui.label("► door  ▷ hatch  ░ dusty", style: faint)
  })
}

fn summary(state: App) -> Text {
  if state.drawing().floor.is_empty() { return "Press r to draw a room." }
  match state.report().verdict {
    :impossible(shortfall) => "The numbered doors conflict by {shortfall} Pa."
    :assigned(_) =>
      "Every door has its difference. {state.report().findings.size.with_noun("flag", "flags")}."
  }
}

fn describe_cursor(state: App) -> Text {
  if state.wall() is some(edge) { return describe_wall(state, edge) }
  at = state.room() else return "Outside: grade U, 0 Pa"
  room = state.drawing().rooms[at]
  var text = "{room.name}: grade {room.grade.letter}"
  if room.purpose is :dusty { text.add(", dusty") }
  if room.purpose is :airlock { text.add(", {room.kind} airlock") }
  if room.fixed is some(fixed) {
    text.add(", fixed at {signed(fixed)} Pa")
  } else if state.report().verdict is :assigned(levels) {
    text.add(", {signed(levels[at])} Pa")
  }

  text
}

fn describe_wall(state: App, edge: Edge) -> Text {
  drawing = state.drawing()
  (first, second) = drawing.rooms_beside(edge)
  (near, far) = (drawing.rooms[first].name, drawing.rooms[second].name)
  door = drawing.doors.get(edge) else return "The wall between {near} and {far}"
  var text = "The {door.opening} between {near} and {far}"
  if state.report().drop_across(drawing, edge) is some(drop) {
    text.add(
      if drop == 0 {
        ": still air"
      } else {
        ": {drop.abs()} Pa into {if drop > 0 { far } else { near }}"
      }
    )
  }

  if door.flow is some(flow) {
    text.add(", set to flow into {if flow is :forward { far } else { near }}")
  }

  text
}

fn hints(state: App) {
  [first, second] = keys.hints(state)
  if state.notice.is_empty() {
    hint_line(first)
  } else {
    ui.label(state.notice, style: Style { color: :yellow, bold: true })
  }

  hint_line(second)
}

// The hints are separated by commas, and the first word of each is its key.
fn hint_line(line: Str) {
  var runs = List<Run>()
  for hint in line.split_text(", ") {
    (key, action) = hint.cut(' ')
    runs.push(Run { text: key, style: Style { color: :cyan, bold: true } })
    runs.push(Run { text: " {action else ""}  " })
  }

  ui.styled_text(runs, wraps: false)
}
