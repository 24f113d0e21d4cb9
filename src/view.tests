import ./answers { advice_in }
import ./desk { Desk }
import ./example
import ./plan { Plan }
import ./sample_drawings { cascade_row, right_of, row_of }
import ./plant

test "the example fits a small terminal" {
  var user = Desk(example.tablet_factory())
  screen = user.press("")
  lines = screen.lines()
  expect lines[0].contains("No pressures work")
  expect lines[3]
    == "│     U     4◆    B     │     C     │     D     │ │1 Test lab must be 10 Pa   ┃│"
  expect lines[16].starts_with("└──■────────┴───────────┴───────────┴───────────┘")
}

test "the cursor stops on rooms, walls and doors, and each is described" {
  var user = Desk(row_of([:d, :c]))
  expect user.press("").contains("R1: grade D, +10 Pa")
  expect user.press("→→→").contains("The door between R1 and R2: 10 Pa into R1")
  expect user.press("↓").contains("The wall between R1 and R2")
  expect user.press("↓").contains("Outside: grade U, 0 Pa")
}

test "Tab goes round the findings, and brings each into view" {
  var user = Desk(example.tablet_factory(), (80, 16))
  expect user.press("\t").contains("The door between Test lab and Lab prep")
  expect not user.press("").contains("Route 2")
  screen = user.press("\x1b[Z")
  expect screen.contains("The hatch between Warehouse") and screen.contains("Route 2")
}

test "the drawing scrolls to follow the cursor" {
  var user = Desk(row_of(List.filled(9, plant.Grade.d)))
  screen = user.press("\x1b[1;2C".repeat(8))
  expect ui.highlighted_text(user.render()) == "R9\nD +10\nR9: grade D, +10 Pa"
    and not screen.contains("R1")
}

test "any size of terminal can be drawn on" {
  var user = Desk(example.tablet_factory(), (each(0, 1, 7, 30, 300), each(0, 1, 4, 9, 90)))
  _ = user.press("\t→↓q")
  expect user.session.has_quit()
}

test "a room that runs off the screen still shows its whole pressure" {
  var drawing = row_of(List.filled(5, plant.Grade.c))
  drawing.change_room(5, room => room.fixed = -25)
  var user = Desk(drawing, (90, 24))
  expect user.press("").contains("C -25")
}

test "the screen says that the search was cut short, for as long as its advice stands" {
  set_time_limit(120s)
  var small = Desk(cascade_row(20), (160, 50))
  expect small.press("").contains("Put a grade") and not small.press("").contains("cut short")

  var user = Desk(cascade_row(54), (160, 50))
  var left = advice_in(user.state.report())
  while left.pop() is some((topic, place)) {
    expect topic is :needs_airlock(_, _)
    expect user.press("").contains("The search for airlocks was cut short.")
    _ = user.press_at(place, "a")
    expect advice_in(user.state.report()) == left
  }

  screen = user.press("")
  expect screen.contains("Pressures work") and not screen.contains("cut short")
}

test "advice that was cut short comes back with an undo, and goes when a rule is eased" {
  set_time_limit(120s)
  notice = "The search for airlocks was cut short."

  // Where a search is cut short, it matters in which order the doors were drawn.
  (drawing, count) = each((with_doors_in_order(cascade_row(54)), 44), (cascade_row(54), 45))
  var user = Desk(drawing, (160, 50))
  opened = copy user.state.report()
  expect user.press("").contains(notice) and user.airlock_count() == count
  expect user.press_at(:edge(right_of(5, 1)), "a").contains(notice)
  expect user.airlock_count() == count - 1
  expect user.press("u").contains(notice) and user.state.report() == opened

  screen = user.press("o↓↓↓↓{"\x1b[1;2C".repeat(3)}\r")
  expect user.state.drawing().rules.max_across_door == 30
  expect not screen.contains(notice) and user.airlock_count() == 26
}

fn Desk.airlock_count(self) -> Int {
  advice_in(@state.report()).count(((topic, _)) => topic is :needs_airlock(_, _))
}

fn with_doors_in_order(take drawing: Plan) -> Plan {
  for edge in drawing.doors.keys().sorted_by(edge => edge.reading_order()) {
    door = drawing.doors[edge]
    drawing.remove_door(edge)
    drawing.put_door(edge, door)
  }

  drawing
}
