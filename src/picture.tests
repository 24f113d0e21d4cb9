import extra/term_ui as ui
import ./example
import ./plan { Door }
import ./plans { Stroke, below, drawn_by, right_of, row_of }

fn painted(drawing: Plan, size: (Int, Int), route: Route? = none) -> Picture {
  Picture(size, Cell { column: 0, row: 0 }, drawing, Review.of(drawing), route)
}

test "a conflict shows its chain, the airlocks and the skip" {
  drawing = example.tablet_factory()
  expect painted(drawing, (49, 16), drawing.routes[0]).frame.text() == """
    ┌──■────────┬───────────┬───────────┬───────────┐
    │ Warehouse ! Test lab  │ Lab prep  │  Packing  │
    │     U     4◆    B     │     C     │     D     │
    │           │           │           │           │
    │           │           │           │           │
    │           │        • •1• • • • •  │           │
    │           ├───────────┴────────2──┴────────■──┤
    │           │             Corridor              │
    │           3        • • • • •D• •              │
    ├───────────┼────────■──┬──■────────┬────────■──┤
    │   Lobby   │  Gowning  │░░Milling░░│░░░Press░░░│
    │     U     │     D  •  │░░░░░D░░░░░│░░░░░D░░░░░│
    │           │        •  │░░░░░░░░░░░│░░░░░░░░░░░│
    │           │        •  │░░░░░░░░░░░│░░░░░░░░░░░│
    │  • • • • •■• • • • •  │░░░░░░░░░░░■◆░░░░░░░░░░│
    └──■────────┴───────────┴───────────┴───────────┘
    """
}

test "each door and hatch points the way that its air flows" {
  var drawing = row_of([:d, :c, :d, :d])
  hatch = Door { opening: :hatch }
  for edge in [right_of(1, 1), right_of(3, 1), right_of(5, 1), below(1, -1), below(1, 1)] {
    drawing.put_door(edge, hatch)
  }

  for edge in [below(0, -1), below(0, 1)] { drawing.put_door(edge, Door {}) }
  expect painted(drawing, (49, 7)).frame.text().trim_end() == """
    ┌──▲─────△──┬───────────┬───────────┬───────────┐
    │    R1     │    R2     │    R3     │    R4     │
    │   D +10   ◄   C +20   ►   D +10   ■   D +10   │
    │           │           │           │           │
    │           │           │           │           │
    │           ◁           ▷           □           │
    └──▼─────▽──┴───────────┴───────────┴───────────┘
    """
}

test "a highlight covers its tiles, and may run off the screen" {
  var picture = painted(row_of([:d, :c]), (25, 7))
  before = picture.frame.text()
  picture.highlight_tiles(Tile(1, 0), Tile(-9, -9))
  expect ui.highlighted_text(picture.frame).words().list()
    == ["┌───────────", "│", "R1", "│", "D", "+10"]
  expect picture.frame.text() == before
}

test "every skip has its flag at its own door, and nothing hides it" (
  strokes: List<Stroke>,
  steps: List<grid.Direction>,
) {
  var drawing = drawn_by(strokes), route = Route { traffic: :materials, path: [Tile(1, 1)] }
  var expected = Set<(Int, Int)>()
  for step in steps {
    from = route.path[route.path.size - 1]
    to = from.step(step)
    if not (0 <= to.x <= 4 and 0 <= to.y <= 4) { continue }
    route.step_to(to)
    edge = Edge.between(from, to)
    if drawing.is_wall(edge) { drawing.put_door(edge, Door {}) }

    pair = [from, to].map(tile => drawing.rooms[drawing.room_at(tile)].grade.letter).join("")
    if "UUDDCCBBAABCDU".contains(pair) { continue }
    (x, y) = (max(from.x, to.x), max(from.y, to.y))
    expected.add(if from.y == to.y { (6 * x, 3 * y + 1) } else { (6 * x + 2, 3 * y) })
  }

  drawing.routes.push(route)
  screen = painted(drawing, (31, 16)).frame.text()
  var flagged = Set<(Int, Int)>()
  for row, line in screen.lines() {
    for column, symbol in line.char_list() {
      if symbol == '!' { flagged.add((column, row)) }
    }
  }

  expect flagged == expected
}
