import extra/term_ui as ui
import ./example
import ./plan { Door }
import ./plans { below, right_of, row_of }

fn painted(drawing: Plan, size: (Int, Int), route: Route? = none) -> Picture {
  Picture(size, Cell { column: 0, row: 0 }, drawing, Review.of(drawing), route)
}

test "a conflict shows its chain, the airlocks and the skip" {
  drawing = example.tablet_factory()
  expect painted(drawing, (49, 16), drawing.routes[0]).frame.text() == """
    ┌──■────────┬───────────┬───────────┬───────────┐
    │ Warehouse ! Test lab  │ Lab prep  │  Packing  │
    │     U     4◆    B     │     C     │     D     │
    │           │           │           │           │
    │           │           │           │           │
    │           │        • •1• • • • •  │           │
    │           ├───────────┴────────2──┴────────■──┤
    │           │             Corridor              │
    │           3        • • • • •D• •              │
    ├───────────┼────────■──┬──■────────┬────────■──┤
    │   Lobby   │  Gowning  │░░Milling░░│░░░Press░░░│
    │     U     │     D  •  │░░░░░D░░░░░│░░░░░D░░░░░│
    │           │        •  │░░░░░░░░░░░│░░░░░░░░░░░│
    │           │        •  │░░░░░░░░░░░│░░░░░░░░░░░│
    │  • • • • •■• • • • •  │░░░░░░░░░░░■◆░░░░░░░░░░│
    └──■────────┴───────────┴───────────┴───────────┘
    """
}

test "each door and hatch points the way that its air flows" {
  var drawing = row_of([:d, :c, :d, :d])
  hatch = Door { opening: :hatch }
  for edge in [right_of(1, 1), right_of(3, 1), right_of(5, 1), below(1, -1), below(1, 1)] {
    drawing.put_door(edge, hatch)
  }

  for edge in [below(0, -1), below(0, 1)] { drawing.put_door(edge, Door {}) }
  expect painted(drawing, (49, 7)).frame.text().trim_end() == """
    ┌──▲─────△──┬───────────┬───────────┬───────────┐
    │    R1     │    R2     │    R3     │    R4     │
    │   D +10   ◄   C +20   ►   D +10   ■   D +10   │
    │           │           │           │           │
    │           │           │           │           │
    │           ◁           ▷           □           │
    └──▼─────▽──┴───────────┴───────────┴───────────┘
    """
}

test "a highlight covers its tiles, and may run off the screen" {
  var picture = painted(row_of([:d, :c]), (25, 7))
  before = picture.frame.text()
  picture.highlight_tiles(Tile(1, 0), Tile(-9, -9))
  expect ui.highlighted_text(picture.frame).words().list()
    == ["┌───────────", "│", "R1", "│", "D", "+10"]
  expect picture.frame.text() == before
}
