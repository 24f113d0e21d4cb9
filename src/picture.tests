import extra/term_ui as ui
import ./example
import ./factories { factory }
import ./plan { Door }
import ./sample_drawings { Stroke, airlock, below, drawn_by, right_of, row_of }
import ./plant { AirlockKind, Flow }
import ./schedule

fn painted(drawing: Plan, size: (Int, Int), route: Route? = none) -> Picture {
  Picture(size, Cell { column: 0, row: 0 }, drawing, Review.of(drawing), route)
}

test "a conflict shows its chain, the airlocks and the skip" {
  drawing = example.tablet_factory()
  expect painted(drawing, (49, 16), drawing.routes[0]).frame.text() == """
    ┌──■────────┬───────────┬───────────┬───────────┐
    │ Warehouse ! Test lab  │ Lab prep  │  Packing  │
    │     U     4◆    B     │     C     │     D     │
    │           │           │           │           │
    │           │           │           │           │
    │           │        • •1• • • • •  │           │
    │           ├───────────┴────────2──┴────────■──┤
    │           │             Corridor              │
    │           3        • • • • •D• •              │
    ├───────────┼────────■──┬──■────────┬────────■──┤
    │   Lobby   │  Gowning  │░░Milling░░│░░░Press░░░│
    │     U     │     D  •  │░░░░░D░░░░░│░░░░░D░░░░░│
    │           │        •  │░░░░░░░░░░░│░░░░░░░░░░░│
    │           │        •  │░░░░░░░░░░░│░░░░░░░░░░░│
    │  • • • • •■• • • • •  │░░░░░░░░░░░■◆░░░░░░░░░░│
    └──■────────┴───────────┴───────────┴───────────┘
    """
}

test "each door and hatch points the way that its air flows" {
  var drawing = row_of([:d, :c, :d, :d])
  hatch = Door { opening: :hatch }
  for edge in [right_of(1, 1), right_of(3, 1), right_of(5, 1), below(1, -1), below(1, 1)] {
    drawing.put_door(edge, hatch)
  }

  for edge in [below(0, -1), below(0, 1)] { drawing.put_door(edge, Door {}) }
  expect painted(drawing, (49, 7)).frame.text().trim_end() == """
    ┌──▲─────△──┬───────────┬───────────┬───────────┐
    │    R1     │    R2     │    R3     │    R4     │
    │   D +10   ◄   C +20   ►   D +10   ■   D +10   │
    │           │           │           │           │
    │           │           │           │           │
    │           ◁           ▷           □           │
    └──▼─────▽──┴───────────┴───────────┴───────────┘
    """
}

// Returns an airlock of each kind in a row, each this many tiles wide.
fn each_kind(width: Int) -> Plan {
  var drawing = Plan()
  for at, kind in AirlockKind.all {
    tiles = grid.rectangle(Tile(at * width, 0), Tile(at * width + width - 1, 0))
    drawing.add_room(airlock("Gowning", :d, kind), tiles)
  }

  drawing
}

test "an airlock shows its kind beside its grade and pressure" {
  expect painted(each_kind(2), (49, 3)).frame.text().lines()[2]
    == "│   D +10   │ CAS D +10 │ BUB D +10 │ SNK D +5  │"
}

test "an airlock of one tile shows them too, whatever marks it has" {
  var drawing = each_kind(1)
  drawing.put_door(right_of(0, 0), Door {})
  drawing.change_room(3, room => room.fixed = 100)
  expect painted(drawing, (25, 3)).frame.text().lines()[1..]
    == ["│Lock?│?CAS?│ BUB?│ SNK?│", "│D +10■D +10│D+100│D +5 │"]

  drawing.put_door(right_of(2, 0), Door { flow: :backward })
  expect painted(drawing, (25, 3)).frame.text().lines()[1..]
    == ["│Lock?│ CAS?│ BUB?│ SNK?│", "│  D  ■  D  │  D  1✗ D  │"]
}

test "in a room of one tile, a long pressure crowds out the space, the grade and then its own end" {
  var drawing = Plan()
  levels: List<plant.Pascals> = [99, -100, 1000, -1000, -10000]
  for x, fixed in levels {
    drawing.add_room(plan.Room { ..airlock("Gowning", :d, :bubble), fixed }, [Tile(x, 0)])
  }

  drawing.add_room(plan.Room { name: "Store", grade: :d, fixed: 100 }, [Tile(5, 0)])
  expect painted(drawing, (37, 3)).frame.text().lines()[1..]
    == ["│ BUB?│ BUB?│ BUB?│ BUB?│ BUB?│Store│", "│D +99│D-100│+1000│-1000│-100…│+100 │"]
}

test "a highlight covers its tiles, and may run off the screen" {
  var picture = painted(row_of([:d, :c]), (25, 7))
  before = picture.frame.text()
  picture.highlight_tiles(Tile(1, 0), Tile(-9, -9))
  expect ui.highlighted_text(picture.frame).words().list()
    == ["┌───────────", "│", "R1", "│", "D", "+10"]
  expect picture.frame.text() == before
}

test "every skip has its flag at its own door, and nothing hides it" (
  strokes: List<Stroke>,
  steps: List<grid.Direction>,
) {
  var drawing = drawn_by(strokes), route = Route { traffic: :materials, path: [Tile(1, 1)] }
  var expected = Set<(Int, Int)>()
  for step in steps {
    from = route.path[route.path.size - 1]
    to = from.step(step)
    if not (0 <= to.x <= 4 and 0 <= to.y <= 4) { continue }
    route.step_to(to)
    edge = Edge.between(from, to)
    if drawing.is_wall(edge) { drawing.put_door(edge, Door {}) }

    pair = [from, to].map(tile => drawing.rooms[drawing.room_at(tile)].grade.letter).join("")
    if "UUDDCCBBAABCDU".contains(pair) { continue }
    (x, y) = (max(from.x, to.x), max(from.y, to.y))
    expected.add(if from.y == to.y { (6 * x, 3 * y + 1) } else { (6 * x + 2, 3 * y) })
  }

  drawing.routes.push(route)
  screen = painted(drawing, (31, 16)).frame.text()
  var flagged = Set<(Int, Int)>()
  for row, line in screen.lines() {
    for column, symbol in line.char_list() {
      if symbol == '!' { flagged.add((column, row)) }
    }
  }

  expect flagged == expected
}

// The tests below read a whole factory off the screen, as the engineer does, without its review.
data Screen { rows: List<List<Char>> }

// The sheet is scrolled by an amount that isn't a whole tile.
const margin = 4

fn Screen.of(drawing: Plan) -> Screen {
  origin = Cell { column: -margin, row: -margin }
  frame = Picture((100, 54), origin, drawing, Review.of(drawing), none).frame
  Screen { rows: frame.text().lines().map(line => line.char_list()) }
}

fn Screen.at(self, column: Int, row: Int) -> Char {
  @rows.get(row + margin)?.get(column + margin) else ' '
}

fn Screen.count(self, symbols: Str) -> Int {
  @rows.sum(row => row.count(symbol => symbols.contains("{symbol}")))
}

// Returns the symbols before a door, on it and to its right.
fn Screen.at_door(self, edge: Edge) -> [Char; 3] {
  (x, y) = (6 * edge.tile.x, 3 * edge.tile.y)
  match edge.side {
    :right => [@at(x + 6, y + 1), @at(x + 6, y + 2), @at(x + 7, y + 2)]
    :bottom => [@at(x + 2, y + 3), @at(x + 3, y + 3), @at(x + 4, y + 3)]
  }
}

// A factory's rooms are five tiles wide, and have their pressure under their name.
fn Screen.pressure_at(self, drawing: Plan, tile: Tile) -> Int {
  if drawing.room_at(tile) == outside { return 0 }
  label = List.filled_by(29, at => "{@at(tile.x / 5 * 30 + 1 + at, tile.y / 5 * 15 + 2)}").join("")
  label.replace("░", " ").words().last()?.to_int() else panic("no pressure in {label}")
}

test "the pressures on the screen meet the rules, and each arrow points down them" (seed: u64) {
  drawing = factory(seed)
  if Review.of(drawing).verdict is :impossible(_) {
    expect Screen.of(drawing).count("►◄▼▲▷◁▽△") == 0
    return
  }

  (screen, rules) = (Screen.of(drawing), drawing.rules)
  expect screen.count("#◆✗") == 0
  for edge, door in drawing.doors {
    (near, far) = (edge.tile, edge.far_tile())
    drop = screen.pressure_at(drawing, near) - screen.pressure_at(drawing, far)
    arrows = if drop > 0 { "►▼▷▽" } else if drop < 0 { "◄▲◁△" } else { "■□" }
    expect arrows.contains("{screen.at_door(edge)[1]}")
    expect drop.abs() <= if door.opening is :door { 25 } else { rules.max_across_hatch }
    for (from, to, flow, fall) in [
      (near, far, Flow.forward, drop),
      (far, near, Flow.backward, -drop),
    ] {
      (source, target) = (drawing.rooms[drawing.room_at(from)], drawing.rooms[drawing.room_at(to)])
      if door.flow == flow { expect fall >= 5 }
      if target.purpose is :dusty { expect fall >= 10 }
      if Int(source.grade) > Int(target.grade) and source.purpose is not :dusty {
        expect fall >= 10
      }
    }
  }
}

test "a schedule is what you'd copy off the screen, a door at a time" (seed: u64) {
  drawing = factory(seed)
  :assigned(levels) = Review.of(drawing).verdict else return
  screen = Screen.of(drawing)
  var copied = "Opening,From,From grade,From Pa,To,To grade,To Pa,Drop Pa\n"
  for row in 0..=45 {
    for column in 0..=90 {
      symbol = "{screen.at(column, row)}"
      if not "►◄▼▲■▷◁▽△□".contains(symbol) { continue }
      var sides = [
        Tile((column - 1).floor_div(6), (row - 1).floor_div(3)),
        Tile(column / 6, row / 3),
      ]
      if "◄▲◁△".contains(symbol) { sides.reverse() }
      copied.add(if "►◄▼▲■".contains(symbol) { "door" } else { "hatch" })
      for tile in sides {
        room = drawing.rooms[drawing.room_at(tile)]
        copied.add(",{room.name},{room.grade.letter},{screen.pressure_at(drawing, tile)}")
      }

      copied.add(
        ",{screen.pressure_at(drawing, sides[0]) - screen.pressure_at(drawing, sides[1])}\n"
      )
    }
  }

  expect schedule.encode(drawing, levels) == copied
}

test "the numbered doors conflict by themselves, and the marked advice ends it" (seed: u64) {
  drawing = factory(seed)
  screen = Screen.of(drawing)
  var numbered = copy drawing, advised = copy drawing
  for edge, _ in drawing.doors {
    [_, symbol, advice] = screen.at_door(edge)
    if symbol is not '1'..='9' | '+' { numbered.remove_door(edge) }
    if advice is '◆' | '✗' { advised.remove_door(edge) }
  }

  report = Review.of(drawing)
  expect (Review.of(numbered).verdict is :impossible(_)) == (report.verdict is :impossible(_))
  expect Review.of(advised).verdict is :assigned(_)
  expect screen.count("#") == report.findings.count(finding => finding.topic is :chain_limit)
  for edge, _ in drawing.doors {
    expect (screen.at_door(edge)[2] == '◆') == (report.advised_airlock(edge) is not none)
  }
}

test "every route has its skips flagged, however many routes there are" (seed: u64) {
  drawing = factory(seed)
  screen = Screen.of(drawing)
  for route in drawing.routes {
    for at in 1..route.path.size {
      (from, to) = (route.path[at - 1], route.path[at])
      pair = [from, to].map(tile => drawing.rooms[drawing.room_at(tile)].grade.letter).join("")
      if not "UUDDCCBBAABCDU".contains(pair) {
        expect screen.at_door(Edge.between(from, to))[0] == '!'
      }
    }
  }
}

test "a chain of many doors is marked to its end" {
  var drawing = row_of(List.filled(12, Grade.d))
  for edge in drawing.doors.keys() { drawing.put_door(edge, Door { flow: :forward }) }
  drawing.change_room(12, room => room.fixed = 6)
  lines = painted(drawing, (145, 7)).frame.text().lines().map(line => line.char_list())
  expect List.filled_by(11, at => "{lines[2][12 * at + 12]}").join("") == "123456789++"
  expect lines[1][5] == '#' and lines[1][137] == '#'
}

// Any part of what a list of strokes draws on.
type Scroll = Int where -3 <= it <= 20
type Extent = Int where 1 <= it <= 30

test "wherever the screen ends, a room in view is labeled, and no pressure reads as another" (
  strokes: List<Stroke>,
  scroll: (Scroll, Scroll),
  size: (Extent, Extent),
) {
  var drawing = drawn_by(strokes)
  for edge in drawing.doors.keys() { drawing.remove_door(edge) }

  // A warning's mark may cover one letter of a name.
  for at in 1..drawing.rooms.size { drawing.change_room(at, room => room.name = "RR") }
  report = Review.of(drawing)
  :assigned(levels) = report.verdict else panic("rooms with no doors can't conflict")
  (left, top, columns, rows): (Int, Int, Int, Int) = (scroll.0, scroll.1 / 2, size.0, size.1)
  frame = Picture((columns, rows), Cell { column: left, row: top }, drawing, report, none).frame

  var named = Set<Size>(), measured = Set<Size>()
  for row, line in frame.text().lines() {
    var number = ""
    for column, symbol in "{line} ".char_list() {
      y = (top + row).floor_div(3)
      under = drawing.room_at(Tile((left + column).floor_div(6), y))
      if symbol == 'R' { named.add(under) }

      // An airlock's kind may take the place of its name. These are the middle letters of the tags.
      if (top + row).floor_mod(3) == 1 and symbol is 'A' | 'U' | 'N' {
        expect symbol == "-AUN".char_list()[Int(drawing.rooms[under].kind)]
        named.add(under)
      }

      if (top + row).floor_mod(3) != 2 { continue }
      if symbol is '+' | '-' | '0'..='9' {
        number.push_char(symbol)
        continue
      }

      if not number.is_empty() and symbol != '…' {
        room = drawing.room_at(Tile((left + column - 1).floor_div(6), y))
        expect number.to_int() == levels[room]
        measured.add(room)
      }

      number.clear()
    }
  }

  for tile, room in drawing.floor {
    is_across = left <= 6 * tile.x + 1 and 6 * tile.x + 6 <= left + columns
    is_down = top <= 3 * tile.y + 1 and 3 * tile.y + 3 <= top + rows
    if is_across and is_down { expect named.has(room) and measured.has(room) }
  }
}
