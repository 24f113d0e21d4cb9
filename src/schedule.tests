import ./answers { rows_in }
import ./factories { factory }
import ./plan { Door, Room }
import ./sample_drawings { airlock, below, right_of, room, row_of, suite_of }
import ./review { Review }

fn schedule_of(drawing: Plan) -> Text {
  :assigned(levels) = Review.of(drawing).verdict else panic("no pressures work")
  encode(drawing, levels)
}

test "a room with no doors gives the heading alone" {
  expect schedule_of(suite_of([room("Store", :d)]))
    == "Opening,From,From grade,From Pa,To,To grade,To Pa,Drop Pa\n"
}

test "doors are listed by where they are, and not by when they were drawn" {
  var drawing =
    suite_of([room("Lobby", :unclassified), airlock("Gowning", :d, :cascade), room("Corridor", :d)])
  drawing.remove_door(right_of(2, 1))
  drawing.put_door(right_of(2, 1), Door {})
  expect schedule_of(drawing)
    == "{heading}door,Gowning,D,10,Lobby,U,0,10\ndoor,Corridor,D,15,Gowning,D,10,5\n"
}

test "lines go down the drawing and then across, each from the room that the air leaves" {
  var drawing = suite_of([room("Wash", :d), room("Store", :d)])
  drawing.add_room(room("Lab", :c), grid.rectangle(Tile(0, 3), Tile(2, 5)))
  drawing.add_room(
    Room { name: "Press", grade: :d, purpose: :dusty },
    grid.rectangle(Tile(3, 3), Tile(5, 5)),
  )
  for edge in [right_of(2, 4), below(4, 2), below(1, 2)] { drawing.put_door(edge, Door {}) }
  drawing.put_door(right_of(2, 1), Door { opening: :hatch })
  expect rows_in(schedule_of(drawing)) == [
    "hatch,Wash,D,10,Store,D,10,0",
    "door,Lab,C,20,Wash,D,10,10",
    "door,Store,D,10,Press,D,0,10",
    "door,Lab,C,20,Press,D,0,20",
  ]
}

test "round one tile, the doors go top, left, right, bottom, and still air goes down or right" {
  var drawing = Plan()
  drawing.add_room(room("Shed", :unclassified), [Tile(0, 0)])
  for edge in [below(0, 0), right_of(0, 0)] { drawing.put_door(edge, Door {}) }
  drawing.put_door(right_of(-1, 0), Door { opening: :hatch })
  drawing.put_door(below(0, -1), Door {})
  drawing.put_door(below(0, 0), Door { opening: :hatch })
  expect rows_in(schedule_of(drawing)) == [
    "door,Outside,U,0,Shed,U,0,0",
    "hatch,Outside,U,0,Shed,U,0,0",
    "door,Shed,U,0,Outside,U,0,0",
    "hatch,Shed,U,0,Outside,U,0,0",
  ]
}

test "a name is quoted if it has a comma, a double quote or a line break" {
  (name, cell) = each(
    (`Waste, "wet"`, `"Waste, ""wet"""`),
    ("Waste, wet", `"Waste, wet"`),
    (`6" pipes`, `"6"" pipes"`),
    ("Wet\nwaste", "\"Wet\nwaste\""),
    ("-20 Kühlraum; Jo's", "-20 Kühlraum; Jo's"),
  )
  var drawing = suite_of([Room { name, grade: :unclassified, purpose: :dusty }])
  drawing.put_door(right_of(2, 1), Door {})
  expect schedule_of(drawing) == "{heading}door,Outside,U,0,{cell},U,-10,10\n"
}

test "two doors between the same rooms get a line each" {
  var drawing = row_of([:d, :c])
  drawing.put_door(right_of(1, 1), Door {})
  expect rows_in(schedule_of(drawing)) == ["door,R2,C,20,R1,D,10,10", "door,R2,C,20,R1,D,10,10"]
}

test "a schedule is known again, whatever its rooms are called" (first: Text, second: Text) {
  expect is_schedule(schedule_of(suite_of([room(first, :d), room(second, :c)])))
}

test "a schedule is known again, whatever its grades and pressures" (
  seed: u64,
  levels: [Pascals; 10],
) {
  expect is_schedule(encode(factory(seed), levels.map(level => Int(level))))
}

type Row = Size where it < 2
type Column = Size where it < 8
type Nearby = Int where -20 <= it <= 20

// What may be typed into a cell: anything, a number, or what was there with something around it.
type Typing = text(Text) | number(Nearby) | before(Mark) | after(Mark)

table Mark | text: Str {
  plus     | "+"
  minus    | "-"
  zero     | "0"
  space    | " "
  query    | "?"
  decimals | ".0"
  long     | "99999999999999999999"
}

test "after typing into one cell, it's a schedule only if that's a name, or what w could put there" (
  row: Row,
  column: Column,
  typing: Typing,
) {
  var rows: List<List<Text>> = [
    ["door", "Lab", "C", "10", "Press", "D", "-5", "15"],
    ["hatch", "Outside", "U", "0", "Shed", "U", "0", "0"],
  ]
  was = rows[row][column]
  typed: Text = match typing {
    :text(text) => text
    :number(number) => "{number}"
    :before(mark) => "{mark.text}{was}"
    :after(mark) => "{was}{mark.text}"
  }

  rows[row][column] = typed
  var file: Text = heading
  for cells in rows { csv.add_exact_row(edit file, cells, ',', :lf) }
  expect is_schedule(file) == match column {
    0 => ["door", "hatch"].has(typed)
    1 | 4 => true
    2 | 5 => ["U", "D", "C", "B", "A"].has(typed)
    else => typed == was
  }
}

test "with any three numbers, it's a schedule only if they add up to a drop that isn't negative" {
  (from, to, drop) = (each(-2..=2), each(-2..=2), each(-4..=4))
  expect is_schedule("{heading}door,Lab,C,{from},Wash,D,{to},{drop}\n")
    == (drop == from - to and drop >= 0)
}
