import ./sample_drawings { Near, Stroke, below, drawn_by, right_of, row_of }

fn names(drawing: Plan) -> List<Text> { drawing.rooms.map(room => room.name) }

test "the plant has each room's settings and each door's two sides" {
  var drawing = row_of([:d, :c])
  drawing.change_room(2, room => (room.purpose, room.fixed) = (:dusty, 5))
  drawing.put_door(below(2, 1), Door { opening: :hatch, flow: :backward })
  drawing.rules.grade_drop = 15
  expect drawing.plant() == Plant {
    spaces: [
      Space { grade: :unclassified },
      Space { grade: :d },
      Space { grade: :c, is_dusty: true, fixed: 5 },
    ],
    links: [
      Link { first: 1, second: 2 },
      Link { first: 2, second: 0, opening: :hatch, flow: :backward },
    ],
    rules: Rules { grade_drop: 15 },
  }
}

test "a room that's cut in two becomes two rooms" {
  var drawing = Plan()
  drawing.add_room(Room { name: "Hall", grade: :c }, grid.rectangle(Tile(0, 0), Tile(3, 0)))
  drawing.add_room(Room { name: "Lock", grade: :d }, [Tile(1, 0)])
  expect names(drawing) == ["Outside", "Hall", "Hall (2)", "Lock"]
  expect drawing.room_at(Tile(0, 0)) == 2 and drawing.rooms[2].grade == :c
}

test "a tile is split off only if its room stays whole, just as if it were drawn over" (
  strokes: List<Stroke>,
  x: Near,
  y: Near,
) {
  before = drawn_by(strokes)
  room = Room { name: "New", grade: :c }
  var split = copy before, drawn = copy before
  drawn.add_room(room, [Tile(x, y)])
  if drawn.rooms.size == before.rooms.size + 1 {
    expect split.split_off(room, Tile(x, y)) and split == drawn
  } else {
    expect not split.split_off(room, Tile(x, y)) and split == before
  }
}

test "a door stays as long as its wall does" {
  var drawing = row_of([:d, :c, :b])
  drawing.give_tiles(outside, drawing.tiles_by_room()[1])
  expect names(drawing) == ["Outside", "R2", "R3"] and drawing.doors.size == 2
  drawing.give_tiles(1, drawing.tiles_by_room()[2])
  expect names(drawing) == ["Outside", "R2"] and drawing.doors.keys() == [right_of(1, 0)]
}

test "each room is one piece, and each door is in a wall" (strokes: List<Stroke>) {
  drawing = drawn_by(strokes)
  for at, tiles in drawing.tiles_by_room() { expect grid.pieces(tiles).size == Int(at != outside) }
  expect drawing.plant().links.all(link => link.first != link.second)
}

type Cell = Int where 0 <= it <= 6

test "however rooms are cut, a new piece takes the lowest number that's free" (
  cuts: List<(Cell, Cell, Cell, Bool)>,
) {
  // Two rooms have names that a piece of Hall might want, and one of them is drawn before it.
  var drawing = Plan()
  for y, name in ["Hall (2)", "Hall", "Hall (4)"] {
    drawing.add_room(Room { name, grade: :d }, grid.rectangle(Tile(0, y), Tile(6, y)))
  }

  for (x, y, to_y, is_wide) in cuts {
    before = copy drawing
    tiles = grid.rectangle(Tile(x, y % 3), Tile(if is_wide { 0 } else { x }, to_y % 3))
    if y < 4 {
      drawing.give_tiles(outside, tiles)
    } else {
      drawing.add_room(Room { name: drawing.unused_name("Room"), grade: :d }, tiles)
    }

    expect Set.of(names(drawing)).size == drawing.rooms.size
    for tile, at in drawing.floor {
      (was, now) = (before.rooms[before.room_at(tile)].name, drawing.rooms[at].name)
      if tiles.has(tile) or now == was { continue }
      number =
        now.strip_prefix("{was} (")?.strip_suffix(")")?.to_int() else panic("{now} from {was}")
      expect number >= 2
      for lower in 2..number { expect names(drawing).has("{was} ({lower})") }
    }
  }
}
