// Builds drawings for tests, with their rooms on tiles and their doors in walls.
import ./grid { Edge, Side, Tile }
import ./plan { Door, Plan, Purpose, Room }
import ./plant { AirlockKind, Grade }

pub fn right_of(x: Int, y: Int) -> Edge { Edge { tile: Tile(x, y), side: :right } }
pub fn below(x: Int, y: Int) -> Edge { Edge { tile: Tile(x, y), side: :bottom } }

// Returns rooms of two by two tiles in a row, with a door between each pair in the top row.
pub fn row_of(grades: [Grade]) -> Plan {
  var drawing = Plan()
  for at, grade in grades {
    drawing.add_room(
      Room { name: "R{at + 1}", grade },
      grid.rectangle(Tile(2 * at, 0), Tile(2 * at + 1, 1)),
    )
    if at > 0 { drawing.put_door(right_of(2 * at - 1, 0), Door {}) }
  }

  drawing
}

pub fn room(name: Str, grade: Grade) -> Room { Room { name, grade } }

pub fn dusty(name: Str) -> Room { Room { name, grade: :d, purpose: :dusty } }

pub fn airlock(name: Str, grade: Grade, kind: AirlockKind) -> Room {
  Room { name, grade, purpose: :airlock, kind }
}

// Returns rooms of three by three tiles in a row, with a door in the middle of each wall between.
pub fn suite_of(rooms: [Room]) -> Plan {
  var drawing = Plan()
  for at, each in rooms {
    drawing.add_room(each, grid.rectangle(Tile(3 * at, 0), Tile(3 * at + 2, 2)))
    if at > 0 { drawing.put_door(right_of(3 * at - 1, 1), Door {}) }
  }

  drawing
}

pub fn gowning_suite(kind: AirlockKind) -> Plan {
  suite_of([room("Lobby", :unclassified), airlock("Gowning", :d, kind), room("Corridor", :d)])
}

// Two dusty rooms that share a door, which is always a conflict.
pub fn mill_and_press() -> Plan { suite_of([dusty("Mill"), dusty("Press")]) }

// Returns a row whose advice takes a search that doubles with each two rooms.
pub fn cascade_row(count: Size) -> Plan {
  var drawing = suite_of(List.filled_by(count, at => if at % 2 == 0 {
    room("R{at}", :c)
  } else {
    airlock("R{at}", :d, :cascade)
  }))

  for at in 1..count - 1 by 2 {
    drawing.put_door(right_of(3 * at + 2, 1), Door { flow: :forward })
  }

  drawing.put_door(right_of(-1, 1), Door {})
  drawing.rules = plant.Rules { set_flow_drop: 15, airlock_drop: 15, max_across_door: 15 }
  drawing
}

pub type Near = Int where 0 <= it <= 3

pub type Stroke =
  | room(Near, Near, Near, Near, Grade, Purpose, AirlockKind)
  | erase(Near, Near)
  | extend(Near, Near, Near, Near)
  | door(Near, Near, Side, Door)

// Draws over a row of two rooms, so that even a few strokes meet something.
pub fn drawn_by(strokes: [Stroke]) -> Plan {
  var drawing = row_of([:d, :b])
  for stroke in strokes {
    match stroke {
      :room(x, y, to_x, to_y, grade, purpose, kind) => drawing.add_room(
        Room { name: "R", grade, purpose, kind: if purpose is :airlock { kind } else { :plain } },
        grid.rectangle(Tile(x, y), Tile(to_x, to_y)),
      )
      :erase(x, y) => drawing.give_tiles(plant.outside, [Tile(x, y)])
      :extend(x, y, to_x, to_y) => drawing.give_tiles(
        drawing.room_at(Tile(x, y)),
        grid.rectangle(Tile(x, y), Tile(to_x, to_y)),
      )
      :door(x, y, side, door) => {
        edge = Edge { tile: Tile(x, y), side }
        if drawing.is_wall(edge) { drawing.put_door(edge, door) }
      }
    }
  }

  drawing
}
