import ./airlocks
import ./plan { Route }
import ./sample_drawings { Stroke, below, drawn_by, right_of, row_of }
import ./pressures

test "an airlock's doors face each other" {
  built = build(row_of([:d, :b]), right_of(1, 0), :c, :cascade) else panic("there's room")
  expect built.rooms[built.room_at(Tile(1, 0))]
    == Room { name: "Airlock 1", grade: :c, purpose: :airlock, kind: :cascade }
  expect built.doors.keys() == [right_of(1, 0), right_of(0, 0)]
}

test "it bends to follow a route, and its grade mends the skip" {
  var drawing = row_of([:d, :b])
  drawing.routes.push(Route {
    traffic: :staff,
    path: [Tile(1, 1), Tile(1, 0), Tile(2, 0), Tile(2, 1)],
  })

  built = build(drawing, right_of(1, 0), :c, :plain) else panic("there's room")
  expect built.doors.has(below(1, 0))
  expect route_flag_count(drawing) == 1 and route_flag_count(built) == 0
}

test "it doesn't take a whole room or another door" {
  var drawing = row_of([:d])
  drawing.add_room(Room { name: "Booth", grade: :d }, [Tile(2, 0)])
  drawing.put_door(right_of(1, 0), Door {})
  drawing.put_door(below(1, -1), Door {})
  expect build(drawing, right_of(1, 0), :d, :plain) is none
}

test "it's refused only if neither side has a tile to spare" (strokes: List<Stroke>) {
  drawing = drawn_by(strokes)
  for edge, _ in drawing.doors {
    has_room = [edge.tile, edge.far_tile()].any(tile => {
      var drawn = copy drawing
      drawn.add_room(Room { name: "Lock", grade: :d }, [tile])
      lock = drawn.room_at(tile)
      drawn.rooms.size == drawing.rooms.size + 1
        and drawn.plant().links.count(link => link.first == lock or link.second == lock) == 1
        and tile.neighbors().any(next => drawing.room_at(next) == drawing.room_at(tile))
    })

    expect (build(drawing, edge, :d, :plain) is not none) == has_room
  }
}

test "the airlock that's built works like the one that was advised" (
  strokes: List<Stroke>,
  grade: Grade,
  kind: AirlockKind,
) {
  drawing = drawn_by(strokes)
  edges = drawing.doors.keys()
  for edge in edges {
    built = build(drawing, edge, grade, kind) else continue
    remedies =
      edges.map(other => if other == edge { airlocks.Remedy.airlock(grade, kind) } else { :leave })
    advised = airlocks.apply(drawing.plant(), remedies)
    expect built.plant().spaces == advised.spaces
    expect door_gaps(built.plant()) == door_gaps(advised)
  }
}

fn door_gaps(site: plant.Plant) -> List<(Size, Size, Int)> {
  var gaps = List<(Size, Size, Int)>()
  for link in 0..site.links.size {
    for flow in Flow.all {
      gap = pressures.gap_of(site, :drop(link, flow))
      gaps.push((gap.high, gap.low, gap.size))
    }
  }

  gaps.sorted()
}
