import ./example
import ./sample_drawings { Stroke, drawn_by, gowning_suite, right_of }

test "a plan reads back as it was" (strokes: List<Stroke>, rules: Rules, name: Text) {
  var drawing = drawn_by(strokes)
  drawing.add_room(Room { name, grade: :a, fixed: rules.lowest }, [Tile(-1_000_000, 1_000_000)])
  drawing.put_door(Edge { tile: Tile(-1_000_001, 1_000_000), side: :right }, Door {})
  (drawing.rules, drawing.routes) = (rules, example.tablet_factory().routes)
  expect decode(encode(drawing)) == drawing
}

test "a saved file keeps its meaning" {
  drawing = decode(
    `{"rules":{"grade_drop":15},"rooms":[{"room":{"name":"Mill","grade":"c","purpose":"dusty","fixed":-10},"tiles":[{"x":0,"y":0}]}],"doors":[{"edge":{"tile":{"x":0,"y":0},"side":"right"},"door":{"opening":"hatch","flow":"backward"}}],"routes":[{"traffic":"materials","path":[{"x":1,"y":0},{"x":0,"y":0}]}]}`
  )
  expect drawing.rules == Rules { grade_drop: 15 }
  expect drawing.rooms[drawing.room_at(Tile(0, 0))]
    == Room { name: "Mill", grade: :c, purpose: :dusty, fixed: -10 }
  expect drawing.doors[right_of(0, 0)] == Door { opening: :hatch, flow: :backward }
  expect drawing.routes == [Route { traffic: :materials, path: [Tile(1, 0), Tile(0, 0)] }]
}

test "a plan from before there were kinds opens with plain airlocks" {
  drawing = decode(
    `{"rules":{"set_flow_drop":7},"rooms":[{"room":{"name":"Gowning","grade":"d","purpose":"airlock"},"tiles":[{"x":0,"y":0}]}],"doors":[],"routes":[]}`
  )
  expect drawing.rooms[1] == Room { name: "Gowning", grade: :d, purpose: :airlock, kind: :plain }
  expect drawing.rules.airlock_drop == 5
}

test "a kind is saved by its name, and only an airlock may have one" {
  saved = encode(gowning_suite(:sink))
  expect decode(saved.replace(`"kind":"sink"`, `"kind":"bubble"`)) == gowning_suite(:bubble)
  expect decode(saved.replace(`"purpose":"airlock"`, `"purpose":"dusty"`)) fails json.Error { .. }
}

fn edited(from: Str, to: Str) -> Plan { decode(encode(example.tablet_factory()).replace(from, to)) }

test "a plan that couldn't have been drawn is refused" {
  huge = "{Int.max_value()}"
  expect edited(`"tiles":[{"x":0,`, `"tiles":[{"x":-5,`) fails Flaw.not_one_piece
  expect edited(`"tiles":[{"x":2,`, `"tiles":[{"x":1,"y":0},{"x":2,`) fails Flaw.rooms_overlap
  expect edited(`"tiles":[{"x":0`, `"tiles":[{"x":` + huge) fails Flaw.off_the_sheet
  expect edited(`"tile":{"x":0`, `"tile":{"x":` + each(huge, "50")) fails Flaw.door_without_wall
  expect edited(`"tile":{"x":7,"y":1}`, `"tile":{"x":7,"y":2}`) fails Flaw.doors_overlap
  expect edited(`"path":[{"x":0`, `"path":[{"x":` + each(huge, "1")) fails json.Error { .. }
  expect edited(`"grade_drop":10`, `"grade_drop":` + each("0", "2.5", huge)) fails json.Error { .. }
}

expect decode(each("", "\{}", "[]", "shopping list")) fails json.Error { .. }
