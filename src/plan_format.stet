// A plan as JSON. A file may have been edited by hand, so it's checked as it's read.
import json { Json }
import ./grid { Edge, Tile }
import ./plan { Door, Flaw, Plan, Room, Route }
import ./plant { Rules, outside }

data SavedRoom { room: Room, tiles: List<Tile> }
data SavedDoor { edge: Edge, door: Door }

// No field has a default, so that other JSON isn't taken for an empty plan.
data SavedPlan { rules: Rules, rooms: List<SavedRoom>, doors: List<SavedDoor>, routes: List<Route> }

SavedPlan is Json { is_saved = true }

pub fn encode(drawing: Plan) -> Text {
  tiles = drawing.tiles_by_room()
  var rooms = List<SavedRoom>()
  for at, room in drawing.rooms {
    if at != outside { rooms.push(SavedRoom { room, tiles: tiles[at] }) }
  }

  doors = drawing.doors.map((edge, door) => SavedDoor { edge, door })
  json.encode(SavedPlan { rules: drawing.rules, rooms, doors, routes: drawing.routes })
}

pub fn decode(contents: [u8]) -> Plan {
  saved = json.decode_saved<SavedPlan>(contents)
  var drawing = Plan.of_rooms(saved.rooms.map(each => (each.room, each.tiles)))
  for each in saved.doors {
    if not (each.edge.is_on_sheet() and drawing.is_wall(each.edge)) { fail Flaw.door_without_wall }
    if drawing.doors.has(each.edge) { fail Flaw.doors_overlap }
    drawing.put_door(each.edge, each.door)
  }

  (drawing.routes, drawing.rules) = (saved.routes, saved.rules)
  drawing
}
