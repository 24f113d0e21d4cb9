// Finds a place for an airlock on the drawing.
part airlock_site_spec

import ./grid { Edge, Tile }
import ./plan { Door, Plan, Room }
import ./plant { AirlockKind, Flow, Grade }
import ./routes

fn flow_out_of(tile: Tile, edge: Edge) -> Flow {
  if edge.tile == tile { :forward } else { :backward }
}

// Makes an airlock of `tile`, which is beside the door, with a second door to `inner`. Returns none
// if that would cut the room in two, or take another door from it.
fn build_on(
  drawing: Plan,
  edge: Edge,
  grade: Grade,
  kind: AirlockKind,
  tile: Tile,
  inner: Tile,
) -> Plan? {
  proved require tile == edge.tile or tile == edge.far_tile()
  proved require tile.touches(inner)
  claim if result is some(built) { has_new_airlock(drawing, built, grade, kind, tile) }
  claim if result is some(built) {
    has_two_doors(drawing, built, edge, tile, Edge.between(tile, inner))
  }

  door = try drawing.doors.get(edge)
  door_count = tile.neighbors().count(next => drawing.doors.has(Edge.between(tile, next)))
  if door_count > 1 or not tile.is_on_sheet() or drawing.room_at(inner) != drawing.room_at(tile) {
    return none
  }

  var built = copy drawing
  airlock = Room { name: drawing.unused_name("Airlock"), grade, purpose: :airlock, kind }
  if not built.split_off(airlock, tile) { return none }

  inner_edge = Edge.between(tile, inner)
  if door.flow is some(flow) and flow != flow_out_of(tile, edge) {
    built.put_door(edge, Door { opening: door.opening })
    built.put_door(inner_edge, Door { opening: door.opening, flow: flow_out_of(tile, inner_edge) })
  } else {
    built.put_door(inner_edge, Door { opening: door.opening })
  }

  built
}

fn route_flag_count(drawing: Plan) -> Int {
  drawing.routes.sum(route => routes.flags(drawing, route).size)
}

// Returns the plan with an airlock of one tile at this door, or none if neither side has room. It
// goes where it troubles the routes least, and then where its doors face each other.
pub fn build(drawing: Plan, edge: Edge, grade: Grade, kind: AirlockKind) -> Plan? {
  claim if result is some(built) { is_built(drawing, built, edge, grade, kind) }

  var choices = List<(Plan, Bool)>()
  for (tile, across) in [(edge.tile, edge.far_tile()), (edge.far_tile(), edge.tile)] {
    for inner in tile.neighbors() {
      built = build_on(drawing, edge, grade, kind, tile, inner) else continue
      choices.push((built, inner.x != across.x and inner.y != across.y))
    }
  }

  (best, _) = try choices.min_by(((built, is_bent)) => (route_flag_count(built), is_bent))
  best
}
