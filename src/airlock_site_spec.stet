// What it means for an airlock to have been built.
part of airlock_site

// A flow that's set by hand is on this door, and leads out of `tile`.
spec fn leads_out(door: Door, edge: Edge, tile: Tile) -> Bool {
  door.flow is some(flow) and (flow is :forward) == (edge.tile == tile)
}

spec fn leads_in(door: Door, edge: Edge, tile: Tile) -> Bool {
  door.flow is not none and not leads_out(door, edge, tile)
}

// `tile` has become the last room, and no other tile or room has changed.
spec fn has_new_airlock(
  before: Plan,
  after: Plan,
  grade: Grade,
  kind: AirlockKind,
  tile: Tile,
) -> Bool {
  after.rooms.size == before.rooms.size + 1
    and before.rooms.is_prefix_of(after.rooms)
    and after.rooms[before.rooms.size] is Room { purpose: :airlock, fixed: none, .. }
    and after.rooms[before.rooms.size].grade == grade
    and after.rooms[before.rooms.size].kind == kind
    and after.floor.get(tile) == before.rooms.size
    and (every other: Tile {
      other == tile or after.floor.get(other) == before.floor.get(other)
    })
    and after.rules == before.rules
    and after.routes == before.routes
}

// The door at `edge` now leads to `tile`, and a new one like it leads on to the room that `tile`
// was in. A set flow is on the one by which its air leaves. Other doors are as they were, and
// elsewhere.
spec fn has_two_doors(before: Plan, after: Plan, edge: Edge, tile: Tile, inner_edge: Edge) -> Bool {
  before.doors.get(edge) is some(door)
    and after.doors.get(edge) is some(outer)
    and after.doors.get(inner_edge) is some(inner)
    and not before.doors.has(inner_edge)
    and outer.opening == door.opening
    and inner.opening == door.opening
    and leads_out(outer, edge, tile) == leads_out(door, edge, tile)
    and leads_out(inner, inner_edge, tile) == leads_in(door, edge, tile)
    and not leads_in(outer, edge, tile)
    and not leads_in(inner, inner_edge, tile)
    and (any next: Tile { edge.separates(tile, next) })
    and (any next: Tile {
      inner_edge.separates(tile, next) and before.room_at(next) == before.room_at(tile)
    })
    and (every other: Edge {
      other == edge or other == inner_edge or after.doors.get(other) == before.doors.get(other)
    })
    and every other, _ in before.doors {
      other == edge or every next: Tile { not other.separates(tile, next) }
    }
}

pub spec fn is_built(
  before: Plan,
  after: Plan,
  edge: Edge,
  grade: Grade,
  kind: AirlockKind,
) -> Bool {
  any tile: Tile {
    has_new_airlock(before, after, grade, kind, tile)
      and any inner_edge: Edge { has_two_doors(before, after, edge, tile, inner_edge) }
  }
}
