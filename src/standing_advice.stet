// Decides which advice outlasts a change to the drawing.
//
// Airlocks are built one at a time, and fresh advice after each could make a waste of those already
// built. So a drawing's review starts from the advice that stands, and `airlocks.advise` searches
// afresh only if that's no longer enough. Advice isn't saved, so none stands when a plan is opened.
// Undo and redo bring back a drawing together with the advice that stood for it.
import ./airlocks { Advice, Remedy }
import ./grid { Edge, Tile }
import ./plan { Plan, Room }

// What the engineer did. `other` is any change to the floor, the doors, the routes or the rules.
pub type Change = rename | room_settings | airlock_built(Edge) | other

// Returns the advice that stands once `before` has become `after`. The review of `before` started
// from `standing`, and ended with `shown`.
pub fn outlasting(
  change: Change,
  before: Plan,
  after: Plan,
  standing: Advice,
  shown: Advice,
) -> Advice {
  // With no conflict there was no advice, and advice under other rules doesn't count.
  is_void = shown.remedies.is_empty() or after.rules != before.rules
  match change {
    // A name doesn't matter to the air, so the same start leads to the same advice.
    :rename => standing
    :room_settings => Advice {}
    :airlock_built(_) | :other if is_void => Advice {}
    :airlock_built(edge) => door_by_door(shown, before, after, followed_at: edge)
    :other => door_by_door(shown, before, after)
  }
}

// A door keeps its remedy unless that has just been followed, or the door now joins other rooms.
fn door_by_door(shown: Advice, before: Plan, after: Plan, followed_at: Edge? = none) -> Advice {
  var kept = Map<Edge, Remedy>()
  for at, edge in before.doors.keys() {
    if shown.remedies[at] is :leave or edge == followed_at { continue }
    if [edge.tile, edge.far_tile()].all(tile => has_same_settings(before, after, tile)) {
      kept[edge] = shown.remedies[at]
    }
  }

  Advice {
    remedies: after.doors.map((edge, _) => kept.get(edge) else :leave),
    is_cut_short: shown.is_cut_short,
  }
}

// Redrawing renumbers rooms, and names may change or repeat, so a room is known by its settings.
fn has_same_settings(before: Plan, after: Plan, tile: Tile) -> Bool {
  (was, now) = (before.rooms[before.room_at(tile)], after.rooms[after.room_at(tile)])
  Room { ..now, name: was.name } == was
}
