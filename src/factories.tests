// Generates whole factories for tests. They're busier than what a list of strokes draws, so they
// have long chains, conflicts that share doors, and many routes.
import random
import ./grid { Edge, Tile }
import ./plan { Door, Plan, Room, Route, Traffic }
import ./plant { AirlockKind, Flow, Grade, Opening, Pascals }

// With a door in the middle of each wall, a room this many tiles across has space for any airlocks.
const room_width = 5
const middle = 2

// Returns up to three by three rooms, with their top left corner at tile 0, 0.
pub fn factory(seed: u64) -> Plan {
  var dice = random.new(seed), drawing = Plan()
  (columns, rows) = (2 + dice.below(2), 1 + dice.below(3))
  is_gentle = dice.below(2) == 0
  for at in 0..columns * rows {
    corner = Tile(at % columns * room_width, at / columns * room_width)
    drawing.add_room(
      any_room(edit dice, "R{at + 1}", is_gentle),
      grid.rectangle(corner, Tile(corner.x + room_width - 1, corner.y + room_width - 1)),
    )
  }

  for y in -1..rows {
    for x in -1..columns {
      (left, top) = (x * room_width, y * room_width)
      for edge in [
        Edge { tile: Tile(left + room_width - 1, top + middle), side: :right },
        Edge { tile: Tile(left + middle, top + room_width - 1), side: :bottom },
      ] {
        if drawing.is_wall(edge) and dice.below(2) == 0 {
          drawing.put_door(edge, any_door(edit dice))
        }
      }
    }
  }

  for _ in 0..dice.below(7) { drawing.routes.push(any_route(edit dice)) }
  drawing.rules.max_across_hatch = 15 + 5 * dice.below(4)
  drawing.rules.dusty_may_draw_dirt = dice.below(3) > 0
  drawing
}

// Returns the same factory, with airlocks made of about a third of its rooms.
pub fn factory_with_airlocks(seed: u64) -> Plan {
  var dice = random.new(~seed), drawing = factory(seed)
  for at in 1..drawing.rooms.size {
    kind = AirlockKind.all.get(dice.below(12)) else continue
    drawing.change_room(at, room => room = Room { ..room, purpose: :airlock, kind })
  }

  drawing.rules.airlock_drop = 1 + dice.below(15)
  drawing
}

// Gentle rooms have few conflicts, so that some factories work as they are.
fn any_room(edit dice: random.Rng, name: Str, is_gentle: Bool) -> Room {
  Room {
    name,
    grade: Grade.all[dice.below(if is_gentle { 3 } else { 5 })],
    purpose: if dice.below(6) == 0 { :dusty } else { :ordinary },
    fixed: if not is_gentle and dice.below(3) == 0 {
      Pascals(5 * dice.below(14) - 10)
    } else {
      none
    },
  }
}

fn any_door(edit dice: random.Rng) -> Door {
  Door { opening: Opening.all[dice.below(2)], flow: Flow.all.get(dice.below(16)) }
}

// Goes straight across the sheet, through the middle of a row or a column of rooms.
fn any_route(edit dice: random.Rng) -> Route {
  line = dice.below(3) * room_width + middle
  (from, to) = (Tile(-1, line), Tile(3 * room_width, line))
  var path = grid.rectangle(from, to)
  if dice.below(2) == 0 { path = path.map(tile => Tile(tile.y, tile.x)) }
  if dice.below(2) == 0 { path.reverse() }
  Route { traffic: Traffic.all[dice.below(2)], path }
}
