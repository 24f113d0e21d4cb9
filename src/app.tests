import random
import ./factories { factory }
import ./plans { below, row_of }
import ./review { Finding, Kind }

fn advice_shown(state: App) -> List<(Kind, Place)> {
  state.report().findings
    .filter(finding => finding.kind is :needs_airlock(_) | :beyond_airlock)
    .map(finding => (finding.kind, finding.place))
}

fn follow(edit state: App, kind: Kind, place: Place) {
  state.cursor = place
  if kind is :beyond_airlock { state.erase() } else { state.build_airlock() }
}

// Follows the advice in the order that `seed` chooses.
fn expect_advice_to_hold(take drawing: Plan, seed: u64) {
  var state = App(drawing), dice = random.new(seed)
  var left = advice_shown(state)
  while not left.is_empty() {
    expect state.report().verdict is :impossible(_)
    (kind, place) = left.remove(dice.below(left.size))
    follow(edit state, kind, place)
    expect advice_shown(state) == left
  }

  expect state.report().verdict is :assigned(_)
}

test "following one piece of advice leaves the rest as it was, until the conflict is gone" (
  seed: u64,
  order: u64,
) {
  expect_advice_to_hold(factory(seed), order)
}

test "the conflict doesn't end with advice left over" {
  expect_advice_to_hold(factory(1218339472893), 1)
}

// Advice that was worked out afresh after each airlock ended by asking for a door to be removed.
fn between_fixed_rooms() -> Plan {
  var drawing = row_of([:c, :c, :unclassified])
  drawing.change_room(1, room => room.fixed = -5)
  drawing.change_room(3, room => room.fixed = 45)
  for x in [3, 5] { drawing.put_door(below(x, 1), Door {}) }
  drawing
}

test "an airlock doesn't turn the advice for another door into removing it" {
  var state = App(between_fixed_rooms())
  shown = advice_shown(state)
  expect shown.size == 4 and shown.all(((kind, _)) => kind is :needs_airlock(_))
  for (kind, place) in shown[2..] { follow(edit state, kind, place) }
  expect advice_shown(state) == shown[..2]

  // Nor does making space for the next one, or an undo.
  state.change(drawing => drawing.give_tiles(1, [Tile(-1, 0)]))
  expect advice_shown(state) == shown[..2]
  state.undo()
  expect advice_shown(state) == shown[..2]
}

test "advice is worked out afresh when a rule or a room's settings change" (seed: u64) {
  var state = App(factory(seed))
  state.change_room(1, room => room.fixed = 1)
  expect state.report() == Review.of(state.drawing())
  state.change(drawing => drawing.rules.max_across_door = 35)
  expect state.report() == Review.of(state.drawing())
}

test "erasing a room that has no door doesn't change the advice" {
  var drawing = between_fixed_rooms()
  drawing.add_room(Room { name: "Shed", grade: :d }, [Tile(9, 9)])
  var state = App(drawing)
  shown = advice_shown(state)
  for (kind, place) in shown[2..] { follow(edit state, kind, place) }
  state.cursor = :tile(Tile(9, 9))
  state.erase()
  expect advice_shown(state) == shown[..2]
}

test "advice that a fresh search would change outlasts erasing a room, an undo and a redo" {
  var drawing = factory(181)
  drawing.add_room(Room { name: "Shed", grade: :d }, [Tile(20, 20)])
  var state = App(drawing)
  [first, (kind, place)] = advice_shown(state) else panic("this factory has two pieces of advice")
  follow(edit state, kind, place)
  expect advice_shown(App(state.drawing())) != [first]

  state.cursor = :tile(Tile(20, 20))
  state.erase()
  expect advice_shown(state) == [first]
  state.undo()
  expect advice_shown(state) == [first]
  state.redo()
  expect advice_shown(state) == [first]
}
