import random
import ./answers { advice_in }
import ./desk { Desk }
import ./factories { factory, factory_with_airlocks }
import ./sample_drawings { airlock, below, dusty, mill_and_press, right_of, room, row_of, suite_of }
import ./review { Finding, Topic }

fn follow(edit state: App, topic: Topic, place: Place) {
  state.cursor = place
  if topic is :needs_removal { state.erase() } else { state.build_airlock() }
}

// Follows the advice in the order that `seed` chooses.
fn expect_advice_to_hold(take drawing: Plan, seed: u64) {
  var state = App(drawing), dice = random.new(seed)
  var left = advice_in(state.report())
  while not left.is_empty() {
    expect state.report().verdict is :impossible(_)
    (topic, place) = left.remove(dice.below(left.size))
    follow(edit state, topic, place)
    expect advice_in(state.report()) == left
  }

  expect state.report().verdict is :assigned(_)
}

test "following one piece of advice leaves the rest as it was, until the conflict is gone" (
  seed: u64,
  order: u64,
) {
  expect_advice_to_hold(factory(seed), order)
  expect_advice_to_hold(factory_with_airlocks(seed), order)
}

test "the conflict doesn't end with advice left over" {
  expect_advice_to_hold(factory(1218339472893), 1)
}

test "an airlock that's built inside one just like it is no longer advised, and the rest still is" {
  var state = App(factory_with_airlocks(7180))
  edge = right_of(4, 2)
  rest = advice_in(state.report()).filter(((_, place)) => place != :edge(edge))
  before = copy state.drawing()
  state.cursor = :edge(edge)
  state.build_airlock()

  lock = state.drawing().rooms.size - 1
  host = before.rooms[before.room_at(state.drawing().tiles_by_room()[lock][0])]
  expect Room { ..state.drawing().rooms[lock], name: host.name } == host
  expect rest.size == 3 and advice_in(state.report()) == rest
}

// Advice that was worked out afresh after each airlock ended by asking for a door to be removed.
fn between_fixed_rooms() -> Plan {
  var drawing = row_of([:c, :c, :unclassified])
  drawing.change_room(1, room => room.fixed = -5)
  drawing.change_room(3, room => room.fixed = 45)
  for x in [3, 5] { drawing.put_door(below(x, 1), Door {}) }
  drawing
}

test "an airlock doesn't turn the advice for another door into removing it" {
  var state = App(between_fixed_rooms())
  shown = advice_in(state.report())
  expect shown.size == 4 and shown.all(((topic, _)) => topic is :needs_airlock(_, _))
  for (topic, place) in shown[2..] { follow(edit state, topic, place) }
  expect advice_in(state.report()) == shown[..2]

  // Nor does making space for the next one, or an undo.
  state.change(drawing => drawing.give_tiles(1, [Tile(-1, 0)]))
  expect advice_in(state.report()) == shown[..2]
  state.undo()
  expect advice_in(state.report()) == shown[..2]
}

test "advice is worked out afresh when a rule or a room's settings change" (seed: u64) {
  var state = App(factory(seed))
  state.change_room(1, room => room.fixed = 1)
  expect state.report() == Review.of(state.drawing())
  state.change(drawing => drawing.rules.max_across_door = 35)
  expect state.report() == Review.of(state.drawing())
}

test "erasing a room that has no door doesn't change the advice" {
  var drawing = between_fixed_rooms()
  drawing.add_room(Room { name: "Shed", grade: :d }, [Tile(9, 9)])
  var state = App(drawing)
  shown = advice_in(state.report())
  for (topic, place) in shown[2..] { follow(edit state, topic, place) }
  state.cursor = :tile(Tile(9, 9))
  state.erase()
  expect advice_in(state.report()) == shown[..2]
}

test "advice that a fresh search would change outlasts erasing a room, an undo and a redo" {
  var drawing = factory(181)
  drawing.add_room(Room { name: "Shed", grade: :d }, [Tile(20, 20)])
  var state = App(drawing)
  [first, (topic, place)] =
    advice_in(state.report()) else panic("this factory has two pieces of advice")
  follow(edit state, topic, place)
  expect advice_in(App(state.drawing()).report()) != [first]

  state.cursor = :tile(Tile(20, 20))
  state.erase()
  expect advice_in(state.report()) == [first]
  state.undo()
  expect advice_in(state.report()) == [first]
  state.redo()
  expect advice_in(state.report()) == [first]
}

// Presses a at the first door of a suite. Returns the airlock, and the pressures, with its own
// last.
fn built_in(take drawing: Plan) -> (Grade, AirlockKind, List<Int>) {
  var state = App(drawing)
  state.cursor = :edge(right_of(2, 1))
  state.build_airlock()
  lock = state.drawing().rooms.last() else panic("there are rooms")
  (
    lock.grade,
    lock.kind,
    if state.report().verdict is :assigned(levels) { copy levels[1..] } else { [] },
  )
}

fn held_apart(pascals: Pascals) -> Plan {
  suite_of([
    Room { name: "Lobby", grade: :unclassified, fixed: 0 },
    Room { name: "Corridor", grade: :d, fixed: pascals },
  ])
}

test "two dusty rooms are advised a bubble, and a builds it" {
  drawing = mill_and_press()
  expect advice_in(App(drawing).report()) == [(:needs_airlock(:d, :bubble), :edge(right_of(2, 1)))]
  expect built_in(drawing) == (:d, :bubble, [0, 0, 10])
}

test "too large a drop is advised a cascade, and a builds it" {
  expect advice_in(App(held_apart(30)).report())
    == [(:needs_airlock(:d, :cascade), :edge(right_of(2, 1)))]
  expect built_in(held_apart(30)) == (:d, :cascade, [0, 30, 10])
}

test "with no advice, a builds the first kind that keeps the pressures working" {
  drawing = suite_of([room("Corridor", :d), dusty("Press")])
  expect Review.of(drawing) == Review { verdict: :assigned([0, 10, 0]), findings: [] }
  expect built_in(drawing) == (:d, :cascade, [15, 0, 10])
  expect built_in(held_apart(10)) == (:d, :bubble, [0, 10, 15])
}

test "it passes over a cascade that would get a warning" {
  var drawing = suite_of([room("One", :d), room("Two", :d)])
  expect built_in(drawing) == (:d, :bubble, [10, 10, 15])
  drawing.change_room(1, one => one.fixed = 60)
  expect built_in(drawing) == (:d, :sink, [60, 40, 35])
}

test "it builds a plain one, with a warning, if no kind works" {
  var drawing = held_apart(10)
  drawing.rules.highest = 10
  expect built_in(drawing) == (:d, :plain, [0, 10, 10])

  var state = App(drawing)
  state.cursor = :edge(right_of(2, 1))
  state.build_airlock()
  expect state.report().findings.map(finding => finding.text)
    == ["An airlock needs 5 Pa at each door, but the door between Airlock 1 and Corridor has 0."]
}

test "it builds a plain one while there's a conflict, at another door or at this one" {
  expect built_in(suite_of([room("Hall", :d), dusty("Mill"), dusty("Press")])) == (:d, :plain, [])
  expect built_in(held_apart(60)) == (:d, :plain, [])
}

test "advice keeps its kind while I redraw, until a room's settings change" {
  // The hall holds the mill so high that there's no headroom for a bubble.
  var drawing =
    suite_of([dusty("Press"), dusty("Mill"), Room { name: "Hall", grade: :d, fixed: 70 }])
  drawing.rules.airlock_drop = 20
  drawing.add_room(airlock("Lock", :d, :plain), [Tile(20, 20)])
  var state = App(drawing)
  door = Place.edge(right_of(2, 1))
  expect advice_in(state.report()) == [(:needs_airlock(:d, :plain), door)]

  state.cursor = :edge(right_of(5, 1))
  state.erase()
  expect advice_in(state.report()) == [(:needs_airlock(:d, :plain), door)]

  state.cursor = :tile(Tile(20, 20))
  state.next_kind()
  expect advice_in(state.report()) == [(:needs_airlock(:d, :bubble), door)]
}

// Returns a small square of rooms of any shape, with holes, and with doors in about half its walls.
fn patchwork(edit dice: random.Rng) -> Plan {
  var drawing = Plan()
  for _ in 0..12 {
    corner = Tile(dice.below(5), dice.below(5))
    other = Tile(dice.below(5), dice.below(5))
    purpose = Purpose.all[dice.below(3)]
    drawing.add_room(Room { name: "R", grade: :d, purpose }, grid.rectangle(corner, other))
  }

  for edge in patchwork_edges() {
    if drawing.is_wall(edge) and dice.below(2) == 0 {
      drawing.put_door(edge, Door { flow: Flow.all.get(dice.below(8)) })
    }
  }

  drawing
}

// These are in a schedule's order.
fn patchwork_edges() -> List<Edge> {
  var edges = List<Edge>()
  for y in -1..5 {
    for x in -1..5 { edges.push(right_of(x, y)) }
    for x in -1..5 { edges.push(below(x, y)) }
  }

  edges
}

// An erased airlock's floor goes to the neighbor that shares the most wall with it. In a tie a room
// beats the outside, and then the room whose wall comes first wins. Any other floor goes outside.
fn expected_heir(drawing: Plan, erased: Size) -> Size {
  if drawing.rooms[erased].purpose is not :airlock { return outside }
  beyond_each_wall = patchwork_edges().filter_map(edge => {
    (near, far) = drawing.rooms_beside(edge)
    if near == far {
      none
    } else if near == erased {
      far
    } else if far == erased {
      near
    } else {
      none
    }
  })

  shares = beyond_each_wall.map(room => beyond_each_wall.count(other => other == room))
  for at, room in beyond_each_wall {
    if room != outside and shares[at] == shares.max() { return room }
  }

  outside
}

test "x changes only the erased room's floor, and the doors whose wall goes" (seed: u64) {
  var dice = random.new(seed)
  before = patchwork(edit dice)
  for erased, tiles in before.tiles_by_room() {
    var state = App(before)
    state.cursor = :tile(tiles.first() else continue)
    state.erase()
    after = state.drawing()
    heir = expected_heir(before, erased)
    for tile in grid.rectangle(Tile(0, 0), Tile(4, 4)) {
      owner = if tiles.has(tile) { heir } else { before.room_at(tile) }
      expect after.room_at(tile) == owner - Int(owner > erased)
      expect after.rooms[after.room_at(tile)] == before.rooms[owner]
    }

    var doors = copy before.doors
    doors.retain((edge, _) => not [(erased, heir), (heir, erased)].has(before.rooms_beside(edge)))
    expect after.doors == doors
    state.undo()
    expect state.drawing() == before
  }
}

fn rename(edit state: App, at: Size, name: Str) {
  state.typed = name
  state.answer(:name, at)
}

// Four rooms in a square. Once two of their four airlocks are built, fresh advice would differ from
// what's left.
fn filling_suite() -> Plan {
  var drawing = suite_of([Room { name: "Fill", grade: :b, fixed: 45 }, room("Store", :d)])
  drawing.add_room(airlock("Entry", :a, :bubble), grid.rectangle(Tile(0, 3), Tile(2, 5)))
  drawing.add_room(
    Room { name: "Mill", grade: :c, purpose: :dusty },
    grid.rectangle(Tile(3, 3), Tile(5, 5)),
  )
  for edge in [below(1, 2), right_of(2, 4), below(1, 5), right_of(5, 4), below(4, 5)] {
    drawing.put_door(edge, Door {})
  }

  drawing
}

test "renaming an airlock halfway through the advice leaves the rest of it" {
  var state = App(filling_suite())
  for edge in [right_of(5, 4), below(1, 5)] {
    state.cursor = :edge(edge)
    state.build_airlock()
  }

  left: List<(Topic, Place)> = [
    (:needs_airlock(:b, :sink), :edge(below(1, 2))),
    (:needs_airlock(:d, :bubble), :edge(below(4, 5))),
  ]
  expect advice_in(state.report()) == left
  rename(edit state, 3, "Gowning")
  expect state.drawing().rooms[3].name == "Gowning" and advice_in(state.report()) == left
  for (topic, place) in left { follow(edit state, topic, place) }
  expect state.report().verdict is :assigned(_)
}

test "undo and redo bring back the advice that each drawing had" {
  var user = Desk(filling_suite())
  for edge in [right_of(5, 4), below(1, 5)] { _ = user.press_at(:edge(edge), "a") }
  _ = user.press_at(:tile(Tile(1, 4)), "nGowning\r")
  all: List<(Topic, Place)> = [
    (:needs_airlock(:b, :sink), :edge(below(1, 2))),
    (:needs_airlock(:b, :cascade), :edge(below(1, 5))),
    (:needs_airlock(:d, :bubble), :edge(right_of(5, 4))),
    (:needs_airlock(:d, :bubble), :edge(below(4, 5))),
  ]
  expect user.press("u").contains("Entry: grade A")
    and advice_in(user.state.report()) == [all[0], all[3]]
  expect user.press("U").contains("Gowning: grade A")
  expect advice_in(user.state.report()) == [all[0], all[3]]
  _ = user.press("uu")
  expect advice_in(user.state.report()) == [all[0], all[1], all[3]]
  _ = user.press("u")
  expect advice_in(user.state.report()) == all
}

// Returns the pressures, the chain, the advice and the flags, without their words.
fn without_names(report: Review) -> (review.Verdict, List<(Topic, Place)>) {
  (report.verdict, report.findings.map(finding => (finding.topic, finding.place)))
}

// Mostly follows the advice, and otherwise redraws or regrades.
fn take_a_step(edit state: App, seed: u64) {
  var dice = random.new(seed)
  advice = advice_in(state.report())
  if dice.below(3) > 0 and dice.choice(advice) is some((topic, place)) {
    return follow(edit state, topic, place)
  }

  corner = Tile(dice.below(10), dice.below(10))
  state.cursor = :tile(Tile(corner.x + dice.below(3), corner.y + dice.below(3)))
  match dice.below(5) {
    0 => state.finish_outline(corner, :new_room)
    1 => state.finish_outline(corner, :extension)
    2 => state.finish_outline(corner, :cut)
    3 => state.erase()
    else => state.next_grade(1)
  }
}

fn expect_names_not_to_matter(take drawing: Plan, edit dice: random.Rng) {
  var plain = App(drawing)
  var renamed = copy plain
  for _ in 0..6 {
    for at in 1..renamed.drawing().rooms.size {
      // These are often another room's name, or the next one that the program would give.
      rename(edit renamed, at, ["Room 1", "Airlock 1", "Outside"][dice.below(3)])
      expect without_names(renamed.report()) == without_names(plain.report())
    }

    step = u64(dice.below(1_000_000))
    take_a_step(edit plain, step) catch _ { continue }
    take_a_step(edit renamed, step)
    expect without_names(renamed.report()) == without_names(plain.report())
  }
}

test "however rooms are renamed, the same steps give the same pressures, chain and advice" (
  seed: u64,
) {
  // Fresh advice is usually the same as what stands, so it takes many plans to tell them apart.
  var dice = random.new(seed)
  for _ in 0..20 {
    number = u64(dice.below(1_000_000))
    expect_names_not_to_matter(factory_with_airlocks(number), edit dice)
  }
}
