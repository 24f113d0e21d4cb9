import random
import ./airlock_site
import ./answers { advice_in }
import ./example
import ./factories { factory, factory_with_airlocks }
import ./plan { Door }
import ./sample_drawings {
  Stroke, airlock, below, drawn_by, gowning_suite, right_of, room, row_of, suite_of,
}
import ./standing_advice

fn texts(drawing: Plan) -> List<Text> { Review.of(drawing).findings.map(finding => finding.text) }

test "the example has a chain of four doors, two airlocks and a skip" {
  drawing = example.tablet_factory()
  expect Review.of(drawing).verdict == :impossible(5)
  expect texts(drawing) == [
    "Test lab must be 10 Pa above Lab prep to keep dirt out.",
    "Lab prep must be 10 Pa above Corridor to keep dirt out.",
    "Corridor must be 10 Pa above Warehouse to keep dirt out.",
    "Test lab can be only 25 Pa above Warehouse, or the hatch won't open.",
    "Put a grade C cascade airlock at the hatch between Warehouse and Test lab.",
    "Put a grade D bubble airlock at the door between Milling and Press.",
    "Route 2 (materials) skips from U in Warehouse to B in Test lab.",
  ]
  edges = [
    right_of(3, 1),
    below(5, 1),
    right_of(1, 2),
    right_of(1, 0),
    right_of(1, 0),
    right_of(5, 4),
    right_of(1, 0),
  ]
  expect Review.of(drawing).findings.map(finding => finding.place)
    == edges.map(edge => Place.edge(edge))
}

test "a chain can run from a fixed pressure to a limit" {
  var drawing = row_of([:d, :c])
  drawing.change_room(1, room => room.fixed = 55)
  expect texts(drawing) == [
    "R2 must be 10 Pa above R1 to keep dirt out.",
    "R1 is fixed at 55 Pa.",
    "R2 can't go above 60 Pa.",
    "Put a grade D sink airlock at the door between R1 and R2.",
  ]
}

test "a chain can run from a limit to a fixed pressure" {
  var drawing = row_of([:d, :c])
  drawing.change_room(2, room => room.fixed = -25)
  expect texts(drawing)[..3].sorted() == [
    "R1 can't go below -30 Pa.",
    "R2 is fixed at -25 Pa.",
    "R2 must be 10 Pa above R1 to keep dirt out.",
  ]
}

test "a flow that's set against the grades is a conflict" {
  var drawing = row_of([:d, :c])
  drawing.put_door(right_of(1, 0), Door { flow: :forward })
  expect texts(drawing)[..2] == [
    "R2 must be 10 Pa above R1 to keep dirt out.",
    "R1 must be 5 Pa above R2 for the flow you set.",
  ]
}

test "a chain names the airlock whose kind is part of it" {
  report = Review.of(gowning_suite(:sink))
  expect report.verdict == :impossible(15)
  expect report.findings[..2].all(finding => finding.place == :edge(right_of(2, 1)))
  expect texts(gowning_suite(:sink))[..2] == [
    "Gowning must be 10 Pa above Lobby to keep dirt out.",
    "Lobby must be 5 Pa above Gowning because Gowning is a sink.",
  ]
}

test "it names each kind that ties for the largest drop, and none that asks for less" {
  var drawing = suite_of([airlock("In", :d, :bubble), airlock("Out", :d, :sink)])
  for at in [1, 2] { drawing.change_room(at, room => room.fixed = 0) }
  drawing.put_door(right_of(2, 1), Door { flow: :forward })
  (drop, expected) = each(
    (6, "In must be 6 Pa above Out because In is a bubble and Out is a sink."),
    (
      5,
      "In must be 5 Pa above Out for the flow you set, and because In is a bubble and Out is a sink.",
    ),
    (4, "In must be 5 Pa above Out for the flow you set."),
  )
  drawing.rules.airlock_drop = drop
  expect texts(drawing).has(expected)
}

test "dirty air in a dusty room and an airlock with one door get warnings" {
  var drawing = row_of([:d, :c])
  drawing.change_room(1, room => room.purpose = :airlock)
  drawing.change_room(2, room => room.purpose = :dusty)
  expect Review.of(drawing).drop_across(drawing, right_of(1, 0)) == 10
  expect texts(drawing) == [
    "To hold its powder in, R2 draws dirtier air from R1.",
    "An airlock has two doors, but R1 has 1.",
  ]
}

// Returns the rooms' pressures, and the topic and place of each flag.
fn summary(drawing: Plan) -> (List<Int>, List<(Topic, Place)>) {
  report = Review.of(drawing)
  :assigned(levels) = report.verdict else panic("no pressures work")
  (copy levels[1..], report.findings.map(finding => (finding.topic, finding.place)))
}

// These number the rooms of a suite from 1.
fn weak_door_after(at: Int) -> (Topic, Place) {
  (:warning(:weak_door), :edge(right_of(3 * at - 1, 1)))
}

fn no_way_through(at: Int) -> (Topic, Place) {
  (:warning(:no_way_through), :tile(Tile(3 * at - 3, 0)))
}

test "a plain airlock's still door gets a warning, which a kind ends" {
  expect summary(gowning_suite(:plain)) == ([0, 10, 10], [weak_door_after(2)])
  expect texts(gowning_suite(:plain))
    == ["An airlock needs 5 Pa at each door, but the door between Gowning and Corridor has 0."]
  expect summary(gowning_suite(:cascade)) == ([0, 10, 15], [])
  expect summary(gowning_suite(:bubble)) == ([0, 15, 10], [])
}

test "a cascade between like rooms gets a warning, until a flow is set out of it" {
  var drawing = suite_of([room("One", :d), airlock("Lock", :d, :sink), room("Two", :d)])
  expect summary(drawing) == ([10, 5, 10], [])
  drawing.change_room(2, lock => lock.kind = :cascade)
  expect summary(drawing) == ([15, 10, 15], [no_way_through(2)])
  expect texts(drawing)
    == ["The rules don't send air through Lock, a cascade. Set a flow, or choose another kind."]
  drawing.put_door(right_of(5, 1), Door { flow: :forward })
  expect summary(drawing) == ([20, 15, 10], [])
}

test "two cascades in a row need a flow between them, or a bubble in place of one" {
  var drawing = suite_of([
    room("Lobby", :unclassified),
    airlock("First", :d, :cascade),
    airlock("Second", :d, :cascade),
    room("Corridor", :d),
  ])
  expect summary(drawing)
    == ([0, 10, 10, 15], [no_way_through(2), no_way_through(3), weak_door_after(2)])
  drawing.put_door(right_of(5, 1), Door { flow: :backward })
  expect summary(drawing) == ([0, 10, 15, 20], [])
  drawing.put_door(right_of(5, 1), Door {})
  drawing.change_room(3, lock => lock.kind = :bubble)
  expect summary(drawing) == ([0, 10, 15, 10], [])
}

test "air that has to go both ways at one door doesn't pass through a cascade" {
  var drawing = suite_of([room("Lobby", :unclassified), airlock("Lock", :d, :cascade)])
  drawing.put_door(right_of(2, 1), Door { flow: :forward })
  expect Review.of(drawing).findings.any(finding => finding.topic is :warning(:no_way_through))
}

test "each airlock holds its air as its kind says, or has a warning" (seed: u64) {
  drawing = factory_with_airlocks(seed)
  report = Review.of(drawing)
  :assigned(levels) = report.verdict else {
    expect not report.findings.any(finding => finding.topic is :warning(:weak_door))
    return
  }

  least = drawing.rules.airlock_drop
  var outflows = drawing.rooms.map(_ => List<Int>())
  for edge, _ in drawing.doors {
    (near, far) = drawing.rooms_beside(edge)
    drop = levels[near] - levels[far]
    outflows[near].push(drop)
    outflows[far].push(-drop)
    is_weak = drop.abs() < least and [near, far].any(at => drawing.rooms[at].purpose is :airlock)
    expect Int(is_weak) == report.findings.count(
      each => each.topic is :warning(:weak_door) and each.place == :edge(edge)
    )
  }

  for at, lock in drawing.rooms {
    blowing = outflows[at].count(drop => drop >= least)
    drawing_in = outflows[at].count(drop => -drop >= least)
    is_warned = report.findings.any(
      each => each.topic is :warning(:no_way_through)
        and drawing.room_at(each.place.near_tile()) == at
    )
    expect match lock.kind {
      :plain => not is_warned
      :bubble => not is_warned and blowing == outflows[at].size
      :sink => not is_warned and drawing_in == outflows[at].size
      :cascade => is_warned or (blowing > 0 and drawing_in > 0)
    }
  }
}

test "a conflict has doors and advice, and following the advice settles it" (
  strokes: List<Stroke>,
  is_lenient: Bool,
) {
  var drawing = drawn_by(strokes)
  drawing.rules.dusty_may_draw_dirt = is_lenient
  before = Review.of(drawing)
  expect (before.verdict is :impossible(_))
    == before.findings.any(finding => finding.topic is :chain_door(_))
  for finding in before.findings {
    :edge(edge) = finding.place else continue
    if finding.topic is :needs_removal { drawing.remove_door(edge) }
    if finding.topic is :needs_airlock(grade, kind) {
      // Where there's no room for it, the engineer has to redraw.
      drawing = airlock_site.build(drawing, edge, grade, kind) else return
    }
  }

  expect Review.of(drawing).verdict is :assigned(_)
}

// Erases or draws over some of a corner of a factory's room. Its doors stay joined, but rooms come
// and go, and pieces are cut off them.
fn redraw_a_corner(edit drawing: Plan, edit dice: random.Rng) {
  (x, y) = (5 * dice.below(2), 5 * dice.below(2))
  tiles = grid.rectangle(Tile(x, y), Tile(x + 1, y + 1)).filter(_ => dice.below(2) == 0)
  if dice.below(2) == 0 {
    drawing.give_tiles(plant.outside, tiles)
  } else {
    drawing.add_room(plan.Room { name: drawing.unused_name("Room"), grade: :d }, tiles)
  }
}

test "no redrawing changes the advice, if the doors still join the same rooms" (seed: u64) {
  var drawing = factory(seed), dice = random.new(seed)

  // This starts from other advice than a fresh search would give, so that one can't pass for it.
  var standing = Advice { remedies: List.filled(drawing.doors.size, Remedy.remove) }
  var report = Review.of(drawing, standing)
  advice = advice_in(report)
  for _ in 0..6 {
    before = copy drawing
    redraw_a_corner(edit drawing, edit dice)
    standing = standing_advice.outlasting(:other, before, drawing, standing, shown: report.advice)
    report = Review.of(drawing, standing)
    expect advice_in(report) == advice
  }
}
