import random
import ./sample_drawings { cascade_row }
import ./plant { Rules }
import ./sample_plants {
  Sketch, airlock_space, door, dusty_space, plant_of, space, strained_plant, with_airlock_spaces,
}

// These plants are small, so their search is always complete.
fn advised(site: Plant, standing: [Remedy] = []) -> List<Remedy> {
  advice = advise(site, Advice { remedies: standing })
  expect not advice.is_cut_short
  advice.remedies
}

expect grades_between(:d, :d) == [:d]
expect grades_between(:d, :c) == [:c, :d]
expect grades_between(:b, :d) == [:c, :b, :d]

test "a plant that works needs nothing" {
  expect advised(plant_of([space(:d)], [door(0, 1)])) == [:leave]
}

test "two dusty rooms get an airlock that blows into both" {
  site = plant_of([dusty_space(:d), dusty_space(:d)], [door(1, 2)])
  expect advised(site) == [:airlock(:d, :bubble)]
  expect pressures.assign(apply(site, advised(site))) == :assigned([0, 0, 0, 10])
}

test "the airlock goes on the shortcut" {
  site =
    plant_of([space(:d), space(:c), space(:b)], [door(0, 1), door(1, 2), door(3, 0), door(2, 3)])
  expect advised(site) == [:leave, :leave, :airlock(:c, :cascade), :leave]
}

test "one chain can need two airlocks" {
  rooms = [space(:d), Space { grade: :c, fixed: 80 }]
  expect advised(plant_of(rooms, [door(0, 1), door(1, 2)]))
    == [:airlock(:d, :cascade), :airlock(:c, :cascade)]
}

test "an airlock below both its neighbors protects a room that can't be raised enough" {
  site = plant_of([space(:d)], [door(0, 1)], Rules { highest: 9 })
  expect advised(site) == [:airlock(:unclassified, :sink)]
  expect pressures.assign(apply(site, advised(site))) == :assigned([0, 9, -5])
  expect pressures.assign(apply(site, [:airlock(:unclassified, :plain)])) == :assigned([0, 9, -1])
}

test "no airlock makes up for weak air handling, but other conflicts still get theirs" {
  rooms = [space(:d), dusty_space(:unclassified), dusty_space(:unclassified)]
  site = plant_of(rooms, [door(0, 1), door(2, 3)], Rules { highest: 9, lowest: 0, dust_drop: 5 })
  expect advised(site) == [:remove, :airlock(:unclassified, :bubble)]
}

test "a door isn't removed where two airlocks of other grades would keep it" {
  rooms = [Space { grade: :unclassified, fixed: 20 }, space(:c), Space { grade: :a, fixed: 10 }]
  expect advised(plant_of(rooms, [door(1, 2), door(2, 3)]))
    == [:airlock(:c, :bubble), :airlock(:a, :bubble)]
}

test "nor where airlocks beside a bubble would keep it" {
  rooms = [airlock_space(:d, :bubble), Space { grade: :c, fixed: 5 }]
  site = plant_of(rooms, [door(0, 1), door(1, 2)], Rules { airlock_drop: 10, max_across_door: 10 })
  expect advised(site) == [:airlock(:unclassified, :plain), :airlock(:d, :sink)]
}

test "two airlocks aren't advised if each is needed only for the other" {
  rooms = [space(:b), Space { grade: :unclassified, fixed: 45 }]
  site = plant_of(rooms, [door(0, 1), door(0, 1), door(1, 2)], Rules { max_across_door: 15 })
  expect advised(site) == [:leave, :leave, :remove]
}

fn can_be_assigned(site: Plant, remedies: [Remedy]) -> Bool {
  pressures.assign(apply(site, remedies)) is :assigned(_)
}

test "standing advice is kept only as far as it's needed, and only if it's enough" {
  site = plant_of([dusty_space(:d), dusty_space(:c)], [door(0, 1), door(1, 2)])
  expect advised(site) == [:leave, :airlock(:c, :bubble)]
  expect advised(site, [:airlock(:d, :plain), :airlock(:d, :plain)])
    == [:leave, :airlock(:d, :plain)]
  expect advised(site, [:airlock(:d, :plain), :leave]) == advised(site)
}

test "the remedies settle the plant, and each is needed" (sketch: Sketch) {
  site = sketch.plant()
  remedies = advised(site)
  expect can_be_assigned(site, remedies)
  for at, remedy in remedies {
    if remedy is not :leave {
      expect not can_be_assigned(site, changed(remedies, at, :leave))
    }

    if remedy is :remove {
      expect airlocks_for(site, at)
        .all(other => not can_be_assigned(site, changed(remedies, at, other)))
    }
  }
}

test "if one airlock is enough, no more is advised" (sketch: Sketch) {
  site = sketch.plant()
  as_drawn = List.filled(site.links.size, Remedy.leave)
  shown = advised(site).filter(remedy => remedy is not :leave)
  for at in 0..site.links.size {
    if airlocks_for(site, at).any(one => can_be_assigned(site, changed(as_drawn, at, one))) {
      expect shown is [] | [:airlock(_, _)]
    }
  }
}

// Returns each plant twice, the second time with airlocks of all kinds drawn in it.
fn strained_plants(edit dice: random.Rng, count: Size) -> List<Plant> {
  plants = List.filled_by(count, _ => strained_plant(edit dice))
  plants + plants.map(site => with_airlock_spaces(site, edit dice))
}

// Tries each grade of airlock, and none, at each of `doors`. They're removed in `remedies`.
fn can_keep(site: Plant, remedies: [Remedy], doors: [Size]) -> Bool {
  if not can_be_assigned(site, remedies) { return false }
  at = doors.first() else return true
  ([Remedy.leave] + Grade.all.map(grade => Remedy.airlock(grade, :plain))).any(
    remedy => can_keep(site, changed(remedies, at, remedy), doors[1..])
  )
}

test "a door is removed only if no airlocks could keep it beside the doors that stay" (seed: u64) {
  var dice = random.new(seed)
  for site in strained_plants(edit dice, 10) {
    remedies = advised(site)
    kept = List.filled_by(remedies.size, at => Size(at)).filter(at => remedies[at] is not :remove)
    for at, remedy in remedies {
      if remedy is :remove {
        expect not can_keep(site, List.filled(remedies.size, Remedy.remove), [at] + kept)
      }
    }
  }
}

// Half of the time, its airlocks are all plain.
fn any_advice(site: Plant, edit dice: random.Rng) -> List<Remedy> {
  kind_count = if dice.below(2) == 0 { 1 } else { AirlockKind.all.size }
  site.links.map(link => if dice.below(3) == 0 {
    Remedy.remove
  } else {
    grade = grades_between(site.spaces[link.first].grade, site.spaces[link.second].grade)[0]
    Remedy.airlock(grade, AirlockKind.all[dice.below(kind_count)])
  })
}

test "no lesser part of the advice is enough, whatever advice was standing" (seed: u64) {
  var dice = random.new(seed)
  for site in strained_plants(edit dice, 50) {
    remedies = advised(site, any_advice(site, edit dice))
    for choice in 0..2.pow(remedies.size) {
      followed = List.filled_by(remedies.size, at => if choice / 2.pow(at) % 2 == 0 {
        Remedy.leave
      } else {
        remedies[at]
      })

      expect followed == remedies or not can_be_assigned(site, followed)
    }
  }
}

// Says whether air would enter a new cascade of this grade from the room at one end of a link (1),
// leave it for that room (-1), or neither. `inward` leads from there. The air goes the way that
// grades, dust, a set flow or the room's kind require, and otherwise in, unless that's an airlock.
fn way_at(room: Space, grade: Grade, link: Link, inward: plant.Flow) -> Int {
  is_set_outward = link.flow is some(flow) and flow != inward
  if room.is_dusty or Int(grade) > Int(room.grade) or is_set_outward { return -1 }
  if room.airlock == :sink { return -1 }
  Int(Int(room.grade) > Int(grade) or room.airlock is none | some(:bubble))
}

test "in fresh advice, each airlock has the first kind that works with the rest" (seed: u64) {
  var dice = random.new(seed)
  for site in strained_plants(edit dice, 50) {
    remedies = advised(site)
    for at, link in site.links {
      :airlock(grade, kind) = remedies[at] else continue
      is_through = way_at(site.spaces[link.first], grade, link, :forward)
          * way_at(site.spaces[link.second], grade, link, :backward)
        == -1
      expect kind == [AirlockKind.cascade, :bubble, :sink, :plain].first_where(
        other => (other is not :cascade or is_through)
          and can_be_assigned(site, changed(remedies, at, :airlock(grade, other)))
      )
    }
  }
}

test "standing advice that's enough keeps its kinds, and then stays as it is" (seed: u64) {
  var dice = random.new(seed)
  for site in strained_plants(edit dice, 50) {
    standing = any_advice(site, edit dice)
    remedies = advised(site, standing)
    expect advised(site, remedies) == remedies
    if not can_be_assigned(site, standing) { continue }
    for at, remedy in remedies {
      if standing[at] is :airlock(_, was) and remedy is :airlock(_, now) { expect now == was }
    }
  }
}

test "an airlock that takes the place of removing a door gets a kind" {
  site = plant_of([dusty_space(:d), dusty_space(:d)], [door(1, 2)])
  expect advised(site, [:remove]) == [:airlock(:d, :bubble)]
}

type FewChecks = Size where it <= 60

test "advice that's cut short is enough, has no needless part, and stays as it is" (
  seed: u64,
  max_checks: FewChecks,
) {
  var dice = random.new(seed)
  for site in strained_plants(edit dice, 50) {
    advice = advise(site, max_checks: max_checks)
    if not advice.is_cut_short {
      expect advice == advise(site)
      continue
    }

    expect can_be_assigned(site, advice.remedies)
    for at, remedy in advice.remedies {
      expect remedy is :leave or not can_be_assigned(site, changed(advice.remedies, at, :leave))
    }

    expect advise(site, advice) == advice
  }
}

test "the search is never cut short without a cascade, a bubble or a sink" (seed: u64) {
  var dice = random.new(seed)
  site = strained_plant(edit dice)
  expect advise(site, max_checks: 0) == advise(site)
}

test "a hard row doesn't leave two airlocks elsewhere that are needed only for each other" {
  var site = cascade_row(44).plant()
  (sink, bubble) = (site.spaces.size, site.spaces.size + 1)
  site.spaces.extend([airlock_space(:unclassified, :sink), airlock_space(:c, :bubble)])
  site.links.extend([
    Link { ..door(sink, bubble), flow: :forward },
    Link { ..door(sink, bubble), flow: :backward },
    Link { ..door(sink, bubble), opening: :hatch },
  ])
  advice = advise(site, max_checks: 50_000)
  expect advice.is_cut_short and advice.remedies.last_items(3) == [:remove, :leave, :leave]
}
