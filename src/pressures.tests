import random
import ./sample_plants {
  Sketch, airlock_space, door, dusty_space, plant_of, space, with_airlock_spaces,
}

fn conflicting_links(site: Plant) -> List<Size> {
  :conflict(chain) = assign(site) else return []
  Set.of(chain.filter_map(demand => if demand is :drop(link, _) { link } else { none }))
    .keys()
    .sorted()
}

test "pressure steps down from clean to dirty" {
  site = plant_of([space(:d), space(:c), space(:c)], [door(0, 1), door(2, 1), door(2, 3)])
  expect assign(site) == :assigned([0, 10, 20, 20])
}

test "a room with no door gets the usual pressure for its grade" {
  expect assign(plant_of([], [])) == :assigned([0])
  expect assign(plant_of([dusty_space(:a)], [])) == :assigned([0, 30])
}

test "a dusty room goes below the outside only if it has to" {
  expect assign(plant_of([space(:d), dusty_space(:d)], [door(1, 2)])) == :assigned([0, 10, 0])
  expect assign(plant_of([space(:d), dusty_space(:d)], [door(0, 2)])) == :assigned([0, 10, -10])
}

test "a clean dusty room draws from a dirtier one, unless the rules forbid that" {
  lenient = plant_of([space(:d), dusty_space(:c)], [door(0, 1), door(1, 2)])
  expect assign(lenient) == :assigned([0, 20, 10])
  expect conflicting_links(Plant { ..lenient, rules: Rules { dusty_may_draw_dirt: false } }) == [1]
}

test "two dusty rooms can't share a door" {
  expect conflicting_links(plant_of([dusty_space(:d), dusty_space(:c)], [door(1, 2)])) == [0]
}

test "a shortcut across three steps is a chain of four doors" {
  rooms = [space(:d), space(:c), space(:b), space(:d)]
  links = [
    door(0, 1),
    door(1, 4),
    door(1, 2),
    door(2, 3),
    Link { first: 3, second: 0, opening: :hatch },
  ]
  expect conflicting_links(plant_of(rooms, links, Rules { max_across_hatch: 29 })) == [0, 2, 3, 4]
  expect assign(plant_of(rooms, links, Rules { max_across_hatch: 30 }))
    == :assigned([0, 10, 20, 30, 10])
}

test "a fixed pressure is kept, even beyond the range for other rooms" {
  site = plant_of([space(:d), Space { grade: :c, fixed: 70 }], [door(1, 2)])
  expect assign(site) == :assigned([0, 45, 70])
  expect conflicting_links(plant_of([Space { grade: :d, fixed: 9 }], [door(0, 1)])) == [0]
}

fn plant_in_a_row(take rooms: List<Space>, rules: Rules = Rules {}) -> Plant {
  plant_of(rooms, List.filled_by(rooms.size - 1, at => door(at + 1, at + 2)), rules)
}

test "each kind of airlock between a lobby and a corridor" {
  (lobby, corridor) = (space(:unclassified), space(:d))
  expect assign(plant_in_a_row([lobby, airlock_space(:d, :plain), corridor]))
    == :assigned([0, 0, 10, 10])
  expect assign(plant_in_a_row([lobby, airlock_space(:d, :cascade), corridor]))
    == :assigned([0, 0, 10, 15])
  expect assign(plant_in_a_row([lobby, airlock_space(:d, :bubble), corridor]))
    == :assigned([0, 0, 15, 10])
  expect conflicting_links(plant_in_a_row([lobby, airlock_space(:d, :sink), corridor])) == [0]
  expect assign(plant_in_a_row([lobby, airlock_space(:d, :cascade), corridor], Rules {
    airlock_drop: 12,
  })) == :assigned([0, 0, 12, 24])
}

test "a sink goes down, rather than its neighbors up" {
  expect assign(plant_in_a_row([space(:d), airlock_space(:d, :sink), space(:d)]))
    == :assigned([0, 10, 5, 10])
}

test "a cascade asks nothing of another airlock, where no rule requires a way" {
  expect assign(plant_in_a_row([
    space(:d),
    airlock_space(:d, :cascade),
    airlock_space(:d, each(:plain, :cascade)),
  ])) == :assigned([0, 15, 10, 10])
}

// `outflow` is how far the airlock is above the room beyond, and `way_out` leads there.
fn holds_its_air(
  rules: Rules,
  link: Link,
  way_out: Flow,
  lock: Space,
  beyond: Space,
  outflow: Int,
) -> Bool {
  (blows, draws) = (outflow >= rules.airlock_drop, -outflow >= rules.airlock_drop)
  match lock.airlock else :plain {
    :plain => true
    :bubble => blows
    :sink => draws
    :cascade if beyond.is_dusty or Int(lock.grade) > Int(beyond.grade) => blows
    :cascade if link.flow is some(flow) => if flow == way_out { blows } else { draws }
    :cascade => draws or (beyond.airlock is not none and beyond.grade == lock.grade)
  }
}

// The rules once more, as an inspector with a gauge would check them.
fn passes_inspection(site: Plant, levels: [Int]) -> Bool {
  rules = site.rules
  for at, space in site.spaces {
    is_held = if space.fixed is some(fixed) {
      levels[at] == fixed
    } else {
      rules.lowest <= levels[at] <= rules.highest
    }

    if not is_held { return false }
  }

  for link in site.links {
    (a, b) = (site.spaces[link.first], site.spaces[link.second])
    gauge = levels[link.first] - levels[link.second]
    if link.opening is :door and gauge.abs() > rules.max_across_door { return false }
    if link.opening is :hatch and gauge.abs() > rules.max_across_hatch { return false }
    if b.is_dusty and gauge < rules.dust_drop { return false }
    if a.is_dusty and -gauge < rules.dust_drop { return false }
    if link.flow == :forward and gauge < rules.set_flow_drop { return false }
    if link.flow == :backward and -gauge < rules.set_flow_drop { return false }
    if not holds_its_air(rules, link, :forward, a, b, gauge) { return false }
    if not holds_its_air(rules, link, :backward, b, a, -gauge) { return false }
    if a.grade == b.grade { continue }

    (cleaner, outflow) = if Int(a.grade) > Int(b.grade) { (a, gauge) } else { (b, -gauge) }
    if cleaner.is_dusty and rules.dusty_may_draw_dirt { continue }
    if outflow < rules.grade_drop { return false }
  }

  true
}

fn every_answer(site: Plant) -> List<[Int; 5]> {
  List
    .filled_by(8.pow(4), n => [0, n % 8 - 3, n / 8 % 8 - 3, n / 64 % 8 - 3, n / 512 - 3])
    .filter(levels => passes_inspection(site, levels))
}

test "it agrees with trying every set of pressures" (sketch: Sketch, seed: u64) {
  var dice = random.new(seed)
  expect_best_answer(sketch.plant())
  expect_best_answer(with_airlock_spaces(sketch.plant(), edit dice))
}

fn expect_best_answer(site: Plant) {
  answers = every_answer(site)
  expect (find_conflict(site) is not none) == answers.is_empty()
  :assigned(levels) = assign(site) else {
    links = conflicting_links(site).map(at => site.links[at])
    expect not links.is_empty() and every_answer(Plant { ..site, links }).is_empty()
    return
  }

  expect passes_inspection(site, levels)
  usual = site.spaces.map(
    space => Int(space.grade) * site.rules.grade_drop - match space {
      Space { is_dusty: true, .. } => site.rules.dust_drop
      Space { airlock: some(:sink), .. } => site.rules.airlock_drop
      else => 0
    }
  )

  for other in answers {
    expect every at in 0..5 { levels[at] >= min(other[at], usual[at]) }
    if every at in 0..5 { other[at] >= min(levels[at], usual[at]) } {
      expect every at in 0..5 { levels[at] <= other[at] }
    }
  }
}
