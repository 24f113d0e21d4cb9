// Builds plants for tests. These have spaces and links, and no geometry.
import random
import ./plant { AirlockKind, Flow, Grade, Link, Opening, Pascals, Plant, Rules, Space }

pub fn space(grade: Grade) -> Space { Space { grade } }
pub fn dusty_space(grade: Grade) -> Space { Space { grade, is_dusty: true } }
pub fn airlock_space(grade: Grade, kind: AirlockKind) -> Space { Space { grade, airlock: kind } }
pub fn door(first: Size, second: Size) -> Link { Link { first, second } }

// The rooms are numbered from 1, after the outside.
pub fn plant_of(take rooms: List<Space>, take links: List<Link>, rules: Rules = Rules {}) -> Plant {
  rooms.insert(0, space(:unclassified))
  Plant { spaces: rooms, links, rules }
}

pub type Place = Size where it <= 4
pub type Small = Int where 1 <= it <= 3
pub type Die = Int where 1 <= it <= 6

// A generated plant, whose numbers are small enough to try every set of pressures. The dice keep
// dust, fixed pressures and set flows rare enough that many plants work.
pub data Sketch {
  rooms: [(Grade, Die, Small); 4],
  links: List<(Place, Place, Opening, Flow, Die)>,
  sizes: [Small; 7],
  dusty_may_draw_dirt: Bool,
}

pub fn Sketch.plant(self) -> Plant {
  rooms = @rooms.map(((grade, die, level)) => Space {
    grade,
    is_dusty: die == 3,
    fixed: if die == 4 { 2 * level - 4 } else { none },
  })

  links = @links
    .map(((first, second, opening, flow, die)) => Link {
      first,
      second,
      opening,
      flow: if die == 3 { flow } else { none },
    })
    .filter(link => link.first != link.second)
  plant_of(rooms, links, Rules {
    grade_drop: @sizes[0],
    dust_drop: @sizes[1],
    set_flow_drop: @sizes[2],
    max_across_door: 2 * @sizes[3],
    max_across_hatch: @sizes[4] + 1,
    highest: @sizes[5] + 1,
    lowest: -@sizes[6],
    dusty_may_draw_dirt: @dusty_may_draw_dirt,
  })
}

// Makes airlocks of about half of the rooms that aren't dusty.
pub fn with_airlock_spaces(take site: Plant, edit dice: random.Rng) -> Plant {
  for at in 1..site.spaces.size {
    if not site.spaces[at].is_dusty { site.spaces[at].airlock = AirlockKind.all.get(dice.below(7)) }
  }

  site.rules.airlock_drop = 1 + dice.below(4)
  site
}

// Returns a row of rooms that starts outside, with a few more doors. Its rules are tight and many
// pressures are fixed, some beyond the range, so that airlocks often only just help.
pub fn strained_plant(edit dice: random.Rng) -> Plant {
  count = 2 + dice.below(3)
  rooms = List.filled_by(count, _ => Space {
    grade: Grade.all[dice.below(5)],
    is_dusty: dice.below(5) == 0,
    fixed: if dice.below(5) < 2 { Pascals(dice.below(17) - 6) } else { none },
  })

  var links = List<Link>()
  for at in dice.below(2)..count + dice.below(3) {
    first = if at < count { at } else { dice.below(count) }
    second = if at < count { at + 1 } else { first + 1 + dice.below(count - first) }
    links.push(Link {
      first,
      second,
      opening: Opening.all[dice.below(2)],
      flow: Flow.all.get(dice.below(10)),
    })
  }

  plant_of(rooms, links, Rules {
    grade_drop: 1 + dice.below(3),
    dust_drop: 1 + dice.below(3),
    set_flow_drop: 1 + dice.below(3),
    max_across_door: 3 + dice.below(5),
    max_across_hatch: 2 + dice.below(5),
    highest: dice.below(9),
    lowest: -dice.below(5),
    dusty_may_draw_dirt: dice.below(2) == 0,
  })
}
