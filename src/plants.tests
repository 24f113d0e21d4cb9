// Builds plants for tests.
import ./plant { Flow, Grade, Link, Opening, Plant, Rules, Space }

pub fn room(grade: Grade) -> Space { Space { grade } }
pub fn dusty(grade: Grade) -> Space { Space { grade, is_dusty: true } }
pub fn door(first: Size, second: Size) -> Link { Link { first, second } }

// The rooms are numbered from 1, after the outside.
pub fn plant_of(take rooms: List<Space>, take links: List<Link>, rules: Rules = Rules {}) -> Plant {
  rooms.insert(0, room(:unclassified))
  Plant { spaces: rooms, links, rules }
}

pub type Place = Size where it <= 4
pub type Small = Int where 1 <= it <= 3
pub type Die = Int where 1 <= it <= 6

// A generated plant, whose numbers are small enough to try every set of pressures. The dice keep
// dust, fixed pressures and set flows rare enough that many plants work.
pub data Sketch {
  rooms: [(Grade, Die, Small); 4],
  links: List<(Place, Place, Opening, Flow, Die)>,
  sizes: [Small; 7],
  dusty_may_draw_dirt: Bool,
}

pub fn Sketch.plant(self) -> Plant {
  rooms = @rooms.map(((grade, die, level)) => Space {
    grade,
    is_dusty: die == 3,
    fixed: if die == 4 { 2 * level - 4 } else { none },
  })

  links = @links
    .map(((first, second, opening, flow, die)) => Link {
      first,
      second,
      opening,
      flow: if die == 3 { flow } else { none },
    })
    .filter(link => link.first != link.second)
  plant_of(rooms, links, Rules {
    grade_drop: @sizes[0],
    dust_drop: @sizes[1],
    set_flow_drop: @sizes[2],
    max_across_door: 2 * @sizes[3],
    max_across_hatch: @sizes[4] + 1,
    highest: @sizes[5] + 1,
    lowest: -@sizes[6],
    dusty_may_draw_dirt: @dusty_may_draw_dirt,
  })
}
