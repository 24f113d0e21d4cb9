// A plant as the air sees it: spaces, the links between them, and the engineer's rules. Where they
// are on the drawing doesn't matter here.

// About one atmosphere, which is far beyond any room.
pub const max_pascals = 100_000

// A pressure is measured from the outside air.
pub type Pascals = Int where -max_pascals <= it <= max_pascals
pub type Difference = Int where 1 <= it <= max_pascals
pub type AboveOutside = Int where 0 <= it <= max_pascals
pub type BelowOutside = Int where -max_pascals <= it <= 0

pub table Grade | cleanliness: Int | letter: Str {
  unclassified  | 0                | "U"
  d             | 1                | "D"
  c             | 2                | "C"
  b             | 3                | "B"
  a             | 4                | "A"
}

pub type Opening = door | hatch

// Forward is from a link's first space to its second.
pub type Flow = forward | backward

// How an airlock holds its air: no special way, passing it through, above its neighbors, or below.
pub type AirlockKind = plain | cascade | bubble | sink

pub data Rules {
  // The least drop toward a dirtier room, into a dusty room, and along a flow that's set by hand.
  grade_drop: Difference = 10,
  dust_drop: Difference = 10,
  set_flow_drop: Difference = 5,
  // The least drop that an airlock's kind asks for at a door.
  airlock_drop: Difference = 5,
  // Beyond these, a door or a hatch is too hard to open.
  max_across_door: Difference = 25,
  max_across_hatch: Difference = 25,
  // What the air handling can hold a room at.
  highest: AboveOutside = 60,
  lowest: BelowOutside = -30,
  dusty_may_draw_dirt: Bool = true,
}

pub fn Rules.max_across(self, opening: Opening) -> Difference {
  match opening {
    :door => @max_across_door
    :hatch => @max_across_hatch
  }
}

pub data Space {
  grade: Grade,
  is_dusty: Bool = false,
  fixed: Pascals? = none,
  airlock: AirlockKind? = none,
}

// A door or a hatch. Its ends are positions in the plant's spaces.
pub data Link { first: Size, second: Size, opening: Opening = :door, flow: Flow? = none }

// The position of the outside among the spaces.
pub const outside = 0

pub data Plant { spaces: List<Space>, links: List<Link>, rules: Rules = Rules {} }
  where spaces.size > outside
    and links.all(link => link.first < spaces.size and link.second < spaces.size)
