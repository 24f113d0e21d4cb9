// The engineer's rules, as the rows of a dialog that she can turn up and down.
import ./plant { AboveOutside, BelowOutside, Difference, Rules }

pub table Dial        | title: Str {
  grade_drop          | "Least drop toward a dirtier room"
  dust_drop           | "Least drop into a dusty room"
  set_flow_drop       | "Least drop along a flow that you set"
  airlock_drop        | "Least drop at an airlock's door"
  max_across_door     | "Most across a door"
  max_across_hatch    | "Most across a hatch"
  highest             | "Highest pressure to assign"
  lowest              | "Lowest pressure to assign"
  dusty_may_draw_dirt | "A dusty room may draw dirtier air"
}

pub fn Dial.reading(self, rules: Rules) -> Text {
  match self {
    :grade_drop => "{rules.grade_drop} Pa"
    :dust_drop => "{rules.dust_drop} Pa"
    :set_flow_drop => "{rules.set_flow_drop} Pa"
    :airlock_drop => "{rules.airlock_drop} Pa"
    :max_across_door => "{rules.max_across_door} Pa"
    :max_across_hatch => "{rules.max_across_hatch} Pa"
    :highest => "{rules.highest} Pa"
    :lowest => "{rules.lowest} Pa"
    :dusty_may_draw_dirt => if rules.dusty_may_draw_dirt { "yes" } else { "no" }
  }
}

// Returns the rules with this dial moved by `pascals`, or none if that's out of its range. The
// switch flips whichever way it's turned.
pub fn Dial.turned(self, rules: Rules, pascals: Int) -> Rules? {
  var next = rules
  match self {
    :grade_drop => next.grade_drop = try Difference.of(rules.grade_drop + pascals)
    :dust_drop => next.dust_drop = try Difference.of(rules.dust_drop + pascals)
    :set_flow_drop => next.set_flow_drop = try Difference.of(rules.set_flow_drop + pascals)
    :airlock_drop => next.airlock_drop = try Difference.of(rules.airlock_drop + pascals)
    :max_across_door => next.max_across_door = try Difference.of(rules.max_across_door + pascals)
    :max_across_hatch => next.max_across_hatch = try Difference.of(rules.max_across_hatch + pascals)
    :highest => next.highest = try AboveOutside.of(rules.highest + pascals)
    :lowest => next.lowest = try BelowOutside.of(rules.lowest + pascals)
    :dusty_may_draw_dirt => next.dusty_may_draw_dirt = not rules.dusty_may_draw_dirt
  }

  next
}
