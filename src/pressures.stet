// Assigns a plant's pressures, or finds the chain of demands that no pressures can meet.
part pressure_spec

import ./plant { Flow, Link, Plant, Rules, Space, max_pascals, outside }
import ./solver { Gap }

// Each link demands a drop in each direction, and each space has a lowest and a highest pressure.
pub type Demand = drop(link: Size, flow: Flow) | at_least(space: Size) | at_most(space: Size)

// The rule that sets the least drop across a link.
pub type Reason = keep_dirt_out | hold_powder_in | set_by_hand | airlock_kind | still_opens

// A conflict is a loop, in which each demand's low side is the next one's high side.
pub type Outcome = assigned(List<Int>) | conflict(List<Demand>)

// Returns the least that the pressure has to drop in this direction, and the rule that asks for it.
// If no rule sends air this way, it's negative: the most that the pressure may rise.
pub inline fn least_drop(site: Plant, link: Link, flow: Flow) -> (Int, Reason) {
  (drop, reason) = drop_without_kinds(site, link, flow)
  if site.spaces[link.first].airlock is none and site.spaces[link.second].airlock is none {
    return (drop, reason)
  }

  is_asked = kind_asks(site, link, flow, link.first) or kind_asks(site, link, flow, link.second)
  if is_asked and site.rules.airlock_drop > drop { return (site.rules.airlock_drop, :airlock_kind) }
  (drop, reason)
}

// Returns whether the space at one `end` of a link is an airlock whose kind sends air this way.
pub fn kind_asks(site: Plant, link: Link, flow: Flow, end: Size) -> Bool {
  kind = site.spaces[end].airlock else return false
  (from, to) = ends(link, flow)
  match kind {
    :plain => false
    :bubble => end == from
    :sink => end == to
    :cascade if drop_without_kinds(site, link, flow).0 > 0 => true
    :cascade => end == to
      and site.spaces[from].airlock is none
      and Flow.all.all(way => drop_without_kinds(site, link, way).0 < 0)
  }
}

inline fn drop_without_kinds(site: Plant, link: Link, flow: Flow) -> (Int, Reason) {
  (from, to) = ends(link, flow)
  source = site.spaces[from]
  target = site.spaces[to]
  rules = site.rules
  var drop = -Int(rules.max_across(link.opening)), reason = Reason.still_opens

  is_excused = source.is_dusty and rules.dusty_may_draw_dirt
  if source.grade.cleanliness > target.grade.cleanliness and not is_excused {
    (drop, reason) = (rules.grade_drop, :keep_dirt_out)
  }

  if target.is_dusty and rules.dust_drop >= drop {
    (drop, reason) = (rules.dust_drop, :hold_powder_in)
  }

  if link.flow == flow and rules.set_flow_drop > drop {
    (drop, reason) = (rules.set_flow_drop, :set_by_hand)
  }

  (drop, reason)
}

fn ends(link: Link, flow: Flow) -> (Size, Size) {
  match flow {
    :forward => (link.first, link.second)
    :backward => (link.second, link.first)
  }
}

// Returns whether the rules make air enter a space by one link and leave by another.
pub fn passes_through(site: Plant, space: Size) -> Bool {
  require space < site.spaces.size
  claim if result and site.spaces[space].airlock == :cascade {
    every levels: List<Int> {
      if works(site, levels) { flows_through(site, space, levels) }
    }
  }

  entries = links_that_send(site, space, is_inward: true)
  exits = links_that_send(site, space, is_inward: false)
  entries.any(entry => exits.any(exit => exit != entry))
}

// Returns the links at which the rules send air into a space, or else out of it.
fn links_that_send(site: Plant, space: Size, is_inward: Bool) -> List<Size> {
  require space < site.spaces.size
  claim every at in result {
    at < site.links.size and every levels: List<Int> {
      if site.spaces[space].airlock == :cascade and works(site, levels) {
        out = outflow(site.links[at], space, levels)
        (if is_inward { -out } else { out }) >= site.rules.airlock_drop
      }
    }
  }

  var links = List<Size>()
  for at, link in site.links {
    if link.first != space and link.second != space { continue }
    flow: Flow = if (link.second == space) == is_inward { :forward } else { :backward }
    prove every levels: List<Int> {
      if works(site, levels) { meets(site, :drop(at, flow), levels) }
    }

    if least_drop(site, link, flow).0 > 0 { links.push(at) }
  }

  links
}

pub fn gap_of(site: Plant, demand: Demand) -> Gap {
  match demand {
    :drop(at, flow) => {
      (high, low) = ends(site.links[at], flow)
      Gap { high, low, size: least_drop(site, site.links[at], flow).0 }
    }
    :at_least(space) => {
      lowest: Int = site.spaces[space].fixed else site.rules.lowest
      Gap { high: space, low: outside, size: lowest }
    }
    :at_most(space) => {
      highest: Int = site.spaces[space].fixed else site.rules.highest
      Gap { high: outside, low: space, size: -highest }
    }
  }
}

fn all_demands(site: Plant) -> List<Demand> {
  claim every demand: Demand { result.has(demand) == belongs(site, demand) }

  var demands = List<Demand>()
  for link in 0..site.links.size {
    demands.push(:drop(link, :forward))
    demands.push(:drop(link, :backward))
  }

  for space in 0..site.spaces.size {
    demands.push(:at_least(space))
    demands.push(:at_most(space))
  }

  demands
}

// Finds the lowest pressures that are at or above `start`, and measures them from the outside.
fn solve_from(site: Plant, demands: [Demand], start: [Int]) -> Outcome {
  require start.size == site.spaces.size
  proved require every demand: Demand { demands.has(demand) == belongs(site, demand) }
  claim is_right(site, result)

  gaps = demands.map(demand => gap_of(site, demand))
  match solver.raise(gaps, start) {
    :levels(levels) => :assigned(levels.map(level => level - levels[outside]))
    :impossible(chain) => :conflict(chain.map(at => demands[at]))
  }
}

// Returns the conflict, if there is one, without choosing good pressures.
pub fn find_conflict(site: Plant) -> List<Demand>? {
  claim (result is none) == can_work(site)

  :conflict(chain) =
    solve_from(site, all_demands(site), List.filled(site.spaces.size, 0)) else return none
  chain
}

// This is quicker than finding the conflict. The solver goes through the demands in order, so in a
// long row of rooms it gains just one room each time, unless it also has them the other way round.
pub fn has_conflict(site: Plant) -> Bool {
  claim result == not can_work(site)

  demands = all_demands(site)
  solve_from(site, demands + demands.reversed(), List.filled(site.spaces.size, 0)) is :conflict(_)
}

// The pressure that a space gets if nothing is in the way.
fn usual_level(space: Space, rules: Rules) -> Int {
  space.grade.cleanliness * rules.grade_drop
    - Int(space.is_dusty) * rules.dust_drop
    - Int(space.airlock == :sink) * rules.airlock_drop
}

// Returns each space's usual pressure, or the highest that it can have if that's lower. Finding the
// highest is raising with every gap turned over. With a conflict, any start leads to one.
fn starting_levels(site: Plant) -> List<Int> {
  turned = all_demands(site).map(demand => {
    gap = gap_of(site, demand)
    Gap { high: gap.low, low: gap.high, size: gap.size }
  })

  shallowest = List.filled_by(site.spaces.size, at => if at == outside { 0 } else { -max_pascals })
  :levels(depths) = solver.raise(turned, shallowest) else return List.filled(site.spaces.size, 0)
  List.filled_by(site.spaces.size, at => min(-depths[at], usual_level(site.spaces[at], site.rules)))
}

// A room goes below its usual pressure only as far as it must, and then above it only as far as it
// must.
pub fn assign(site: Plant) -> Outcome {
  claim if result is :assigned(levels) { works(site, levels) }
  claim if result is :conflict(chain) { can_never_be_met(site, chain) }
  claim if result is :conflict(_) {
    every levels: List<Int> { not works(site, levels) }
  }

  solve_from(site, all_demands(site), starting_levels(site))
}

// Returns the links that a conflict passes through, in its order.
pub fn links_in(chain: [Demand]) -> List<Size> {
  var links = List<Size>()
  for demand in chain {
    if demand is :drop(link, _) { links.push_unique(link) }
  }

  links
}
