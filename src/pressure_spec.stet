// What it means for pressures to work. This is written from the rules, and calls none of the code
// that it judges.
part of pressures

spec fn must_keep_dirt_out(rules: Rules, source: Space, target: Space) -> Bool {
  source.grade.cleanliness > target.grade.cleanliness
    and not (source.is_dusty and rules.dusty_may_draw_dirt)
}

// An airlock's kind sends air from `source` to `target`, which is the way that `flow` goes.
spec fn is_sent_by_kind(
  rules: Rules,
  link: Link,
  flow: Flow,
  source: Space,
  target: Space,
) -> Bool {
  must_go = must_keep_dirt_out(rules, source, target) or target.is_dusty or link.flow == flow
  must_return = must_keep_dirt_out(rules, target, source)
    or source.is_dusty
    or (link.flow is not none and link.flow != flow)

  source.airlock == :bubble
    or target.airlock == :sink
    or (must_go and (source.airlock == :cascade or target.airlock == :cascade))
    or (not must_return and target.airlock == :cascade and source.airlock is none)
}

// `drop` is how much lower the pressure is in `target` than in `source`.
spec fn is_good_drop(
  rules: Rules,
  link: Link,
  flow: Flow,
  source: Space,
  target: Space,
  drop: Int,
) -> Bool {
  most = if link.opening is :door { rules.max_across_door } else { rules.max_across_hatch }

  (not must_keep_dirt_out(rules, source, target) or drop >= rules.grade_drop)
    and (not target.is_dusty or drop >= rules.dust_drop)
    and (link.flow != flow or drop >= rules.set_flow_drop)
    and (not is_sent_by_kind(rules, link, flow, source, target) or drop >= rules.airlock_drop)
    and -drop <= most
}

spec fn is_within(demand: Demand, link_count: Int, space_count: Int) -> Bool {
  match demand {
    :drop(link, _) => link < link_count
    :at_least(space) | :at_most(space) => space < space_count
  }
}

pub spec fn belongs(site: Plant, demand: Demand) -> Bool {
  is_within(demand, site.links.size, site.spaces.size)
}

pub spec fn meets(site: Plant, demand: Demand, levels: [Int]) -> Bool {
  if levels.size != site.spaces.size or not belongs(site, demand) { return false }
  match demand {
    :drop(at, flow) => {
      link = site.links[at]
      from = if flow is :forward { link.first } else { link.second }
      to = if flow is :forward { link.second } else { link.first }
      is_good_drop(
        site.rules,
        link,
        flow,
        site.spaces[from],
        site.spaces[to],
        levels[from] - levels[to],
      )
    }
    :at_least(at) => levels[at] - levels[outside] >= (site.spaces[at].fixed else site.rules.lowest)
    :at_most(at) => levels[at] - levels[outside] <= (site.spaces[at].fixed else site.rules.highest)
  }
}

pub spec fn works(site: Plant, levels: [Int]) -> Bool {
  levels.size == site.spaces.size and levels[outside] == 0 and every demand: Demand {
    if belongs(site, demand) { meets(site, demand, levels) }
  }
}

pub spec fn can_work(site: Plant) -> Bool {
  any levels: List<Int> { works(site, levels) }
}

// The chain's demands are the plant's own, and they conflict even with all the others left out.
pub spec fn can_never_be_met(site: Plant, chain: [Demand]) -> Bool {
  (every demand in chain { belongs(site, demand) })
    and every levels: List<Int> { not meets_all(site, chain, levels) }
}

spec fn meets_all(site: Plant, demands: [Demand], levels: [Int]) -> Bool {
  every demand in demands { meets(site, demand, levels) }
}

spec fn is_right(site: Plant, outcome: Outcome) -> Bool {
  match outcome {
    :assigned(levels) => works(site, levels)
    :conflict(chain) => can_never_be_met(site, chain)
  }
}

// How far `space` is above the room beyond a link, or 0 if the link isn't one of its own.
spec fn outflow(link: Link, space: Size, levels: [Int]) -> Int {
  drop = (levels.get(link.first) else 0) - (levels.get(link.second) else 0)
  if link.first == space { drop } else if link.second == space { -drop } else { 0 }
}

// Air enters a space by one link and leaves by another, each time by at least the airlock drop.
pub spec fn flows_through(site: Plant, space: Size, levels: [Int]) -> Bool {
  any entry, way_in in site.links {
    -outflow(way_in, space, levels) >= site.rules.airlock_drop and any exit, way_out in site.links {
      exit != entry and outflow(way_out, space, levels) >= site.rules.airlock_drop
    }
  }
}

// The harm that must never happen, whatever the rules are set to. Still air can drift either way,
// so it counts as flowing.
spec fn is_harmless(source: Space, target: Space) -> Bool {
  not source.is_dusty and (source.grade.cleanliness >= target.grade.cleanliness or target.is_dusty)
}

pub proof fn no_powder_escapes_and_no_dirt_gets_in(site: Plant, at: Size) {
  require at < site.links.size
  claim if assign(site) returns :assigned(levels) {
    link = site.links[at]
    (levels[link.first] < levels[link.second]
        or is_harmless(site.spaces[link.first], site.spaces[link.second]))
      and (levels[link.second] < levels[link.first]
        or is_harmless(site.spaces[link.second], site.spaces[link.first]))
  }

  prove if assign(site) returns :assigned(levels) {
    meets(site, :drop(at, :forward), levels) and meets(site, :drop(at, :backward), levels)
  }
}
