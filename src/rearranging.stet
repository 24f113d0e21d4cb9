// Looks for other airlocks that would do, before the engineer is told that a remedy is needed.
//
// There's no need to try every set of them. A link's first resort allows all the pressures that any
// remedy does, except for some high ones, and each later resort trades low pressures for higher
// ones. So once every link of a conflict has a resort, only the one at its top can help by moving
// on to the next, and none ever has to go back.
part of airlocks

// An airlock of the cleaner grade has to be above the dirtier room, which may leave it no headroom.
// Beside a room that's fixed beyond the range, there may be none for any airlock.
fn resorts(site: Plant, link: Link) -> List<Remedy> {
  rooms =
    [site.spaces[link.first], site.spaces[link.second]].sorted_by(room => room.grade.cleanliness)
  (dirtier, cleaner) = (rooms[0], rooms[1])
  if cleaner.is_dusty and site.rules.dusty_may_draw_dirt {
    return [:airlock(dirtier.grade), :leave]
  }

  [:airlock(cleaner.grade), :airlock(dirtier.grade), :leave]
}

fn fixed_level(site: Plant, space: Size) -> Pascals? {
  if space == outside { 0 } else { site.spaces[space].fixed }
}

// Finds a stretch of a chain that needs more of a drop than its two fixed ends have between them,
// and returns the chain from the top of that. Returns none if the chain meets no fixed pressure.
fn from_the_top(site: Plant, chain: [Demand]) -> List<Demand>? {
  gaps = chain.map(demand => pressures.gap_of(site, demand))
  for top in 0..chain.size {
    var level: Int = fixed_level(site, gaps[top].high) else continue
    for gap in gaps[top..] + gaps[..top] {
      level -= gap.size
      bottom = fixed_level(site, gap.low) else continue
      if level < bottom { return chain[top..] + chain[..top] }
      break
    }
  }

  none
}

// Settles the plant by adding, regrading or dropping airlocks at the links that may change. Returns
// none if that can't be done.
fn rearranged(site: Plant, remedies: [Remedy], may_change: fn(Size) -> Bool) -> List<Remedy>? {
  proved require remedies.size == site.links.size
  claim if result is some(found) { found.size == site.links.size and settles(site, found) }

  var trial = copy remedies, tried = List.filled(remedies.size, 0)
  while pressures.find_conflict(apply(site, trial)) is some(chain) {
    untried = original_links(trial, chain).filter(at => may_change(at) and tried[at] == 0)
    at = untried.first() else original_links(trial, try from_the_top(apply(site, trial), chain))[0]
    if not may_change(at) { return none }
    trial[at] = try resorts(site, site.links[at]).get(tried[at])
    tried[at] += 1
  }

  trial
}
