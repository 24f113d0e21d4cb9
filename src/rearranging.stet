// Looks for other airlocks that would do, before the engineer is told that a remedy is needed.
//
// There's no need to try every set of them. Each link has a few remedies to try in order, called
// its resorts. A link's first resort allows all the pressures that any remedy does, except for some
// high ones, and each later resort trades low pressures for higher ones. So once every link of a
// conflict has a resort, only the one at its top can help by moving on to the next, and none ever
// has to go back. Airlocks' kinds break that order, so `try_each_way` deals with them. Its ways can
// double with each door, so an Allowance limits it.
part of airlocks

// An airlock of the cleaner grade has to be above the dirtier room, which may leave it no headroom.
// Beside a room that's fixed beyond the range, there may be none for any airlock.
fn resorts(site: Plant, link: Link) -> List<Remedy> {
  rooms =
    [site.spaces[link.first], site.spaces[link.second]].sorted_by(room => room.grade.cleanliness)
  (dirtier, cleaner) = (rooms[0], rooms[1])
  if cleaner.is_dusty and site.rules.dusty_may_draw_dirt {
    return [:airlock(dirtier.grade, :plain), :leave]
  }

  [:airlock(cleaner.grade, :plain), :airlock(dirtier.grade, :plain), :leave]
}

fn fixed_level(site: Plant, space: Size) -> Pascals? {
  if space == outside { 0 } else { site.spaces[space].fixed }
}

// Finds a stretch of a chain that needs more of a drop than its two fixed ends have between them,
// and returns the chain from the top of that. Returns none if the chain meets no fixed pressure.
fn from_the_top(site: Plant, chain: [Demand]) -> List<Demand>? {
  gaps = chain.map(demand => pressures.gap_of(site, demand))
  for top in 0..chain.size {
    var level: Int = fixed_level(site, gaps[top].high) else continue
    for gap in gaps[top..] + gaps[..top] {
      level -= gap.size
      bottom = fixed_level(site, gap.low) else continue
      if level < bottom { return chain[top..] + chain[..top] }
      break
    }
  }

  none
}

// Of the links that a kind affects, only a change at those that are to blame could get it unstuck.
type Attempt = settled(List<Remedy>) | stuck(to_blame: List<Size>)

// Moves the links that may change through their resorts.
fn try_resorts(
  site: Plant,
  remedies: [Remedy],
  edit allowance: Allowance,
  may_change: fn(Size) -> Bool,
) -> Attempt {
  proved require remedies.size == site.links.size
  claim if result is :settled(found) { is_enough(site, found) }

  var trial = copy remedies, tried = List.filled(remedies.size, 0), to_blame = List<Size>()
  while pressures.find_conflict(apply(site, trial)) is some(chain) {
    allowance.count_failed_trial()
    links = original_links(trial, chain)
    at = links.filter(at => may_change(at) and tried[at] == 0).first() else {
      to_blame.extend(links.filter(at => could_ease(site, trial, chain, at)))
      top = from_the_top(apply(site, trial), chain) else return :stuck(to_blame)
      original_links(trial, top)[0]
    }

    if not may_change(at) { return :stuck(to_blame) }
    trial[at] = resorts(site, site.links[at]).get(tried[at]) else return :stuck(to_blame)
    tried[at] += 1
  }

  :settled(trial)
}

fn is_beside_a_kind(site: Plant, link: Link) -> Bool {
  [link.first, link.second].any(end => (site.spaces[end].airlock else :plain) is not :plain)
}

fn has_kind(remedy: Remedy) -> Bool { remedy is :airlock(_, :cascade | :bubble | :sink) }

// Returns the least drop each way from one end of a link to the other, or none if a door's own
// rules conflict.
fn drops_across(site: Plant, at: Size, remedy: Remedy) -> [Int; 2]? {
  after = apply(with_only(site, at), [remedy])
  var drops = [0, 0]
  for link in after.links {
    (forward, backward) = (
      pressures.least_drop(after, link, :forward).0,
      pressures.least_drop(after, link, :backward).0,
    )
    if forward + backward > 0 { return none }
    drops = [drops[0] + forward, drops[1] + backward]
  }

  drops
}

// Returns whether a kind affects this link, and another remedy there might ask less of the chain.
fn could_ease(site: Plant, remedies: [Remedy], chain: [Demand], at: Size) -> Bool {
  if not is_beside_a_kind(site, site.links[at]) and not has_kind(remedies[at]) { return false }
  now = drops_across(site, at, remedies[at]) else return true
  origins = link_origins(remedies)
  flows = chain.filter_map(demand => if demand is :drop(link, flow) and origins[link] == at {
    flow
  } else {
    none
  })

  // A chain that passes just one of an airlock's doors runs into the airlock's own limit.
  if remedies[at] is :airlock(_, _) and flows.size == 1 { return true }
  way = Int(flows[0])
  resorts(site, site.links[at])
    .any(other => drops_across(site, at, other) is some(drops) and drops[way] < now[way])
}

// Beside a drawn airlock's kind, a link may have any resort that can work, and the one that asks
// least comes first. An advised airlock that has a kind can only be kept or dropped.
fn choices_at(site: Plant, at: Size, remedy: Remedy) -> List<Remedy> {
  if has_kind(remedy) { return [remedy, :leave] }
  Set.of(resorts(site, site.links[at]))
    .filter_map(resort => drops_across(site, at, resort).map(drops => (resort, drops.sum())))
    .sorted_by(((_, asked)) => asked)
    .map(((resort, _)) => resort)
}

// Returns the links that need each of their choices tried, after an attempt with the resorts.
fn links_in_the_way(
  site: Plant,
  remedies: [Remedy],
  is_open: [Bool],
  attempt: Attempt,
) -> List<Size> {
  match attempt {
    // The resorts weren't tried beside a drawn airlock's kind.
    :stuck(links) => links.filter(at => is_open[at] and is_beside_a_kind(site, site.links[at]))

    // Advice that stands has to keep its kinds, but a resort's airlock is always plain. So settling
    // the plant doesn't count if it took the kind from an advised airlock.
    :settled(found) => List
      .filled_by(found.size, at => Size(at))
      .filter(at => has_kind(remedies[at]) and found[at] is :airlock(_, :plain))
  }
}

// Settles the links where a kind breaks the order of the resorts, by trying each choice in turn,
// but only for as long as the link is in the way. `is_open` says which links may still change.
fn try_each_way(
  site: Plant,
  remedies: [Remedy],
  is_open: [Bool],
  edit allowance: Allowance,
) -> Attempt {
  proved require remedies.size == site.links.size
  claim if result is :settled(found) { is_enough(site, found) }

  attempt = try_resorts(
    site,
    remedies,
    edit allowance,
    at => is_open[at] and not is_beside_a_kind(site, site.links[at]),
  )
  at = links_in_the_way(site, remedies, is_open, attempt).last() else return attempt
  var still_open = copy is_open, to_blame = Set<Size>()
  still_open[at] = false
  for remedy in choices_at(site, at, remedies[at]) {
    if not allowance.grant_another_way() { break }
    outcome = try_each_way(site, changed(remedies, at, remedy), still_open, edit allowance)
    :stuck(links) = outcome else return outcome
    to_blame.extend(links)
    if not links.has(at) { break }
  }

  :stuck(to_blame.keys())
}

// Settles the plant by adding, regrading or dropping airlocks at the links that may change. Returns
// none if that can't be done, or the allowance runs out first.
fn rearranged(
  site: Plant,
  remedies: [Remedy],
  edit allowance: Allowance,
  may_change: fn(Size) -> Bool,
) -> List<Remedy>? {
  proved require remedies.size == site.links.size
  claim if result is some(found) { is_enough(site, found) }

  allowance.start_on_a_door()
  is_open = List.filled_by(remedies.size, at => may_change(at))
  if try_each_way(site, remedies, is_open, edit allowance) is :settled(found) {
    found
  } else {
    none
  }
}
