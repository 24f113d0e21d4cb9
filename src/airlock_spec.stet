// What it means to follow advice, and for advice to be right. Of the code, this calls only `apply`,
// whose own claims say by `is_followed` what it does.
part of airlocks

// There's a remedy for each link, and with all of them followed, some pressures work.
spec fn is_enough(site: Plant, remedies: [Remedy]) -> Bool {
  remedies.size == site.links.size and can_work(apply(site, remedies))
}

// With any one remedy left out, the rest aren't enough.
spec fn is_each_needed(site: Plant, remedies: [Remedy]) -> Bool {
  every at, remedy in remedies {
    remedy is :leave or not is_enough(site, remedies.with_item_at(at, :leave))
  }
}

spec fn airlock_count(remedies: [Remedy]) -> Int {
  remedies.count(remedy => remedy is :airlock(_, _))
}

// A link that's removed goes, and one with an airlock becomes two.
spec fn link_count(remedies: [Remedy]) -> Int {
  remedies.count(remedy => remedy is not :remove) + airlock_count(remedies)
}

// The links of `after` from `position` on are what `remedy` makes of `link`. `lock` is the position
// that an airlock has among the spaces.
spec fn is_followed(after: Plant, link: Link, remedy: Remedy, position: Int, lock: Int) -> Bool {
  match remedy {
    :leave => after.links.get(position) == link
    :remove => true
    :airlock(grade, kind) => after.spaces.get(lock)
        == Space { grade, is_dusty: false, fixed: none, airlock: kind }
      and after.links.get(position) is some(near)
      and after.links.get(position + 1) is some(far)
      and near.first == link.first
      and near.second == lock
      and far.first == lock
      and far.second == link.second
      and near.opening == link.opening
      and far.opening == link.opening
      and (near.flow == :backward) == (link.flow == :backward)
      and near.flow != :forward
      and (far.flow == :forward) == (link.flow == :forward)
      and far.flow != :backward
  }
}
