// What it means to follow advice. This calls none of the code that it judges.
part of airlocks

spec fn airlock_count(remedies: [Remedy]) -> Int {
  remedies.count(remedy => remedy is :airlock(_, _))
}

// A link that's removed goes, and one with an airlock becomes two.
spec fn link_count(remedies: [Remedy]) -> Int {
  remedies.count(remedy => remedy is not :remove) + airlock_count(remedies)
}

// The links of `after` from `position` on are what `remedy` makes of `link`. `lock` is the position
// that an airlock has among the spaces.
spec fn is_followed(after: Plant, link: Link, remedy: Remedy, position: Int, lock: Int) -> Bool {
  match remedy {
    :leave => after.links.get(position) == link
    :remove => true
    :airlock(grade, kind) => after.spaces.get(lock)
        == Space { grade, is_dusty: false, fixed: none, airlock: kind }
      and after.links.get(position) is some(near)
      and after.links.get(position + 1) is some(far)
      and near.first == link.first
      and near.second == lock
      and far.first == lock
      and far.second == link.second
      and near.opening == link.opening
      and far.opening == link.opening
      and (near.flow == :backward) == (link.flow == :backward)
      and near.flow != :forward
      and (far.flow == :forward) == (link.flow == :forward)
      and far.flow != :backward
  }
}
