// Finds whole numbers that keep given gaps between them, or a loop of gaps that none can keep.
// This module knows nothing about rooms. The numbers are called levels, and known by position.

// Level `high` has to be at least `size` above level `low`. A negative size lets it be that far
// below.
pub data Gap { high: Size, low: Size, size: Int }

// A loop lists positions in the gaps that were given.
pub type Solution = levels(List<Int>) | impossible(List<Size>)

pub spec fn is_kept(gap: Gap, levels: [Int]) -> Bool {
  gap.high < levels.size
    and gap.low < levels.size
    and levels[gap.high] - levels[gap.low] >= gap.size
}

pub spec fn keeps_chosen(gaps: [Gap], chosen: [Size], levels: [Int]) -> Bool {
  every at in chosen { at < gaps.size and is_kept(gaps[at], levels) }
}

pub spec fn is_right(solution: Solution, gaps: [Gap], count: Int) -> Bool {
  match solution {
    :levels(levels) => levels.size == count and every gap in gaps { is_kept(gap, levels) }
    :impossible(chain) => (every at in chain { at < gaps.size })
      and every levels: List<Int> { not keeps_chosen(gaps, chain, levels) }
  }
}

// Each level that has been raised records the gap that last raised it, and is no higher than that
// gap asks.
spec fn explains(raised_by: [Size?], gaps: [Gap], levels: [Int]) -> Bool {
  raised_by.size == levels.size and every level in 0..levels.size {
    if raised_by[level] is some(at) {
      at < gaps.size
        and gaps[at].high == level
        and gaps[at].low < levels.size
        and levels[level] <= levels[gaps[at].low] + gaps[at].size
    }
  }
}

// Follows what pushed up the low end of a broken gap. If that leads to its own high end, raising
// that would only push the low end up again, so the gaps on the way are a loop that can't be kept.
fn find_loop(gaps: [Gap], levels: [Int], raised_by: [Size?], broken: Size) -> List<Size>? {
  proved require broken < gaps.size and explains(raised_by, gaps, levels)
  proved require gaps[broken].high < levels.size and gaps[broken].low < levels.size
  proved require not is_kept(gaps[broken], levels)
  claim if result is some(found) {
    (every at in found { at < gaps.size })
      and every other: List<Int> { not keeps_chosen(gaps, found, other) }
  }

  top = gaps[broken].high
  var chain: List<Size> = [broken], reached = gaps[broken].low
  while reached != top {
    // Any levels that keep the chain so far have its ends further apart than these do.
    invariant every other: List<Int> {
      if keeps_chosen(gaps, chain, other) {
        top < other.size
          and reached < other.size
          and other[top] - other[reached] > levels[top] - levels[reached]
      }
    }

    cause = try raised_by[reached]
    chain.push(cause)
    reached = gaps[cause].low
  }

  chain
}

// Raises each level from `start` by as little as keeps every gap. This is Bellman and Ford's
// method. It ends because a raise that would close a loop is never made.
pub fn raise(gaps: [Gap], start: [Int]) -> Solution {
  require gaps.all(gap => gap.high < start.size and gap.low < start.size)
  claim is_right(result, gaps, start.size)

  var levels = copy start, raised_by = List<Size?>.filled(start.size, none)
  var has_pushed = List.filled(start.size, false)
  loop {
    var is_settled = true
    for at, gap in gaps {
      // This is what lets `find_loop` trust the trail that it follows.
      invariant explains(raised_by, gaps, levels)

      needed = levels[gap.low] + gap.size
      if levels[gap.high] >= needed { continue }

      // A loop can only lead back to a level that has pushed another up.
      has_pushed[gap.low] = true
      if has_pushed[gap.high] and find_loop(gaps, levels, raised_by, at) is some(chain) {
        return :impossible(chain)
      }

      levels[gap.high] = needed
      raised_by[gap.high] = at
      is_settled = false
    }

    if is_settled { return :levels(levels) }
  }
}
