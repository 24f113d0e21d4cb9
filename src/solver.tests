type Level = Size where it < 4
type SmallGap = Int where -2 <= it <= 2

fn gap(high: Size, low: Size, size: Int) -> Gap { Gap { high, low, size } }

expect raise([], []) == :levels([])
expect raise([gap(2, 1, 10), gap(1, 0, 5)], [0, 0, 0]) == :levels([0, 5, 15])
expect raise([gap(0, 1, 5), gap(1, 0, -5)], [0, 0]) == :levels([5, 0])
expect raise([gap(0, 1, 5), gap(1, 0, -4)], [0, 0]) == :impossible([1, 0])
expect raise([gap(0, 0, 1)], [0]) == :impossible([0])

// Three gaps of 2 reach 6 at most, so this has the lowest answer if there's any.
fn every_answer(gaps: [Gap]) -> List<List<Int>> {
  List
    .filled_by(7.pow(4), code => List.filled_by(4, at => code / 7.pow(at) % 7))
    .filter(levels => gaps.all(each => levels[each.high] - levels[each.low] >= each.size))
}

test "it finds the lowest levels, or a loop with nothing to spare" (
  drawn: List<(Level, Level, SmallGap)>,
) {
  gaps = drawn.map(((high, low, size)) => gap(high, low, size))
  answers = every_answer(gaps)
  match raise(gaps, [0, 0, 0, 0]) {
    :levels(levels) => {
      expect answers.has(levels)
      for answer in answers {
        for at, level in levels { expect level <= answer[at] }
      }
    }
    :impossible(chain) => {
      expect answers.is_empty() and chain.sum(at => gaps[at].size) > 0
      expect Set.of(chain.map(at => gaps[at].high)).size == chain.size
      for step, at in chain {
        expect gaps[at].low == gaps[chain[(step + 1) % chain.size]].high
      }
    }
  }
}
