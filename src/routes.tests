import ./plan { Door }
import ./sample_drawings { right_of, row_of }
import ./plant { Grade }

fn faults(drawing: Plan, traffic: plan.Traffic, columns: [Int]) -> List<(Fault, Edge)> {
  route = Route { traffic, path: columns.map(x => Tile(x, 0)) }
  flags(drawing, route).map(flag => (flag.fault, flag.edge()))
}

test "each pair of grades is a skip or not" {
  (from, to) = (each(Grade.all), each(Grade.all))
  skips = "UC UB UA DB DA CA CU BU AU BD AD AC".contains("{from.letter}{to.letter}")
  expect faults(row_of([from, to]), :staff, [1, 2]).size == Int(skips)
}

test "a skip is flagged at its own door, going in and coming out" {
  expect faults(row_of([:unclassified, :d, :b]), :staff, [1, 2, 3, 4, 3, 2])
    == [(:skips_grade, right_of(3, 0)), (:skips_grade, right_of(3, 0))]
}

test "the outside is unclassified, and a missing door doesn't hide a skip" {
  expect faults(row_of([:c]), :materials, [-1, 0])
    == [(:skips_grade, right_of(-1, 0)), (:no_door, right_of(-1, 0))]
}

test "only materials fit through a hatch" {
  var drawing = row_of([:d, :c])
  drawing.put_door(right_of(1, 0), Door { opening: :hatch })
  expect faults(drawing, :materials, [1, 2]).is_empty()
  expect faults(drawing, :staff, [1, 2]) == [(:staff_through_hatch, right_of(1, 0))]
}

expect faults(row_of([:a]), :staff, [0]).is_empty()
