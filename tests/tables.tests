import convex { Curve, Interval, Lowest, Problem, max_coordinate }

fn running_totals(first: Int, slopes: [i8]) -> List<Int> {
  var costs: List<Int> = [first]
  for at, slope in slopes { costs.push(costs[at] + slope) }
  costs
}

test "a convex table reads back the same" (start: i32, first: i32, slopes: List<i8>) {
  costs = running_totals(first, slopes.sorted())
  curve = Curve.from_table(start, costs)
  for at, cost in costs { expect curve.cost_at(start + at) == cost }
  expect curve.range() == Interval { low: start, high: start + slopes.size }
}

test "only the bends of a table are kept" {
  curve = Curve.from_table(10, [6, 4, 2, 2, 2, 2, 5, 8])
  expect curve.bends().map(bend => bend.position) == [10, 12, 15, 17]
  expect curve.lowest() == Lowest { cost: 2, positions: Interval { low: 12, high: 15 } }
}

test "a table is refused where its slope first falls" {
  expect Curve.from_table(10, [0, 1, 1]) fails :not_convex(11)
  expect Curve.from_table(-5, [4, 1, 0, 2, 3, 9, 9]) fails :not_convex(-2)
  expect Curve.from_table(0, [Int.min_value(), Int.max_value(), 0]) fails :not_convex(1)
  expect "{Problem.not_convex(-2)}" == "the costs aren't convex: the slope falls at position -2"
}

test "a table is refused where its slope falls, even if it goes past the limit on positions" {
  start = each(max_coordinate - 1, -max_coordinate - 1, Int.min_value(), Int.max_value() - 1)
  expect Curve.from_table(start, [0, 1, 1]) fails :not_convex(position) and position == start + 1
}

test "an empty table, and one past the limits, are refused" {
  expect Curve.from_table(0, []) fails :infeasible
  expect Curve.from_table(max_coordinate - 1, [0, max_coordinate]) succeeds
  expect Curve.from_table(each(max_coordinate, Int.max_value()), [0, 0]) fails :overflow
  expect Curve.from_table(Int.max_value(), [0, 1, 1]) fails :overflow
  expect Curve.from_table(0, [0, 0, max_coordinate + 1]) fails :overflow
  expect Curve.from_table(0, [Int.max_value(), Int.min_value()]) fails :overflow
}
