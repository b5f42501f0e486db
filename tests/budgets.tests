// The positions that cost no more than a budget.
import convex { Curve, Interval, max_coordinate, max_cost }
import ./support/examples { quintillion }
import ./support/samples { Shape, each_shape }
import ./support/views { shown_within }

test "a budget's interval has every position within it, for every two shapes" {
  shapes: [Shape; 2] = [each_shape(), each_shape()]
  var curve = shapes[0].curve()
  curve.add(shapes[1].curve()) catch :infeasible { return }
  for budget in -9..=9 {
    found = curve.within_budget(budget)
    for x in -25..=25 {
      is_within =
        (shapes[0].cost_at(x), shapes[1].cost_at(x)) is (some(a), some(b)) and a + b <= budget
      expect (found is some(interval) and interval.has(x)) == is_within
    }
  }
}

test "a distance's interval grows with the budget, until it's past the limit" {
  curve = Curve.distance(10, weight: 3)
  expect shown_within(curve, 7) == "8 to 12" and shown_within(curve, -1) == "none"
  expect shown_within(curve, 3 * quintillion) == "{10 - quintillion} to {10 + quintillion}"
  expect curve.within_budget(i128(quintillion) * 1_000_000_000_000) fails :overflow
}

test "a budget's interval is open where the curve stays within it forever" {
  expect shown_within(Curve.linear(-3), 7) == "-2 and above"
  expect shown_within(Curve.linear(-3), -7) == "3 and above"
  expect shown_within(Curve.linear(3), -7) == "-3 and below"
  expect shown_within(Curve.excess(4), 0) == "4 and below"
  expect shown_within(Curve.flat(5), 5) == "everywhere" and shown_within(Curve.flat(5), 4) == "none"
}

test "a budget's interval may end at the limit, but not past it" {
  (slope, budget) = (each(-1, 1), each(-max_coordinate, max_coordinate))
  line = Curve.linear(slope)
  expect shown_within(line, budget)
    == if slope > 0 { "{budget} and below" } else { "{-budget} and above" }
  expect line.within_budget(budget + budget.sign()) fails :overflow
}

test "a budget may be any i128" {
  var curve = Curve.linear(each(-1, 1), each(-max_cost, max_cost) / 2)
  expect curve.within_budget(each(i128.min_value(), i128.max_value())) fails :overflow

  curve.restrict(-max_coordinate, max_coordinate)
  whole = Interval { low: -max_coordinate, high: max_coordinate }
  expect curve.within_budget(i128.max_value()) == whole
  expect curve.within_budget(i128.min_value()) is none
}
