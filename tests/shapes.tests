import convex { Bend, Curve, Interval, Lowest, max_coordinate, max_cost }
import ./support/examples { quintillion }

test "each shape has the costs of its formula" {
  target = each(-2, 0, 3)
  weight = each(0, 1, 5)
  for x in -6..=6 {
    expect Curve.flat(7).cost_at(x) == 7
    expect Curve.linear(target, weight).cost_at(x) == target * x + weight
    expect Curve.distance(target, weight).cost_at(x) == weight * (x - target).abs()
    expect Curve.excess(target, weight).cost_at(x) == weight * max(x - target, 0)
    expect Curve.shortfall(target, weight).cost_at(x) == weight * max(target - x, 0)
    expect Curve.only_at(target, 9).cost_at(x) == if x == target { 9 } else { none }
  }
}

test "a range is free inside, and has no cost outside" {
  low: Int? = each(none, -1, 2)
  high: Int? = each(none, 2, 4)
  curve = Curve.between(low, high)
  expect curve.range() == Interval { low, high }
  expect curve.lowest() == Lowest { cost: 0, positions: Interval { low, high } }
  for x in -6..=6 {
    expect curve.cost_at(x) == if (low else x) <= x <= (high else x) { 0 } else { none }
  }
}

test "the lowest interval may be one position, have no end, or not exist" {
  expect Curve.distance(3).lowest().positions == Interval { low: 3, high: 3 }
  expect Curve.excess(3).lowest().positions == Interval { low: none, high: 3 }
  expect Curve.shortfall(3).lowest().positions == Interval { low: 3, high: none }
  expect Curve.linear(each(-1, 1)).lowest() fails :unbounded
}

test "bends are where the slope changes or the range ends" {
  expect Curve.linear(2).bends().is_empty()
  expect Curve.distance(3, 2).bends()
    == [Bend { position: 3, cost: 0, slope_before: -2, slope_after: 2 }]
  expect Curve.only_at(3, 9).bends()
    == [Bend { position: 3, cost: 9, slope_before: none, slope_after: none }]
  expect Curve.between(1, 4).bends() == [
    Bend { position: 1, cost: 0, slope_before: none, slope_after: 0 },
    Bend { position: 4, cost: 0, slope_before: 0, slope_after: none },
  ]
}

test "an empty range and a negative weight are refused" {
  expect Curve.between(1, 0) fails :infeasible
  weight = each(-1, Int.min_value())
  expect Curve.distance(4, weight) fails :not_convex(4)
  expect Curve.excess(4, weight) fails :not_convex(4)
  expect Curve.shortfall(4, weight) fails :not_convex(4)
}

test "costs are exact up to the limits, and a shape past them is refused" {
  steepest = Curve.distance(max_coordinate, max_coordinate)
  expect steepest.cost_at(Int.min_value()) == 52_893_488_147_419_103_232_000_000_000_000_000_000
  highest = Curve.linear(max_coordinate, max_cost)
  expect highest.cost_at(Int.max_value()) == 136_893_488_147_419_103_228_000_000_000_000_000_000

  expect Curve.distance(max_coordinate + 1) fails :overflow
  expect Curve.excess(0, max_coordinate + 1) fails :overflow
  expect Curve.between(-max_coordinate - 1, 0) fails :overflow
  expect Curve.flat(max_cost + 1) fails :overflow
}

test "a penalty of no weight is flat, even if its target is past the limit" {
  target = 5 * quintillion
  free = Curve.distance(target, weight: 0)
  expect free.bends().is_empty() and free.cost_at(0) == 0 and free.cost_at(7) == 0
  expect Curve.distance(target, weight: 1) fails :overflow
}
