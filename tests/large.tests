// Curves with many bends, and numbers too large for a full table.
import convex { Curve, Plan, max_coordinate, max_cost }
import random
import ./support/full_table { FullTable }
import ./support/samples { expect_same }

// Stretching positions by `wide` and slopes by `steep` multiplies every cost by both.
fn random_walk(seed: Int, wide: Int, steep: Int) -> Curve {
  var rng = random.new(seed), curve = Curve.flat()
  for _ in 0..100 {
    curve.add(Curve.distance((rng.below(2000) - 1000) * wide, rng.below(30) * steep))
    curve.allow_move(-rng.below(9) * wide, rng.below(9) * wide)
    if rng.below(20) == 0 { curve.restrict(-900 * wide, 900 * wide) }
    if rng.below(40) == 0 { curve.combine(Curve.distance(0, 500 * steep)) }
  }

  curve
}

test "a curve stretched almost to the limits has exactly the stretched costs" (seed: Int) {
  scale = 999_999_999_999_989
  small = random_walk(seed, 1, 1)
  large = random_walk(seed, scale, scale)
  for x in -3000..=3000 by 61 {
    expect large.cost_at(x * scale) == small.cost_at(x).map(cost => cost * scale * scale)
  }
}

test "curves with hundreds of bends agree with a full table" {
  squares = Curve.from_table(-200, List.filled_by(401, at => (at - 200).pow(2)))
  full_squares = FullTable.new(202, x => if x.abs() <= 200 { x * x } else { none })

  var curve = Curve.flat()
  targets = List.filled_by(150, at => at * 37 % 301 - 150)
  for target in targets { curve.add(Curve.distance(target, 2)) }
  var full = FullTable.new(152, x => targets.sum(target => 2 * (x - target).abs()))
  expect_same(curve, full)

  curve.combine(squares)
  full = full.after_move(full_squares) else panic("the moves are bounded")
  expect_same(curve, full)

  curve.add(squares)
  full = full.plus(full_squares) else panic("the ranges overlap")
  expect_same(curve, full)
}

// This would run out of time if a merge's work depended on the larger curve.
test "a long signal over a wide range is smoothed within its limits, for the reported cost" {
  var rng = random.new(1), plan = Plan.new(Curve.flat())
  readings = List.filled_by(100_000, _ => rng.below(1_000_000_000_000))
  for reading in readings {
    var next = Plan.new(Curve.between(-1_000_000, 2_000_000))
    next.combine_plan(plan)
    next.add(Curve.distance(reading))
    plan = next
  }

  // The routes go from the last reading to the first. Each is the change, and then the value.
  traced = plan.trace()
  var route = traced.positions, error = 0
  for at, branch in traced.branches {
    expect -1_000_000 <= route[0] <= 2_000_000 and branch.positions.last() == route[1] - route[0]
    error += (route[1] - readings[readings.size - 1 - at]).abs()
    route = branch.positions
  }

  expect error == plan.costs.lowest().cost
}

test "an operation that would pass a limit is refused, and changes nothing" {
  var curve = Curve.distance(max_coordinate - 1, max_coordinate - 1)
  curve.shift(1)
  curve.add(Curve.excess(max_coordinate))
  curve.add(Curve.flat(max_cost))
  before = curve.bends()

  expect curve.shift(1) fails :overflow
  expect curve.allow_move(0, 1) fails :overflow
  expect curve.add(Curve.excess(max_coordinate)) fails :overflow
  expect curve.add(Curve.flat(each(1, max_cost))) fails :overflow
  expect curve.bends() == before
}

test "a flat curve has no bends to shift past the limit" {
  var curve = Curve.flat(5)
  for _ in 0..5 { curve.shift(max_coordinate) }
  expect curve.cost_at(0) == 5
}

type Extreme = Int where -2 <= it <= 2
data Merge { position: Extreme, slope: Extreme, cost: Extreme, is_walled: Bool, is_sum: Bool }

fn merge_extreme(edit curve: Curve, merge: Merge) {
  half = max_coordinate / 2
  var other = Curve.distance(merge.position * half, merge.slope.abs() * half)
  other.add(Curve.flat(max_cost / 2 * merge.cost))
  if merge.is_walled { other.restrict(-max_coordinate, merge.slope * half) }
  if merge.is_sum { curve.add(other) } else { curve.combine(other) }
}

test "numbers at the limits are refused or handled, and never panic" (merges: List<Merge>) {
  var curve = Curve.flat()
  for merge in merges {
    merge_extreme(edit curve, merge) catch _ { continue }
    lowest = curve.lowest()
    expect curve.cost_at(lowest.positions.nearest(0)) == lowest.cost
    for x in [Int.min_value(), -max_coordinate, 0, max_coordinate, Int.max_value()] {
      if curve.cost_at(x) is some(cost) { expect cost >= lowest.cost }
    }

    for bend in curve.bends() { expect curve.cost_at(bend.position) == bend.cost }
  }
}
