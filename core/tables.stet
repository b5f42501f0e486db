// Importing a full table of costs.
part of curve

// Makes a curve whose cost at `start + i` is `costs[i]`, and which allows no other position.
//
// If the table isn't convex, this fails with :not_convex and the first position where the slope
// falls. Otherwise an empty table fails with :infeasible, and one past the limits with :overflow.
pub fn Curve.from_table(start: Int, costs: [Int]) -> Curve fails Problem {
  spec positions_fit = -max_coordinate <= start and start + costs.size - 1 <= max_coordinate

  claim if succeeds {
    (every x: Int {
      result.outline().allows(x) == (start <= x < start + costs.size)
    }) and every at, cost in costs { result.outline().cost(start + at) == cost }
  }

  claim if succeeds { convex_before(costs, costs.size - 1) }
  claim every at in 1..costs.size - 1 {
    if falls_at(costs, at) and convex_before(costs, at) and start + at <= Int.max_value() {
      fails :not_convex(position) and position == start + at
    }
  }

  // A convex table is refused only if it's empty or its numbers are too large.
  claim if costs.is_empty() {
    fails :infeasible
  } else if convex_before(costs, costs.size - 1) {
    succeeds or fails :overflow and not (positions_fit and slopes_fit(costs))
  }

  if costs.is_empty() { fail :infeasible }
  if first_fall(costs) is some(at) { fail :not_convex(start.checked_add(at) else fail :overflow) }
  end = checked_coordinate(checked_coordinate(start) + costs.size - 1)
  if costs.size == 1 { return Curve.only_at(start, costs[0]) }

  // The slopes only grow, so if the first and the last are within the limits then all are.
  first = Point.checked(start, checked_slope(costs, 0), costs[0])
  last = Point.checked(end, checked_slope(costs, costs.size - 2), costs[costs.size - 1])
  curve = Curve { first, stairs: stairs_of(costs), last, lead_in: :slope, lead_out: :slope }
  proof {
    prove every at, cost in costs { first.cost_along(curve.stairs.held(), start + at) == cost } by {
      table_costs(first, curve.stairs.held(), costs, at)
    }
  }

  curve
}

// Returns the index of the first entry where the slope falls.
fn first_fall(costs: [Int]) -> Int? {
  claim convex_before(costs, result else costs.size - 1)
  claim if result is some(at) { falls_at(costs, at) }

  for at in 1..costs.size - 1 {
    if slope_after(costs, at) < slope_after(costs, at - 1) { return at }
  }

  none
}

// The table has to be convex, with at least two entries and with slopes that are within the limit.
fn stairs_of(costs: [Int]) -> Stairs {
  spec end = costs.size - 1
  proved require end > 0 and convex_before(costs, end)

  claim result.is_valid() and has_slopes_of(result.held(), costs, end)
  claim starts_with_run(result.held()) and not ends_with_rise(result.held())
  claim total(result.held(), :slope) == (costs[end] - costs[end - 1]) - (costs[1] - costs[0])

  var tree = Tree.new(), steps = List<Step>(), bend = 0, slope = costs[1] - costs[0]
  steps.reserve(min(costs.size - 1, max_steps))
  for at in 1..costs.size - 1 {
    spec all = tree.held() + steps

    invariant tree.is_valid() and has_slopes_of(all, costs, bend) and bend < at
    invariant all.size == 0 or starts_with_run(all) and ends_with_rise(all)
    invariant slope == costs[1] - costs[0] + total(all, :slope)
    invariant every k in bend..at { costs[k + 1] - costs[k] == slope }

    next = costs[at + 1] - costs[at]
    if next == slope { continue }

    step = Step { run: at - bend, rise: next - slope }
    proof one_more_slope(tree.held() + steps, costs, bend, step)
    steps.push(step)
    (bend, slope) = (at, next)
    if steps.size == max_steps {
      tree.push(:latest, steps)
      steps.clear()
    }
  }

  last = Step { run: costs.size - 1 - bend }
  proof one_more_slope(tree.held() + steps, costs, bend, last)
  steps.push(last)
  Stairs.ending_with(tree, steps)
}

fn checked_slope(costs: [Int], at: Int) -> Int fails Problem {
  costs[at + 1].checked_sub(costs[at]) else fail :overflow
}

fn slope_after(costs: [Int], at: Int) -> i128 { i128(costs[at + 1]) - costs[at] }

// An entry lies above the straight line between its neighbors.
spec fn falls_at(costs: [Int], at: Int) -> Bool {
  0 < at < costs.size - 1 and 2 * costs[at] > costs[at - 1] + costs[at + 1]
}

spec fn convex_before(costs: [Int], end: Int) -> Bool {
  every at in 1..end { not falls_at(costs, at) }
}

spec fn slopes_fit(costs: [Int]) -> Bool {
  every at in 1..costs.size {
    -max_coordinate <= costs[at] - costs[at - 1] <= max_coordinate
  }
}
