// The simple curves that others are built from. Each fails with :overflow if its curve would be
// past the limits, and a penalty fails with :not_convex if its weight is negative.
part of curve

// The same cost at every position.
pub inline fn Curve.flat(cost: i128 = 0) -> Curve fails Problem {
  claim if succeeds {
    every x: Int {
      result.outline().allows(x) and result.outline().cost(x) == cost
    }
  }

  claim if -max_cost <= cost <= max_cost { succeeds } else { fails :overflow }

  Curve.linear(0, cost)
}

// Costs `cost_at_zero + slope * x` at each position x.
pub inline fn Curve.linear(slope: Int, cost_at_zero: i128 = 0) -> Curve fails Problem {
  claim if succeeds {
    every x: Int {
      result.outline().allows(x) and result.outline().cost(x) == cost_at_zero + slope * x
    }
  }

  claim if is_within_limit(slope) and -max_cost <= cost_at_zero <= max_cost {
    succeeds
  } else {
    fails :overflow
  }

  corner(Point.checked(0, slope, cost_at_zero), :position, :position)
}

// Allows just one position.
pub inline fn Curve.only_at(position: Int, cost: i128 = 0) -> Curve fails Problem {
  claim if succeeds {
    result.outline().cost(position) == cost
      and every x: Int { result.outline().allows(x) == (x == position) }
  }

  claim if is_within_limit(position) and -max_cost <= cost <= max_cost {
    succeeds
  } else {
    fails :overflow
  }

  corner(Point.checked(position, 0, cost), :slope, :slope)
}

// Allows the positions from `low` to `high`, including both, at no cost. An end that's none is
// open. Fails with :infeasible if low is above high.
pub inline fn Curve.between(low: Int?, high: Int?) -> Curve fails Problem {
  claim if succeeds {
    every x: Int {
      result.outline().allows(x) == is_in_range(x, low, high) and result.outline().cost(x) == 0
    }
  }

  claim if is_usable_range(low, high) {
    succeeds and result.outline() == free_range(low, high)
  } else if is_in_range(low else high else 0, low, high) {
    fails :overflow
  } else {
    fails :infeasible
  }

  match (low, high) {
    (none, none) => corner(Point.checked(0, 0, 0), :position, :position)
    (some(from), none) => corner(Point.checked(from, 0, 0), :slope, :position)
    (none, some(to)) => corner(Point.checked(to, 0, 0), :position, :slope)
    (some(from), some(to)) => {
      if from > to { fail :infeasible }
      if from == to { return corner(Point.checked(from, 0, 0), :slope, :slope) }
      one_piece(Point.checked(from, 0, 0), :position, checked_coordinate(to))
    }
  }
}

// Costs `weight` for each unit of distance from the target.
pub inline fn Curve.distance(target: Int, weight: Int = 1) -> Curve fails Problem {
  claim if succeeds {
    every x: Int {
      result.outline().allows(x)
        and result.outline().cost(x) == weight * max(x - target, target - x)
    }
  }

  claim if fails problem { is_penalty_reason(problem, target, weight) }

  hinge(target, weight, below: 1, above: 1)
}

// Costs `weight` for each unit above the target, and nothing below it.
pub inline fn Curve.excess(target: Int, weight: Int = 1) -> Curve fails Problem {
  claim if succeeds {
    every x: Int {
      result.outline().allows(x) and result.outline().cost(x) == weight * max(x - target, 0)
    }
  }

  claim if fails problem { is_penalty_reason(problem, target, weight) }

  hinge(target, weight, below: 0, above: 1)
}

// Costs `weight` for each unit below the target, and nothing above it.
pub inline fn Curve.shortfall(target: Int, weight: Int = 1) -> Curve fails Problem {
  claim if succeeds {
    every x: Int {
      result.outline().allows(x) and result.outline().cost(x) == weight * max(target - x, 0)
    }
  }

  claim if fails problem { is_penalty_reason(problem, target, weight) }

  hinge(target, weight, below: 1, above: 0)
}

// `below` and `above` are 1 for a side of the target that's charged, and 0 for one that isn't.
inline fn hinge(target: Int, weight: Int, below: Int, above: Int) -> Curve fails Problem {
  proved require 0 <= below <= 1 and 0 <= above <= 1 and below + above > 0

  claim if succeeds {
    every x: Int {
      result.outline().allows(x)
        and result.outline().cost(x)
          == weight * (above * max(x - target, 0) + below * max(target - x, 0))
    }
  }

  claim if fails problem { is_penalty_reason(problem, target, weight) }

  if weight < 0 { fail :not_convex(target) }

  // With no weight it's a straight line, whose corner is at 0.
  position = if weight == 0 { 0 } else { target }
  steepness = checked_coordinate(weight)
  one_piece(Point.checked(position, -below * steepness, 0), :slope, above * steepness)
}

// A staircase with no steps.
inline fn corner(point: Point, lead_in: Axis, lead_out: Axis) -> Curve {
  proved require fits(point) and (lead_in != lead_out or point.along(lead_in) == 0)

  claim result.outline() == Outline { first: point, steps: [], last: point, lead_in, lead_out }
  claim every x: Int { result.outline().cost(x) == height_from(point, :position, x) }

  Curve { first: point, stairs: Stairs.new(), last: point, lead_in, lead_out }
}

// A staircase that turns at `first`, follows the axis as far as `end`, and turns back.
inline fn one_piece(first: Point, axis: Axis, end: Int) -> Curve {
  proved require fits(first) and is_within_limit(end)
  proved require first.along(axis) < end
    or first.along(axis) == end and first.along(axis.other()) == 0
  proved require axis == :slope or -max_cost <= height_from(first, axis, end) <= max_cost

  claim is_one_piece(result.outline(), axis)
    and result.first == first
    and result.last.along(axis) == end
  claim every x: Int {
    result.outline().cost(x)
      == height_from(first, :position, x)
        + (result.last.slope - first.slope) * max(x - first.position, 0)
  } by {
    one_piece_costs(result.outline(), axis, x)
  }

  across = axis.other()
  length = end - first.along(axis)
  stairs = Stairs.new(if axis == :position { Step { run: length } } else { Step { rise: length } })
  curve = Curve { first, stairs, last: first.slid_to(axis, end), lead_in: across, lead_out: across }
  proof one_piece_costs(curve.outline(), axis, 0)
  curve
}
