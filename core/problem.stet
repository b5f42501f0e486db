// The reasons that an operation is refused, and the limits that keep its arithmetic exact.

// The largest size of a position or a slope. The sum or the difference of two fits in an Int.
pub const max_coordinate = 4_000_000_000_000_000_000

// The largest size of the cost at a curve's first or last bend. It leaves room in an i128 for the
// cost at every other Int.
pub const max_cost: i128 = 100_000_000_000_000_000_000_000_000_000_000_000_000

pub type Problem =
  | infeasible       // No position would be allowed.
  | unbounded        // The cost falls forever, so there's no minimum.
  | not_convex(Int)  // The slope after this position is less than the slope before it.
  | overflow         // A number would pass max_coordinate or max_cost.

pub Problem is Shown {
  fn text(self) -> Text {
    match self {
      :infeasible => "no position is allowed"
      :unbounded => "the cost falls without limit"
      :not_convex(position) => "the costs aren't convex: the slope falls at position {position}"
      :overflow => "a position, a slope or a cost is too large"
    }
  }
}

pub inline fn is_coordinate(value: Int) -> Bool { -max_coordinate <= value <= max_coordinate }

pub inline fn checked_coordinate(value: Int) -> Int fails Problem {
  if not is_coordinate(value) { fail :overflow }
  value
}

// Says whether a cost is within 2^124 of 0, which is quick to test. Two such costs and the area of
// any staircase add up to less than max_cost.
pub inline fn has_headroom(cost: i128) -> Bool {
  claim result == (-(1 << 124) <= cost < 1 << 124)

  Int(cost >> 64) >> 60 is -1..=0
}

pub inline fn checked_cost(cost: i128) -> i128 fails Problem {
  claim if -max_cost <= cost <= max_cost { succeeds and result == cost } else { fails :overflow }

  if not has_headroom(cost) and not -max_cost <= cost <= max_cost { fail :overflow }
  cost
}

expect "{Problem.infeasible}" == "no position is allowed"
expect "{Problem.unbounded}" == "the cost falls without limit"
expect "{Problem.overflow}" == "a position, a slope or a cost is too large"
