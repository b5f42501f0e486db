// The reasons that an operation is refused, and the limits that keep its arithmetic exact.

// The largest size of a position or a slope. The sum or the difference of two fits in an Int.
pub const max_coordinate = 4_000_000_000_000_000_000

// The largest size of the cost at a curve's first or last bend. It leaves room in an i128 for the
// cost at every other Int.
pub const max_cost: i128 = 100_000_000_000_000_000_000_000_000_000_000_000_000

pub type Problem =
  | infeasible       // No position would be allowed.
  | unbounded        // The cost falls forever, so there's no minimum.
  | not_convex(Int)  // The slope after this position is less than the slope before it.
  | overflow         // A number would pass max_coordinate or max_cost.

pub Problem is Shown {
  fn text(self) -> Text {
    match self {
      :infeasible => "no position is allowed"
      :unbounded => "the cost falls without limit"
      :not_convex(position) => "the costs aren't convex: the slope falls at position {position}"
      :overflow => "a position, a slope or a cost is too large"
    }
  }
}

pub fn checked_coordinate(value: i128) -> Int fails Problem {
  if not -max_coordinate <= value <= max_coordinate { fail :overflow }
  Int(value)
}

pub fn checked_cost(cost: i128) -> i128 fails Problem {
  if not -max_cost <= cost <= max_cost { fail :overflow }
  cost
}

expect "{Problem.infeasible}" == "no position is allowed"
expect "{Problem.unbounded}" == "the cost falls without limit"
expect "{Problem.overflow}" == "a position, a slope or a cost is too large"
