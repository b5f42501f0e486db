// What each operation promises, in the words of a full table: which positions are allowed, and what
// each one costs. None of this file is compiled.
import ./curve { Curve }
import ./outline {
  Amount, Outline, can_merge, division_falls_forever, end_unit, free_range, free_range_at,
  free_range_is_valid, has_cheaper_division, height_from, is_in_range, is_merge, is_merged_point,
  is_usable_range, is_within_limit, merge_end, merge_has_corners, merge_is_cheapest,
  merge_is_reached, merge_start, only_touch, overlap, start_unit,
}
import ./point { Point }
import ./problem { Problem }
import ./step { Axis, End }

part proofs/promises

// It allows the positions that both do, for the sum of their costs.
pub spec fn is_sum(sum: Outline, a: Outline, b: Outline) -> Bool {
  opaque

  every x: Int {
    sum.allows(x) == (a.allows(x) and b.allows(x))
      and (not sum.allows(x) or sum.cost(x) == a.cost(x) + b.cost(x))
  }
}

pub spec fn is_restricted(now: Outline, was: Outline, low: Int?, high: Int?) -> Bool {
  opaque

  every x: Int {
    now.allows(x) == (was.allows(x) and is_in_range(x, low, high))
      and (not now.allows(x) or now.cost(x) == was.cost(x))
  }
}

pub spec fn is_shifted(now: Outline, was: Outline, amount: Int) -> Bool {
  opaque

  every x: Int {
    now.allows(x) == was.allows(x - amount)
      and (not now.allows(x) or now.cost(x) == was.cost(x - amount))
  }
}

pub spec fn is_mirrored(now: Outline, was: Outline) -> Bool {
  opaque

  every x: Amount {
    now.allows(x.value) == was.allows(-x.value) and now.cost(x.value) == was.cost(-x.value)
  }
}

// Its cost at x is the least of `was(x - move) + price(move)`: no move is cheaper, and one is as
// cheap.
pub spec fn is_combined(now: Outline, was: Outline, price: Outline) -> Bool {
  opaque

  (every x: Int, move: Amount {
    not (was.allows(x - move.value) and price.allows(move.value))
      or now.allows(x) and now.cost(x) <= was.cost(x - move.value) + price.cost(move.value)
  })
    and every x: Int {
      not now.allows(x) or any move: Amount {
        was.allows(x - move.value)
          and price.allows(move.value)
          and now.cost(x) == was.cost(x - move.value) + price.cost(move.value)
      }
    }
}

// The same, for a move from `least` to `most` that's free.
pub spec fn is_sliding_minimum(now: Outline, was: Outline, least: Int?, most: Int?) -> Bool {
  opaque

  (every x: Int, move: Amount {
    not (was.allows(x - move.value) and is_in_range(move.value, least, most))
      or now.allows(x) and now.cost(x) <= was.cost(x - move.value)
  })
    and every x: Int {
      not now.allows(x) or any move: Amount {
        was.allows(x - move.value)
          and is_in_range(move.value, least, most)
          and now.cost(x) == was.cost(x - move.value)
      }
    }
}

// Says whether a problem is why two curves can't be added, along :position, or combined, along
// :slope.
pub spec fn is_reason(problem: Problem, a: Outline, b: Outline, axis: Axis) -> Bool {
  opaque

  match problem {
    :infeasible => axis == :position and every x: Int { not (a.allows(x) and b.allows(x)) }
    :unbounded => axis == :slope and every x: Int, y: Int {
      not (a.allows(x) and b.allows(y)) or has_cheaper_division(a, b, x, y)
    }
    // There's an answer, but no curve that's within the limits could hold it.
    :overflow => overlap(a, b, axis)
      and every curve: Curve { not is_merge(curve.outline(), a, b, axis) }
    :not_convex(_) => false
  }
}

// The same, for a restriction to a range, or a free move by any amount in one.
pub spec fn is_range_reason(
  problem: Problem,
  a: Outline,
  low: Int?,
  high: Int?,
  axis: Axis,
) -> Bool {
  if is_usable_range(low, high) { return is_reason(problem, a, free_range(low, high), axis) }
  problem == if is_in_range(low else high else 0, low, high) { :overflow } else { :infeasible }
}

// Says whether a problem is why a penalty can't be made.
pub spec fn is_penalty_reason(problem: Problem, target: Int, weight: Int) -> Bool {
  if weight < 0 { return problem == :not_convex(target) }
  problem == :overflow and not (is_within_limit(target) and is_within_limit(weight))
}
