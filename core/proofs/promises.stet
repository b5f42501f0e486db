// Each promise follows from a merge.
part of promises

pub proof fn merge_is_sum(sum: Outline, a: Outline, b: Outline) {
  claim is_merge(sum, a, b, :position) == is_sum(sum, a, b)
}

pub proof fn merge_is_restriction(now: Outline, was: Outline, low: Int?, high: Int?) {
  require is_usable_range(low, high)

  spec range = free_range(low, high)
  claim is_merge(now, was, range, :position) == is_restricted(now, was, low, high)

  prove every x: Int {
    range.allows(x) == is_in_range(x, low, high) and range.cost(x) == 0
  }
}

pub proof fn merge_is_combination(now: Outline, was: Outline, price: Outline) {
  require now.is_valid(), was.is_valid(), price.is_valid(), is_merge(now, was, price, :slope)
  claim is_combined(now, was, price)

  prove every x: Int, move: Amount {
    not (was.allows(x - move.value) and price.allows(move.value))
      or now.allows(x) and now.cost(x) <= was.cost(x - move.value) + price.cost(move.value)
  } by {
    if was.allows(x - move.value) and price.allows(move.value) {
      merge_is_cheapest(now, was, price, x - move.value, move.value)
    }
  }

  prove every x: Int {
    not now.allows(x) or any move: Amount {
      was.allows(x - move.value)
        and price.allows(move.value)
        and now.cost(x) == was.cost(x - move.value) + price.cost(move.value)
    }
  } by {
    if now.allows(x) { merge_is_reached(now, was, price, x) }
  }
}

pub proof fn merge_is_sliding_minimum(now: Outline, was: Outline, least: Int?, most: Int?) {
  spec price = free_range(least, most)

  require now.is_valid(),
    was.is_valid(),
    is_usable_range(least, most),
    is_merge(now, was, price, :slope)

  claim is_sliding_minimum(now, was, least, most)

  free_range_is_valid(least, most)
  merge_is_combination(now, was, price)
  prove every move: Amount {
    price.allows(move.value) == is_in_range(move.value, least, most) and price.cost(move.value) == 0
  } by {
    free_range_at(least, most, move.value)
  }
}

pub proof fn merge_is_shift(now: Outline, was: Outline, amount: Int) {
  spec price = free_range(amount, amount)

  require now.is_valid(), was.is_valid(), is_within_limit(amount), is_merge(now, was, price, :slope)

  claim is_shifted(now, was, amount)

  prove every x: Int {
    now.allows(x) == was.allows(x - amount)
      and (not now.allows(x) or now.cost(x) == was.cost(x - amount))
  } by {
    if now.allows(x) { merge_is_reached(now, was, price, x) }
    if was.allows(x - amount) { merge_is_cheapest(now, was, price, x - amount, amount) }
  }
}

pub proof fn no_overlap_is_reason(a: Outline, b: Outline, axis: Axis) {
  require a.is_valid(), b.is_valid(), not overlap(a, b, axis)

  spec problem = if axis == :position { Problem.infeasible } else { Problem.unbounded }
  claim is_reason(problem, a, b, axis)

  if axis == :slope {
    prove every x: Int, y: Int {
      not (a.allows(x) and b.allows(y)) or has_cheaper_division(a, b, x, y)
    } by {
      if a.allows(x) and b.allows(y) { division_falls_forever(a, b, x, y) }
    }
  }
}

// Two points are those that a merge adds up to make its first corner, or its last.
pub spec fn are_corner_points(
  mine: Point,
  theirs: Point,
  a: Outline,
  b: Outline,
  axis: Axis,
  end: End,
) -> Bool {
  at = if end == :earliest { merge_start(a, b, axis) } else { merge_end(a, b, axis) }
  unit = if end == :earliest { start_unit(a, b, axis) } else { end_unit(a, b, axis) }
  if only_touch(a, b, axis) {
    mine.along(axis) == at
      and theirs.along(axis) == at
      and mine.along(axis.other()) == 0
      and theirs.along(axis.other()) == 0
      and height_from(mine, axis, at) == a.height(axis, at)
      and height_from(theirs, axis, at) == b.height(axis, at)
  } else {
    a.has_point(mine, axis, at, unit) and b.has_point(theirs, axis, at, unit)
  }
}

pub proof fn corner_is_merged(
  corner: Point,
  mine: Point,
  theirs: Point,
  a: Outline,
  b: Outline,
  axis: Axis,
  end: End,
) {
  require are_corner_points(mine, theirs, a, b, axis, end)

  spec at = if end == :earliest { merge_start(a, b, axis) } else { merge_end(a, b, axis) }
  spec unit = if end == :earliest { start_unit(a, b, axis) } else { end_unit(a, b, axis) }
  claim is_merged_point(corner, a, b, axis, at, unit) == corner.is_merged(mine, theirs, axis)
}

pub proof fn far_corner_is_reason(
  mine: Point,
  theirs: Point,
  a: Outline,
  b: Outline,
  axis: Axis,
  end: End,
) {
  require can_merge(a, b, axis), are_corner_points(mine, theirs, a, b, axis, end)
  claim mine.can_merge_with(theirs, axis) or is_reason(:overflow, a, b, axis)

  if not mine.can_merge_with(theirs, axis) {
    prove every curve: Curve { not is_merge(curve.outline(), a, b, axis) } by {
      merge_has_corners(curve.outline(), a, b, axis)
      corner = if end == :earliest { curve.outline().first } else { curve.outline().last }
      corner_is_merged(corner, mine, theirs, a, b, axis, end)
    }
  }
}
