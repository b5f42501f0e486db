// The operations that change a curve. Each is a merge of two staircases.
//
// Adding two curves adds their slopes at each position. Combining them adds their positions at each
// slope, since a total is shared most cheaply when both parts have the same slope. So the two are
// one algorithm, with the axes swapped. Each operation first tries a shortcut from splicing.stet.
part of curve

// Adds another curve's cost at each position, and keeps the positions that both allow. Fails with
// :infeasible if there are none.
pub inline fn Curve.add(edit self, take other: Curve) fails Problem {
  claim if fails { identical(self, old self) }
  claim if succeeds { is_sum(@outline(), (old self).outline(), other.outline()) } by {
    merge_is_sum(@outline(), (old self).outline(), other.outline())
  }

  claim if fails problem {
    is_reason(problem, (old self).outline(), other.outline(), :position)
  }

  Curve { first, last, lead_in, lead_out, .. } = other
  if first.position == last.position and lead_in == :position and lead_out == :position {
    if first.slope == last.slope {
      if @try_tilt(first.slope, first.cost, proof_only(other.outline())) { return }
    } else if @try_bend(
      first.position,
      first.slope,
      last.slope,
      first.cost,
      proof_only(other.outline()),
    ) {
      return
    }
  }

  @merge(other, :position)
}

// Keeps only the positions from `low` to `high`, including both. An end that's none is open. Fails
// with :infeasible if no position would be left.
pub inline fn Curve.restrict(edit self, low: Int?, high: Int?) fails Problem {
  claim if fails { identical(self, old self) }
  claim if succeeds { is_usable_range(low, high) }
  claim if succeeds { is_restricted(@outline(), (old self).outline(), low, high) } by {
    merge_is_restriction(@outline(), (old self).outline(), low, high)
  }

  claim if fails problem {
    is_range_reason(problem, (old self).outline(), low, high, :position)
  }

  if not @try_clip(low, high) { @merge_range(low, high, :position) }
}

// Shares each total between this curve and another in the cheapest way. The new cost at x is the
// least of `self(x - d) + other(d)` over every d, so `other` can also be the price of a move by d.
// Fails with :unbounded if moving ever further would be ever cheaper.
pub fn Curve.combine(edit self, take other: Curve) fails Problem {
  spec was = (old self).outline()

  claim if fails { identical(self, old self) }
  claim if succeeds { is_merge(@outline(), was, other.outline(), :slope) }
  claim if succeeds { is_combined(@outline(), was, other.outline()) } by {
    merge_is_combination(@outline(), was, other.outline())
  }

  claim if fails problem { is_reason(problem, was, other.outline(), :slope) }

  // A splice goes through all of `other`, where the general merge goes through the smaller curve.
  if @can_splice(other) and not other.is_long_beside(self) {
    var no_words = List<Int>()
    @splice(other, favored: none, edit no_words)
  } else {
    @merge(other, :slope)
  }
}

// Allows a free move by any amount from `least` to `most`, which is a sliding minimum. The new cost
// at x is the lowest from `x - most` to `x - least`. A limit that's none is open.
//
// Fails with :infeasible if least is above most, and with :unbounded if an open limit would let the
// cost fall forever.
pub fn Curve.allow_move(edit self, least: Int?, most: Int?) fails Problem {
  spec was = (old self).outline()

  claim if fails { identical(self, old self) }
  claim if succeeds { is_sliding_minimum(@outline(), was, least, most) } by {
    merge_is_sliding_minimum(@outline(), was, least, most)
  }

  claim if fails problem { is_range_reason(problem, was, least, most, :slope) }

  if (least, most) is (some(from), some(to)) and @try_move(from, to) is not none { return }
  @merge_range(least, most, :slope)
}

// Moves the cost at each x to `x + amount`, in constant time.
pub inline fn Curve.shift(edit self, amount: Int) fails Problem {
  spec was = (old self).outline()

  claim if fails { identical(self, old self) }
  claim if succeeds {
    is_within_limit(amount) and is_merge(@outline(), was, free_range(amount, amount), :slope)
  }

  claim if succeeds { is_shifted(@outline(), was, amount) } by {
    merge_is_shift(@outline(), was, amount)
  }

  claim if fails problem { is_range_reason(problem, was, amount, amount, :slope) }

  if not @try_shift(amount) { @merge_range(amount, amount, :slope) }
}

// It's apart from its callers so that their shortcuts needn't build a curve.
fn Curve.merge_range(edit self, low: Int?, high: Int?, axis: Axis) fails Problem {
  spec was = (old self).outline()

  claim if fails problem {
    identical(self, old self) and is_range_reason(problem, was, low, high, axis)
  }

  claim if succeeds {
    is_usable_range(low, high) and is_merge(@outline(), was, free_range(low, high), axis)
  }

  @merge(Curve.between(low, high), axis)
}

// Lines two staircases up along an axis, and adds their other coordinates.
fn Curve.merge(edit self, take other: Curve, axis: Axis) fails Problem {
  spec a = (old self).outline()
  spec b = (old other).outline()

  claim if fails { identical(self, old self) }
  claim if succeeds { is_merge(@outline(), a, b, axis) }
  claim if fails problem { is_reason(problem, a, b, axis) }
  claim if (old self).extent(axis).intersection((old other).extent(axis)) is some(both) {
    if succeeds { @extent(axis) == both } else { fails :overflow }
  } else if axis == :position {
    fails :infeasible
  } else {
    fails :unbounded
  }

  common = @common_extent(other, axis)
  across = axis.other()
  proof merge_bounds(a, b, axis)

  // With only one coordinate in common, all that's left is a straight line.
  if common.low is some(value) and common.high == value {
    mine = @point_at(axis, value, :earliest).slid_to(across, 0)
    theirs = other.point_at(axis, value, :earliest).slid_to(across, 0)
    proof far_corner_is_reason(mine, theirs, a, b, axis, :earliest)
    self = corner(mine.merged_with(theirs, axis), across, across)
    return
  }

  // Every other corner will lie between these two, so nothing can fail once they're checked.
  (from, to) = outer_corners(self, other, axis, common)
  (my_first, my_last) = @points_inside(axis, from, to, common)
  (their_first, their_last) = other.points_inside(axis, from, to, common)
  proof far_corner_is_reason(my_first, their_first, a, b, axis, :earliest)
  proof far_corner_is_reason(my_last, their_last, a, b, axis, :latest)
  first = my_first.merged_with(their_first, axis)
  last = my_last.merged_with(their_last, axis)

  // The larger staircase is kept, so that the work depends on the smaller.
  is_swapped = other.has_more_steps_than(self)
  if is_swapped { swap(edit self, edit other) }
  (kept_first, kept_last) = if is_swapped { (their_first, their_last) } else { (my_first, my_last) }
  spec kept = @outline()
  proof can_be_refitted(
    kept,
    axis,
    kept_first,
    kept_last,
    start_unit(a, b, axis),
    end_unit(a, b, axis),
  )
  refit(edit @stairs, (@first, @last), axis, kept_first, kept_last, proof_only(kept))

  spec refitted = @stairs.held()
  other.put_pieces_in(edit @stairs, axis, from, common, proof_only(to))

  (@first, @last) = (first, last)
  @lead_in = if common.low is none { axis } else { across }
  @lead_out = if common.high is none { axis } else { across }
  proof {
    corner_is_merged(first, my_first, their_first, a, b, axis, :earliest)
    corner_is_merged(last, my_last, their_last, a, b, axis, :latest)
    corners_are_symmetric(@outline(), a, b, axis)
    pieces_make_merge(@outline(), kept, other.outline(), refitted, axis, kept_first, kept_last)
  }
}

// Returns the coordinates along an axis that both staircases cover.
fn Curve.common_extent(self, other: Curve, axis: Axis) -> Interval fails Problem {
  spec a = @outline()
  spec b = other.outline()

  claim succeeds == overlap(a, b, axis)
  claim if succeeds {
    result.low == common_low(a, b, axis) and result.high == common_high(a, b, axis)
  }

  claim if succeeds { @extent(axis).intersection(other.extent(axis)) == result }
  claim if fails problem {
    problem == (if axis == :position { :infeasible } else { :unbounded })
      and is_reason(problem, a, b, axis)
  }

  proof if not overlap(a, b, axis) { no_overlap_is_reason(a, b, axis) }
  proof outline_facts(a, axis)
  proof outline_facts(b, axis)

  @extent(axis).intersection(other.extent(axis)) else {
    fail if axis == :position { :infeasible } else { :unbounded }
  }
}

// Puts each of this curve's pieces that's at a right angle to an axis into some stairs, which go
// along that axis from one coordinate to another.
fn Curve.put_pieces_in(
  self,
  edit stairs: Stairs,
  axis: Axis,
  from: Int,
  common: Interval,
  to: ProofOnly<Int>,
) {
  spec outline = @outline()
  spec was = (old stairs).held()
  spec first_unit = from - Int(common.low is none)
  spec last_unit = to - Int(common.high is not none)
  proved require stairs.is_valid() and total(was, axis) == to - from and first_unit <= last_unit
  proved require (common.low else from) == from and (common.high else to) == to
  proved require outline.holds_merge(axis, from, first_unit, to, last_unit)

  claim stairs.is_valid()
  claim has_pieces_of(
    was,
    stairs.held(),
    outline.steps,
    axis,
    from - @first.along(axis),
    first_unit - from,
    last_unit - from,
  )

  var start = @first.along(axis)
  @stairs.each_step((at, step) => {
    invariant start == @first.along(axis) + total(outline.steps[..at], axis)
    invariant has_pieces_of(
      was,
      stairs.held(),
      outline.steps[..at],
      axis,
      from - @first.along(axis),
      first_unit - from,
      last_unit - from,
    )

    // A step's rise comes after its run.
    value = if axis == :position { start + step.run } else { start }
    length = step.along(axis.other())
    start += step.along(axis)
    spec then = stairs.held()
    proof piece_is_inside(outline, axis, at)

    // A piece at an end of the extent is lost in the endless line that starts there.
    if length > 0 and common.has(value) and common.low != value and common.high != value {
      stairs.insert(axis, value - from, length)
    }

    proof one_more_piece(
      was,
      then,
      stairs.held(),
      outline.steps,
      at,
      axis,
      from - @first.along(axis),
      first_unit - from,
      last_unit - from,
    )
  })
}

// Returns where along the axis a merged staircase has its first and last corners.
fn outer_corners(a: Curve, b: Curve, axis: Axis, common: Interval) -> (Int, Int) {
  proved require common.low == common_low(a.outline(), b.outline(), axis)
  proved require common.high == common_high(a.outline(), b.outline(), axis)

  claim result.0 == merge_start(a.outline(), b.outline(), axis)
  claim result.1 == merge_end(a.outline(), b.outline(), axis)

  (from, to) = if a.is_straight_along(axis) {
    (b.first.along(axis), b.last.along(axis))
  } else if b.is_straight_along(axis) {
    (a.first.along(axis), a.last.along(axis))
  } else {
    (min(a.first.along(axis), b.first.along(axis)), max(a.last.along(axis), b.last.along(axis)))
  }

  (common.low else from, common.high else to)
}

// Returns the ends of the part of this staircase that a merge keeps.
fn Curve.points_inside(self, axis: Axis, from: Int, to: Int, common: Interval) -> (Point, Point) {
  claim @outline().has_point(result.0, axis, from, from - Int(common.low is none))
  claim @outline().has_point(result.1, axis, to, to - Int(common.high is not none))

  first = @point_at(axis, from, if common.low is none { :earliest } else { :latest })
  last = @point_at(axis, to, if common.high is none { :latest } else { :earliest })
  (first, last)
}

// Lengthens or trims the steps so that they go from one point to another. Lengthening comes first,
// since both points may lie past the same end.
fn refit(
  edit stairs: Stairs,
  ends: (Point, Point),
  axis: Axis,
  first: Point,
  last: Point,
  outline: ProofOnly<Outline>,
) {
  proved require stairs.is_valid()
    and stairs.held() == outline.steps
    and ends == (outline.first, outline.last)
  proved require can_refit(outline, axis, first, last)

  claim stairs.is_valid() and is_followed_between(outline, stairs.held(), axis, first, last)

  (start, end) = ends
  across = axis.other()
  gap_before = start.along(axis) - first.along(axis)
  gap_after = last.along(axis) - end.along(axis)
  spec (from, to) = (first.along(axis), last.along(axis))
  spec (lowest, highest) = (min(from, start.along(axis)), max(to, end.along(axis)))
  proof refit_facts(outline, axis, from, to)

  if gap_before > 0 {
    stairs.insert(across, 0, gap_before)
    proof followed_back(
      outline,
      outline.steps,
      stairs.held(),
      axis,
      from,
      end.along(axis),
      end.along(across),
    )
  }

  if gap_after > 0 {
    spec was = stairs.held()
    stairs.insert(across, end.along(across) - start.along(across), gap_after)
    proof followed_on(outline, was, stairs.held(), axis, lowest, start.along(across), to)
  }

  trims_start = gap_before <= 0 and first != start
  trims_end = gap_after <= 0 and last != end
  if first.along(axis) == last.along(axis) and (trims_start or trims_end) {
    stairs = Stairs.new()
    return
  }

  if trims_end {
    spec was = stairs.held()
    gone = stairs.trim_end(axis, -gap_after)
    proof followed_until(
      outline,
      was,
      stairs.held(),
      axis,
      lowest,
      start.along(across),
      highest,
      end.along(across),
      to,
      gone,
    )
  }

  if trims_start { _ = stairs.trim_start(axis, -gap_before) }
}
