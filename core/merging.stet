// The operations that change a curve. Each is a merge of two staircases.
//
// Adding two curves adds their slopes at each position. Combining them adds their positions at each
// slope, since a total is shared most cheaply when both parts have the same slope. So the two are
// one algorithm, with the axes swapped. Each operation first tries a shortcut from splicing.stet.
part of curve

// Adds another curve's cost at each position, and keeps the positions that both allow. Fails with
// :infeasible if there are none.
pub inline fn Curve.add(edit self, take other: Curve) fails Problem {
  claim if fails { identical(self, old self) }
  claim every x: Int {
    both_allow = (old self).range().has(x) and (old other).range().has(x)
    if succeeds { @range().has(x) == both_allow } else { fails :overflow or not both_allow }
  }

  Curve { first, last, lead_in, lead_out, .. } = other
  if first.position == last.position and lead_in == :position and lead_out == :position {
    if first.slope == last.slope {
      if @try_tilt(first.slope, first.cost) { return }
    } else if @try_bend(first.position, first.slope, last.slope, first.cost) {
      return
    }
  }

  @merge(other, :position)
}

// Keeps only the positions from `low` to `high`, including both. An end that's none is open. Fails
// with :infeasible if no position would be left.
pub inline fn Curve.restrict(edit self, low: Int?, high: Int?) fails Problem {
  claim if fails { identical(self, old self) }
  claim every x: Int {
    is_kept = (old self).range().has(x) and (low else x) <= x <= (high else x)
    if succeeds { @range().has(x) == is_kept } else { fails :overflow or not is_kept }
  }

  if not @try_clip(low, high) { @merge_range(low, high, :position) }
}

// Shares each total between this curve and another in the cheapest way. The new cost at x is the
// least of `self(x - d) + other(d)` over every d, so `other` can also be the price of a move by d.
// Fails with :unbounded if moving ever further would be ever cheaper.
pub fn Curve.combine(edit self, take other: Curve) fails Problem {
  claim if fails { identical(self, old self) }

  // A splice goes through all of `other`, where the general merge goes through the smaller curve.
  if @can_splice(other) and not (other.stairs is :long(_) and other.has_more_steps_than(self)) {
    @splice(other, _ => {})
  } else {
    @merge(other, :slope)
  }
}

// Allows a free move by any amount from `least` to `most`, which is a sliding minimum. The new cost
// at x is the lowest from `x - most` to `x - least`. A limit that's none is open.
//
// Fails with :infeasible if least is above most, and with :unbounded if an open limit would let the
// cost fall forever.
pub fn Curve.allow_move(edit self, least: Int?, most: Int?) fails Problem {
  claim if fails { identical(self, old self) }

  if (least, most) is (some(from), some(to)) and @try_move(from, to) is not none { return }
  @merge_range(least, most, :slope)
}

// Moves the cost at each x to `x + amount`, in constant time.
pub inline fn Curve.shift(edit self, amount: Int) fails Problem {
  claim if fails { identical(self, old self) }

  if not @try_shift(amount) { @merge_range(amount, amount, :slope) }
}

// It's apart from its callers so that their shortcuts needn't build a curve.
fn Curve.merge_range(edit self, low: Int?, high: Int?, axis: Axis) fails Problem {
  @merge(Curve.between(low, high), axis)
}

// Lines two staircases up along an axis, and adds their other coordinates.
fn Curve.merge(edit self, take other: Curve, axis: Axis) fails Problem {
  claim if fails { identical(self, old self) }
  claim if (old self).extent(axis).intersection((old other).extent(axis)) is some(both) {
    if succeeds { @extent(axis) == both } else { fails :overflow }
  } else if axis == :position {
    fails :infeasible
  } else {
    fails :unbounded
  }

  common = @common_extent(other, axis)
  across = axis.other()

  // With only one coordinate in common, all that's left is a straight line.
  if common.low is some(value) and common.high == value {
    mine = @point_at(axis, value, :earliest).slid_to(across, 0)
    theirs = other.point_at(axis, value, :earliest).slid_to(across, 0)
    self = corner(mine.merged_with(theirs, axis), across, across)
    return
  }

  // Every other corner will lie between these two, so nothing can fail once they're checked.
  (from, to) = outer_corners(self, other, axis, common)
  (my_first, my_last) = @points_inside(axis, from, to, common)
  (their_first, their_last) = other.points_inside(axis, from, to, common)
  first = my_first.merged_with(their_first, axis)
  last = my_last.merged_with(their_last, axis)

  // The larger staircase is kept, so that the work depends on the smaller.
  if other.has_more_steps_than(self) {
    swap(edit self, edit other)
    @refit_stairs(axis, their_first, their_last)
  } else {
    @refit_stairs(axis, my_first, my_last)
  }

  other.each_piece_across(axis, (value, length) => {
    // A piece at an end of the extent is lost in the endless line that starts there.
    if common.has(value) and common.low != value and common.high != value {
      @stairs.insert(axis, value - from, length)
    }
  })

  (@first, @last) = (first, last)
  @lead_in = if common.low is none { axis } else { across }
  @lead_out = if common.high is none { axis } else { across }
}

// Returns the coordinates along an axis that both staircases cover.
fn Curve.common_extent(self, other: Curve, axis: Axis) -> Interval fails Problem {
  @extent(axis).intersection(other.extent(axis)) else {
    fail if axis == :position { :infeasible } else { :unbounded }
  }
}

// Visits each straight piece between the corners that's at a right angle to an axis. It's given
// the piece's coordinate along that axis, and its length.
fn Curve.each_piece_across(self, axis: Axis, visit: fn(Int, Int)) {
  var value = @first.along(axis)
  @stairs.each_step((_, step) => match axis {
    :position => {
      value += step.run
      if step.rise > 0 { visit(value, step.rise) }
    }
    :slope => {
      if step.run > 0 { visit(value, step.run) }
      value += step.rise
    }
  })
}

// Returns where along the axis a merged staircase has its first and last corners.
fn outer_corners(a: Curve, b: Curve, axis: Axis, common: Interval) -> (Int, Int) {
  (from, to) = if a.is_straight_along(axis) {
    (b.first.along(axis), b.last.along(axis))
  } else if b.is_straight_along(axis) {
    (a.first.along(axis), a.last.along(axis))
  } else {
    (min(a.first.along(axis), b.first.along(axis)), max(a.last.along(axis), b.last.along(axis)))
  }

  (common.low else from, common.high else to)
}

// Returns the ends of the part of this staircase that a merge keeps.
fn Curve.points_inside(self, axis: Axis, from: Int, to: Int, common: Interval) -> (Point, Point) {
  claim result.0.along(axis) == from and result.1.along(axis) == to

  first = @point_at(axis, from, if common.low is none { :earliest } else { :latest })
  last = @point_at(axis, to, if common.high is none { :latest } else { :earliest })
  (first, last)
}

// Lengthens or trims the steps so that they go from one point to another. Lengthening comes first,
// since both points may lie past the same end.
fn Curve.refit_stairs(edit self, axis: Axis, first: Point, last: Point) {
  across = axis.other()
  gap_before = @first.along(axis) - first.along(axis)
  gap_after = last.along(axis) - @last.along(axis)
  if gap_before > 0 { @stairs.insert(across, 0, gap_before) }
  if gap_after > 0 {
    @stairs.insert(across, @last.along(across) - @first.along(across), gap_after)
  }

  trims_start = gap_before <= 0 and first != @first
  trims_end = gap_after <= 0 and last != @last
  if first.along(axis) == last.along(axis) and (trims_start or trims_end) {
    @stairs = Stairs.new()
  } else {
    if trims_end { _ = @stairs.trim_end(axis, -gap_after) }
    if trims_start { _ = @stairs.trim_start(axis, -gap_before) }
  }
}
