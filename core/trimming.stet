// Dropping the parts of a curve that can't affect a question.
part of curve

// Restricts the range to an interval.
internal fn Curve.keep(edit self, kept: Interval) fails Problem {
  claim if succeeds { is_cut(@outline(), (old self).outline(), range_of(kept)) }

  if kept == everywhere { return }
  @restrict(kept.low, kept.high)
  proof restriction_is_cut(@outline(), (old self).outline(), range_of(kept))
}

// Leaves the curve as it is within an interval, and with no bends outside it. It goes straight on
// from there, since an end of the range would be a bend too, which a move could take past the
// limit.
internal fn Curve.straighten_outside(edit self, kept: Interval) fails Problem {
  claim if succeeds {
    agree_in(@outline(), (old self).outline(), range_of(kept), 0)
  }

  @keep(kept)

  // A single position has no slope to go on at.
  if @is_straight_along(:slope) { return }
  if kept.low == @first.position { @go_straight_on(:earliest) }
  if kept.high == @last.position { @go_straight_on(:latest) }
}

// Also allows the positions past one end of the range, at the slope that the curve has there.
fn Curve.go_straight_on(edit self, end: End) fails Problem {
  spec was = (old self).outline()
  spec rest = if end == :earliest {
    Range { low: was.first.position }
  } else {
    Range { high: was.last.position }
  }

  claim if succeeds { agree_in(@outline(), was, rest, 0) }

  ray = match end {
    :earliest => corner(Point { position: 0, slope: @first.slope, cost: 0 }, :position, :slope)
    :latest => corner(Point { position: 0, slope: @last.slope, cost: 0 }, :slope, :position)
  }

  spec added = ray.outline()
  @combine(ray)
  proof ray_is_unused(@outline(), was, added)
  proof merge_range(@outline(), was, added)
}

// Takes the first corner's cost off every cost, and returns it. That leaves them so far within the
// limit that two such curves can be cut anywhere and merged.
internal fn Curve.zero_first_cost(edit self) -> i128 fails Problem {
  claim if succeeds { agree_in(@outline(), (old self).outline(), Range {}, result) }

  amount = @first.cost
  if amount != 0 { @raise(-amount) }
  amount
}

internal fn Curve.raise(edit self, amount: i128) fails Problem {
  claim if succeeds {
    agree_in(@outline(), (old self).outline(), Range {}, -amount)
  }

  flat = Curve.flat(amount)
  spec added = flat.outline()
  @add(flat)
  proof flat_is_added(@outline(), (old self).outline(), added, amount)
}

// Returns an interval that has every position where the curve has one of some slopes.
internal fn Curve.positions_with_slopes(self, slopes: Interval) -> Interval {
  claim is_steep_outside(@outline(), range_of(result), range_of(slopes))

  proof stretch_is_touched(@outline(), slopes.low else 0)
  proof stretch_is_touched(@outline(), slopes.high else 0)
  covered = @extent(:slope)
  Interval {
    low: if slopes.low is some(least) and covered.has(least) {
      @positions_with_slope(least).low
    } else {
      none
    },
    high: if slopes.high is some(most) and covered.has(most) {
      @positions_with_slope(most).high
    } else {
      none
    },
  }
}
