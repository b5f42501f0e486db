// Shortcuts for the merges that plans make most often. Each gives the same result as the general
// merge, but skips its search for where the staircases overlap.
part of curve

// No point within max_coordinate of a corner is so far from it in cost as to pass max_cost.
const safe_cost: i128 = 60_000_000_000_000_000_000_000_000_000_000_000_000

// A sum or a combination that only shifts or tilts a curve is a merge with a straight staircase.
inline fn Curve.can_slide_by(self, line: Curve, axis: Axis) -> Bool {
  line.is_straight_along(axis) and not @is_straight_along(axis.other())
}

// Merges with the staircase that goes straight along an axis through a point.
inline fn Curve.slide_by(edit self, line: Point, axis: Axis) fails Problem {
  first = @first.merged_with(line.slid_to(axis, @first.along(axis)), axis)
  last = @last.merged_with(line.slid_to(axis, @last.along(axis)), axis)
  (@first, @last) = (first, last)
}

// Says whether a merge would keep the whole of both staircases, and this one's leads. Then it only
// has to splice in the other's pieces.
internal inline fn Curve.can_splice(self, other: Curve, axis: Axis) -> Bool {
  other.lead_in == axis
    and other.lead_out == axis
    and other.stairs.fits_window()
    and not other.stairs.size.is_empty()
    and not @is_straight_along(axis)
    and (@lead_in == axis or @first.along(axis) < other.first.along(axis))
    and (@lead_out == axis or other.last.along(axis) < @last.along(axis))
}

// Returns the first and last corners after a splice, given those of the other staircase.
inline fn Curve.spliced_ends(self, first: Point, last: Point, axis: Axis) -> (Point, Point)
    fails Problem {
  from = min(@first.along(axis), first.along(axis))
  to = max(@last.along(axis), last.along(axis))
  (
    @first.slid_to(axis, from).merged_with(first.slid_to(axis, from), axis),
    @last.slid_to(axis, to).merged_with(last.slid_to(axis, to), axis),
  )
}

// Splices in a penalty that has one bend.
fn Curve.splice_bend(edit self, position: Int, before: Int, after: Int, cost: i128) fails Problem {
  bend = Point { position, slope: before, cost }
  offset = position - @first.position
  (@first, @last) = @spliced_ends(bend, Point { ..bend, slope: after }, :position)
  _ = @stairs.insert(:position, offset, after - before)
}

// Splices in a free move, and returns where the lowest interval was, from its least to its most.
internal inline fn Curve.splice_move(edit self, least: Int, most: Int) -> (Int, Int) fails Problem {
  Point { position, slope, .. } = @first
  first = Point { position: least, slope: 0, cost: 0 }
  (@first, @last) = @spliced_ends(first, Point { ..first, position: most }, :slope)
  (from, to) = @stairs.insert(:slope, -slope, most - least)
  (position + from, position + to)
}

// Splices in a price, and visits where the two curves had each of its slopes, from the least up.
internal inline fn Curve.splice_price(edit self, price: Curve, visit: fn(Pairing)) fails Problem {
  ends = @spliced_ends(price.first, price.last, :slope)

  // The rest's positions are counted from `origin`, which makes up for the runs spliced so far.
  var origin = @first.position, lowest_slope = @first.slope
  var position = price.first.position, slope = price.first.slope
  (@first, @last) = ends
  for at in 0..price.stairs.step_count() {
    Step { run, rise } = price.stairs.step(at)
    (from, to) = @stairs.insert(:slope, slope - lowest_slope, run)
    visit(Pairing {
      part: Interval { low: position, high: position + run },
      rest: Interval { low: origin + from, high: origin + to },
    })

    lowest_slope = min(lowest_slope, slope)
    (origin, position, slope) = (origin - run, position + run, slope + rise)
  }
}

// Says whether a restriction leaves some of the staircase's width, and surely can't overflow.
inline fn Curve.can_clip(self, low: Int?, high: Int?) -> Bool {
  from = low else @first.position
  to = high else @last.position
  from < to
    and from < @last.position
    and @first.position < to
    and -max_coordinate <= from
    and to <= max_coordinate
    and -safe_cost <= @first.cost <= safe_cost
    and -safe_cost <= @last.cost <= safe_cost
    and not @stairs.size.is_empty()
}

inline fn Curve.clip_start(edit self, low: Int) {
  offset = low - @first.position
  if offset >= 0 {
    @first = @first.after(@stairs.trim_start(:position, offset))
  } else if @lead_in == :position {
    @first = @first.slid_to(:position, low)
    _ = @stairs.insert(:slope, 0, -offset)
  }

  @lead_in = :slope
}

inline fn Curve.clip_end(edit self, high: Int) {
  distance = @last.position - high
  if distance >= 0 {
    @last = @last.before(@stairs.trim_end(:position, distance))
  } else if @lead_out == :position {
    @last = @last.slid_to(:position, high)
    _ = @stairs.insert(:slope, @stairs.size.rise, -distance)
  }

  @lead_out = :slope
}

fn Curve.clip(edit self, low: Int?, high: Int?) {
  if low is some(from) { @clip_start(from) }
  if high is some(to) { @clip_end(to) }
}
