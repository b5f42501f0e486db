// Lemmas about merging two curves.
part of outline

// The coordinates that two staircases both cover start or end here, unless both go on forever.
pub spec fn common_low(a: Outline, b: Outline, axis: Axis) -> Int? {
  if a.lead_in == axis and b.lead_in == axis { return none }
  if a.lead_in == axis { return b.first.along(axis) }
  if b.lead_in == axis {
    a.first.along(axis)
  } else {
    max(a.first.along(axis), b.first.along(axis))
  }
}

pub spec fn common_high(a: Outline, b: Outline, axis: Axis) -> Int? {
  if a.lead_out == axis and b.lead_out == axis { return none }
  if a.lead_out == axis { return b.last.along(axis) }
  if b.lead_out == axis { a.last.along(axis) } else { min(a.last.along(axis), b.last.along(axis)) }
}

// The staircases have just one coordinate in common.
pub spec fn only_touch(a: Outline, b: Outline, axis: Axis) -> Bool {
  common_low(a, b, axis) is some(low) and common_high(a, b, axis) == low
}

// Where along the axis a merge has its first corner.
pub spec fn merge_start(a: Outline, b: Outline, axis: Axis) -> Int {
  if common_low(a, b, axis) is some(low) { return low }
  if a.is_straight(axis) { return b.first.along(axis) }
  if b.is_straight(axis) {
    a.first.along(axis)
  } else {
    min(a.first.along(axis), b.first.along(axis))
  }
}

pub spec fn merge_end(a: Outline, b: Outline, axis: Axis) -> Int {
  if common_high(a, b, axis) is some(high) { return high }
  if a.is_straight(axis) { return b.last.along(axis) }
  if b.is_straight(axis) { a.last.along(axis) } else { max(a.last.along(axis), b.last.along(axis)) }
}

// The unit along the axis that has the same level as a merge's first corner.
pub spec fn start_unit(a: Outline, b: Outline, axis: Axis) -> Int {
  merge_start(a, b, axis) - Int(common_low(a, b, axis) is none)
}

pub spec fn end_unit(a: Outline, b: Outline, axis: Axis) -> Int {
  merge_end(a, b, axis) - Int(common_high(a, b, axis) is not none)
}

// A point is on a curve, at a coordinate and at the level of a unit beside it.
pub spec fn Outline.has_point(self, point: Point, axis: Axis, at: Int, unit: Int) -> Bool {
  point.along(axis) == at
    and point.along(axis.other()) == @across(axis, unit)
    and height_from(point, axis, at) == @height(axis, at)
}

// The same, for the sum of two curves' points.
pub spec fn is_merged_point(
  point: Point,
  a: Outline,
  b: Outline,
  axis: Axis,
  at: Int,
  unit: Int,
) -> Bool {
  point.along(axis) == at
    and point.along(axis.other())
      == if only_touch(a, b, axis) { 0 } else { a.across(axis, unit) + b.across(axis, unit) }
    and height_from(point, axis, at) == a.height(axis, at) + b.height(axis, at)
}

pub spec fn has_merged_corners(merged: Outline, a: Outline, b: Outline, axis: Axis) -> Bool {
  is_merged_point(merged.first, a, b, axis, merge_start(a, b, axis), start_unit(a, b, axis))
    and is_merged_point(merged.last, a, b, axis, merge_end(a, b, axis), end_unit(a, b, axis))
    and (merged.lead_in == axis) == (common_low(a, b, axis) is none)
    and (merged.lead_out == axis) == (common_high(a, b, axis) is none)
}

pub spec fn has_merged_steps(merged: Outline, a: Outline, b: Outline, axis: Axis) -> Bool {
  merged.has_size_of_steps() and every at in merged.first.along(axis)..merged.last.along(axis) {
    merged.across(axis, at) == a.across(axis, at) + b.across(axis, at)
  }
}

pub spec fn can_merge(a: Outline, b: Outline, axis: Axis) -> Bool {
  a.is_valid() and b.is_valid() and overlap(a, b, axis)
}

pub proof fn merge_bounds(a: Outline, b: Outline, axis: Axis) {
  require can_merge(a, b, axis)

  spec (from, to) = (merge_start(a, b, axis), merge_end(a, b, axis))
  claim from <= to, is_within_limit(from), is_within_limit(to)
  claim a.covers(axis, from), b.covers(axis, from), a.covers(axis, to), b.covers(axis, to)
  claim only_touch(a, b, axis) or start_unit(a, b, axis) <= end_unit(a, b, axis)
  claim a.holds_merge(axis, from, start_unit(a, b, axis), to, end_unit(a, b, axis))
  claim b.holds_merge(axis, from, start_unit(a, b, axis), to, end_unit(a, b, axis))
}

// Where a merge has no end, it keeps all of a curve's steps on that side.
pub spec fn Outline.holds_merge(
  self,
  axis: Axis,
  from: Int,
  first_unit: Int,
  to: Int,
  last_unit: Int,
) -> Bool {
  (first_unit == from
      or first_unit == from - 1 and (@steps.size == 0 or from <= @first.along(axis)))
    and (last_unit == to - 1 or last_unit == to and (@steps.size == 0 or to >= @last.along(axis)))
}

// A merge that has no start turns first where one of its curves does.
proof fn first_turn(a: Outline, b: Outline, axis: Axis, at: Int) {
  require can_merge(a, b, axis), common_low(a, b, axis) is none

  spec from = merge_start(a, b, axis)
  spec rise = a.across(axis, at)
    + b.across(axis, at)
    - a.first.along(axis.other())
    - b.first.along(axis.other())
  claim if at < from or a.is_straight(axis) and b.is_straight(axis) { rise == 0 }
  claim if at >= from
      and common_high(a, b, axis) != from
      and not (a.is_straight(axis) and b.is_straight(axis)) {
    rise > 0
  }

  outline_facts(a, axis)
  outline_facts(b, axis)
  across_bounds(a, axis, at)
  across_bounds(b, axis, at)
  across_grows(a, axis, a.first.along(axis), at)
  across_grows(b, axis, b.first.along(axis), at)
}

proof fn last_turn(a: Outline, b: Outline, axis: Axis, at: Int) {
  require can_merge(a, b, axis), common_high(a, b, axis) is none

  spec to = merge_end(a, b, axis)
  spec rise = a.last.along(axis.other())
    + b.last.along(axis.other())
    - a.across(axis, at)
    - b.across(axis, at)
  claim if at >= to or a.is_straight(axis) and b.is_straight(axis) { rise == 0 }
  claim if at < to
      and common_low(a, b, axis) != to
      and not (a.is_straight(axis) and b.is_straight(axis)) {
    rise > 0
  }

  outline_facts(a, axis)
  outline_facts(b, axis)
  across_bounds(a, axis, at)
  across_bounds(b, axis, at)
  across_grows(a, axis, at, a.last.along(axis) - 1)
  across_grows(b, axis, at, b.last.along(axis) - 1)
}

proof fn merged_across(merged: Outline, a: Outline, b: Outline, axis: Axis, at: Int) {
  require can_merge(a, b, axis),
    has_merged_corners(merged, a, b, axis),
    has_merged_steps(merged, a, b, axis)
  require merged.covers(axis, at), merged.covers(axis, at + 1)
  claim merged.across(axis, at) == a.across(axis, at) + b.across(axis, at)

  across_bounds(merged, axis, at)
  if at < merged.first.along(axis) {
    first_turn(a, b, axis, at)
    first_turn(a, b, axis, start_unit(a, b, axis))
  } else if at >= merged.last.along(axis) {
    last_turn(a, b, axis, at)
    last_turn(a, b, axis, end_unit(a, b, axis))
  }
}

proof fn merged_height(merged: Outline, a: Outline, b: Outline, axis: Axis, at: Int) {
  require can_merge(a, b, axis),
    has_merged_corners(merged, a, b, axis),
    has_merged_steps(merged, a, b, axis)
  require merged.covers(axis, at)

  spec from = merged.first.along(axis)

  decreases max(at - from, from - at)

  claim merged.height(axis, at) == a.height(axis, at) + b.height(axis, at)

  if at != from {
    spec unit = if at > from { at - 1 } else { at }
    merged_height(merged, a, b, axis, if at > from { at - 1 } else { at + 1 })
    merged_across(merged, a, b, axis, unit)
    height_grows(a, axis, unit)
    height_grows(b, axis, unit)
  }
}

// Both the general merge and its shortcuts make these corners and steps, which is why they're
// right.
pub proof fn merge_is_made(merged: Outline, a: Outline, b: Outline, axis: Axis) {
  require can_merge(a, b, axis),
    has_merged_corners(merged, a, b, axis),
    has_merged_steps(merged, a, b, axis)
  claim merged.is_well_formed(), is_merge(merged, a, b, axis)

  prove every at: Int {
    merged.covers(axis, at) == (a.covers(axis, at) and b.covers(axis, at))
      and (not merged.covers(axis, at)
        or merged.height(axis, at) == a.height(axis, at) + b.height(axis, at))
  } by {
    if merged.covers(axis, at) { merged_height(merged, a, b, axis, at) }
  }

  merge_turns(merged, a, b, axis)
  formed_along(merged, axis)
}

proof fn merge_turns(merged: Outline, a: Outline, b: Outline, axis: Axis) {
  require can_merge(a, b, axis),
    has_merged_corners(merged, a, b, axis),
    has_merged_steps(merged, a, b, axis)
  claim merged.turns_at_corners(axis)
  claim merged.steps.size > 0
    or merged.lead_in != merged.lead_out
    or merged.first.along(merged.lead_in) == 0

  spec (from, to) = (merge_start(a, b, axis), merge_end(a, b, axis))
  merge_bounds(a, b, axis)
  if from < to { merged_across(merged, a, b, axis, from) }

  if common_low(a, b, axis) is none {
    first_turn(a, b, axis, from)
    first_turn(a, b, axis, from - 1)
  }

  if common_high(a, b, axis) is none {
    last_turn(a, b, axis, to)
    last_turn(a, b, axis, to - 1)
  }
}

// What a merge says of one coordinate, and of the unit after it.
pub proof fn merge_at(merged: Outline, a: Outline, b: Outline, axis: Axis, at: Int) {
  require merged.is_valid(), a.is_valid(), b.is_valid(), is_merge(merged, a, b, axis)
  require -max_coordinate - 2 <= at <= max_coordinate + 2
  claim merged.covers(axis, at) == (a.covers(axis, at) and b.covers(axis, at))
  claim merged.covers(axis, at + 1) == (a.covers(axis, at + 1) and b.covers(axis, at + 1))
  claim if merged.covers(axis, at) {
    merged.height(axis, at) == a.height(axis, at) + b.height(axis, at)
  }

  claim if merged.covers(axis, at) and merged.covers(axis, at + 1) {
    merged.across(axis, at) == a.across(axis, at) + b.across(axis, at)
  }

  unfold is_merge(merged, a, b, axis)
  prove not merged.covers(axis, at + 1)
    or merged.height(axis, at + 1) == a.height(axis, at + 1) + b.height(axis, at + 1)
  outline_facts(merged, axis)
  outline_facts(a, axis)
  outline_facts(b, axis)
  height_grows(merged, axis, at)
  height_grows(a, axis, at)
  height_grows(b, axis, at)
}

pub proof fn merge_extent(merged: Outline, a: Outline, b: Outline, axis: Axis) {
  require merged.is_valid(), a.is_valid(), b.is_valid(), is_merge(merged, a, b, axis)
  claim overlap(a, b, axis)
  claim common_low(a, b, axis)
    == if merged.lead_in == axis { none } else { merged.first.along(axis) }
  claim common_high(a, b, axis)
    == if merged.lead_out == axis { none } else { merged.last.along(axis) }

  outline_facts(merged, axis)
  spec (first, last) = (merged.first.along(axis), merged.last.along(axis))
  merge_at(merged, a, b, axis, first - 1)
  merge_at(merged, a, b, axis, last)
  merge_at(merged, a, b, axis, -max_coordinate - 1)
  merge_at(merged, a, b, axis, max_coordinate)
}

// Any curve that has a merge's costs has its corners too, so none can if those are past the limits.
pub proof fn merge_has_corners(merged: Outline, a: Outline, b: Outline, axis: Axis) {
  require merged.is_valid(), a.is_valid(), b.is_valid(), is_merge(merged, a, b, axis)
  claim has_merged_corners(merged, a, b, axis)

  spec (first, last) = (merged.first.along(axis), merged.last.along(axis))
  outline_facts(merged, axis)
  merge_has_start(merged, a, b, axis)
  merge_has_end(merged, a, b, axis)
  across_bounds(merged, axis, first)
  across_bounds(merged, axis, last)
  merge_at(merged, a, b, axis, first - 1)
  merge_at(merged, a, b, axis, first)
  merge_at(merged, a, b, axis, last - 1)
  merge_at(merged, a, b, axis, last)
}

proof fn merge_has_start(merged: Outline, a: Outline, b: Outline, axis: Axis) {
  require merged.is_valid(), a.is_valid(), b.is_valid(), is_merge(merged, a, b, axis)

  spec (first, from) = (merged.first.along(axis), merge_start(a, b, axis))
  claim first == from

  merge_extent(merged, a, b, axis)
  merge_bounds(a, b, axis)
  outline_facts(merged, axis)
  if merged.lead_in == axis {
    spec far = -max_coordinate - 1
    merge_at(merged, a, b, axis, far)
    across_bounds(merged, axis, far)
    first_turn(a, b, axis, far)
    merge_at(merged, a, b, axis, first)
    first_turn(a, b, axis, first)
    merge_at(merged, a, b, axis, from)
    across_bounds(merged, axis, from)
    first_turn(a, b, axis, from)
  }
}

proof fn merge_has_end(merged: Outline, a: Outline, b: Outline, axis: Axis) {
  require merged.is_valid(), a.is_valid(), b.is_valid(), is_merge(merged, a, b, axis)

  spec (last, to) = (merged.last.along(axis), merge_end(a, b, axis))
  claim last == to

  merge_extent(merged, a, b, axis)
  merge_bounds(a, b, axis)
  outline_facts(merged, axis)
  if merged.lead_out == axis {
    merge_at(merged, a, b, axis, max_coordinate)
    across_bounds(merged, axis, max_coordinate)
    last_turn(a, b, axis, max_coordinate)
    merge_at(merged, a, b, axis, last - 1)
    last_turn(a, b, axis, last - 1)
    merge_at(merged, a, b, axis, to - 1)
    across_bounds(merged, axis, to)
    last_turn(a, b, axis, to - 1)
  }
}

// Two positions where the curves have the same slope make a cheapest division of their sum.
pub proof fn same_slope_is_cheapest(
  merged: Outline,
  a: Outline,
  b: Outline,
  slope: Int,
  x: Int,
  y: Int,
) {
  require merged.is_valid(), a.is_valid(), b.is_valid(), is_merge(merged, a, b, :slope)
  require is_within_limit(slope), a.passes(:slope, slope, x), b.passes(:slope, slope, y)
  claim a.allows(x), b.allows(y), merged.allows(x + y), merged.cost(x + y) == a.cost(x) + b.cost(y)

  merge_at(merged, a, b, :slope, slope - 1)
  merge_at(merged, a, b, :slope, slope)
  passes_both_ways(a, :slope, slope, x)
  passes_both_ways(b, :slope, slope, y)
  passes_both_ways(merged, :slope, slope, x + y)
}

// The second curve's share in one cheapest division of a total.
pub spec fn some_share(merged: Outline, a: Outline, b: Outline, sum: Int) -> Int {
  slope = merged.across(:position, sum)
  var share = 0
  if a.most_with(slope) is some(most) { share = max(share, sum - most) }
  if a.least_with(slope) is some(least) { share = min(share, sum - least) }
  if b.least_with(slope) is some(least) { share = max(share, least) }
  if b.most_with(slope) is some(most) { share = min(share, most) }
  share
}

// A merge along slopes has a way to get to each position that it allows, for its cost there.
pub proof fn merge_is_reached(merged: Outline, a: Outline, b: Outline, sum: Int) {
  require merged.is_valid(),
    a.is_valid(),
    b.is_valid(),
    is_merge(merged, a, b, :slope),
    merged.allows(sum)

  spec share = some_share(merged, a, b, sum)
  claim a.allows(sum - share),
    b.allows(share),
    merged.cost(sum) == a.cost(sum - share) + b.cost(share)

  spec slope = merged.across(:position, sum)
  passes_somewhere(merged, :position, sum)
  passes_both_ways(merged, :position, sum, slope)
  merge_at(merged, a, b, :slope, slope - 1)
  merge_at(merged, a, b, :slope, slope)
  same_slope_is_cheapest(merged, a, b, slope, sum - share, share)
}

// It allows the sum of any two positions, and is never dearer there than they are together.
pub proof fn merge_is_cheapest(merged: Outline, a: Outline, b: Outline, x: Int, y: Int) {
  require merged.is_valid(),
    a.is_valid(),
    b.is_valid(),
    is_merge(merged, a, b, :slope),
    a.allows(x),
    b.allows(y)
  claim merged.allows(x + y), merged.cost(x + y) <= a.cost(x) + b.cost(y)

  merge_range(merged, a, b)
  spec slope = merged.across(:position, x + y)
  passes_somewhere(merged, :position, x + y)
  passes_both_ways(merged, :position, x + y, slope)
  under_line(a, slope, x)
}

proof fn under_line(outline: Outline, slope: Int, position: Int) {
  require outline.is_valid(), outline.covers(:slope, slope), outline.allows(position)
  claim slope * position - outline.cost(position) <= outline.height(:slope, slope)

  spec touch = outline.across(:slope, slope)
  passes_both_ways(outline, :slope, slope, touch)
  stays_above(outline, :position, touch, slope, position)
}

// Its range is the sum of theirs.
pub proof fn merge_range(merged: Outline, a: Outline, b: Outline) {
  require merged.is_valid(), a.is_valid(), b.is_valid(), is_merge(merged, a, b, :slope)
  claim (merged.lead_in == :slope) == (a.lead_in == :slope and b.lead_in == :slope)
  claim (merged.lead_out == :slope) == (a.lead_out == :slope and b.lead_out == :slope)
  claim if merged.lead_in == :slope { merged.first.position == a.first.position + b.first.position }
  claim if merged.lead_out == :slope { merged.last.position == a.last.position + b.last.position }

  spec (low, high) = (-max_coordinate - 2, max_coordinate + 1)
  merge_at(merged, a, b, :slope, low)
  merge_at(merged, a, b, :slope, high)
  across_bounds(merged, :slope, high)
  across_bounds(a, :slope, high)
  across_bounds(b, :slope, high)
}

// If two curves have no slope in common, every division between them has a cheaper one.
pub proof fn division_falls_forever(a: Outline, b: Outline, x: Int, y: Int) {
  require a.is_valid(), b.is_valid(), not overlap(a, b, :slope), a.allows(x), b.allows(y)
  claim has_cheaper_division(a, b, x, y)

  across_bounds(a, :position, x)
  across_bounds(b, :position, y)
}

// If no unit is worth moving from one position to the other, they make a cheapest division.
pub proof fn balance_is_cheapest(merged: Outline, a: Outline, b: Outline, x: Int, y: Int) {
  require merged.is_valid(),
    a.is_valid(),
    b.is_valid(),
    is_merge(merged, a, b, :slope),
    a.allows(x),
    b.allows(y)
  require not a.allows(x - 1)
    or not b.allows(y + 1)
    or a.across(:position, x - 1) <= b.across(:position, y)
  require not a.allows(x + 1)
    or not b.allows(y - 1)
    or b.across(:position, y - 1) <= a.across(:position, x)
  claim merged.cost(x + y) == a.cost(x) + b.cost(y)

  spec slope = max(
    if a.allows(x - 1) { a.across(:position, x - 1) } else { -max_coordinate },
    if b.allows(y - 1) { b.across(:position, y - 1) } else { -max_coordinate },
  )
  across_bounds(a, :position, x)
  across_bounds(b, :position, y)
  passes_both_ways(a, :position, x, slope)
  passes_both_ways(b, :position, y, slope)
  same_slope_is_cheapest(merged, a, b, slope, x, y)
}

pub proof fn merge_is_symmetric(merged: Outline, a: Outline, b: Outline, axis: Axis) {
  claim is_merge(merged, a, b, axis) == is_merge(merged, b, a, axis)
}

pub proof fn corners_are_symmetric(merged: Outline, a: Outline, b: Outline, axis: Axis) {
  require can_merge(a, b, axis)
  claim common_low(a, b, axis) == common_low(b, a, axis),
    common_high(a, b, axis) == common_high(b, a, axis)
  claim merge_start(a, b, axis) == merge_start(b, a, axis),
    merge_end(a, b, axis) == merge_end(b, a, axis)
  claim has_merged_corners(merged, a, b, axis) == has_merged_corners(merged, b, a, axis)
}
