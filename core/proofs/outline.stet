// Lemmas about one curve.
part of outline

// The staircase turns at its first and last corners, as an axis sees them.
pub spec fn Outline.turns_at_corners(self, axis: Axis) -> Bool {
  (start, end) = (@first.along(axis), @last.along(axis))
  (@across(axis, start) > @first.along(axis.other())) == (@steps.size > 0 and @lead_in == axis)
    and (@across(axis, end - 1) < @last.along(axis.other()))
      == (@steps.size > 0 and @lead_out == axis)
}

pub spec fn Outline.has_size_of_steps(self) -> Bool {
  is_proper(@steps)
    and @last.position == @first.position + total(@steps, :position)
    and @last.slope == @first.slope + total(@steps, :slope)
}

// What it is to be well formed, as an axis sees it.
pub spec fn Outline.is_formed_along(self, axis: Axis) -> Bool {
  @has_size_of_steps()
    and @turns_at_corners(axis)
    and @height(axis, @last.along(axis)) == height_from(@last, axis, @last.along(axis))
    and (@steps.size > 0 or @lead_in != @lead_out or @first.along(@lead_in) == 0)
}

pub proof fn formed_along(outline: Outline, axis: Axis) {
  spec steps = outline.steps
  claim outline.is_well_formed() == outline.is_formed_along(axis)

  unfold outline.is_well_formed()
  if outline.has_size_of_steps() {
    spec (run, rise) = (total(steps, :position), total(steps, :slope))
    edge_levels(steps)
    level_bounds(steps, :position, 0)
    level_bounds(steps, :position, run)
    areas_fill_rectangle(steps, :position, run, rise)
  }
}

pub proof fn outline_facts(outline: Outline, axis: Axis) {
  require outline.is_well_formed()

  spec (first, last) = (outline.first, outline.last)
  claim outline.is_formed_along(axis), first.leads_to(outline.steps, last)
  claim first.position <= last.position, first.slope <= last.slope
  claim (outline.steps.size == 0) == (first.position == last.position and first.slope == last.slope)
  claim if outline.steps.size == 0 { first == last }
  claim outline.is_straight(axis)
    == (first.along(axis.other()) == last.along(axis.other())
      and outline.lead_in == axis
      and outline.lead_out == axis)
  claim if outline.steps.size > 0 {
    starts_with_run(outline.steps) == (outline.lead_in == :slope)
      and ends_with_rise(outline.steps) == (outline.lead_out == :position)
  }

  formed_along(outline, axis)
}

pub proof fn across_bounds(outline: Outline, axis: Axis, at: Int) {
  require outline.has_size_of_steps()

  spec (low, high) = (outline.first.along(axis.other()), outline.last.along(axis.other()))
  claim low <= outline.across(axis, at - 1) <= outline.across(axis, at) <= high
  claim if at <= outline.first.along(axis) { outline.across(axis, at - 1) == low }
  claim if at < outline.first.along(axis) { outline.across(axis, at) == low }
  claim if at >= outline.last.along(axis) { outline.across(axis, at) == high }
  claim if at > outline.last.along(axis) { outline.across(axis, at - 1) == high }

  spec offset = at - outline.first.along(axis)
  level_bounds(outline.steps, axis, offset)
  level_bounds(outline.steps, axis, offset - 1)
}

pub proof fn across_grows(outline: Outline, axis: Axis, low: Int, high: Int) {
  require is_proper(outline.steps)
  claim if low <= high { outline.across(axis, low) <= outline.across(axis, high) }
}

pub proof fn height_grows(outline: Outline, axis: Axis, at: Int) {
  require is_proper(outline.steps)
  claim outline.height(axis, at + 1) == outline.height(axis, at) + outline.across(axis, at)
}

// Past its corners, a curve is a straight line.
pub proof fn height_outside(outline: Outline, axis: Axis, at: Int) {
  require outline.is_well_formed()
  claim if at <= outline.first.along(axis) {
    outline.height(axis, at) == height_from(outline.first, axis, at)
  }

  claim if at >= outline.last.along(axis) {
    outline.height(axis, at) == height_from(outline.last, axis, at)
  }

  outline_facts(outline, axis)
  if at >= outline.last.along(axis) {
    area_past_end(outline.steps, axis, at - outline.first.along(axis))
  }
}

// The height changes by at least the lesser of two levels for each unit between them, and by at
// most the greater.
pub proof fn height_between(outline: Outline, axis: Axis, low: Int, high: Int) {
  require is_proper(outline.steps), low <= high

  spec gain = outline.height(axis, high) - outline.height(axis, low)
  claim outline.across(axis, low) * (high - low) <= gain,
    gain <= outline.across(axis, high - 1) * (high - low)

  area_between(
    outline.steps,
    axis,
    low - outline.first.along(axis),
    high - outline.first.along(axis),
  )
}

// A line that touches a curve is never above it.
pub proof fn stays_above(outline: Outline, axis: Axis, at: Int, across: Int, other: Int) {
  require is_proper(outline.steps), outline.passes(axis, at, across), outline.covers(axis, other)
  claim outline.height(axis, other) >= outline.height(axis, at) + across * (other - at)

  if at < other {
    height_between(outline, axis, at, other)
  } else if other < at {
    height_between(outline, axis, other, at)
  }
}

// Both axes see the same points, and at each one their heights make a rectangle.
pub proof fn passes_both_ways(outline: Outline, axis: Axis, at: Int, across: Int) {
  require outline.is_well_formed(), outline.passes(axis, at, across)

  spec other = axis.other()
  claim outline.passes(other, across, at)
  claim outline.height(axis, at) + outline.height(other, across) == at * across

  across_bounds(outline, axis, at)
  across_bounds(outline, other, across)
  spec (first, last) = (outline.first, outline.last)
  if at < first.along(axis) or across < first.along(other) {} else if at > last.along(axis)
      or across > last.along(other) {
    height_outside(outline, axis, at)
    height_outside(outline, other, across)
  } else {
    spec (x, y) = (at - first.along(axis), across - first.along(other))
    point_on_both_axes(outline.steps, axis, x, y)
    areas_fill_rectangle(outline.steps, axis, x, y)
  }
}

pub proof fn passes_somewhere(outline: Outline, axis: Axis, at: Int) {
  require outline.is_valid(), outline.covers(axis, at)
  claim outline.passes(axis, at, outline.across(axis, at)),
    is_within_limit(outline.across(axis, at))

  across_bounds(outline, axis, at)
}

// No cost within the limits is further from the first corner's than the steepest slope would take
// it.
pub proof fn cost_bound(outline: Outline, position: Int) {
  require outline.is_valid(), is_within_limit(position)

  spec most = 2 * max_coordinate * max_coordinate
  claim -most <= outline.cost(position) - outline.first.cost <= most
  claim -most <= outline.cost(position) - outline.last.cost <= most

  cost_gap(outline, min(position, outline.first.position), max(position, outline.first.position))
  cost_gap(outline, min(position, outline.last.position), max(position, outline.last.position))
}

proof fn cost_gap(outline: Outline, low: Int, high: Int) {
  require outline.is_valid(), is_within_limit(low), is_within_limit(high), low <= high

  spec most = 2 * max_coordinate * max_coordinate
  claim -most <= outline.cost(high) - outline.cost(low) <= most

  height_between(outline, :position, low, high)
  across_bounds(outline, :position, high)
  mul_monotonic(-max_coordinate, outline.across(:position, low), high - low)
}

pub proof fn product_bound(slope: Int, distance: Int) {
  require is_within_limit(slope), -2 * max_coordinate <= distance <= 2 * max_coordinate
  claim -2 * max_coordinate * max_coordinate
    <= slope * distance
    <= 2 * max_coordinate * max_coordinate
}

pub proof fn free_range_is_valid(low: Int?, high: Int?) {
  require is_usable_range(low, high)

  spec range = free_range(low, high)
  claim range.is_valid()
}

pub proof fn free_range_at(low: Int?, high: Int?, at: Int) {
  require is_usable_range(low, high)

  spec range = free_range(low, high)
  claim range.allows(at) == is_in_range(at, low, high),
    range.cost(at) == 0,
    range.across(:position, at) == 0
  claim range.across(:slope, at) == if at < 0 { range.first.position } else { range.last.position }

  free_range_is_valid(low, high)
  height_outside(range, :position, at)
}

// The positions where a curve has a slope, as far as they have ends.
pub spec fn Outline.least_with(self, slope: Int) -> Int? {
  if @covers(:slope, slope - 1) { @across(:slope, slope - 1) } else { none }
}

pub spec fn Outline.most_with(self, slope: Int) -> Int? {
  if @covers(:slope, slope + 1) { @across(:slope, slope) } else { none }
}

// The cost is lowest exactly where the slope is 0.
pub proof fn lowest_is_flat(outline: Outline, best: Int, position: Int) {
  require outline.is_well_formed(), outline.passes(:slope, 0, best)
  claim outline.allows(best)
  claim if outline.allows(position) { outline.cost(position) >= outline.cost(best) }
  claim outline.passes(:slope, 0, position)
    == (outline.allows(position) and outline.cost(position) == outline.cost(best))

  passes_both_ways(outline, :slope, 0, best)
  if outline.passes(:slope, 0, position) { passes_both_ways(outline, :slope, 0, position) }
  if outline.allows(position) {
    stays_above(outline, :position, best, 0, position)
    if outline.allows(position - 1) { stays_above(outline, :position, best, 0, position - 1) }
    if outline.allows(position + 1) { stays_above(outline, :position, best, 0, position + 1) }
    if outline.passes(:position, position, 0) { passes_both_ways(outline, :position, position, 0) }
  }
}

pub proof fn falls_forever(outline: Outline, position: Int) {
  require outline.is_well_formed(), not outline.covers(:slope, 0), outline.allows(position)
  claim outline.has_cheaper_neighbor(position)

  across_bounds(outline, :position, position)
}

// Some steps are a curve's from one point to another, which may be on its leads.
pub spec fn Outline.is_followed(
  self,
  steps: [Step],
  axis: Axis,
  from: Int,
  base: Int,
  to: Int,
  top: Int,
) -> Bool {
  is_proper(steps)
    and total(steps, axis) == to - from
    and total(steps, axis.other()) == top - base
    and every at in 0..to - from { level(steps, axis, at) == @across(axis, from + at) - base }
}

pub proof fn followed_back(
  outline: Outline,
  was: [Step],
  now: [Step],
  axis: Axis,
  from: Int,
  to: Int,
  top: Int,
) {
  spec (start, base) = (outline.first.along(axis), outline.first.along(axis.other()))

  require outline.has_size_of_steps(),
    outline.is_followed(was, axis, start, base, to, top),
    from < start
  require is_insertion(was, now, axis.other(), 0, start - from)

  claim outline.is_followed(now, axis, from, base, to, top)

  piece_at_end(was, now, axis, start - from, 0)
  prove every at in 0..to - from {
    level(now, axis, at) == outline.across(axis, from + at) - base
  } by {
    level_bounds(was, axis, at - (start - from))
    across_bounds(outline, axis, from + at)
  }
}

pub proof fn followed_on(
  outline: Outline,
  was: [Step],
  now: [Step],
  axis: Axis,
  from: Int,
  base: Int,
  to: Int,
) {
  spec (end, top) = (outline.last.along(axis), outline.last.along(axis.other()))

  require outline.has_size_of_steps(),
    outline.is_followed(was, axis, from, base, end, top),
    end < to
  require is_insertion(was, now, axis.other(), top - base, to - end)

  claim outline.is_followed(now, axis, from, base, to, top)

  if top == base {} else { piece_at_end(was, now, axis, 0, to - end) }

  prove every at in 0..to - from {
    level(now, axis, at) == outline.across(axis, from + at) - base
  } by {
    level_bounds(was, axis, at)
    across_bounds(outline, axis, from + at)
  }
}

pub proof fn followed_until(
  outline: Outline,
  was: [Step],
  now: [Step],
  axis: Axis,
  from: Int,
  base: Int,
  end: Int,
  top: Int,
  to: Int,
  gone: Span,
) {
  require outline.is_followed(was, axis, from, base, end, top), from < to <= end
  require is_end_trim(was, now, axis, end - to, gone)
  claim outline.is_followed(now, axis, from, base, to, outline.across(axis, to - 1))
}

// The cost is lowest from one position to another.
pub spec fn Outline.has_lowest_between(self, low: Int, high: Int) -> Bool {
  @least_with(0) == low and @most_with(0) == high and @covers(:slope, 0)
}
