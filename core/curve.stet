// A convex cost for every integer position.
import ./choices { sum_at }
import ./corners { max_steps }
import ./interval { Interval, everywhere }
import ./outline {
  Amount, Outline, across_bounds, across_grows, can_merge, common_high, common_low,
  corners_are_symmetric, cost_bound, end_unit, falls_forever, fits, followed_back, followed_on,
  followed_until, formed_along, free_range, free_range_at, free_range_is_valid, has_merged_corners,
  height_between, height_from, height_grows, height_outside, is_in_range, is_merge, is_usable_range,
  is_within_limit, lowest_is_flat, merge_bounds, merge_end, merge_is_made, merge_range, merge_start,
  only_touch, outline_facts, overlap, passes_both_ways, product_bound, same_slope_is_cheapest,
  start_unit,
}
import ./point { Point }
import ./polyline { FractionalSlope, Knot, Polyline, are_same_points, has_two_costs }
import ./problem {
  Problem, checked_coordinate, has_headroom, is_coordinate, max_coordinate, max_cost,
}
import ./promises {
  corner_is_merged, far_corner_is_reason, is_combined, is_mirrored, is_penalty_reason,
  is_range_reason, is_reason, is_restricted, is_shifted, is_sliding_minimum, is_sum,
  merge_is_combination, merge_is_restriction, merge_is_shift, merge_is_sliding_minimum,
  merge_is_sum, no_overlap_is_reason,
}
import ./range { Range, agree_in, is_cut, is_lowered_at, range_along, range_of }
import ./split { Favored, Pairing, Split, are_pairings, split_begins, split_goes_on, write_turns }
import ./staircase {
  added_by, are_runs_of, are_within, area_of_step, can_reach, ends_with_rise, found_levels,
  is_end_trim, is_insertion, is_proper, last_level, length_of, level, level_bounds, level_inside,
  level_of_step, proper_size, split_at, starts_with_run, stretch_at_step, took_piece, took_pieces,
  took_runs, total, unless_empty,
}
import ./stairs { Stairs }
import ./step { Axis, End, Piece, Span, Step, Stretch, product }
import ./tangent { Tangent, is_steep_outside }
import ./tree { Tree }

part budgets, merging, mirroring, pairings, points, shapes, splicing, tables, trimming
part proofs/budgets, proofs/curve, proofs/merging, proofs/mirroring, proofs/pairings, proofs/points
part proofs/splicing, proofs/trimming

// A convex cost for each integer in a range, which may have no ends. It's stored by its bends, so
// the width of the range takes no time or memory.
pub type Curve {
  // The staircase of the slope, from its first corner to its last. If it's one straight line,
  // `first` and `last` are both where that line's coordinate is 0.
  first: Point,
  stairs: Stairs,
  last: Point,

  // Past each of those the staircase goes on forever along one axis. Along :position, the cost
  // keeps its slope. Along :slope, it's a wall where the range ends.
  lead_in: Axis,
  lead_out: Axis,
}
  // It has one step for each bend, its corners agree with them, and those are within the limits.
  claim @stairs.is_valid() and @outline().is_valid()

// Says which positions are allowed and what each costs, for claims to use.
internal spec fn Curve.outline(self) -> Outline {
  Outline {
    first: @first,
    steps: @stairs.held(),
    last: @last,
    lead_in: @lead_in,
    lead_out: @lead_out,
  }
}

// The lowest cost of a curve, and all the positions that have it.
pub data Lowest { cost: i128, positions: Interval }

// A position where the slope changes or the range ends. A slope is none outside the range.
pub data Bend { position: Int, cost: i128, slope_before: Int?, slope_after: Int? }

// Returns the positions that are allowed.
pub fn Curve.range(self) -> Interval {
  claim every x: Int { result.has(x) == @outline().allows(x) }

  @extent(:position)
}

// Returns the cost at a position, or none if it's outside the range.
pub fn Curve.cost_at(self, position: Int) -> i128? {
  claim (result is not none) == @range().has(position)
  claim result == if @outline().allows(position) { @outline().cost(position) } else { none }

  proof height_outside(@outline(), :position, position)
  if not @range().has(position) { return none }
  if position <= @first.position { return @first.cost_on_line(position) }
  if position >= @last.position { return @last.cost_on_line(position) }
  @stairs.cost_at(@first, @last, position)
}

// Returns the lowest cost and where it is. Fails with :unbounded if the cost falls forever.
pub fn Curve.lowest(self) -> Lowest fails Problem {
  spec outline = @outline()

  // No position is cheaper, and the interval has all those that are as cheap, and no other.
  claim if succeeds {
    every x: Int {
      (not outline.allows(x) or outline.cost(x) >= result.cost)
        and result.positions.has(x) == (outline.allows(x) and outline.cost(x) == result.cost)
    }
  } by {
    lowest_is_flat(outline, result.positions.low else result.positions.high else 0, x)
  }

  claim if fails {
    fails :unbounded and every x: Int { not outline.allows(x) or outline.has_cheaper_neighbor(x) }
  }

  if not @extent(:slope).has(0) {
    prove every x: Int { not outline.allows(x) or outline.has_cheaper_neighbor(x) } by {
      if outline.allows(x) { falls_forever(outline, x) }
    }

    fail :unbounded
  }

  positions = @positions_with_slope(0)
  position = positions.low else positions.high else 0
  Lowest { cost: @cost_at(position) else panic("it's in the range"), positions }
}

// Lists the bends from left to right. A straight line with no ends has none.
pub fn Curve.bends(self) -> List<Bend> {
  spec outline = @outline()

  claim every bend in result { bend.is_on(outline) and is_bend(outline, bend.position) }
  claim every x: Int {
    not is_bend(outline, x) or result.any(bend => bend.position == x)
  }

  claim every at in 1..result.size { result[at - 1].position < result[at].position }

  proof bends_begin(outline)
  if @is_straight_along(:position) { return [] }

  var bends: List<Bend> = [bend_at(@first)], point = @first
  @stairs.each_step((at, step) => {
    invariant has_corner(outline, point, at) and are_bends_to(bends, outline, point)

    proof along_run(outline, point, at)

    if step.run > 0 {
      bends.push(bend_at(point.slid_to(:position, point.position + step.run)))
    }

    point = point.after(step.span())
    bends[bends.size - 1].slope_after = point.slope
  })

  spec unwalled = bends
  if @lead_in == :slope { bends[0].slope_before = none }
  if @lead_out == :slope { bends[bends.size - 1].slope_after = none }
  proof bends_are_complete(unwalled, bends, outline, point)
  bends
}

// Returns the coordinates that the staircase covers along an axis.
internal inline fn Curve.extent(self, axis: Axis) -> Interval {
  Interval {
    low: if @lead_in == axis { none } else { @first.along(axis) },
    high: if @lead_out == axis { none } else { @last.along(axis) },
  }
}

// Returns the positions where a line of this slope touches the curve from below.
fn Curve.positions_with_slope(self, slope: Int) -> Interval {
  require @extent(:slope).has(slope)

  claim result.low == @outline().least_with(slope) and result.high == @outline().most_with(slope)

  offset = slope - @first.slope
  (start, step) = @stairs.find(:slope, offset + 1)
  proof found_levels(@stairs.held(), :slope, offset + 1, start, step)
  (from, to) = step.stretch_at(offset - start.rise, @first.position + start.run)
  Interval {
    low: if @lead_in == :position and slope == @first.slope { none } else { from },
    high: if @lead_out == :position and slope == @last.slope { none } else { to },
  }
}

// It's only a rough answer, for choosing which of two curves to leave in place.
internal fn Curve.has_more_steps_than(self, other: Curve) -> Bool {
  @stairs.rough_step_count() > other.stairs.rough_step_count()
}

// Says whether a curve has had too many bends for one leaf.
internal inline fn Curve.is_long(self) -> Bool { @stairs is :long(_) }

// Says whether going through this curve, in place of another, could take much longer.
internal inline fn Curve.is_long_beside(self, other: Curve) -> Bool {
  @is_long() and @has_more_steps_than(other)
}

// Finds a point by one coordinate. Where the staircase keeps that coordinate forever, it stops at
// the corner.
fn Curve.point_at(self, axis: Axis, value: Int, end: End) -> Point {
  require @extent(axis).has(value)

  claim @outline().has_point(result, axis, value, value - Int(end == :earliest))

  proof facts_at(@outline(), axis, value)
  if value < @first.along(axis) { return @first.slid_to(axis, value) }
  if value > @last.along(axis) { return @last.slid_to(axis, value) }

  reach = end.reach(value - @first.along(axis))
  if reach <= 0 { return @first }
  if reach > @last.along(axis) - @first.along(axis) { return @last }

  (start, step) = @stairs.find(axis, reach)
  position = if axis == :position { value } else { @first.position + start.run + step.run }
  slope = if axis == :slope { value } else { @first.slope + start.rise }
  point = Point { position, slope, cost: @cost_at(position) else panic("it's between the corners") }
  proof found_levels(@stairs.held(), axis, reach, start, step)
  proof point_has_height(@outline(), axis, point, value - Int(end == :earliest))
  point
}

inline fn Curve.is_straight_along(self, axis: Axis) -> Bool {
  claim result == @outline().is_straight(axis)

  @first.along(axis.other()) == @last.along(axis.other()) and @lead_in == axis and @lead_out == axis
}

// The slope changes at a position, or the range ends there.
spec fn is_bend(outline: Outline, x: Int) -> Bool {
  outline.allows(x)
    and not (outline.allows(x - 1)
      and outline.allows(x + 1)
      and outline.cost(x) - outline.cost(x - 1) == outline.cost(x + 1) - outline.cost(x))
}

// A bend has the cost at its position, and the slopes on each side of it.
spec fn Bend.is_on(self, outline: Outline) -> Bool {
  x = @position
  outline.allows(x)
    and @cost == outline.cost(x)
    and @slope_before
      == (if outline.allows(x - 1) { outline.cost(x) - outline.cost(x - 1) } else { none })
    and @slope_after
      == (if outline.allows(x + 1) { outline.cost(x + 1) - outline.cost(x) } else { none })
}

fn bend_at(point: Point) -> Bend {
  Point { position, slope, cost } = point
  Bend { position, cost, slope_before: slope, slope_after: slope }
}
