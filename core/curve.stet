// A convex cost for every integer position.
import ./corners { max_steps }
import ./interval { Interval }
import ./point { Point }
import ./problem { Problem, checked_coordinate, has_headroom, is_coordinate, max_coordinate }
import ./split { Pairing }
import ./stairs { Stairs }
import ./step { Axis, End, Piece, Step, product }
import ./tree { Tree }

part merging, shapes, splicing, tables

// A convex cost for each integer in a range, which may have no ends. It's stored by its bends, so
// the width of the range takes no time or memory.
pub type Curve {
  // The staircase of the slope, from its first corner to its last. If it's one straight line,
  // `first` and `last` are both where that line's coordinate is 0.
  first: Point,
  stairs: Stairs,
  last: Point,

  // Past each of those the staircase goes on forever along one axis. Along :position, the cost
  // keeps its slope. Along :slope, it's a wall where the range ends.
  lead_in: Axis,
  lead_out: Axis,
}

// The lowest cost of a curve, and all the positions that have it.
pub data Lowest { cost: i128, positions: Interval }

// A position where the slope changes or the range ends. A slope is none outside the range.
pub data Bend { position: Int, cost: i128, slope_before: Int?, slope_after: Int? }

// Returns the positions that are allowed.
pub fn Curve.range(self) -> Interval { @extent(:position) }

// Returns the cost at a position, or none if it's outside the range.
pub fn Curve.cost_at(self, position: Int) -> i128? {
  claim (result is not none) == @range().has(position)

  if not @range().has(position) { return none }
  if position <= @first.position { return @first.cost_on_line(position) }
  if position >= @last.position { return @last.cost_on_line(position) }
  @stairs.cost_at(@first, @last, position)
}

// Returns the lowest cost and where it is. Fails with :unbounded if the cost falls forever.
pub fn Curve.lowest(self) -> Lowest fails Problem {
  if not @extent(:slope).has(0) { fail :unbounded }

  positions = @positions_with_slope(0)
  position = positions.low else positions.high else 0
  Lowest { cost: @cost_at(position) else panic("it's in the range"), positions }
}

// Lists the bends from left to right. A straight line with no ends has none.
pub fn Curve.bends(self) -> List<Bend> {
  if @is_straight_along(:position) { return [] }

  var bends: List<Bend> = [bend_at(@first)], point = @first
  @stairs.each_step((_, step) => {
    if step.run > 0 {
      bends.push(bend_at(point.slid_to(:position, point.position + step.run)))
    }

    point = point.after(step.span())
    bends[bends.size - 1].slope_after = point.slope
  })

  if @lead_in == :slope { bends[0].slope_before = none }
  if @lead_out == :slope { bends[bends.size - 1].slope_after = none }
  bends
}

// Returns the coordinates that the staircase covers along an axis.
inline fn Curve.extent(self, axis: Axis) -> Interval {
  Interval {
    low: if @lead_in == axis { none } else { @first.along(axis) },
    high: if @lead_out == axis { none } else { @last.along(axis) },
  }
}

// Returns the positions where a line of this slope touches the curve from below.
fn Curve.positions_with_slope(self, slope: Int) -> Interval {
  require @extent(:slope).has(slope)

  offset = slope - @first.slope
  (start, step) = @stairs.find(:slope, offset + 1)
  (from, to) = step.stretch_at(offset - start.rise, @first.position + start.run)
  Interval {
    low: if @lead_in == :position and slope == @first.slope { none } else { from },
    high: if @lead_out == :position and slope == @last.slope { none } else { to },
  }
}

// Returns where this curve and another have each of this one's slopes, from the least up.
internal fn Curve.pairings_with(self, rest: Curve) -> List<Pairing> fails Problem {
  common = @common_extent(rest, :slope)
  var pairings = List<Pairing>()
  @each_slope(slope => if common.has(slope) { pairings.push(@pairing_at(slope, rest)) })

  // If the rest has none of this curve's slopes, this one's share is the same for every total.
  if pairings.is_empty() { pairings.push(@pairing_at(common.nearest(0), rest)) }
  pairings
}

fn Curve.pairing_at(self, slope: Int, rest: Curve) -> Pairing {
  Pairing {
    part: @positions_with_slope(slope),
    rest: rest.positions_with_slope(slope),
    slope: proof_only(slope),
  }
}

// Visits each slope that the curve has between two neighboring positions, from the least up.
fn Curve.each_slope(self, visit: fn(Int)) {
  if @is_straight_along(:position) { return visit(@first.slope) }

  if @lead_in == :position { visit(@first.slope) }
  @each_piece_across(:slope, (slope, _) => visit(slope))
  if @lead_out == :position { visit(@last.slope) }
}

// It's only a rough answer, for choosing which of two curves to leave in place.
internal fn Curve.has_more_steps_than(self, other: Curve) -> Bool {
  @stairs.rough_step_count() > other.stairs.rough_step_count()
}

// Finds a point by one coordinate. Where the staircase keeps that coordinate forever, it stops at
// the corner.
fn Curve.point_at(self, axis: Axis, value: Int, end: End) -> Point {
  require @extent(axis).has(value)

  claim result.along(axis) == value

  if value < @first.along(axis) { return @first.slid_to(axis, value) }
  if value > @last.along(axis) { return @last.slid_to(axis, value) }

  reach = end.reach(value - @first.along(axis))
  if reach <= 0 { return @first }
  if reach > @last.along(axis) - @first.along(axis) { return @last }

  (start, step) = @stairs.find(axis, reach)
  position = if axis == :position { value } else { @first.position + start.run + step.run }
  slope = if axis == :slope { value } else { @first.slope + start.rise }
  Point { position, slope, cost: @cost_at(position) else panic("it's between the corners") }
}

inline fn Curve.is_straight_along(self, axis: Axis) -> Bool {
  @first.along(axis.other()) == @last.along(axis.other()) and @lead_in == axis and @lead_out == axis
}

fn bend_at(point: Point) -> Bend {
  Point { position, slope, cost } = point
  Bend { position, cost, slope_before: slope, slope_after: slope }
}
