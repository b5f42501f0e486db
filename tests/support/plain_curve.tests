// The plain version of a curve, which keeps every corner of its staircase in a list. Unlike a full
// table it can hold any numbers, so it also says exactly when an operation is refused.
import convex { Bend, Interval, Lowest, Problem, max_coordinate, max_cost }

pub type Axis = position | slope

fn Axis.other(self) -> Axis {
  if self == :position { :slope } else { :position }
}

// It's wider than a curve's points, so that a result can be worked out before it's checked.
data Corner { position: i128, slope: i128, cost: i128 }

fn Corner.along(self, axis: Axis) -> i128 {
  if axis == :position { @position } else { @slope }
}

fn Corner.slid_to(self, axis: Axis, value: i128) -> Corner {
  match axis {
    :position => Corner { ..self, position: value, cost: @cost + (value - @position) * @slope }
    :slope => Corner { ..self, slope: value }
  }
}

fn Corner.plus(self, other: Corner, axis: Axis) -> Corner fails Problem {
  cost = @cost.checked_add(other.cost) else fail :overflow
  match axis {
    :position => Corner { position: @position, slope: @slope + other.slope, cost }
    :slope => Corner { position: @position + other.position, slope: @slope, cost }
  }
}

fn Corner.is_within_limits(self) -> Bool {
  max(@position.abs(), @slope.abs()) <= max_coordinate and -max_cost <= @cost <= max_cost
}

// The staircase goes on forever from each end, along `lead_in` and `lead_out`. A straight one has
// a single corner, at 0.
pub type PlainCurve { corners: List<Corner>, lead_in: Axis, lead_out: Axis }

// Makes the curve that has some bends, of which there has to be at least one.
pub fn PlainCurve.with_bends(bends: [Bend]) -> PlainCurve {
  var corners = List<Corner>()
  for bend in bends {
    Bend { position, cost, slope_before, slope_after } = bend
    if slope_before is some(slope) { corners.push(Corner { position, slope, cost }) }
    if slope_after is some(slope) { corners.push(Corner { position, slope, cost }) }
  }

  if corners.is_empty() {
    corners.push(Corner { position: bends[0].position, slope: 0, cost: bends[0].cost })
  }

  lead_in: Axis = if bends[0].slope_before is none { :slope } else { :position }
  lead_out: Axis = if bends[bends.size - 1].slope_after is none { :slope } else { :position }
  PlainCurve { corners, lead_in, lead_out }
}

pub fn PlainCurve.linear(slope: Int, cost: i128) -> PlainCurve {
  corners: List<Corner> = [Corner { position: 0, slope, cost }]
  PlainCurve { corners, lead_in: :position, lead_out: :position }
}

pub fn PlainCurve.cost_at(self, position: Int) -> i128? {
  if @extent(:position).has(position) { @stretch(:position, position).0.cost } else { none }
}

pub fn PlainCurve.lowest(self) -> Lowest fails Problem {
  if not @extent(:slope).has(0) { fail :unbounded }
  Lowest { cost: @stretch(:slope, 0).0.cost, positions: @positions_with_slope(0) }
}

pub fn PlainCurve.bends(self) -> List<Bend> {
  if @is_straight_along(:position) { return [] }

  var bends = @corners.chunks_by(corner => corner.position).map(corners => Bend {
    position: Int(corners[0].position),
    cost: corners[0].cost,
    slope_before: Int(corners[0].slope),
    slope_after: Int(corners[corners.size - 1].slope),
  })

  if @lead_in == :slope { bends[0].slope_before = none }
  if @lead_out == :slope { bends[bends.size - 1].slope_after = none }
  bends
}

pub fn PlainCurve.extent(self, axis: Axis) -> Interval {
  Interval {
    low: if @lead_in == axis { none } else { Int(@corners[0].along(axis)) },
    high: if @lead_out == axis { none } else { Int(@last().along(axis)) },
  }
}

pub fn PlainCurve.common_extent(self, other: PlainCurve, axis: Axis) -> Interval fails Problem {
  extents = [@extent(axis), other.extent(axis)]
  low = extents.filter_map(extent => extent.low).max()
  high = extents.filter_map(extent => extent.high).min()
  if low is some(from) and high is some(to) and from > to {
    fail if axis == :position { :infeasible } else { :unbounded }
  }

  Interval { low, high }
}

pub fn PlainCurve.positions_with_slope(self, slope: Int) -> Interval {
  (from, to) = @stretch(:slope, slope)
  Interval {
    low: if @lead_in == :position and slope == @corners[0].slope {
      none
    } else {
      Int(from.position)
    },
    high: if @lead_out == :position and slope == @last().slope { none } else { Int(to.position) },
  }
}

// Lists the coordinates that the corners have along an axis, in order.
pub fn PlainCurve.coordinates(self, axis: Axis) -> List<Int> {
  if @is_straight_along(axis) { return [] }

  var values = @corners.map(corner => Int(corner.along(axis)))
  values.dedup()
  values
}

// Lines two staircases up along an axis, and adds their other coordinates.
pub fn PlainCurve.merged(self, other: PlainCurve, axis: Axis) -> PlainCurve fails Problem {
  common = @common_extent(other, axis)
  across = axis.other()
  var values = (@coordinates(axis) + other.coordinates(axis)).filter(value => common.has(value))
  values.sort()
  values.dedup()
  if values.is_empty() { values.push(0) }

  var corners = List<Corner>()
  for value in values {
    (mine, theirs) = (@stretch(axis, value), other.stretch(axis, value))
    if common.low == value and common.high == value {
      corners.push(mine.0.slid_to(across, 0).plus(theirs.0.slid_to(across, 0), axis))
    } else {
      if common.low != value { corners.push(mine.0.plus(theirs.0, axis)) }
      if common.high != value { corners.push(mine.1.plus(theirs.1, axis)) }
    }
  }

  corners.dedup()
  if not corners[0].is_within_limits() { fail :overflow }
  if not corners[corners.size - 1].is_within_limits() { fail :overflow }
  lead_in = if common.low is none { axis } else { across }
  PlainCurve { corners, lead_in, lead_out: if common.high is none { axis } else { across } }
}

// Returns the first and last points, between the outer corners, that have a coordinate.
fn PlainCurve.stretch(self, axis: Axis, value: Int) -> (Corner, Corner) {
  from = @corners.partition_point(corner => corner.along(axis) < value)
  to = @corners.partition_point(corner => corner.along(axis) <= value)
  if from < to { return (@corners[from], @corners[to - 1]) }

  point = @corners[max(from - 1, 0)].slid_to(axis, value)
  (point, point)
}

fn PlainCurve.last(self) -> Corner { @corners[@corners.size - 1] }

fn PlainCurve.is_straight_along(self, axis: Axis) -> Bool {
  @lead_in == axis and @lead_out == axis and @corners.size == 1
}
