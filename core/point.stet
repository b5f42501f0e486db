// A point on a staircase: a position, its cost, and the slope of a line that touches the curve
// there.
import ./problem { Problem, checked_coordinate, checked_cost, max_coordinate, max_cost }
import ./staircase { area_until, total }
import ./step { Axis, Span, Step, product }

pub data Point { position: Int, slope: Int, cost: i128 }

// Returns a point that's within the limits, and so can be an end of a curve's staircase.
pub inline fn Point.checked(position: Int, slope: Int, cost: i128) -> Point fails Problem {
  Point {
    position: checked_coordinate(position),
    slope: checked_coordinate(slope),
    cost: checked_cost(cost),
  }
}

pub inline fn Point.along(self, axis: Axis) -> Int {
  if axis == :position { @position } else { @slope }
}

// Returns where some steps end if they start here.
pub inline fn Point.after(self, span: Span) -> Point {
  Point {
    position: @position + span.run,
    slope: @slope + span.rise,
    cost: @cost + product(@slope, span.run) + span.area,
  }
}

// Returns where some steps start if they end here.
pub inline fn Point.before(self, span: Span) -> Point {
  slope = @slope - span.rise
  Point {
    position: @position - span.run,
    slope,
    cost: @cost - span.area - product(slope, span.run),
  }
}

// Returns the cost at any position on the straight line through this point.
pub inline fn Point.cost_on_line(self, position: Int) -> i128 {
  @cost + (product(position, @slope) - product(@position, @slope))
}

// Goes in a straight line along an axis, forward or back, to a coordinate that's within the limits.
pub inline fn Point.slid_to(self, axis: Axis, value: Int) -> Point {
  match axis {
    :position => Point { ..self, position: value, cost: @cost + product(value - @position, @slope) }
    :slope => Point { ..self, slope: value }
  }
}

pub inline fn Point.mirrored(self) -> Point {
  Point { ..self, position: -@position, slope: -@slope }
}

// Adds two points that have the same coordinate along an axis. That one stays as it is.
pub inline fn Point.merged_with(self, other: Point, axis: Axis) -> Point fails Problem {
  claim if @can_merge_with(other, axis) { succeeds } else { fails :overflow }
  claim if succeeds { result.is_merged(self, other, axis) }

  cost = checked_cost(@cost.checked_add(other.cost) else fail :overflow)
  match axis {
    :position => Point { ..self, slope: checked_coordinate(@slope + other.slope), cost }
    :slope => Point { ..self, position: checked_coordinate(@position + other.position), cost }
  }
}

// The cost at any position, if some steps start here and the slope is steady before and after them.
pub spec fn Point.cost_along(self, steps: [Step], position: Int) -> Int {
  @cost + @slope * (position - @position) + area_until(steps, :position, position - @position)
}

// Some steps that start here end at another point.
pub spec fn Point.leads_to(self, steps: [Step], end: Point) -> Bool {
  end.position == @position + total(steps, :position)
    and end.slope == @slope + total(steps, :slope)
    and end.cost == @cost_along(steps, end.position)
}

pub spec fn Point.can_merge_with(self, other: Point, axis: Axis) -> Bool {
  -max_coordinate <= @along(axis.other()) + other.along(axis.other()) <= max_coordinate
    and -max_cost <= @cost + other.cost <= max_cost
}

pub spec fn Point.is_merged(self, a: Point, b: Point, axis: Axis) -> Bool {
  @along(axis) == a.along(axis)
    and @along(axis.other()) == a.along(axis.other()) + b.along(axis.other())
    and @cost == a.cost + b.cost
}
