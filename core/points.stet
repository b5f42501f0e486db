// Making a curve from a few points.
part of curve

// Makes a curve that runs straight from each `(position, cost)` to the next. The points may be in
// any order, and may repeat. The range ends at the outermost ones, unless there's a slope to go on
// at.
//
// It fails with the first of these that applies:
// - :infeasible, if there are no points or a position has two costs
// - :not_convex, and the first position where the slope falls
// - :overflow, if a position is past the limit
// - FractionalSlope, for the first two neighbors whose slope isn't a whole number
// - :overflow, if the curve would be past the limits on slopes or costs
pub fn Curve.from_points(
  points: [(Int, i128)],
  slope_before: Int? = none,
  slope_after: Int? = none,
) -> Curve fails Problem | FractionalSlope {
  line = Polyline.through(points, slope_before, slope_after) else fail Problem.infeasible
  if line.first_fall() is some(at) { fail Problem.not_convex(line.knots[at].position) }
  if not line.knots.all(knot => is_coordinate(knot.position)) { fail Problem.overflow }
  curve_along(line, line.whole_slopes())
}

// `slopes` has the slope before each knot, and then the one after the last.
fn curve_along(line: Polyline, slopes: [Int?]) -> Curve fails Problem {
  knots = line.knots

  // The staircase's corners are the first and the last bends, and there may be knots past those.
  var from = 0, to = knots.size - 1
  while from <= to and not bends_at(slopes, from) { from += 1 }
  if from > to {
    return line_through(knots[0], slopes[0] else panic("an end is a bend"))
  }

  while not bends_at(slopes, to) { to -= 1 }

  // Where the range ends, a corner takes the slope from its other side.
  (start, end) = (knots[from], knots[to])
  first = Point.checked(start.position, slopes[from] else slopes[from + 1] else 0, start.cost)
  last = Point.checked(end.position, slopes[to + 1] else slopes[to] else 0, end.cost)

  var stairs = Stairs.new(Step { run: last.position - first.position })
  for at in from..to + 1 {
    if (slopes[at], slopes[at + 1]) is (some(before), some(after)) and before < after {
      stairs.insert(:position, knots[at].position - first.position, after - before)
    }
  }

  (lead_in, lead_out) = (lead_with(line.slope_before), lead_with(line.slope_after))
  Curve { first, stairs, last, lead_in, lead_out }
}

// The slope changes at a knot, or the range ends there.
fn bends_at(slopes: [Int?], at: Int) -> Bool { slopes[at] is none or slopes[at] != slopes[at + 1] }

fn lead_with(slope: Int?) -> Axis {
  if slope is none { :slope } else { :position }
}

fn line_through(knot: Knot, slope: Int) -> Curve fails Problem {
  Curve.linear(slope, knot.cost.checked_sub(product(slope, knot.position)) else fail :overflow)
}
