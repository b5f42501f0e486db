// Making a curve from a few points.
part of curve

// Makes a curve that runs straight from each `(position, cost)` to the next. The points may be in
// any order, and may repeat. The range ends at the outermost ones, unless there's a slope to go on
// at.
//
// It fails with the first of these that applies:
// - :infeasible, if there are no points or a position has two costs
// - :not_convex, and the first position where the slope falls
// - :overflow, if a position is past the limit
// - FractionalSlope, for the first two neighbors whose slope isn't a whole number
// - :overflow, if the curve would be past the limits on slopes or costs
pub fn Curve.from_points(
  points: [(Int, i128)],
  slope_before: Int? = none,
  slope_after: Int? = none,
) -> Curve fails Problem | FractionalSlope {
  spec given = Polyline.through(points, slope_before, slope_after)

  claim if succeeds {
    every point in points {
      result.outline().allows(point.0) and result.outline().cost(point.0) == point.1
    }
  }

  claim if succeeds { given is some(drawn) and runs_along(result.outline(), drawn) }

  claim if given is some(drawn) {
    if not drawn.is_convex_before(drawn.knots.size) {
      fails :not_convex(position) and drawn.first_falls_at(position)
    } else if not drawn.positions_fit() {
      fails :overflow
    } else if not drawn.is_whole_before(drawn.knots.size) {
      fails FractionalSlope { from, to } and drawn.has_first_fraction(from, to)
    } else {
      succeeds or fails :overflow
    }
  } else {
    fails :infeasible
  }

  // Points whose positions are within the limit are never refused if some curve could hold them.
  claim if fails and given is some(drawn) and drawn.positions_fit() { has_no_curve(drawn) }

  line = Polyline.through(points, slope_before, slope_after) else fail Problem.infeasible
  proof faults_leave_no_curve(line)
  if line.first_fall() is some(at) { fail Problem.not_convex(line.knots[at].position) }
  if not line.knots.all(knot => is_coordinate(knot.position)) { fail Problem.overflow }
  curve_along(line, line.whole_slopes())
}

// A curve's bends and outer slopes are never refused, and give its range and all of its costs.
// Nothing calls this. It makes the calls that a user would, so that the claim is about those.
internal fn bends_read_back(curve: Curve) -> ProofOnly<Bool> fails Problem | FractionalSlope {
  claim succeeds and result

  bends = curve.bends()
  if bends.is_empty() { return proof_only(true) }

  points = bends.map(bend => (bend.position, bend.cost))
  (before, after) = (bends[0].slope_before, bends[bends.size - 1].slope_after)
  spec given = Polyline.through(points, before, after)
  proof bends_have_one_cost(points, bends)
  proof if given is some(line) {
    knots_are_bends(line, points, bends)
    runs_along_bends(curve.outline(), line, bends)

    // The curve itself runs along these points, so they can't be refused.
    prove not has_no_curve(line)
  }

  made = Curve.from_points(points, before, after)
  proof if given is some(line) { one_curve_runs_along(made.outline(), curve.outline(), line) }
  proof_only(has_same_costs(made.outline(), curve.outline()))
}

// `slopes` has the slope before each knot, and then the one after the last.
fn curve_along(line: Polyline, slopes: [Int?]) -> Curve fails Problem {
  proved require line.has_slopes(slopes) and line.is_convex_before(line.knots.size)
  proved require line.positions_fit()

  claim if succeeds {
    runs_along(result.outline(), line)
  } else {
    fails :overflow and has_no_curve(line)
  }

  knots = line.knots
  proof slopes_grow(line, slopes)

  // The staircase's corners are the first and the last bends, and there may be knots past those.
  var from = 0, to = knots.size - 1
  while from <= to and not bends_at(slopes, from) {
    invariant 0 <= from <= knots.size and is_steady(slopes, 0, from)

    from += 1
  }

  if from > to {
    proof far_line_has_no_curve(line, slopes)
    straight = line_through(knots[0], slopes[0] else panic("an end is a bend"))
    proof line_runs_along(straight.outline(), line, slopes)
    return straight
  }

  while not bends_at(slopes, to) {
    invariant from <= to < knots.size and is_steady(slopes, to + 1, knots.size)

    to -= 1
  }

  proof far_bend_has_no_curve(line, slopes, from, to)

  // Where the range ends, a corner takes the slope from its other side.
  (start, end) = (knots[from], knots[to])
  first = Point.checked(start.position, slopes[from] else slopes[from + 1] else 0, start.cost)
  last = Point.checked(end.position, slopes[to + 1] else slopes[to] else 0, end.cost)

  var stairs = Stairs.new(Step { run: last.position - first.position })
  proof no_rises_yet(stairs.held(), line, slopes, from)
  for at in from..to + 1 {
    invariant stairs.is_valid()
      and total(stairs.held(), :position) == last.position - first.position
    invariant has_rises(stairs.held(), line, slopes, from, at)

    spec then = stairs.held()
    if (slopes[at], slopes[at + 1]) is (some(before), some(after)) and before < after {
      stairs.insert(:position, knots[at].position - first.position, after - before)
    }

    proof one_more_knot(then, stairs.held(), line, slopes, from, at)
  }

  (lead_in, lead_out) = (lead_with(line.slope_before), lead_with(line.slope_after))
  spec outline = Outline { first, steps: stairs.held(), last, lead_in, lead_out }
  proof rises_run_along(outline, line, slopes, from, to)
  Curve { first, stairs, last, lead_in, lead_out }
}

// The slope changes at a knot, or the range ends there.
fn bends_at(slopes: [Int?], at: Int) -> Bool { slopes[at] is none or slopes[at] != slopes[at + 1] }

fn lead_with(slope: Int?) -> Axis {
  if slope is none { :slope } else { :position }
}

fn line_through(knot: Knot, slope: Int) -> Curve fails Problem {
  Curve.linear(slope, knot.cost.checked_sub(product(slope, knot.position)) else fail :overflow)
}

// A curve has a polyline's range and the cost at each of its knots, and each unit step along a
// segment changes the cost by exactly that segment's slope.
spec fn runs_along(outline: Outline, line: Polyline) -> Bool {
  opaque

  knots = line.knots
  (every x: Int {
    outline.allows(x)
      == ((line.slope_before is not none or knots[0].position <= x)
        and (line.slope_after is not none or x <= knots[knots.size - 1].position))
  })
    and (every knot in knots { outline.cost(knot.position) == knot.cost })
    and every at in 0..knots.size + 1 {
      every x: Int {
        not line.has_unit_on(at, x)
          or (outline.cost(x + 1) - outline.cost(x)) * line.width(at) == line.gain(at)
      }
    }
}

spec fn has_no_curve(line: Polyline) -> Bool {
  opaque

  every curve: Curve { not runs_along(curve.outline(), line) }
}

spec fn has_same_costs(a: Outline, b: Outline) -> Bool {
  every x: Int {
    a.allows(x) == b.allows(x) and (not a.allows(x) or a.cost(x) == b.cost(x))
  }
}
