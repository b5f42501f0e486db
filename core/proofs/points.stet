// Lemmas for making a curve from points.
part of curve

// The staircase's level along a segment. Past an end of the range, it stays as it was.
spec fn level_on(slopes: [Int?], at: Int) -> Int {
  if slopes.size < 2 or not 0 <= at < slopes.size { return 0 }
  slopes[at] else slopes[if at == 0 { 1 } else { at - 1 }] else 0
}

spec fn levels_grow(slopes: [Int?]) -> Bool {
  every later in 0..slopes.size {
    every at in 0..later { level_on(slopes, at) <= level_on(slopes, later) }
  }
}

// None of the knots in a range is a bend.
spec fn is_steady(slopes: [Int?], from: Int, to: Int) -> Bool {
  0 <= from <= to < slopes.size
    and every at in from..to { slopes[at] is not none and slopes[at] == slopes[to] }
}

// These knots are the first bend and the last.
spec fn are_outer_bends(slopes: [Int?], from: Int, to: Int) -> Bool {
  0 <= from <= to < slopes.size - 1
    and is_steady(slopes, 0, from)
    and is_steady(slopes, to + 1, slopes.size - 1)
    and (slopes[from] is none or slopes[from] != slopes[from + 1])
    and (slopes[to] is none or slopes[to] != slopes[to + 1])
}

proof fn slopes_grow(line: Polyline, slopes: [Int?]) {
  require line.has_slopes(slopes), line.is_convex_before(line.knots.size)
  claim levels_grow(slopes)

  prove every later in 0..slopes.size {
    every at in 0..later { level_on(slopes, at) <= level_on(slopes, later) }
  } by {
    slopes_grow_until(line, slopes, later)
  }
}

proof fn slopes_grow_until(line: Polyline, slopes: [Int?], later: Int) {
  require line.has_slopes(slopes), line.is_convex_before(line.knots.size), 0 <= later < slopes.size
  decreases later
  claim every at in 0..later { level_on(slopes, at) <= level_on(slopes, later) }

  if later > 0 {
    slopes_grow_until(line, slopes, later - 1)
    if (slopes[later - 1], slopes[later]) is (some(a), some(b)) {
      fractions_compare(
        a,
        line.gain(later - 1),
        line.width(later - 1),
        b,
        line.gain(later),
        line.width(later),
      )
    }
  }
}

proof fn fractions_compare(a: Int, gain_a: Int, width_a: Int, b: Int, gain_b: Int, width_b: Int) {
  require width_a > 0, width_b > 0, a * width_a == gain_a, b * width_b == gain_b
  claim (gain_b * width_a < gain_a * width_b) == (b < a)
}

// Some steps start at the knot `from`, and have the rises of the knots from there to before `end`.
spec fn has_rises(steps: [Step], line: Polyline, slopes: [Int?], from: Int, end: Int) -> Bool {
  if not 0 <= from < line.knots.size { return false }

  (start, base) = (line.knots[from].position, level_on(slopes, from))
  is_proper(steps)
    and total(steps, :slope) == level_on(slopes, end) - base
    and every at, knot in line.knots {
      base + level(steps, :position, knot.position - start - 1)
          == level_on(slopes, max(from, min(at, end)))
        and base + level(steps, :position, knot.position - start)
          == level_on(slopes, max(from, min(at + 1, end)))
    }
}

proof fn no_rises_yet(steps: [Step], line: Polyline, slopes: [Int?], from: Int) {
  require is_proper(steps), total(steps, :slope) == 0, 0 <= from < line.knots.size
  claim has_rises(steps, line, slopes, from, from)
}

spec fn took_rise(was: [Step], now: [Step], offset: Int, rise: Int) -> Bool {
  is_proper(was)
    and 0 <= offset <= total(was, :position)
    and if rise == 0 { now == was } else { is_insertion(was, now, :position, offset, rise) }
}

proof fn level_after_rise(was: [Step], now: [Step], offset: Int, rise: Int, at: Int) {
  require took_rise(was, now, offset, rise)
  claim level(now, :position, at) == level(was, :position, at) + if at >= offset { rise } else { 0 }

  level_bounds(was, :position, at)
  level_bounds(now, :position, at)
}

proof fn one_more_knot(
  was: [Step],
  now: [Step],
  line: Polyline,
  slopes: [Int?],
  from: Int,
  end: Int,
) {
  require has_rises(was, line, slopes, from, end), from <= end < line.knots.size

  spec (start, base) = (line.knots[from].position, level_on(slopes, from))
  spec (offset, rise) =
    (line.knots[end].position - start, level_on(slopes, end + 1) - level_on(slopes, end))

  require took_rise(was, now, offset, rise)

  claim has_rises(now, line, slopes, from, end + 1), total(now, :position) == total(was, :position)

  prove every at, knot in line.knots {
    base + level(now, :position, knot.position - start - 1)
        == level_on(slopes, max(from, min(at, end + 1)))
      and base + level(now, :position, knot.position - start)
        == level_on(slopes, max(from, min(at + 1, end + 1)))
  } by {
    level_after_rise(was, now, offset, rise, knot.position - start - 1)
  }
}

// A staircase has the right level on each side of each knot.
spec fn has_levels(outline: Outline, line: Polyline, slopes: [Int?]) -> Bool {
  every at, knot in line.knots {
    outline.across(:position, knot.position - 1) == level_on(slopes, at)
      and outline.across(:position, knot.position) == level_on(slopes, at + 1)
  }
}

spec fn has_leads(outline: Outline, line: Polyline) -> Bool {
  outline.lead_in == lead_with(line.slope_before)
    and outline.lead_out == lead_with(line.slope_after)
}

// With the right levels, a curve is equally far from every knot.
proof fn same_gap(outline: Outline, line: Polyline, slopes: [Int?], at: Int) {
  spec knots = line.knots

  require is_proper(outline.steps),
    line.has_slopes(slopes),
    has_levels(outline, line, slopes),
    0 <= at < knots.size
  decreases at

  claim outline.cost(knots[at].position) - knots[at].cost
    == outline.cost(knots[0].position) - knots[0].cost

  if at > 0 {
    same_gap(outline, line, slopes, at - 1)
    height_between(outline, :position, knots[at - 1].position, knots[at].position)
  }
}

// So it only has to meet one of them.
proof fn levels_run_along(outline: Outline, line: Polyline, slopes: [Int?], met: Int) {
  spec knots = line.knots

  require outline.has_size_of_steps(),
    line.has_slopes(slopes),
    has_levels(outline, line, slopes),
    has_leads(outline, line)
  require outline.first.slope == level_on(slopes, 0),
    outline.last.slope == level_on(slopes, knots.size)
  require outline.lead_in == :position or outline.first.position == knots[0].position
  require outline.lead_out == :position or outline.last.position == knots[knots.size - 1].position
  require 0 <= met < knots.size, outline.cost(knots[met].position) == knots[met].cost

  claim runs_along(outline, line)

  // The gap is 0 at the knot that's met, and so it's 0 at every other.
  same_gap(outline, line, slopes, met)
  prove every at, knot in knots { outline.cost(knot.position) == knot.cost } by {
    same_gap(outline, line, slopes, at)
  }

  prove every at in 0..knots.size + 1 {
    every x: Int {
      not line.has_unit_on(at, x) or outline.cost(x + 1) - outline.cost(x) == level_on(slopes, at)
    }
  } by {
    across_bounds(outline, :position, x)
    if at > 0 { across_grows(outline, :position, knots[at - 1].position, x) }
    if at < knots.size { across_grows(outline, :position, x, knots[at].position - 1) }
  }
}

proof fn rises_run_along(outline: Outline, line: Polyline, slopes: [Int?], from: Int, to: Int) {
  spec (knots, first, last) = (line.knots, outline.first, outline.last)

  require line.has_slopes(slopes), levels_grow(slopes), are_outer_bends(slopes, from, to)
  require has_rises(outline.steps, line, slopes, from, to + 1), has_leads(outline, line)
  require total(outline.steps, :position) == last.position - first.position
  require first.position == knots[from].position, first.cost == knots[from].cost
  require last.position == knots[to].position, last.cost == knots[to].cost
  require first.slope == level_on(slopes, from), last.slope == level_on(slopes, to + 1)

  claim outline.is_well_formed(), runs_along(outline, line)

  prove has_levels(outline, line, slopes)
  levels_run_along(outline, line, slopes, from)
  proper_size(outline.steps)
  formed_along(outline, :position)
}

proof fn line_runs_along(outline: Outline, line: Polyline, slopes: [Int?]) {
  require line.has_slopes(slopes), is_steady(slopes, 0, line.knots.size)
  require outline.is_valid(), outline.is_straight(:position), outline.first.slope == slopes[0]
  require outline.cost(line.knots[0].position) == line.knots[0].cost
  claim runs_along(outline, line)

  levels_run_along(outline, line, slopes, 0)
}

// A curve that runs along a polyline has its slopes on each side of a knot.
proof fn slopes_beside(outline: Outline, line: Polyline, at: Int) {
  require outline.is_valid(),
    runs_along(outline, line),
    line.positions_fit(),
    0 <= at < line.knots.size

  spec x = line.knots[at].position
  spec (before, after) = (outline.across(:position, x - 1), outline.across(:position, x))
  claim before <= after, is_within_limit(before), is_within_limit(after)
  claim if line.has_segment(at) { before * line.width(at) == line.gain(at) }
  claim if line.has_segment(at + 1) { after * line.width(at + 1) == line.gain(at + 1) }
  claim outline.allows(x), outline.cost(x) == line.knots[at].cost
  claim outline.allows(x - 1) == line.has_segment(at),
    outline.allows(x + 1) == line.has_segment(at + 1)

  facts_at(outline, :position, x)
  bend_is_turn(outline, x)
}

// A polyline's slope falls, isn't whole or is past the limit.
spec fn has_fault(line: Polyline) -> Bool {
  not line.is_convex_before(line.knots.size)
    or not line.is_whole_before(line.knots.size)
    or line.is_too_steep()
}

proof fn curve_has_no_fault(outline: Outline, line: Polyline) {
  require outline.is_valid(), runs_along(outline, line), line.positions_fit()
  claim not has_fault(line)

  spec knots = line.knots
  prove every at in 0..knots.size { not line.falls_at(at) } by { slopes_beside(outline, line, at) }

  prove every at in 0..knots.size + 1 {
    not line.has_segment(at)
      or line.is_whole(at) and is_within_limit(line.gain(at) / line.width(at))
  } by {
    slopes_beside(outline, line, max(at - 1, 0))
  }
}

proof fn faults_leave_no_curve(line: Polyline) {
  claim if line.positions_fit() and has_fault(line) { has_no_curve(line) }

  if line.positions_fit() and has_fault(line) {
    prove every curve: Curve { not runs_along(curve.outline(), line) } by {
      if runs_along(curve.outline(), line) { curve_has_no_fault(curve.outline(), line) }
    }
  }
}

// This is the converse of `levels_run_along`.
proof fn curve_has_levels(outline: Outline, line: Polyline, slopes: [Int?]) {
  require outline.is_valid(),
    runs_along(outline, line),
    line.positions_fit(),
    line.has_slopes(slopes)

  spec (knots, count) = (line.knots, line.knots.size)
  claim has_levels(outline, line, slopes), has_leads(outline, line)
  claim outline.first.slope == level_on(slopes, 0), outline.last.slope == level_on(slopes, count)
  claim outline.lead_in == :position or outline.first.position == knots[0].position
  claim outline.lead_out == :position or outline.last.position == knots[count - 1].position

  curve_has_ends(outline, line)
  prove every at, knot in knots {
    outline.across(:position, knot.position - 1) == level_on(slopes, at)
      and outline.across(:position, knot.position) == level_on(slopes, at + 1)
  } by {
    levels_beside(outline, line, slopes, at)
  }

  facts_at(outline, :position, knots[0].position)
  facts_at(outline, :position, knots[count - 1].position)
}

proof fn levels_beside(outline: Outline, line: Polyline, slopes: [Int?], at: Int) {
  require outline.is_valid(),
    runs_along(outline, line),
    line.positions_fit(),
    line.has_slopes(slopes)
  require 0 <= at < line.knots.size

  spec x = line.knots[at].position
  spec (before, after) = (outline.across(:position, x - 1), outline.across(:position, x))
  claim before == level_on(slopes, at), after == level_on(slopes, at + 1)

  slopes_beside(outline, line, at)
  prove if slopes[at] is some(slope) { before == slope }
  facts_at(outline, :position, x)
}

proof fn curve_has_ends(outline: Outline, line: Polyline) {
  require outline.is_valid(), runs_along(outline, line), line.positions_fit()

  spec (knots, first, last) = (line.knots, outline.first, outline.last)
  claim has_leads(outline, line)
  claim if line.slope_before is some(slope) {
    first.slope == slope
  } else {
    first.position == knots[0].position
  }

  claim if line.slope_after is some(slope) {
    last.slope == slope
  } else {
    last.position == knots[knots.size - 1].position
  }

  spec far = max_coordinate + 1
  slopes_beside(outline, line, 0)
  slopes_beside(outline, line, knots.size - 1)
  prove outline.allows(-far) == line.has_unit_on(0, -far)
  prove outline.allows(far) == line.has_unit_on(knots.size, far)
  facts_at(outline, :position, far)
  height_grows(outline, :position, -far)
  height_grows(outline, :position, far)
}

// Any curve along a polyline has its corners at the outer bends.
proof fn corners_are_outer_bends(
  outline: Outline,
  line: Polyline,
  slopes: [Int?],
  from: Int,
  to: Int,
) {
  require outline.is_valid(),
    runs_along(outline, line),
    line.positions_fit(),
    line.has_slopes(slopes)
  require are_outer_bends(slopes, from, to)
  claim outline.first.cost == line.knots[from].cost, outline.last.cost == line.knots[to].cost

  curve_has_levels(outline, line, slopes)
  slopes_beside(outline, line, from)
  slopes_beside(outline, line, to)
  spec (start, end) = (line.knots[from].position, line.knots[to].position)
  facts_at(outline, :position, start)
  facts_at(outline, :position, end)
  across_grows(outline, :position, outline.first.position, start - 1)
  across_grows(outline, :position, end, outline.last.position - 1)
  prove outline.first.position == start
  prove outline.last.position == end
}

spec fn is_far_cost(cost: Int) -> Bool { not -max_cost <= cost <= max_cost }

proof fn far_bend_has_no_curve(line: Polyline, slopes: [Int?], from: Int, to: Int) {
  require line.positions_fit(), line.has_slopes(slopes), are_outer_bends(slopes, from, to)

  spec is_far = is_far_cost(line.knots[from].cost) or is_far_cost(line.knots[to].cost)
  claim if is_far { has_no_curve(line) }

  prove every curve: Curve { not (is_far and runs_along(curve.outline(), line)) } by {
    if runs_along(curve.outline(), line) {
      corners_are_outer_bends(curve.outline(), line, slopes, from, to)
    }
  }
}

spec fn cost_at_zero(line: Polyline, slopes: [Int?]) -> Int {
  line.knots[0].cost - level_on(slopes, 0) * line.knots[0].position
}

// Any curve along a polyline with no bends has its corner at 0.
proof fn corner_is_at_zero(outline: Outline, line: Polyline, slopes: [Int?]) {
  require outline.is_valid(),
    runs_along(outline, line),
    line.positions_fit(),
    line.has_slopes(slopes)
  require is_steady(slopes, 0, line.knots.size)
  claim outline.first.cost == cost_at_zero(line, slopes)

  curve_has_levels(outline, line, slopes)
  outline_facts(outline, :position)
  facts_at(outline, :position, line.knots[0].position)
}

proof fn far_line_has_no_curve(line: Polyline, slopes: [Int?]) {
  require line.positions_fit(), line.has_slopes(slopes), is_steady(slopes, 0, line.knots.size)

  spec is_far = is_far_cost(cost_at_zero(line, slopes))
  claim if is_far { has_no_curve(line) }

  prove every curve: Curve { not (is_far and runs_along(curve.outline(), line)) } by {
    if runs_along(curve.outline(), line) { corner_is_at_zero(curve.outline(), line, slopes) }
  }
}

spec fn are_points_of(points: [(Int, i128)], bends: [Bend]) -> Bool {
  points.size == bends.size and every at, bend in bends { points[at] == (bend.position, bend.cost) }
}

proof fn bends_have_one_cost(points: [(Int, i128)], bends: [Bend]) {
  require are_points_of(points, bends)
  require every at in 1..bends.size { bends[at - 1].position < bends[at].position }
  claim not has_two_costs(points)
}

spec fn has_knots_at(line: Polyline, bends: [Bend]) -> Bool {
  line.knots.size == bends.size and every at, knot in line.knots {
    knot.position == bends[at].position and knot.cost == bends[at].cost
  }
}

// Bends are in order already, so sorting leaves them as they are.
proof fn knots_are_bends(line: Polyline, points: [(Int, i128)], bends: [Bend]) {
  require are_same_points(line.knots, points), are_points_of(points, bends)
  require every at in 1..bends.size { bends[at - 1].position < bends[at].position }
  claim has_knots_at(line, bends)

  spec listed = bends.map(bend => Knot { position: bend.position, cost: bend.cost })

  same_members_sorted(line.knots, listed, (a, b) => a.position < b.position)
}

// This is what `Curve.bends` claims.
spec fn are_bends_of(bends: [Bend], outline: Outline) -> Bool {
  (every bend in bends { bend.is_on(outline) and is_bend(outline, bend.position) })
    and every x: Int {
      not is_bend(outline, x) or bends.any(bend => bend.position == x)
    }
}

// With no bend after `low` and up to `high`, the slope is steady and the range doesn't end.
proof fn no_bend_between(outline: Outline, low: Int, high: Int) {
  require outline.is_valid(), low <= high, outline.allows(low), outline.allows(high + 1)
  require every x in low + 1..high + 1 { not is_bend(outline, x) }
  decreases high - low
  claim outline.across(:position, low) == outline.across(:position, high)

  if low < high {
    no_bend_between(outline, low, high - 1)
    prove not is_bend(outline, high)
  }
}

// A polyline is made of a curve's bends and outer slopes.
spec fn joins_bends(line: Polyline, bends: [Bend], outline: Outline) -> Bool {
  outline.is_valid()
    and are_bends_of(bends, outline)
    and has_knots_at(line, bends)
    and line.slope_before == bends[0].slope_before
    and line.slope_after == bends[bends.size - 1].slope_after
}

proof fn bends_give_range(outline: Outline, line: Polyline, bends: [Bend]) {
  require joins_bends(line, bends, outline)

  spec (knots, first, last) = (line.knots, outline.first, outline.last)
  claim first.position == knots[0].position, last.position == knots[knots.size - 1].position
  claim has_leads(outline, line), line.positions_fit()

  bend_is_turn(outline, first.position)
  bend_is_turn(outline, last.position)
  bend_is_turn(outline, bends[0].position)
  bend_is_turn(outline, bends[bends.size - 1].position)
  prove every at, bend in bends {
    bends[0].position <= bend.position <= bends[bends.size - 1].position
  } by {
    prove knots[0].position <= knots[at].position <= knots[knots.size - 1].position
  }
}

proof fn no_bend_on_segment(outline: Outline, line: Polyline, bends: [Bend], at: Int, x: Int) {
  require joins_bends(line, bends, outline), line.has_unit_on(at, x - 1), line.has_unit_on(at, x)
  claim not is_bend(outline, x)

  bend_is_turn(outline, x)
}

proof fn steady_on_segment(
  outline: Outline,
  line: Polyline,
  bends: [Bend],
  at: Int,
  low: Int,
  high: Int,
) {
  require joins_bends(line, bends, outline),
    line.has_unit_on(at, low),
    line.has_unit_on(at, high),
    low <= high
  claim outline.across(:position, low) == outline.across(:position, high)

  bends_give_range(outline, line, bends)
  prove every x in low + 1..high + 1 { not is_bend(outline, x) } by {
    no_bend_on_segment(outline, line, bends, at, x)
  }

  no_bend_between(outline, low, high)
}

proof fn bends_give_slope(outline: Outline, line: Polyline, bends: [Bend], at: Int, x: Int) {
  require joins_bends(line, bends, outline), line.has_unit_on(at, x)
  claim (outline.cost(x + 1) - outline.cost(x)) * line.width(at) == line.gain(at)

  spec knots = line.knots
  height_grows(outline, :position, x)
  if at > 0 {
    steady_on_segment(outline, line, bends, at, knots[at - 1].position, x)
    bend_is_turn(outline, knots[at - 1].position)
    prove bends[at - 1].is_on(outline)
  }

  if at < knots.size {
    steady_on_segment(outline, line, bends, at, x, knots[at].position - 1)
    prove bends[at].is_on(outline)
  }

  if 0 < at < knots.size {
    height_between(outline, :position, knots[at - 1].position, knots[at].position)
  }
}

proof fn runs_along_bends(outline: Outline, line: Polyline, bends: [Bend]) {
  require joins_bends(line, bends, outline)
  claim runs_along(outline, line), line.positions_fit()

  bends_give_range(outline, line, bends)

  prove every at in 0..line.knots.size + 1 {
    every x: Int {
      not line.has_unit_on(at, x)
        or (outline.cost(x + 1) - outline.cost(x)) * line.width(at) == line.gain(at)
    }
  } by {
    if line.has_unit_on(at, x) { bends_give_slope(outline, line, bends, at, x) }
  }
}

// Two curves along a polyline are the same distance apart all along a segment.
proof fn stay_level(a: Outline, b: Outline, line: Polyline, at: Int, low: Int, high: Int) {
  require runs_along(a, line),
    runs_along(b, line),
    Int.min_value() <= low <= high <= Int.max_value()
  require low == high or line.has_unit_on(at, low) and line.has_unit_on(at, high - 1)
  decreases high - low
  claim a.cost(high) - a.cost(low) == b.cost(high) - b.cost(low)

  if low < high { stay_level(a, b, line, at, low, high - 1) }
}

// So they have the same cost at a position, which is no later than a segment.
proof fn agree_at(a: Outline, b: Outline, line: Polyline, at: Int, x: Int) {
  spec knots = line.knots

  require runs_along(a, line),
    runs_along(b, line),
    Int.min_value() <= x <= Int.max_value(),
    a.allows(x)
  require 0 <= at <= knots.size, at == knots.size or x < knots[at].position
  decreases at

  claim a.cost(x) == b.cost(x)

  if at == 0 {
    stay_level(a, b, line, at, x, knots[0].position)
  } else if x < knots[at - 1].position {
    agree_at(a, b, line, at - 1, x)
  } else {
    stay_level(a, b, line, at, knots[at - 1].position, x)
  }
}

proof fn one_curve_runs_along(a: Outline, b: Outline, line: Polyline) {
  require runs_along(a, line), runs_along(b, line)
  claim has_same_costs(a, b)

  prove every x: Int { not a.allows(x) or a.cost(x) == b.cost(x) } by {
    if a.allows(x) { agree_at(a, b, line, line.knots.size, x) }
  }
}
