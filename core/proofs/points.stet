// Lemmas for making a curve from points.
part of curve

// The staircase's level along a segment. Past an end of the range, it stays as it was.
spec fn level_on(slopes: [Int?], at: Int) -> Int {
  if slopes.size < 2 or not 0 <= at < slopes.size { return 0 }
  slopes[at] else slopes[if at == 0 { 1 } else { at - 1 }] else 0
}

spec fn levels_grow(slopes: [Int?]) -> Bool {
  every later in 0..slopes.size {
    every at in 0..later { level_on(slopes, at) <= level_on(slopes, later) }
  }
}

// None of the knots in a range is a bend.
spec fn is_steady(slopes: [Int?], from: Int, to: Int) -> Bool {
  0 <= from <= to < slopes.size
    and every at in from..to { slopes[at] is not none and slopes[at] == slopes[to] }
}

// These knots are the first bend and the last.
spec fn are_outer_bends(slopes: [Int?], from: Int, to: Int) -> Bool {
  0 <= from <= to < slopes.size - 1
    and is_steady(slopes, 0, from)
    and is_steady(slopes, to + 1, slopes.size - 1)
    and (slopes[from] is none or slopes[from] != slopes[from + 1])
    and (slopes[to] is none or slopes[to] != slopes[to + 1])
}

proof fn slopes_grow(line: Polyline, slopes: [Int?]) {
  require line.has_slopes(slopes), line.is_convex_before(line.knots.size)
  claim levels_grow(slopes)

  prove every later in 0..slopes.size {
    every at in 0..later { level_on(slopes, at) <= level_on(slopes, later) }
  } by {
    slopes_grow_until(line, slopes, later)
  }
}

proof fn slopes_grow_until(line: Polyline, slopes: [Int?], later: Int) {
  require line.has_slopes(slopes), line.is_convex_before(line.knots.size), 0 <= later < slopes.size
  decreases later
  claim every at in 0..later { level_on(slopes, at) <= level_on(slopes, later) }

  if later > 0 {
    slopes_grow_until(line, slopes, later - 1)
    prove not line.falls_at(later - 1)
    if (slopes[later - 1], slopes[later]) is (some(a), some(b)) {
      fractions_compare(
        a,
        line.gain(later - 1),
        line.width(later - 1),
        b,
        line.gain(later),
        line.width(later),
      )
    }

    prove level_on(slopes, later - 1) <= level_on(slopes, later)
  }
}

proof fn fractions_compare(a: Int, gain_a: Int, width_a: Int, b: Int, gain_b: Int, width_b: Int) {
  require width_a > 0, width_b > 0, a * width_a == gain_a, b * width_b == gain_b
  claim (gain_b * width_a < gain_a * width_b) == (b < a)
}

// Some steps start at the knot `from`, and have the rises of the knots from there to before `end`.
spec fn has_rises(steps: [Step], line: Polyline, slopes: [Int?], from: Int, end: Int) -> Bool {
  if not 0 <= from < line.knots.size { return false }

  (start, base) = (line.knots[from].position, level_on(slopes, from))
  is_proper(steps)
    and total(steps, :slope) == level_on(slopes, end) - base
    and every at, knot in line.knots {
      base + level(steps, :position, knot.position - start - 1)
          == level_on(slopes, max(from, min(at, end)))
        and base + level(steps, :position, knot.position - start)
          == level_on(slopes, max(from, min(at + 1, end)))
    }
}

proof fn no_rises_yet(steps: [Step], line: Polyline, slopes: [Int?], from: Int) {
  require is_proper(steps), total(steps, :slope) == 0, 0 <= from < line.knots.size
  claim has_rises(steps, line, slopes, from, from)

  spec start = line.knots[from].position
  prove every knot in line.knots {
    level(steps, :position, knot.position - start - 1) == 0
      and level(steps, :position, knot.position - start) == 0
  } by {
    level_bounds(steps, :position, knot.position - start - 1)
    level_bounds(steps, :position, knot.position - start)
  }
}

spec fn took_rise(was: [Step], now: [Step], offset: Int, rise: Int) -> Bool {
  is_proper(was)
    and 0 <= offset <= total(was, :position)
    and if rise == 0 { now == was } else { is_insertion(was, now, :position, offset, rise) }
}

proof fn level_after_rise(was: [Step], now: [Step], offset: Int, rise: Int, at: Int) {
  require took_rise(was, now, offset, rise)
  claim level(now, :position, at) == level(was, :position, at) + if at >= offset { rise } else { 0 }

  level_bounds(was, :position, at)
  level_bounds(now, :position, at)
}

proof fn one_more_knot(
  was: [Step],
  now: [Step],
  line: Polyline,
  slopes: [Int?],
  from: Int,
  end: Int,
) {
  require has_rises(was, line, slopes, from, end), from <= end < line.knots.size

  spec (start, base) = (line.knots[from].position, level_on(slopes, from))
  spec (offset, rise) =
    (line.knots[end].position - start, level_on(slopes, end + 1) - level_on(slopes, end))

  require took_rise(was, now, offset, rise)

  claim has_rises(now, line, slopes, from, end + 1), total(now, :position) == total(was, :position)

  prove every at, knot in line.knots {
    base + level(now, :position, knot.position - start - 1)
        == level_on(slopes, max(from, min(at, end + 1)))
      and base + level(now, :position, knot.position - start)
        == level_on(slopes, max(from, min(at + 1, end + 1)))
  } by {
    level_after_rise(was, now, offset, rise, knot.position - start - 1)
    level_after_rise(was, now, offset, rise, knot.position - start)
  }
}

// A staircase has the right level on each side of each knot.
spec fn has_levels(outline: Outline, line: Polyline, slopes: [Int?]) -> Bool {
  every at, knot in line.knots {
    outline.across(:position, knot.position - 1) == level_on(slopes, at)
      and outline.across(:position, knot.position) == level_on(slopes, at + 1)
  }
}

spec fn has_leads(outline: Outline, line: Polyline) -> Bool {
  outline.lead_in == lead_with(line.slope_before)
    and outline.lead_out == lead_with(line.slope_after)
}

// With the right levels, a curve is equally far from every knot.
proof fn same_gap(outline: Outline, line: Polyline, slopes: [Int?], at: Int) {
  spec knots = line.knots

  require is_proper(outline.steps),
    line.has_slopes(slopes),
    has_levels(outline, line, slopes),
    0 <= at < knots.size
  decreases at

  claim outline.cost(knots[at].position) - knots[at].cost
    == outline.cost(knots[0].position) - knots[0].cost

  if at > 0 {
    same_gap(outline, line, slopes, at - 1)
    prove line.has_slope(at, slopes[at])
    height_between(outline, :position, knots[at - 1].position, knots[at].position)
  }
}

// So it only has to meet one of them.
proof fn levels_run_along(outline: Outline, line: Polyline, slopes: [Int?], met: Int) {
  spec knots = line.knots

  require outline.has_size_of_steps(),
    line.has_slopes(slopes),
    has_levels(outline, line, slopes),
    has_leads(outline, line)
  require outline.first.slope == level_on(slopes, 0),
    outline.last.slope == level_on(slopes, knots.size)
  require outline.lead_in == :position or outline.first.position == knots[0].position
  require outline.lead_out == :position or outline.last.position == knots[knots.size - 1].position
  require 0 <= met < knots.size, outline.cost(knots[met].position) == knots[met].cost

  claim runs_along(outline, line)

  same_gap(outline, line, slopes, met)
  prove every at, knot in knots { outline.cost(knot.position) == knot.cost } by {
    same_gap(outline, line, slopes, at)
  }

  prove every at in 0..knots.size + 1 {
    every x: Int {
      not line.has_unit_on(at, x) or outline.cost(x + 1) - outline.cost(x) == level_on(slopes, at)
    }
  } by {
    height_grows(outline, :position, x)
    across_bounds(outline, :position, x)
    if at > 0 { across_grows(outline, :position, knots[at - 1].position, x) }
    if at < knots.size { across_grows(outline, :position, x, knots[at].position - 1) }
  }
}

proof fn rises_run_along(outline: Outline, line: Polyline, slopes: [Int?], from: Int, to: Int) {
  spec (knots, first, last) = (line.knots, outline.first, outline.last)

  require line.has_slopes(slopes), levels_grow(slopes), are_outer_bends(slopes, from, to)
  require has_rises(outline.steps, line, slopes, from, to + 1), has_leads(outline, line)
  require total(outline.steps, :position) == last.position - first.position
  require first.position == knots[from].position, first.cost == knots[from].cost
  require last.position == knots[to].position, last.cost == knots[to].cost
  require first.slope == level_on(slopes, from), last.slope == level_on(slopes, to + 1)

  claim outline.is_well_formed(), runs_along(outline, line)

  prove has_levels(outline, line, slopes)
  levels_run_along(outline, line, slopes, from)
  prove outline.cost(last.position) == last.cost
  proper_size(outline.steps)
  prove outline.turns_at_corners(:position)
  formed_along(outline, :position)
}

proof fn line_runs_along(outline: Outline, line: Polyline, slopes: [Int?]) {
  require line.has_slopes(slopes), is_steady(slopes, 0, line.knots.size)
  require outline.is_valid(), outline.is_straight(:position), outline.first.slope == slopes[0]
  require outline.cost(line.knots[0].position) == line.knots[0].cost
  claim runs_along(outline, line)

  outline_facts(outline, :position)
  levels_run_along(outline, line, slopes, 0)
}
