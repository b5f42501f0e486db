// What a curve's corners and steps mean, apart from how they're stored. None of this file is
// compiled.
import ./point { Point }
import ./problem { max_coordinate, max_cost }
import ./staircase {
  area_between, area_past_end, area_until, areas_fill_rectangle, edge_levels, ends_with_rise,
  is_end_trim, is_insertion, is_proper, level, level_bounds, piece_at_end, point_on_both_axes,
  starts_with_run, total,
}
import ./step { Axis, Span, Step }

part proofs/merges, proofs/outline

// A curve whose steps are in a list. See `Curve` for the fields.
pub spec data Outline { first: Point, steps: [Step], last: Point, lead_in: Axis, lead_out: Axis }

// Any integer, however large.
pub spec data Amount { value: Int }

pub spec fn Outline.allows(self, position: Int) -> Bool { @covers(:position, position) }

pub spec fn Outline.cost(self, position: Int) -> Int { @height(:position, position) }

pub spec fn Outline.affords(self, position: Int, budget: Int) -> Bool {
  @allows(position) and @cost(position) <= budget
}

// The positions within a budget have an end that's past the limit.
pub spec fn Outline.has_far_end(self, budget: Int) -> Bool {
  any x: Amount { @is_far_end(x, budget) }
}

pub spec fn Outline.is_far_end(self, x: Amount, budget: Int) -> Bool {
  not is_within_limit(x.value)
    and @affords(x.value, budget)
    and not (@affords(x.value - 1, budget) and @affords(x.value + 1, budget))
}

pub spec fn Outline.has_cheaper_neighbor(self, position: Int) -> Bool {
  @allows(position - 1) and @cost(position - 1) < @cost(position)
    or @allows(position + 1) and @cost(position + 1) < @cost(position)
}

// Some unit can be moved from one curve's position to the other's, for less.
pub spec fn has_cheaper_division(a: Outline, b: Outline, x: Int, y: Int) -> Bool {
  a.allows(x - 1) and b.allows(y + 1) and a.cost(x - 1) + b.cost(y + 1) < a.cost(x) + b.cost(y)
    or a.allows(x + 1) and b.allows(y - 1) and a.cost(x + 1) + b.cost(y - 1) < a.cost(x) + b.cost(y)
}

// The staircase gets to a coordinate along an axis.
pub spec fn Outline.covers(self, axis: Axis, at: Int) -> Bool {
  (@lead_in == axis or @first.along(axis) <= at) and (@lead_out == axis or at <= @last.along(axis))
}

// The staircase's other coordinate, while it goes from `at` to `at + 1` along an axis.
pub spec fn Outline.across(self, axis: Axis, at: Int) -> Int {
  @first.along(axis.other()) + level(@steps, axis, at - @first.along(axis))
}

// At a position, this is the cost. At a slope, it's the most by which the line through 0 with that
// slope gets above the curve. Either way, it grows by `across` with each unit.
pub spec fn Outline.height(self, axis: Axis, at: Int) -> Int {
  height_from(@first, axis, at) + area_until(@steps, axis, at - @first.along(axis))
}

// The same, for a straight line along the axis through a point.
pub spec fn height_from(point: Point, axis: Axis, at: Int) -> Int {
  match axis {
    :position => point.cost + point.slope * (at - point.position)
    :slope => at * point.position - point.cost
  }
}

// The staircase has a point, which may be on one of its leads.
pub spec fn Outline.passes(self, axis: Axis, at: Int, across: Int) -> Bool {
  @covers(axis, at)
    and (not @covers(axis, at - 1) or @across(axis, at - 1) <= across)
    and (not @covers(axis, at + 1) or across <= @across(axis, at))
}

pub spec fn Outline.is_straight(self, axis: Axis) -> Bool {
  @steps.size == 0 and @lead_in == axis and @lead_out == axis
}

pub spec fn Outline.is_valid(self) -> Bool { @is_well_formed() and fits(@first) and fits(@last) }

// The steps lead from the first corner to the last, and the staircase really turns at both.
pub spec fn Outline.is_well_formed(self) -> Bool {
  opaque

  is_proper(@steps)
    and @first.leads_to(@steps, @last)
    and if @steps.size == 0 {
      @lead_in != @lead_out or @first.along(@lead_in) == 0
    } else {
      starts_with_run(@steps) == (@lead_in == :slope)
        and ends_with_rise(@steps) == (@lead_out == :position)
    }
}

pub spec fn fits(point: Point) -> Bool {
  is_within_limit(point.position)
    and is_within_limit(point.slope)
    and -max_cost <= point.cost <= max_cost
}

pub spec fn is_within_limit(value: Int) -> Bool { -max_coordinate <= value <= max_coordinate }

// Two staircases have some coordinate in common along an axis.
pub spec fn overlap(a: Outline, b: Outline, axis: Axis) -> Bool {
  (a.lead_in == axis or b.lead_out == axis or a.first.along(axis) <= b.last.along(axis))
    and (b.lead_in == axis or a.lead_out == axis or b.first.along(axis) <= a.last.along(axis))
}

// Along positions, this says that the costs have been added. Along slopes, it says that they've
// been combined, as `merge_is_cheapest` shows.
pub spec fn is_merge(merged: Outline, a: Outline, b: Outline, axis: Axis) -> Bool {
  opaque

  every at: Int {
    merged.covers(axis, at) == (a.covers(axis, at) and b.covers(axis, at))
      and (not merged.covers(axis, at)
        or merged.height(axis, at) == a.height(axis, at) + b.height(axis, at))
  }
}

// The positions from `low` to `high`, at no cost. The ends have to be in order and within the
// limit.
pub spec fn free_range(low: Int?, high: Int?) -> Outline {
  from = low else high else 0
  to = high else from
  is_wide = is_within_limit(from) and is_within_limit(to) and from < to
  Outline {
    first: Point { position: from, slope: 0, cost: 0 },
    steps: if is_wide { [Step { run: to - from }] } else { [] },
    last: Point { position: to, slope: 0, cost: 0 },
    lead_in: if low is none { :position } else { :slope },
    lead_out: if high is none { :position } else { :slope },
  }
}

pub spec fn is_in_range(value: Int, low: Int?, high: Int?) -> Bool {
  (low is none or low is some(from) and from <= value)
    and (high is none or high is some(to) and value <= to)
}

// A range has some position, and each end is open or within the limit.
pub spec fn is_usable_range(low: Int?, high: Int?) -> Bool {
  is_in_range(low else high else 0, low, high)
    and is_within_limit(low else 0)
    and is_within_limit(high else 0)
}
