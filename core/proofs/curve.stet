// Lemmas for a curve's reads and constructors.
part of curve

// A point on the staircase has its height along either axis.
proof fn point_has_height(outline: Outline, axis: Axis, point: Point, unit: Int) {
  spec (at, across) = (point.along(axis), point.along(axis.other()))

  require outline.is_well_formed(), outline.covers(axis, at), at - 1 <= unit <= at
  require across == outline.across(axis, unit), point.cost == outline.cost(point.position)

  claim outline.has_point(point, axis, at, unit)

  across_bounds(outline, axis, at)
  passes_both_ways(outline, axis, at, across)
}

// Some bends are those from the first corner to a point, as if the range had no ends. There's no
// other between them, since each has the slope that the next begins with.
spec fn are_bends_to(bends: [Bend], outline: Outline, point: Point) -> Bool {
  bends.size > 0
    and bends[0].position == outline.first.position
    and bends[bends.size - 1].position == point.position
    and every at, bend in bends {
      bend.cost == outline.cost(bend.position)
        and bend.slope_before == outline.across(:position, bend.position - 1)
        and (at == 0
          or bend.position > outline.first.position
            and (bend.position == outline.last.position
              or outline.across(:position, bend.position - 1)
                < outline.across(:position, bend.position)))
        and if at == bends.size - 1 {
          bend.slope_after == point.slope
        } else {
          bend.slope_after == outline.across(:position, bend.position)
            and bend.position < bends[at + 1].position <= point.position
            and bend.slope_after == bends[at + 1].slope_before
        }
    }
}

// The step at an index starts at this point.
spec fn has_corner(outline: Outline, point: Point, at: Int) -> Bool {
  0 <= at <= outline.steps.size
    and point.position == outline.first.position + total(outline.steps[..at], :position)
    and point.slope == outline.first.slope + total(outline.steps[..at], :slope)
    and point.cost == outline.cost(point.position)
}

// The slope is steady along a step's run.
proof fn along_run(outline: Outline, point: Point, at: Int) {
  require outline.is_well_formed(), has_corner(outline, point, at), at < outline.steps.size

  spec (steps, step) = (outline.steps, outline.steps[at])
  spec end = point.position + step.run
  claim outline.cost(end) == point.cost + point.slope * step.run, step.run >= Int(at > 0)
  claim step.run == 0
    or outline.across(:position, point.position) == point.slope
      and outline.across(:position, end - 1) == point.slope
  claim total(steps[..at + 1], :position) == total(steps[..at], :position) + step.run
  claim total(steps[..at + 1], :slope) == total(steps[..at], :slope) + step.rise
  claim point.position >= outline.first.position
  claim end == outline.last.position or point.slope < outline.across(:position, end)

  outline_facts(outline, :position)
  split_at(steps, at)
  proper_size(steps[..at])
  level_inside(steps[..at], [step], steps[at + 1..], :position, end - outline.first.position)
  level_bounds(steps[..at], :position, end - outline.first.position)
  level_bounds(steps[at + 1..], :position, 0)
  if step.run > 0 {
    level_inside(
      steps[..at],
      [step],
      steps[at + 1..],
      :position,
      point.position - outline.first.position,
    )
    level_inside(steps[..at], [step], steps[at + 1..], :position, end - 1 - outline.first.position)
    level_of_step(step, :position, 0)
    level_of_step(step, :position, step.run - 1)
    height_between(outline, :position, point.position, end)
  }
}

proof fn bend_is_turn(outline: Outline, x: Int) {
  require outline.is_valid()

  spec (before, after) = (outline.across(:position, x - 1), outline.across(:position, x))
  claim outline.cost(x) - outline.cost(x - 1) == before,
    outline.cost(x + 1) - outline.cost(x) == after
  claim if x < outline.first.position or x > outline.last.position { not is_bend(outline, x) }
  claim if x == outline.first.position or x == outline.last.position {
    is_bend(outline, x) != outline.is_straight(:position)
  }

  facts_at(outline, :position, x)
}

proof fn bends_begin(outline: Outline) {
  require outline.is_valid()
  claim has_corner(outline, outline.first, 0),
    outline.across(:position, outline.first.position - 1) == outline.first.slope
  claim if outline.is_straight(:position) {
    every x: Int { not is_bend(outline, x) }
  }

  facts_at(outline, :position, outline.first.position)
}

// The slope is steady from each bend to the next.
proof fn bend_is_listed(bends: [Bend], outline: Outline, x: Int, at: Int) {
  require outline.is_valid(), are_bends_to(bends, outline, outline.last), is_bend(outline, x)
  require 0 <= at < bends.size, x <= bends[at].position
  decreases at
  claim any k in 0..bends.size { bends[k].position == x }

  if at > 0 and x <= bends[at - 1].position {
    bend_is_listed(bends, outline, x, at - 1)
  } else if at > 0 {
    across_grows(outline, :position, bends[at - 1].position, x - 1)
    across_grows(outline, :position, x, bends[at].position - 1)
  }
}

// The range's ends have had their outer slopes taken away.
proof fn bends_are_complete(unwalled: [Bend], bends: [Bend], outline: Outline, last: Point) {
  require outline.is_valid(),
    not outline.is_straight(:position),
    has_corner(outline, last, outline.steps.size)
  require are_bends_to(unwalled, outline, last), bends.size == unwalled.size
  require every at, bend in bends {
    bend.position == unwalled[at].position
      and bend.cost == unwalled[at].cost
      and bend.slope_before
        == (if at == 0 and outline.lead_in == :slope { none } else { unwalled[at].slope_before })
      and bend.slope_after
        == (if at == bends.size - 1 and outline.lead_out == :slope {
          none
        } else {
          unwalled[at].slope_after
        })
  }

  claim every bend in bends { bend.is_on(outline) and is_bend(outline, bend.position) }
  claim every x: Int {
    not is_bend(outline, x) or bends.any(bend => bend.position == x)
  }

  facts_at(outline, :position, outline.last.position)
  prove last == outline.last
  prove every at, bend in bends { bend.is_on(outline) and is_bend(outline, bend.position) } by {
    bend_is_turn(outline, bend.position)
    prove unwalled[at].position == bend.position
  }

  prove every x: Int {
    not is_bend(outline, x) or bends.any(bend => bend.position == x)
  } by {
    bend_is_turn(outline, x)
    if is_bend(outline, x) { bend_is_listed(unwalled, outline, x, unwalled.size - 1) }
  }
}

// Everything about a curve at one coordinate.
proof fn facts_at(outline: Outline, axis: Axis, at: Int) {
  require outline.is_valid()

  spec (first, last, across) = (outline.first, outline.last, axis.other())
  claim outline.is_formed_along(axis), first.position <= last.position, first.slope <= last.slope
  claim (outline.steps.size == 0) == (first.position == last.position and first.slope == last.slope)
  claim if outline.steps.size == 0 { first == last }
  claim first.along(across)
    <= outline.across(axis, at - 1)
    <= outline.across(axis, at)
    <= last.along(across)
  claim if at <= first.along(axis) {
    outline.across(axis, at - 1) == first.along(across)
      and outline.height(axis, at) == height_from(first, axis, at)
  }

  claim if at >= last.along(axis) {
    outline.across(axis, at) == last.along(across)
      and outline.height(axis, at) == height_from(last, axis, at)
  }

  claim if at < first.along(axis) { outline.across(axis, at) == first.along(across) }
  claim if at > last.along(axis) { outline.across(axis, at - 1) == last.along(across) }

  outline_facts(outline, axis)
  across_bounds(outline, axis, at)
  height_outside(outline, axis, at)
}

// A staircase that turns at its first corner, follows an axis, and turns back.
spec fn is_one_piece(outline: Outline, axis: Axis) -> Bool {
  length = outline.last.along(axis) - outline.first.along(axis)
  outline.lead_in != axis
    and outline.lead_out != axis
    and outline.last.along(axis.other()) == outline.first.along(axis.other())
    and outline.last.cost == height_from(outline.first, :position, outline.last.position)
    and if length == 0 {
      outline.steps.size == 0 and outline.first.along(axis.other()) == 0
    } else {
      length > 0
        and outline.steps.size == 1
        and outline.steps[0].along(axis) == length
        and outline.steps[0].along(axis.other()) == 0
    }
}

proof fn one_piece_costs(outline: Outline, axis: Axis, position: Int) {
  require is_one_piece(outline, axis)

  spec first = outline.first
  claim outline.is_well_formed()
  claim outline.cost(position)
    == height_from(first, :position, position)
      + (outline.last.slope - first.slope) * max(position - first.position, 0)

  if outline.steps.size == 0 {} else {
    area_of_step(outline.steps[0], position - first.position)
    area_of_step(outline.steps[0], outline.steps[0].run)
  }
}

// The steps have each slope of a table, up to an index.
spec fn has_slopes_of(steps: [Step], costs: [Int], end: Int) -> Bool {
  0 <= end < costs.size
    and costs.size > 1
    and is_proper(steps)
    and total(steps, :position) == end
    and every at in 0..end {
      level(steps, :position, at) == (costs[at + 1] - costs[at]) - (costs[1] - costs[0])
    }
}

proof fn one_more_slope(steps: [Step], costs: [Int], bend: Int, step: Step) {
  require has_slopes_of(steps, costs, bend), steps.size == 0 or ends_with_rise(steps)
  require step.run > 0, step.rise >= 0, bend + step.run < costs.size
  require every at in bend..bend + step.run {
    costs[at + 1] - costs[at] == costs[1] - costs[0] + total(steps, :slope)
  }

  claim has_slopes_of(steps + [step], costs, bend + step.run)

  prove every at in 0..bend + step.run {
    level(steps + [step], :position, at) == (costs[at + 1] - costs[at]) - (costs[1] - costs[0])
  } by {
    level_bounds(steps, :position, at)
  }
}

proof fn table_costs(first: Point, steps: [Step], costs: [Int], at: Int) {
  require has_slopes_of(steps, costs, costs.size - 1), 0 <= at < costs.size
  require first.cost == costs[0], first.slope == costs[1] - costs[0]
  decreases at
  claim first.cost_along(steps, first.position + at) == costs[at]

  if at > 0 { table_costs(first, steps, costs, at - 1) }
}

// Both curves have a slope, and the part has it between two positions.
spec fn is_shared_run(part: Outline, rest: Outline, slope: Int) -> Bool {
  part.covers(:slope, slope)
    and rest.covers(:slope, slope)
    and (part.least_with(slope) is none or part.least_with(slope) != part.most_with(slope))
}

spec fn has_no_runs(part: Outline, rest: Outline, from: Int, to: Int) -> Bool {
  every slope in from..to { not is_shared_run(part, rest, slope) }
}

// The pairings are in order, and leave out no shared run whose slope is less than `end`.
spec fn are_pairings_until(pairings: [Pairing], part: Outline, rest: Outline, end: Int) -> Bool {
  (every at, pairing in pairings {
    from = slope_past(pairings[..at])
    pairing.is_of(part, rest)
      and from <= pairing.slope
      and has_no_runs(part, rest, from, pairing.slope)
  })
    and slope_past(pairings) <= end
    and has_no_runs(part, rest, slope_past(pairings), end)
}

spec fn slope_past(pairings: [Pairing]) -> Int {
  if pairings.size == 0 { -max_coordinate } else { pairings[pairings.size - 1].slope + 1 }
}

// There's no run at the slopes that a lead or a step rises through.
proof fn no_runs_outside(part: Outline, rest: Outline) {
  require part.is_valid()
  claim has_no_runs(part, rest, -max_coordinate, part.first.slope)
  claim has_no_runs(part, rest, part.last.slope + 1, max_coordinate + 1)
  claim if part.is_straight(:slope) { not is_shared_run(part, rest, part.first.slope) }

  prove every slope in -max_coordinate..max_coordinate + 1 {
    part.first.slope <= slope <= part.last.slope or not is_shared_run(part, rest, slope)
  }
}

proof fn no_runs_on_rise(part: Outline, rest: Outline, at: Int) {
  require part.is_valid(), 0 <= at < part.steps.size

  spec (steps, step) = (part.steps, part.steps[at])
  spec slope = part.first.slope + total(steps[..at], :slope)
  claim has_no_runs(part, rest, slope + 1, slope + step.rise)
  claim part.first.slope <= slope and slope + step.rise <= part.last.slope
  claim total(steps[..at + 1], :slope) == total(steps[..at], :slope) + step.rise
  claim (step.run == 0) == (at == 0 and part.lead_in == :position)
  claim step.rise >= 0, (step.rise == 0) == (at == steps.size - 1 and part.lead_out == :slope)

  outline_facts(part, :slope)
  proper_size(steps[at + 1..])
  prove every inside in slope + 1..slope + step.rise { not is_shared_run(part, rest, inside) } by {
    stretch_at_step(steps, at, inside - part.first.slope)
  }
}

// The unit after a position is on a run.
proof fn unit_is_on_run(part: Outline, rest: Outline, position: Int) {
  require part.is_valid(), part.allows(position), part.allows(position + 1)

  spec slope = part.across(:position, position)
  claim part.passes(:slope, slope, position),
    part.passes(:slope, slope, position + 1),
    is_within_limit(slope)
  claim is_shared_run(part, rest, slope) == rest.covers(:slope, slope)

  facts_at(part, :position, position)
  facts_at(part, :position, position + 1)
  passes_both_ways(part, :position, position, slope)
  passes_both_ways(part, :position, position + 1, slope)
}

proof fn pairings_are_complete(pairings: [Pairing], part: Outline, rest: Outline) {
  require part.is_valid(), rest.is_valid(), pairings.size > 0
  require are_pairings_until(pairings, part, rest, max_coordinate + 1)
  claim are_pairings(pairings, part, rest)

  spec (first, last) = (pairings[0], pairings[pairings.size - 1])
  prove first.is_first(part, rest) by {
    facts_at(part, :slope, first.slope)
    if first.part.low is some(low) and part.allows(low - 1) {
      unit_is_on_run(part, rest, low - 1)
      across_grows(part, :slope, first.slope - 1, part.across(:position, low - 1) - 1)
    }
  }

  prove last.is_last(part, rest) by {
    facts_at(part, :slope, last.slope)
    if last.part.high is some(high) and part.allows(high + 1) {
      unit_is_on_run(part, rest, high)
      across_grows(part, :slope, part.across(:position, high), last.slope)
    }
  }

  prove every at in 1..pairings.size { pairings[at].follows(pairings[at - 1]) } by {
    spec (earlier, later) = (pairings[at - 1].slope, pairings[at].slope)
    facts_at(part, :slope, earlier)
    facts_at(part, :slope, later)
    across_grows(part, :slope, earlier, later - 1)
    spec high = part.across(:slope, earlier)
    if high < part.across(:slope, later - 1) {
      unit_is_on_run(part, rest, high)
      across_grows(part, :slope, part.across(:position, high), earlier)
      across_grows(part, :slope, later - 1, part.across(:position, high) - 1)
    }
  }
}

// The slope where a step starts has had its turn already, as a lead's or as the last run's.
spec fn is_listed(part: Outline, at: Int) -> Bool {
  if at == 0 {
    part.lead_in == :position
  } else {
    at == part.steps.size and part.lead_out == :slope
  }
}
