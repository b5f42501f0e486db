// Lemmas for a curve's reads and constructors.
part of curve

// A point on the staircase has its height along either axis.
proof fn point_has_height(outline: Outline, axis: Axis, point: Point, unit: Int) {
  spec (at, across) = (point.along(axis), point.along(axis.other()))

  require outline.is_well_formed(), outline.covers(axis, at), at - 1 <= unit <= at
  require across == outline.across(axis, unit), point.cost == outline.cost(point.position)

  claim outline.has_point(point, axis, at, unit)

  across_bounds(outline, axis, at)
  passes_both_ways(outline, axis, at, across)
}

// Some bends are those from the first corner to a point, as if the range had no ends. There's no
// other between them, since each has the slope that the next begins with.
spec fn are_bends_to(bends: [Bend], outline: Outline, point: Point) -> Bool {
  bends.size > 0
    and bends[0].position == outline.first.position
    and bends[bends.size - 1].position == point.position
    and every at, bend in bends {
      bend.cost == outline.cost(bend.position)
        and bend.slope_before == outline.across(:position, bend.position - 1)
        and (at == 0
          or bend.position > outline.first.position
            and (bend.position == outline.last.position
              or outline.across(:position, bend.position - 1)
                < outline.across(:position, bend.position)))
        and if at == bends.size - 1 {
          bend.slope_after == point.slope
        } else {
          bend.slope_after == outline.across(:position, bend.position)
            and bend.position < bends[at + 1].position <= point.position
            and bend.slope_after == bends[at + 1].slope_before
        }
    }
}

// The step at an index starts at this point.
spec fn has_corner(outline: Outline, point: Point, at: Int) -> Bool {
  0 <= at <= outline.steps.size
    and point.position == outline.first.position + total(outline.steps[..at], :position)
    and point.slope == outline.first.slope + total(outline.steps[..at], :slope)
    and point.cost == outline.cost(point.position)
}

// The slope is steady along a step's run.
proof fn along_run(outline: Outline, point: Point, at: Int) {
  require outline.is_well_formed(), has_corner(outline, point, at), at < outline.steps.size

  spec (steps, step) = (outline.steps, outline.steps[at])
  spec end = point.position + step.run
  claim outline.cost(end) == point.cost + point.slope * step.run, step.run >= Int(at > 0)
  claim step.run == 0
    or outline.across(:position, point.position) == point.slope
      and outline.across(:position, end - 1) == point.slope
  claim total(steps[..at + 1], :position) == total(steps[..at], :position) + step.run
  claim total(steps[..at + 1], :slope) == total(steps[..at], :slope) + step.rise
  claim point.position >= outline.first.position
  claim end == outline.last.position or point.slope < outline.across(:position, end)

  outline_facts(outline, :position)
  split_at(steps, at)
  proper_size(steps[..at])
  level_inside(steps[..at], [step], steps[at + 1..], :position, end - outline.first.position)
  level_bounds(steps[..at], :position, end - outline.first.position)
  level_bounds(steps[at + 1..], :position, 0)
  if step.run > 0 {
    level_inside(
      steps[..at],
      [step],
      steps[at + 1..],
      :position,
      point.position - outline.first.position,
    )
    level_inside(steps[..at], [step], steps[at + 1..], :position, end - 1 - outline.first.position)
    level_of_step(step, :position, 0)
    level_of_step(step, :position, step.run - 1)
    height_between(outline, :position, point.position, end)
  }
}

proof fn bend_is_turn(outline: Outline, x: Int) {
  require outline.is_valid()

  spec (before, after) = (outline.across(:position, x - 1), outline.across(:position, x))
  claim outline.cost(x) - outline.cost(x - 1) == before,
    outline.cost(x + 1) - outline.cost(x) == after
  claim if x < outline.first.position or x > outline.last.position { not is_bend(outline, x) }
  claim if x == outline.first.position or x == outline.last.position {
    is_bend(outline, x) != outline.is_straight(:position)
  }

  facts_at(outline, :position, x)
}

proof fn bends_begin(outline: Outline) {
  require outline.is_valid()
  claim has_corner(outline, outline.first, 0),
    outline.across(:position, outline.first.position - 1) == outline.first.slope
  claim if outline.is_straight(:position) {
    every x: Int { not is_bend(outline, x) }
  }

  facts_at(outline, :position, outline.first.position)
}

// The slope is steady from each bend to the next.
proof fn bend_is_listed(bends: [Bend], outline: Outline, x: Int, at: Int) {
  require outline.is_valid(), are_bends_to(bends, outline, outline.last), is_bend(outline, x)
  require 0 <= at < bends.size, x <= bends[at].position
  decreases at
  claim any k in 0..bends.size { bends[k].position == x }

  if at > 0 and x <= bends[at - 1].position {
    bend_is_listed(bends, outline, x, at - 1)
  } else if at > 0 {
    across_grows(outline, :position, bends[at - 1].position, x - 1)
    across_grows(outline, :position, x, bends[at].position - 1)
  }
}

// The range's ends have had their outer slopes taken away.
proof fn bends_are_complete(unwalled: [Bend], bends: [Bend], outline: Outline, last: Point) {
  require outline.is_valid(),
    not outline.is_straight(:position),
    has_corner(outline, last, outline.steps.size)
  require are_bends_to(unwalled, outline, last), bends.size == unwalled.size
  require every at, bend in bends {
    bend.position == unwalled[at].position
      and bend.cost == unwalled[at].cost
      and bend.slope_before
        == (if at == 0 and outline.lead_in == :slope { none } else { unwalled[at].slope_before })
      and bend.slope_after
        == (if at == bends.size - 1 and outline.lead_out == :slope {
          none
        } else {
          unwalled[at].slope_after
        })
  }

  claim every bend in bends { bend.is_on(outline) and is_bend(outline, bend.position) }
  claim every x: Int {
    not is_bend(outline, x) or bends.any(bend => bend.position == x)
  }

  facts_at(outline, :position, outline.last.position)
  prove last == outline.last
  prove every at, bend in bends { bend.is_on(outline) and is_bend(outline, bend.position) } by {
    bend_is_turn(outline, bend.position)
    prove unwalled[at].position == bend.position
  }

  prove every x: Int {
    not is_bend(outline, x) or bends.any(bend => bend.position == x)
  } by {
    bend_is_turn(outline, x)
    if is_bend(outline, x) { bend_is_listed(unwalled, outline, x, unwalled.size - 1) }
  }
}

// Everything about a curve at one coordinate.
proof fn facts_at(outline: Outline, axis: Axis, at: Int) {
  require outline.is_valid()

  spec (first, last, across) = (outline.first, outline.last, axis.other())
  claim outline.is_formed_along(axis), first.position <= last.position, first.slope <= last.slope
  claim (outline.steps.size == 0) == (first.position == last.position and first.slope == last.slope)
  claim if outline.steps.size == 0 { first == last }
  claim first.along(across)
    <= outline.across(axis, at - 1)
    <= outline.across(axis, at)
    <= last.along(across)
  claim if at <= first.along(axis) {
    outline.across(axis, at - 1) == first.along(across)
      and outline.height(axis, at) == height_from(first, axis, at)
  }

  claim if at >= last.along(axis) {
    outline.across(axis, at) == last.along(across)
      and outline.height(axis, at) == height_from(last, axis, at)
  }

  claim if at < first.along(axis) { outline.across(axis, at) == first.along(across) }
  claim if at > last.along(axis) { outline.across(axis, at - 1) == last.along(across) }

  outline_facts(outline, axis)
  across_bounds(outline, axis, at)
  height_outside(outline, axis, at)
}

// A staircase that turns at its first corner, follows an axis, and turns back.
spec fn is_one_piece(outline: Outline, axis: Axis) -> Bool {
  length = outline.last.along(axis) - outline.first.along(axis)
  outline.lead_in != axis
    and outline.lead_out != axis
    and outline.last.along(axis.other()) == outline.first.along(axis.other())
    and outline.last.cost == height_from(outline.first, :position, outline.last.position)
    and if length == 0 {
      outline.steps.size == 0 and outline.first.along(axis.other()) == 0
    } else {
      length > 0
        and outline.steps.size == 1
        and outline.steps[0].along(axis) == length
        and outline.steps[0].along(axis.other()) == 0
    }
}

proof fn one_piece_costs(outline: Outline, axis: Axis, position: Int) {
  require is_one_piece(outline, axis)

  spec first = outline.first
  claim outline.is_well_formed()
  claim outline.cost(position)
    == height_from(first, :position, position)
      + (outline.last.slope - first.slope) * max(position - first.position, 0)

  if outline.steps.size == 0 {} else {
    area_of_step(outline.steps[0], position - first.position)
    area_of_step(outline.steps[0], outline.steps[0].run)
  }
}

// The steps have each slope of a table, up to an index.
spec fn has_slopes_of(steps: [Step], costs: [Int], end: Int) -> Bool {
  0 <= end < costs.size
    and costs.size > 1
    and is_proper(steps)
    and total(steps, :position) == end
    and every at in 0..end {
      level(steps, :position, at) == (costs[at + 1] - costs[at]) - (costs[1] - costs[0])
    }
}

proof fn one_more_slope(steps: [Step], costs: [Int], bend: Int, step: Step) {
  require has_slopes_of(steps, costs, bend), steps.size == 0 or ends_with_rise(steps)
  require step.run > 0, step.rise >= 0, bend + step.run < costs.size
  require every at in bend..bend + step.run {
    costs[at + 1] - costs[at] == costs[1] - costs[0] + total(steps, :slope)
  }

  claim has_slopes_of(steps + [step], costs, bend + step.run)

  prove every at in 0..bend + step.run {
    level(steps + [step], :position, at) == (costs[at + 1] - costs[at]) - (costs[1] - costs[0])
  } by {
    level_bounds(steps, :position, at)
  }
}

proof fn table_costs(first: Point, steps: [Step], costs: [Int], at: Int) {
  require has_slopes_of(steps, costs, costs.size - 1), 0 <= at < costs.size
  require first.cost == costs[0], first.slope == costs[1] - costs[0]
  decreases at
  claim first.cost_along(steps, first.position + at) == costs[at]

  if at > 0 { table_costs(first, steps, costs, at - 1) }
}
