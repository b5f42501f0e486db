// Lemmas that carry a search or a change from some steps to a longer list that has them inside.
part of staircase

// The steps that `Step.with_piece` returns.
pub spec fn one_or_two(head: Step?, tail: Step) -> [Step] {
  if head is some(first) { [first, tail] } else { [tail] }
}

// The staircase of one step, or of none if that's empty.
pub spec fn unless_empty(step: Step) -> [Step] {
  if step.is_empty() { [] } else { [step] }
}

pub proof fn level_of_two(head: Step?, tail: Step, axis: Axis, at: Int) {
  spec first = head else Step {}
  claim level(one_or_two(head, tail), axis, at)
    == step_level(first, axis, at) + step_level(tail, axis, at - first.along(axis))
}

pub proof fn split_at(steps: [Step], at: Int) {
  require is_proper(steps), 0 <= at < steps.size
  claim steps == steps[..at] + [steps[at]] + steps[at + 1..]
  claim is_proper(steps[..at]), is_proper([steps[at]]), is_proper(steps[at + 1..])
  claim total(steps[..at + 1], :position) == total(steps[..at], :position) + steps[at].run
  claim total(steps[..at + 1], :slope) == total(steps[..at], :slope) + steps[at].rise
}

// An insertion's levels, including those past either end.
pub proof fn inserted_level(
  was: [Step],
  now: [Step],
  axis: Axis,
  offset: Int,
  length: Int,
  at: Int,
) {
  require is_proper(was), is_insertion(was, now, axis, offset, length)
  claim level(now, axis, at)
    == level(was, axis, at + min(offset, 0)) + if at >= max(offset, 0) { length } else { 0 }

  level_bounds(now, axis, at)
  level_bounds(was, axis, at + min(offset, 0))
}

// The offset is from the start of `was`.
pub proof fn insertion_inside(
  head: [Step],
  was: [Step],
  now: [Step],
  tail: [Step],
  axis: Axis,
  offset: Int,
  length: Int,
) {
  require is_proper(head + was + tail), was.size > 0, length > 0
  require is_insertion(was, now, axis, offset, length)
  require head.size == 0 or joining_reach(axis, offset) > 0
  require tail.size == 0 or joining_reach(axis, offset) <= total(was, axis)

  spec start = total(head, axis)
  claim is_insertion(head + was + tail, head + now + tail, axis, start + offset, length)

  unfold is_insertion(was, now, axis, offset, length)
  proper_parts(head, was, tail)
  proper_size(head)
  proper_size(tail)
  edge_levels(was)
  edge_levels(now)
  inserted_level(was, now, axis, offset, length, 0)
  inserted_level(was, now, axis, offset, length, total(now, axis) - 1)
  spec moved = min(offset, 0)
  prove every at in 0..total(head + now + tail, axis) {
    level(head + now + tail, axis, at)
      == level(head + was + tail, axis, at + moved) + if at >= start + offset { length } else { 0 }
  } by {
    level_inside(head, now, tail, axis, at)
    level_inside(head, was, tail, axis, at + moved)
    inserted_level(was, now, axis, offset, length, at - start)
  }
}

// A staircase that ends with a rise has reached its whole run by its last slope.
pub proof fn last_level(steps: [Step]) {
  require is_proper(steps), steps.size == 0 or ends_with_rise(steps)
  claim level(steps, :slope, total(steps, :slope) - 1) == total(steps, :position)
}

pub proof fn stretch_inside(head: [Step], steps: [Step], tail: [Step], offset: Int) {
  require is_proper(head + steps + tail), steps.size > 0
  require head.size == 0 or offset >= 0, tail.size == 0 or offset < total(steps, :slope)

  spec (run, slope) = (total(head, :position), total(head, :slope) + offset)
  claim level(head + steps + tail, :slope, slope) == run + level(steps, :slope, offset)
  claim level(head + steps + tail, :slope, slope - 1) == run + level(steps, :slope, offset - 1)

  level_inside(head, steps, tail, :slope, slope)
  level_inside(head, steps, tail, :slope, slope - 1)
  last_level(head)
  level_bounds(tail, :slope, offset - 1 - total(steps, :slope))
}

// A piece has gone into the step that its offset is on.
pub proof fn insertion_at(
  was: [Step],
  now: [Step],
  at: Int,
  pieces: [Step],
  axis: Axis,
  offset: Int,
  length: Int,
) {
  require is_proper(was), length > 0, first_reaches(was, at, axis, joining_reach(axis, offset))

  spec rest = offset - total(was[..at], axis)

  require is_insertion([was[at]], pieces, axis, rest, length)
  require now == was[..at] + pieces + was[at + 1..]

  claim is_insertion(was, now, axis, offset, length)

  insertion_inside(was[..at], [was[at]], pieces, was[at + 1..], axis, rest, length)
}

pub proof fn stretch_at_step(steps: [Step], at: Int, offset: Int) {
  require is_proper(steps), first_reaches(steps, at, :slope, offset + 1)

  spec (start, rest) = (total(steps[..at], :position), offset - total(steps[..at], :slope))
  claim level(steps, :slope, offset - 1) == start + if rest > 0 { steps[at].run } else { 0 }
  claim level(steps, :slope, offset) == start + if rest >= 0 { steps[at].run } else { 0 }

  stretch_inside(steps[..at], [steps[at]], steps[at + 1..], rest)
}

pub proof fn found_at(steps: [Step], at: Int, axis: Axis, reach: Int) {
  require first_reaches(steps, at, axis, reach)

  spec (run, rise) = (total(steps[..at], :position), total(steps[..at], :slope))
  claim is_found_at(steps, axis, reach, run, rise, steps[at])
}

pub proof fn found_inside(
  head: [Step],
  steps: [Step],
  tail: [Step],
  axis: Axis,
  reach: Int,
  run: Int,
  rise: Int,
  step: Step,
) {
  require steps.size > 0, is_found_at(steps, axis, reach, run, rise, step)
  require head.size == 0 or reach > 0, tail.size == 0 or reach <= total(steps, axis)

  spec whole = head + steps + tail
  spec is_found_in_whole = is_found_at(
    whole,
    axis,
    total(head, axis) + reach,
    total(head, :position) + run,
    total(head, :slope) + rise,
    step,
  )
  claim is_found_in_whole

  prove every at in 0..steps.size {
    if first_reaches(steps, at, axis, reach)
        and run == total(steps[..at], :position)
        and rise == total(steps[..at], :slope)
        and step == steps[at] {
      is_found_in_whole
    }
  } by {
    prove whole[..head.size + at] == head + steps[..at]
    prove whole[..head.size + at + 1] == head + steps[..at + 1]
  }
}

// What a search tells of the levels around the place that it was for.
pub proof fn found_levels(steps: [Step], axis: Axis, reach: Int, start: Step, step: Step) {
  require is_proper(steps), is_found(steps, axis, reach, start, step)

  spec rest = reach - 1 - start.rise
  spec is_told = if axis == :position {
    not 0 < reach <= total(steps, axis) or level(steps, axis, reach - 1) == start.rise
  } else {
    level(steps, axis, reach - 2) == start.run + (if rest > 0 { step.run } else { 0 })
      and level(steps, axis, reach - 1) == start.run + (if rest >= 0 { step.run } else { 0 })
      and (reach <= 0 or rest >= 0)
  }

  claim is_told

  prove every at in 0..steps.size {
    if first_reaches(steps, at, axis, reach) and is_size(start, steps[..at]) and step == steps[at] {
      is_told
    }
  } by {
    if axis == :slope {
      stretch_at_step(steps, at, reach - 1)
    } else {
      level_inside(steps[..at], [step], steps[at + 1..], axis, reach - 1)
    }
  }
}

// What every trim of the start leaves, including the levels past the end.
pub proof fn start_trim_level(
  was: [Step],
  now: [Step],
  axis: Axis,
  offset: Int,
  gone: Span,
  at: Int,
) {
  require is_proper(was), is_start_trim(was, now, axis, offset, gone), at >= 0
  claim level(now, axis, at) == level(was, axis, at + offset) - gone.along(axis.other())

  level_bounds(now, axis, at)
  level_bounds(was, axis, at + offset)
}

// All of `head` has gone, and the start of `was`. The offset is from the start of `was`.
pub proof fn start_trim_inside(
  head: [Step],
  was: [Step],
  now: [Step],
  tail: [Step],
  axis: Axis,
  offset: Int,
  gone: Span,
  all_gone: Span,
) {
  require is_proper(head + was + tail), 0 <= offset < total(was, axis)
  require is_start_trim(was, now, axis, offset, gone)

  spec (run, rise) = (total(head, :position), total(head, :slope))

  require all_gone.run == run + gone.run, all_gone.rise == rise + gone.rise
  require all_gone.area == area_until(head, :position, run) + rise * gone.run + gone.area

  spec start = total(head, axis)
  claim is_start_trim(head + was + tail, now + tail, axis, start + offset, all_gone)

  unfold is_start_trim(was, now, axis, offset, gone)
  proper_parts(head, was, tail)
  edge_levels(was)
  edge_levels(now)
  proper_join(now, tail)
  level_inside(head, was, tail, axis, start + offset)
  area_inside(head, was, tail, gone.run)
  prove every at in 0..total(now + tail, axis) {
    level(now + tail, axis, at)
      == level(head + was + tail, axis, at + (start + offset)) - all_gone.along(axis.other())
  } by {
    level_of_join(now, tail, axis, at)
    level_inside(head, was, tail, axis, at + (start + offset))
    level_bounds(head, axis, at + (start + offset))
    start_trim_level(was, now, axis, offset, gone, at)
  }
}

// All of `tail` has gone, and the end of `was`. The distance is from the end of `was`.
pub proof fn end_trim_inside(
  head: [Step],
  was: [Step],
  now: [Step],
  tail: [Step],
  axis: Axis,
  distance: Int,
  gone: Span,
  all_gone: Span,
) {
  require is_proper(head + was + tail), 0 <= distance < total(was, axis)
  require is_end_trim(was, now, axis, distance, gone)

  spec (run, rise) = (total(tail, :position), total(tail, :slope))

  require all_gone.run == gone.run + run, all_gone.rise == gone.rise + rise
  require all_gone.area == gone.area + gone.rise * run + area_until(tail, :position, run)

  claim is_end_trim(head + was + tail, head + now, axis, distance + total(tail, axis), all_gone)

  unfold is_end_trim(was, now, axis, distance, gone)
  prove was.size > 0 and now.size > 0
  proper_parts(head, was, tail)
  edge_levels(was)
  edge_levels(now)
  prove level(now, axis, 0) == level(was, axis, 0)
  proper_join(head, now)
  proper_size(now)
  spec start = total(head, axis)
  level_inside(head, was, tail, axis, start + total(now, axis) - 1)
  level_bounds(was, axis, total(now, axis) - 1)
  area_inside(head, was, tail, total(now, :position))
  span_of_join(head + was, tail)
  span_of_join(head, was)
  prove every at in 0..total(head + now, axis) {
    level(head + now, axis, at) == level(head + was + tail, axis, at)
  } by {
    level_of_join(head, now, axis, at)
    level_inside(head, was, tail, axis, at)
    level_bounds(tail, axis, at - start - total(was, axis))
    level_bounds(now, axis, at - start)
    level_bounds(was, axis, at - start)
  }

  unfold is_end_trim(head + was + tail, head + now, axis, distance + total(tail, axis), all_gone)
}

// The step that an offset is on has been cut in two, and its tail begins what's left.
pub proof fn start_trim_at(was: [Step], at: Int, head: Step, tail: Step, axis: Axis, gone: Span) {
  require is_proper(was), 0 <= at < was.size, splits_into(was[at], axis, head, tail)
  require head.along(axis) >= 0, tail.along(axis) > 0

  spec (run, rise) = (total(was[..at], :position), total(was[..at], :slope))

  require gone.run == run + head.run, gone.rise == rise + head.rise
  require gone.area == area_until(was[..at], :position, run) + rise * head.run

  claim is_start_trim(was, [tail] + was[at + 1..], axis, gone.along(axis), gone)

  spec offset = head.along(axis)
  area_of_step(was[at], head.run)

  start_trim_inside(was[..at], [was[at]], [tail], was[at + 1..], axis, offset, head.span(), gone)
}

// The same, but its head ends what's left.
pub proof fn end_trim_at(was: [Step], at: Int, head: Step, tail: Step, axis: Axis, gone: Span) {
  require is_proper(was), 0 <= at < was.size, splits_into(was[at], axis, head, tail)
  require head.along(axis) > 0, tail.along(axis) >= 0

  spec later = was[at + 1..]
  spec (run, rise) = (total(later, :position), total(later, :slope))

  require gone.run == tail.run + run, gone.rise == tail.rise + rise
  require gone.area == tail.rise * run + area_until(later, :position, run)

  claim is_end_trim(was, was[..at] + [head], axis, gone.along(axis), gone)

  spec distance = tail.along(axis)
  area_of_step(was[at], head.run)

  end_trim_inside(was[..at], [was[at]], [head], later, axis, distance, tail.span(), gone)
}

// Cutting a step at some offset along an axis gives this head and this tail.
pub spec fn splits_into(step: Step, axis: Axis, head: Step, tail: Step) -> Bool {
  head.run + tail.run == step.run
    and head.rise + tail.rise == step.rise
    and if axis == :position { head.rise == 0 } else { tail.run == 0 }
}

// What one more step adds to a span.
pub proof fn span_with_step(steps: [Step], at: Int) {
  require is_proper(steps), 0 <= at < steps.size

  spec (before, step) = (steps[..at], steps[at])
  claim total(steps[..at + 1], :position) == total(before, :position) + step.run
  claim total(steps[..at + 1], :slope) == total(before, :slope) + step.rise
  claim area_until(steps[..at + 1], :position, total(steps[..at + 1], :position))
    == area_until(before, :position, total(before, :position)) + total(before, :slope) * step.run

  span_of_join(before, [step])
  area_of_step(step, step.run)
}

// Each rise adds a strip to the area, from where it is to the end.
pub proof fn area_with_step(steps: [Step], at: Int, end: Int) {
  require is_proper(steps), 0 <= at < steps.size

  spec rest = end - total(steps[..at + 1], :position)
  claim area_until(steps[..at + 1], :position, end)
    == area_until(steps[..at], :position, end) + steps[at].rise * max(rest, 0)
  claim if rest <= 0 {
    area_until(steps, :position, end) == area_until(steps[..at], :position, end)
  }

  area_of_join(steps[..at], [steps[at]], :position, end)
  area_of_step(steps[at], end - total(steps[..at], :position))
  area_of_join(steps[..at + 1], steps[at + 1..], :position, end)
}

// A piece that goes in at one end lengthens the staircase along the other axis.
pub proof fn piece_at_end(was: [Step], now: [Step], axis: Axis, before: Int, after: Int) {
  spec across = axis.other()
  spec offset = if before > 0 { 0 } else { total(was, across) }

  require is_proper(was), min(before, after) == 0, before + after > 0
  require is_insertion(was, now, across, offset, before + after)

  claim is_lengthening(was, now, axis, before, after)

  prove every at in 0..total(now, axis) {
    level(now, axis, at) == level(was, axis, at - before)
  } by {
    level_bounds(now, axis, at)
    level_bounds(was, axis, at - before)
    spec lower = min(level(now, axis, at), level(was, axis, at - before))
    if lower < total(was, across) {
      levels_agree(now, axis, at, lower)
      level_bounds(was, across, lower)
      if 0 <= at - before < total(was, axis) { levels_agree(was, axis, at - before, lower) }
    }
  }
}

pub proof fn lengthened_level(
  was: [Step],
  now: [Step],
  axis: Axis,
  before: Int,
  after: Int,
  at: Int,
) {
  require is_proper(was), is_lengthening(was, now, axis, before, after), before >= 0, after >= 0
  claim level(now, axis, at) == level(was, axis, at - before)

  level_bounds(now, axis, at)
  level_bounds(was, axis, at - before)
}

// One piece has lengthened the staircase to reach an offset that was past an end.
pub spec fn has_reached(was: [Step], now: [Step], axis: Axis, offset: Int) -> Bool {
  if offset < 0 {
    is_insertion(was, now, axis.other(), 0, -offset)
  } else {
    offset > total(was, axis)
      and is_insertion(was, now, axis.other(), total(was, axis.other()), offset - total(was, axis))
  }
}

pub proof fn lengthened_to_reach(was: [Step], now: [Step], axis: Axis, offset: Int) {
  require is_proper(was), has_reached(was, now, axis, offset)
  claim is_lengthening(was, now, axis, max(-offset, 0), max(offset - total(was, axis), 0))
  claim total(was, axis) >= 0

  piece_at_end(was, now, axis, max(-offset, 0), max(offset - total(was, axis), 0))
}

pub proof fn piece_after_lengthening(
  was: [Step],
  longer: [Step],
  now: [Step],
  axis: Axis,
  offset: Int,
  length: Int,
  shared: Stretch,
) {
  require is_proper(was), has_reached(was, longer, axis, offset)
  require took_piece(longer, now, axis, max(offset, 0), length, shared)
  claim took_piece(was, now, axis, offset, length, shared)

  spec (before, after) = (max(-offset, 0), max(offset - total(was, axis), 0))
  lengthened_to_reach(was, longer, axis, offset)
  lengthened_level(was, longer, axis, before, after, max(offset, 0))
  lengthened_level(was, longer, axis, before, after, max(offset, 0) - 1)
}

pub proof fn area_over_join(a: [Step], b: [Step], distance: Int) {
  require is_proper(a + b)
  claim area_over(a + b, distance)
    == area_over(b, distance) + area_over(a, distance - total(b, :position))

  span_of_join(a, b)
  area_of_join(a, b, :position, total(a + b, :position) - distance)
}

pub proof fn area_over_step(step: Step, distance: Int) {
  require step.run >= 0
  claim area_over([step], distance) == step.rise * max(distance, 0)

  area_of_step(step, step.run)
}

pub proof fn area_over_nothing(steps: [Step], distance: Int) {
  require is_proper(steps), distance <= 0
  claim area_over(steps, distance) == 0

  area_past_end(steps, :position, total(steps, :position) - distance)
}

// What one more step adds to the area over those after it.
pub proof fn area_over_with_step(steps: [Step], at: Int, distance: Int) {
  require is_proper(steps), 0 <= at < steps.size

  spec rest = distance - total(steps[at + 1..], :position)
  claim total(steps[at..], :position) == steps[at].run + total(steps[at + 1..], :position)
  claim area_over(steps[at..], distance)
    == area_over(steps[at + 1..], distance) + steps[at].rise * max(rest, 0)
  claim if steps[at].run >= rest {
    area_over(steps, distance) == area_over(steps[at..], distance)
  }

  prove steps == steps[..at] + steps[at..] and steps[at..] == [steps[at]] + steps[at + 1..]
  proper_join(steps[..at], steps[at..])
  area_over_join([steps[at]], steps[at + 1..], distance)
  area_over_step(steps[at], rest)
  area_over_join(steps[..at], steps[at..], distance)
}

// What one more step adds to the span of those after it.
pub proof fn span_from_step(steps: [Step], at: Int) {
  require is_proper(steps), 0 <= at < steps.size

  spec (step, later) = (steps[at], steps[at + 1..])
  claim total(steps[at..], :position) == step.run + total(later, :position)
  claim total(steps[at..], :slope) == step.rise + total(later, :slope)
  claim whole_area(steps[at..]) == step.rise * total(later, :position) + whole_area(later)

  span_of_join([step], later)
  area_of_step(step, step.run)
}

// What's left after a trim of the start has the same levels along either axis.
pub proof fn start_trim_across(
  was: [Step],
  now: [Step],
  axis: Axis,
  offset: Int,
  gone: Span,
  at: Int,
) {
  require is_proper(was),
    is_start_trim(was, now, axis, offset, gone),
    0 <= offset < total(was, axis),
    at >= 0

  spec across = axis.other()
  claim level(now, across, at) == level(was, across, at + gone.along(across)) - offset

  spec moved = at + gone.along(across)
  level_bounds(was, axis, offset)
  level_bounds(now, across, at)
  level_bounds(was, across, moved)
  if at < total(now, across) {
    levels_agree(was, axis, offset, moved)
    spec lower = min(level(now, across, at), level(was, across, moved) - offset)
    if lower < total(now, axis) {
      levels_agree(now, axis, lower, at)
      levels_agree(was, axis, lower + offset, moved)
    }
  }
}

pub proof fn start_trim_area(
  was: [Step],
  now: [Step],
  axis: Axis,
  offset: Int,
  gone: Span,
  end: Int,
) {
  require is_proper(was),
    is_start_trim(was, now, axis, offset, gone),
    0 <= offset < total(was, axis),
    end >= 0
  decreases end
  claim area_until(was, :position, gone.run + end)
    == gone.area + gone.rise * end + area_until(now, :position, end)

  if end > 0 {
    start_trim_area(was, now, axis, offset, gone, end - 1)
    start_trim_level(was, now, axis, offset, gone, end - 1)
    start_trim_across(was, now, axis, offset, gone, end - 1)
    area_grows(was, :position, gone.run + end - 1)
  }
}

pub proof fn start_trim_span(was: [Step], now: [Step], axis: Axis, offset: Int, gone: Span) {
  require is_proper(was),
    is_start_trim(was, now, axis, offset, gone),
    0 <= offset < total(was, axis)
  claim is_proper(now), now.size > 0, gone.along(axis) == offset, gone.run >= 0, gone.rise >= 0
  claim total(was, :position) == gone.run + total(now, :position)
  claim total(was, :slope) == gone.rise + total(now, :slope)
  claim whole_area(was) == gone.area + gone.rise * total(now, :position) + whole_area(now)

  start_trim_area(was, now, axis, offset, gone, total(now, :position))
}

// What's left after a trim of the end has the same levels along either axis.
pub proof fn end_trim_level(
  was: [Step],
  now: [Step],
  axis: Axis,
  distance: Int,
  gone: Span,
  along: Axis,
  at: Int,
) {
  require is_proper(was),
    is_end_trim(was, now, axis, distance, gone),
    0 <= distance < total(was, axis)
  claim level(now, along, at) == min(level(was, along, at), total(now, along.other()))
  claim if at < total(now, along) { level(now, along, at) == level(was, along, at) }

  unfold is_end_trim(was, now, axis, distance, gone)
  spec (size, across) = (total(now, axis), axis.other())
  level_bounds(now, along, at)
  level_bounds(was, along, at)
  level_bounds(was, axis, size - 1)
  if along == axis {
    if at >= size { level_grows(was, axis, size - 1, at) }
  } else if 0 <= at < total(was, across) {
    levels_agree(was, axis, size - 1, at)
    spec lower = min(level(now, across, at), level(was, across, at))
    if at < total(now, across) {
      levels_agree(now, axis, lower, at)
      levels_agree(was, axis, lower, at)
    }
  }
}

pub proof fn end_trim_area(
  was: [Step],
  now: [Step],
  axis: Axis,
  distance: Int,
  gone: Span,
  end: Int,
) {
  require is_proper(was),
    is_end_trim(was, now, axis, distance, gone),
    0 <= distance < total(was, axis)
  require end <= total(now, :position)
  decreases max(end, 0)
  claim area_until(now, :position, end) == area_until(was, :position, end)

  if end > 0 {
    end_trim_area(was, now, axis, distance, gone, end - 1)
    end_trim_level(was, now, axis, distance, gone, :position, end - 1)
  }
}

pub proof fn end_trim_span(was: [Step], now: [Step], axis: Axis, distance: Int, gone: Span) {
  require is_proper(was),
    is_end_trim(was, now, axis, distance, gone),
    0 <= distance < total(was, axis)
  claim is_proper(now), now.size > 0, gone.along(axis) == distance, gone.run >= 0, gone.rise >= 0
  claim total(was, :position) == total(now, :position) + gone.run
  claim total(was, :slope) == total(now, :slope) + gone.rise
  claim whole_area(was) == whole_area(now) + total(now, :slope) * gone.run + gone.area

  unfold is_end_trim(was, now, axis, distance, gone)
  end_trim_area(was, now, axis, distance, gone, total(now, :position))
}
