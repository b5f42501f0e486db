// Lemmas for the general merge.
part of curve

// Each of two points is a corner of the curve, or is where a trim or a lengthening would leave one.
spec fn can_refit(outline: Outline, axis: Axis, first: Point, last: Point) -> Bool {
  (from, to, across) = (first.along(axis), last.along(axis), axis.other())
  outline.is_valid()
    and from <= to
    and first.along(across) <= last.along(across)
    and (first == outline.first or first.along(across) == outline.across(axis, from))
    and (last == outline.last or last.along(across) == outline.across(axis, to - 1))
}

spec fn is_followed_between(
  outline: Outline,
  steps: [Step],
  axis: Axis,
  first: Point,
  last: Point,
) -> Bool {
  across = axis.other()
  outline.is_followed(
    steps,
    axis,
    first.along(axis),
    first.along(across),
    last.along(axis),
    last.along(across),
  )
}

proof fn can_be_refitted(
  outline: Outline,
  axis: Axis,
  first: Point,
  last: Point,
  first_unit: Int,
  last_unit: Int,
) {
  spec (from, to) = (first.along(axis), last.along(axis))

  require outline.is_valid(), from <= to, first_unit <= last_unit
  require outline.holds_merge(axis, from, first_unit, to, last_unit)
  require outline.has_point(first, axis, from, first_unit),
    outline.has_point(last, axis, to, last_unit)

  claim can_refit(outline, axis, first, last)

  facts_at(outline, axis, from)
  facts_at(outline, axis, to)
  across_grows(outline, axis, first_unit, last_unit)
}

proof fn refit_facts(outline: Outline, axis: Axis, from: Int, to: Int) {
  require outline.is_valid()

  spec (first, last, across) = (outline.first, outline.last, axis.other())
  claim outline.has_size_of_steps(), is_followed_between(outline, outline.steps, axis, first, last)
  claim first.position <= last.position, first.slope <= last.slope
  claim first.along(across) <= outline.across(axis, from),
    outline.across(axis, to - 1) <= last.along(across)
  claim if from < first.along(axis) { outline.across(axis, from) == first.along(across) }
  claim if to <= first.along(axis) { outline.across(axis, to - 1) == first.along(across) }
  claim if to > last.along(axis) { outline.across(axis, to - 1) == last.along(across) }
  claim if from >= last.along(axis) { outline.across(axis, from) == last.along(across) }
  claim if from == to { outline.across(axis, to - 1) <= outline.across(axis, from) }

  facts_at(outline, axis, from)
  facts_at(outline, axis, to)
}

// The pieces of some steps have gone into a staircase that starts `start` along from them. Those at
// or before the first unit are left out, and so are those past the last.
spec fn has_pieces_of(
  was: [Step],
  now: [Step],
  steps: [Step],
  axis: Axis,
  start: Int,
  first_unit: Int,
  last_unit: Int,
) -> Bool {
  lost = level(steps, axis, start + first_unit)
  total(now, axis) == total(was, axis)
    and total(now, axis.other())
      == total(was, axis.other()) + level(steps, axis, start + last_unit) - lost
    and every at in 0..total(was, axis) {
      level(now, axis, at) == level(was, axis, at) + level(steps, axis, start + at) - lost
    }
}

proof fn piece_is_inside(outline: Outline, axis: Axis, at: Int) {
  require outline.is_valid(), 0 <= at < outline.steps.size

  spec (steps, step) = (outline.steps, outline.steps[at])
  claim total(steps[..at], axis) >= 0, step.run >= 0, step.rise >= 0
  claim total(steps[..at + 1], axis) == total(steps[..at], axis) + step.along(axis)
  claim outline.first.along(axis) + total(steps[..at + 1], axis) <= outline.last.along(axis)

  proper_size(steps[at + 1..])
}

proof fn one_more_piece(
  was: [Step],
  then: [Step],
  now: [Step],
  steps: [Step],
  at: Int,
  axis: Axis,
  start: Int,
  first_unit: Int,
  last_unit: Int,
) {
  require 0 <= at < steps.size,
    has_pieces_of(was, then, steps[..at], axis, start, first_unit, last_unit)

  spec (step, size) = (steps[at], total(was, axis))

  require -1 <= first_unit <= 0, size - 1 <= last_unit <= size, first_unit <= last_unit

  spec offset = total(steps[..at], axis) + (if axis == :position { step.run } else { 0 }) - start
  spec length = step.along(axis.other())

  require if length != 0 and first_unit < offset <= last_unit {
    is_insertion(then, now, axis, offset, length)
  } else {
    now == then
  }

  claim has_pieces_of(was, now, steps[..at + 1], axis, start, first_unit, last_unit)
}

// One curve's steps were refitted, and then took the other's pieces.
proof fn pieces_make_merge(
  merged: Outline,
  kept: Outline,
  other: Outline,
  refitted: [Step],
  axis: Axis,
  first: Point,
  last: Point,
) {
  spec (from, to) = (merge_start(kept, other, axis), merge_end(kept, other, axis))
  spec (first_unit, last_unit) = (start_unit(kept, other, axis), end_unit(kept, other, axis))

  require can_merge(kept, other, axis),
    not only_touch(kept, other, axis),
    has_merged_corners(merged, kept, other, axis)
  require kept.has_point(first, axis, from, first_unit), kept.has_point(last, axis, to, last_unit)
  require is_followed_between(kept, refitted, axis, first, last), is_proper(merged.steps)
  require has_pieces_of(
    refitted,
    merged.steps,
    other.steps,
    axis,
    from - other.first.along(axis),
    first_unit - from,
    last_unit - from,
  )

  claim merged.is_well_formed(), is_merge(merged, kept, other, axis)

  merge_is_made(merged, kept, other, axis)
}
