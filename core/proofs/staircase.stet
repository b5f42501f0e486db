// Lemmas about lists of steps.
part of staircase

// Steps that follow others are measured from where those end.
pub proof fn level_of_join(a: [Step], b: [Step], axis: Axis, at: Int) {
  decreases b.size
  claim level(a + b, axis, at) == level(a, axis, at) + level(b, axis, at - total(a, axis))

  if b.size > 0 {
    rest = b[..b.size - 1]
    level_of_join(a, rest, axis, at)
  }
}

pub proof fn level_of_step(step: Step, axis: Axis, at: Int) {
  claim level([step], axis, at) == step_level(step, axis, at)
}

pub proof fn proper_join(a: [Step], b: [Step]) {
  claim is_proper(a + b)
    == (is_proper(a)
      and is_proper(b)
      and (a.size == 0 or b.size == 0 or (ends_with_rise(a) and starts_with_run(b))))
  claim total(a + b, :position) == total(a, :position) + total(b, :position)
  claim total(a + b, :slope) == total(a, :slope) + total(b, :slope)
}

pub proof fn proper_size(steps: [Step]) {
  require is_proper(steps)
  claim total(steps, :position) >= Int(starts_with_run(steps))
  claim total(steps, :slope) >= Int(ends_with_rise(steps))
  claim total(steps, :position) + total(steps, :slope) >= steps.size
}

pub proof fn level_bounds(steps: [Step], axis: Axis, at: Int) {
  require is_proper(steps)
  decreases steps.size
  claim 0 <= level(steps, axis, at) <= total(steps, axis.other())
  claim if at < 0 { level(steps, axis, at) == 0 }
  claim if at >= total(steps, axis) { level(steps, axis, at) == total(steps, axis.other()) }

  if steps.size > 0 { level_bounds(steps[..steps.size - 1], axis, at) }
}

pub proof fn level_grows(steps: [Step], axis: Axis, low: Int, high: Int) {
  require is_proper(steps), low <= high
  decreases steps.size
  claim level(steps, axis, low) <= level(steps, axis, high)

  if steps.size > 0 { level_grows(steps[..steps.size - 1], axis, low, high) }
}

// The two axes' levels describe the same staircase: a unit square is under it by both or by
// neither.
pub proof fn levels_agree(steps: [Step], axis: Axis, along: Int, across: Int) {
  require is_proper(steps),
    0 <= along < total(steps, axis),
    0 <= across < total(steps, axis.other())
  decreases steps.size
  claim (across < level(steps, axis, along)) == (level(steps, axis.other(), across) <= along)

  before = steps[..steps.size - 1]
  level_bounds(before, axis, along)
  level_bounds(before, axis.other(), across)
  if along < total(before, axis) and across < total(before, axis.other()) {
    levels_agree(before, axis, along, across)
  }
}

pub proof fn area_of_join(a: [Step], b: [Step], axis: Axis, end: Int) {
  require is_proper(a), is_proper(b)
  decreases max(end, 0)
  claim area_until(a + b, axis, end)
    == area_until(a, axis, end) + area_until(b, axis, end - total(a, axis))

  if end > 0 {
    area_of_join(a, b, axis, end - 1)
    level_of_join(a, b, axis, end - 1)
    level_bounds(b, axis, end - 1 - total(a, axis))
  }
}

// The area grows by one level at a time, even before the start.
pub proof fn area_grows(steps: [Step], axis: Axis, at: Int) {
  require is_proper(steps)
  claim area_until(steps, axis, at + 1) == area_until(steps, axis, at) + level(steps, axis, at)
}

// The area over a stretch is between what its first and its last level would give.
pub proof fn area_between(steps: [Step], axis: Axis, low: Int, high: Int) {
  require is_proper(steps), low <= high
  decreases high - low

  spec gain = area_until(steps, axis, high) - area_until(steps, axis, low)
  claim level(steps, axis, low) * (high - low) <= gain
  claim gain <= level(steps, axis, high - 1) * (high - low)

  if low < high {
    area_between(steps, axis, low, high - 1)
    area_grows(steps, axis, high - 1)
    level_grows(steps, axis, high - 2, high - 1)
  }
}

pub proof fn area_past_end(steps: [Step], axis: Axis, end: Int) {
  require is_proper(steps), end >= total(steps, axis)

  spec size = total(steps, axis)
  claim area_until(steps, axis, end)
    == area_until(steps, axis, size) + total(steps, axis.other()) * (end - size)

  level_bounds(steps, axis, end - 1)
}

pub proof fn area_of_step(step: Step, end: Int) {
  require step.run >= 0
  decreases max(end, 0)
  claim area_until([step], :position, end) == step.rise * max(end - step.run, 0)

  if end > 0 { area_of_step(step, end - 1) }
}

// Everything about a point in the middle one of three lists.
pub proof fn level_inside(head: [Step], steps: [Step], tail: [Step], axis: Axis, at: Int) {
  require is_proper(head), is_proper(steps), is_proper(tail)

  spec start = total(head, axis)
  spec whole = level(head + steps + tail, axis, at)
  claim whole
    == level(head, axis, at)
      + level(steps, axis, at - start)
      + level(tail, axis, at - start - total(steps, axis))
  claim if (head.size == 0 or at >= start) and (tail.size == 0 or at < start + total(steps, axis)) {
    whole == total(head, axis.other()) + level(steps, axis, at - start)
  }

  level_of_join(head + steps, tail, axis, at)
  level_of_join(head, steps, axis, at)
  level_bounds(head, axis, at)
}

pub proof fn proper_parts(head: [Step], steps: [Step], tail: [Step]) {
  require steps.size > 0

  spec whole = head + steps + tail
  claim is_proper(whole)
    == (is_proper(head)
      and is_proper(steps)
      and is_proper(tail)
      and (head.size == 0 or (ends_with_rise(head) and starts_with_run(steps)))
      and (tail.size == 0 or (ends_with_rise(steps) and starts_with_run(tail))))
  claim total(whole, :position)
    == total(head, :position) + total(steps, :position) + total(tail, :position)
  claim total(whole, :slope) == total(head, :slope) + total(steps, :slope) + total(tail, :slope)
  claim starts_with_run(whole) == starts_with_run(if head.size > 0 { head } else { steps })
  claim ends_with_rise(whole) == ends_with_rise(if tail.size > 0 { tail } else { steps })
}

pub proof fn area_inside(head: [Step], steps: [Step], tail: [Step], end: Int) {
  require is_proper(head + steps + tail), 0 <= end, tail.size == 0 or end <= total(steps, :position)

  spec start = total(head, :position)
  claim area_until(head + steps + tail, :position, start + end)
    == area_until(head, :position, start)
      + total(head, :slope) * end
      + area_until(steps, :position, end)

  proper_join(head, steps)
  area_of_join(head + steps, tail, :position, start + end)
  area_past_end(head, :position, start + end)
}

// This is why spans can be added up, and taken from each other.
pub proof fn span_of_join(a: [Step], b: [Step]) {
  require is_proper(a + b)

  spec (run_a, run_b) = (total(a, :position), total(b, :position))
  claim is_proper(a), is_proper(b)
  claim total(a + b, :position) == run_a + run_b
  claim total(a + b, :slope) == total(a, :slope) + total(b, :slope)
  claim area_until(a + b, :position, run_a + run_b)
    == area_until(a, :position, run_a) + total(a, :slope) * run_b + area_until(b, :position, run_b)

  area_of_join(a, b, :position, run_a + run_b)
  area_past_end(a, :position, run_a + run_b)
}

// The first and the last levels show which way a staircase starts and ends.
pub proof fn edge_levels(steps: [Step]) {
  require is_proper(steps)

  spec (run, rise) = (total(steps, :position), total(steps, :slope))
  claim starts_with_run(steps) == (level(steps, :slope, 0) > 0)
  claim starts_with_run(steps) == (steps.size > 0 and level(steps, :position, 0) == 0)
  claim ends_with_rise(steps) == (level(steps, :position, run - 1) < rise)
  claim ends_with_rise(steps) == (steps.size > 0 and level(steps, :slope, rise - 1) == run)

  if steps.size > 0 {
    (first, later) = (steps[0], steps[1..])
    level_of_join([first], later, :slope, 0)
    level_bounds(later, :slope, -first.rise)

    earlier = steps[..steps.size - 1]
    unfold level(steps, :position, run - 1)
    unfold level(steps, :slope, rise - 1)
    level_bounds(earlier, :position, run - 1)
    level_bounds(earlier, :slope, rise - 1)
  }
}
