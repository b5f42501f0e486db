// Lemmas about a curve's mirror image.
part of curve

// Each rise of `was` is as far from the end of `now` as it was from the start.
spec fn has_mirrored_rises(now: [Step], was: [Step], width: Int) -> Bool {
  is_proper(now)
    and total(now, :position) == width
    and total(now, :slope) == total(was, :slope)
    and every at in 0..width {
      level(now, :position, at) == total(was, :slope) - level(was, :position, width - 1 - at)
    }
}

proof fn no_rises_are_mirrored(now: [Step], was: [Step], width: Int) {
  require width >= 0, was.size == 0, now == unless_empty(Step { run: width })
  claim has_mirrored_rises(now, was, width)
}

proof fn rise_is_within(steps: [Step], at: Int) {
  require is_proper(steps), 0 <= at < steps.size
  claim 0 <= total(steps[..at], :position) + steps[at].run <= total(steps, :position)
}

proof fn one_more_rise(then: [Step], now: [Step], steps: [Step], at: Int) {
  require is_proper(steps), 0 <= at < steps.size

  spec (step, width) = (steps[at], total(steps, :position))
  spec offset = width - total(steps[..at], :position) - step.run

  require has_mirrored_rises(then, steps[..at], width)
  require if step.rise > 0 {
    is_insertion(then, now, :position, offset, step.rise)
  } else {
    now == then
  }

  claim has_mirrored_rises(now, steps[..at + 1], width)
}

spec fn has_mirrored_parts(now: Outline, was: Outline) -> Bool {
  was.is_valid()
    and now.first == was.last.mirrored()
    and now.last == was.first.mirrored()
    and now.lead_in == was.lead_out
    and now.lead_out == was.lead_in
    and has_mirrored_rises(now.steps, was.steps, total(was.steps, :position))
}

proof fn mirrored_slope(now: Outline, was: Outline, x: Int) {
  require has_mirrored_parts(now, was)
  claim now.has_size_of_steps(), now.across(:position, x) == -was.across(:position, -x - 1)

  facts_at(was, :position, -x - 1)
  across_bounds(now, :position, x)
}

proof fn mirrored_cost(now: Outline, was: Outline, x: Int) {
  require has_mirrored_parts(now, was)
  decreases max(x - now.first.position, now.first.position - x)
  claim now.cost(x) == was.cost(-x)

  if x != now.first.position {
    spec unit = if x > now.first.position { x - 1 } else { x }
    mirrored_cost(now, was, if x > now.first.position { x - 1 } else { x + 1 })
    mirrored_slope(now, was, unit)
    height_grows(now, :position, unit)
  }
}

proof fn mirror_is_made(now: Outline, was: Outline) {
  require has_mirrored_parts(now, was)
  claim now.is_valid(), is_mirrored(now, was)

  outline_facts(was, :position)
  mirrored_cost(now, was, now.last.position)
  formed_along(now, :position)
  prove every x: Amount { now.cost(x.value) == was.cost(-x.value) }
}
