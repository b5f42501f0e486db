// The graph of a convex cost's slope is a staircase. It runs right where the slope is steady and
// rises where the slope changes, and the area under it is the change in cost.

import ./staircase {
  area_over, area_over_with_step, area_until, area_with_step, can_reach, is_insertion, is_proper,
  level, level_of_step, level_of_two, one_or_two, total, unless_empty,
}

// A staircase runs along the position axis, and rises along the slope axis.
pub type Axis = position | slope

// A staircase may keep one coordinate for a while as the other grows. This picks an end of that
// stretch.
pub type End = earliest | latest

// A run and then a rise. Only the first step's run or the last step's rise can be 0.
pub data Step { run: Int = 0, rise: Int = 0 }

// The size of some consecutive steps, and the area between them and the level that they start on.
pub data Span { run: Int = 0, rise: Int = 0, area: i128 = 0 }

// The least and the most positions where a staircase has some slope, as offsets from its start.
pub type Stretch = (Int, Int)

// A straight piece that's to go into a staircase, at an offset along the other axis. Once a run has
// gone in, `shared` says where the staircase had its slope before.
pub data Piece { offset: Int, length: Int, shared: Stretch = (0, 0) }

// Widens its arguments only after they've been worked out, so that it takes one instruction.
pub inline fn product(a: Int, b: Int) -> i128 { i128(a) * b }

pub inline fn Axis.other(self) -> Axis {
  if self == :position { :slope } else { :position }
}

// Between two steps, a new rise joins the one before it, and a new run joins the one after it.
pub inline fn Axis.joining_end(self) -> End {
  if self == :position { :earliest } else { :latest }
}

// The point at an offset is on the first step that reaches this far, or else on the last step.
pub inline fn End.reach(self, offset: Int) -> Int { offset + Int(self == :latest) }

pub inline fn Step.along(self, axis: Axis) -> Int {
  if axis == :position { @run } else { @rise }
}

pub inline fn Step.is_empty(self) -> Bool { @run == 0 and @rise == 0 }

pub inline fn Step.span(self) -> Span { Span { run: @run, rise: @rise } }

pub inline fn Step.plus(self, other: Step) -> Step {
  Step { run: @run + other.run, rise: @rise + other.rise }
}

pub inline fn Step.minus(self, other: Step) -> Step {
  Step { run: @run - other.run, rise: @rise - other.rise }
}

// Returns the parts of a step before and after an offset along an axis.
pub inline fn Step.cut(self, axis: Axis, offset: Int) -> (Step, Step) {
  match axis {
    :position => (Step { run: offset, rise: 0 }, Step { run: @run - offset, rise: @rise })
    :slope => (Step { run: @run, rise: offset }, Step { run: 0, rise: @rise - offset })
  }
}

// Returns what a step becomes when a straight piece goes in at an offset along an axis, which is
// one step or two. If the offset is past an end, the step is first lengthened to reach it.
pub inline fn Step.with_piece(self, axis: Axis, offset: Int, length: Int) -> (Step?, Step) {
  proved require @run >= 0 and @rise >= 0 and length > 0
  proved require can_reach(unless_empty(self), axis, offset)

  claim is_insertion(unless_empty(self), one_or_two(result.0, result.1), axis, offset, length) by {
    spec now = one_or_two(result.0, result.1)
    prove every at in 0..total(now, axis) {
      level(now, axis, at)
        == level(unless_empty(self), axis, at + min(offset, 0))
          + if at >= offset { length } else { 0 }
    } by {
      level_of_two(result.0, result.1, axis, at)
      level_of_step(self, axis, at + min(offset, 0))
    }
  }

  if axis == :position {
    if offset < @run {
      return (Step { run: max(offset, 0), rise: length }, Step { ..self, run: @run - offset })
    }

    if offset == @run { return (none, Step { ..self, rise: @rise + length }) }
    (if @is_empty() { none } else { self }, Step { run: offset - @run, rise: length })
  } else {
    if offset > 0 {
      return (Step { ..self, rise: offset }, Step { run: length, rise: max(@rise - offset, 0) })
    }

    if offset == 0 { return (none, Step { ..self, run: @run + length }) }
    added = Step { run: length, rise: -offset }
    if @is_empty() { (none, added) } else { (added, self) }
  }
}

// Returns where a step that starts at `start` has a slope. The slope is an offset from the step's
// own, and one past an end counts as at that end.
pub inline fn Step.stretch_at(self, offset: Int, start: Int) -> Stretch {
  (start + if offset > 0 { @run } else { 0 }, start + if offset >= 0 { @run } else { 0 })
}

// Returns the area under some steps, up to a position that's on them or past them. Each rise adds a
// strip that reaches from there to the position.
pub inline fn area_to(steps: [Step], position: Int) -> i128 {
  proved require is_proper(steps)

  claim result == area_until(steps, :position, position)

  var rest = position, area: i128 = 0
  for at, step in steps {
    invariant rest == position - total(steps[..at], :position)

    proof area_with_step(steps, at, position)

    if step.run >= rest { break }
    rest -= step.run
    area += product(step.rise, rest)
  }

  area
}

// Returns the area above some steps and below the level where they end, from a distance before that
// end. The distance is on them or before them.
pub inline fn area_above(steps: [Step], distance: Int) -> i128 {
  proved require is_proper(steps) and distance >= 0

  claim result == area_over(steps, distance)

  var rest = distance, area: i128 = 0
  for at, step in reverse steps {
    invariant rest == distance - total(steps[at..], :position) and rest >= 0

    proof area_over_with_step(steps, at, distance)

    area += product(step.rise, rest)
    if step.run >= rest { break }
    rest -= step.run
  }

  area
}

pub inline fn Span.along(self, axis: Axis) -> Int {
  if axis == :position { @run } else { @rise }
}

pub inline fn Span.size(self) -> Step { Step { run: @run, rise: @rise } }

pub inline fn Span.then(self, next: Span) -> Span {
  Span {
    run: @run + next.run,
    rise: @rise + next.rise,
    area: @area + product(@rise, next.run) + next.area,
  }
}

// Returns what's left of a span after its beginning.
pub inline fn Span.since(self, head: Span) -> Span {
  run = @run - head.run
  Span { run, rise: @rise - head.rise, area: @area - head.area - product(head.rise, run) }
}

// Returns what's left of a span before its ending.
pub inline fn Span.until(self, tail: Span) -> Span {
  rise = @rise - tail.rise
  Span { run: @run - tail.run, rise, area: @area - tail.area - product(rise, tail.run) }
}
