// Some consecutive steps of a staircase, in a gap buffer. A change costs as much as its distance
// from the one before, which suits the usual plan, whose changes are all near its lowest cost.
import ./point { Point }
import ./step { Axis, Span, Step, Stretch, area_above, area_to, product }

// A window has to have fewer steps than this when it's asked to make room.
pub const max_slots = 192

// `slots[start..gap_start]` are the steps before the current one, and `slots[gap_end..end]` those
// after it.
pub type Window {
  pub readonly current: Step,
  pub origin: Step,  // Where the current step starts on the whole staircase.
  slots: List<Step>,
  start: Int = 0,
  gap_start: Int = 0,
  gap_end: Int,
  end: Int,
}

// Makes a window of some steps, the first of which starts at `origin`.
pub fn Window.of(take steps: List<Step>, origin: Step) -> Window {
  Window { current: steps[0], origin, gap_end: 1, end: steps.size, slots: steps }
}

pub inline fn Window.step_count(self) -> Int { @gap_start - @start + 1 + @end - @gap_end }

pub inline fn Window.earlier(self) -> [Step] { @slots[@start..@gap_start] }

pub inline fn Window.later(self) -> [Step] { @slots[@gap_end..@end] }

pub inline fn Window.step(self, at: Int) -> Step {
  past_current = at - (@gap_start - @start)
  if past_current == 0 { return @current }
  @slots[if past_current < 0 { @start + at } else { @gap_end + past_current - 1 }]
}

pub fn Window.span(self) -> Span {
  var span = Span {}
  for at in 0..@step_count() { span = span.then(@step(at).span()) }
  span
}

// Finds the first step that reaches so far along an axis, or else the last. Returns where it starts
// too.
pub fn Window.find(self, axis: Axis, reach: Int) -> (Step, Step) {
  var start = @origin, found = @current
  for step in reverse @earlier() {
    if start.along(axis) < reach { break }
    (start, found) = (start.minus(step), step)
  }

  if @origin.along(axis) >= reach { return (start, found) }

  for step in @later() {
    if start.along(axis) + found.along(axis) >= reach { break }
    (start, found) = (start.plus(found), step)
  }

  (start, found)
}

// Returns the cost at a position that's in the window, given the points where that starts and ends.
// The offset is from the start of the whole staircase. It works from the nearer end.
pub fn Window.cost_at(self, start: Point, end: Point, position: Int, offset: Int) -> i128 {
  past_origin = offset - @origin.run
  past_current = past_origin - @current.run
  if position - start.position <= end.position - position {
    var area = area_to(@earlier(), position - start.position)
    if past_current > 0 {
      area += product(@current.rise, past_current) + area_to(@later(), past_current)
    }

    start.slid_to(:position, position).cost + area
  } else {
    var area = area_above(@later(), end.position - position)
    if past_current < 0 { area += product(@current.rise, -past_current) }
    if past_origin < 0 { area += area_above(@earlier(), -past_origin) }
    end.slid_to(:position, position).cost + area
  }
}

pub inline fn Window.has_room(self) -> Bool { @gap_start < @gap_end }

// Opens the gap, by taking in the slots that trimming has freed and by doubling them if need be.
pub fn Window.make_room(edit self) {
  (earlier, later) = (@gap_start - @start, @end - @gap_end)
  if 2 * (earlier + later) >= @slots.size and @slots.size < max_slots {
    size = min(2 * @slots.size, max_slots)
    @slots.reserve_exact(size - @slots.size)
    @slots.grow_to(size, Step {})
  }

  @slots.copy_items(@start, 0, earlier)
  @slots.copy_items(@gap_end, @slots.size - later, later)
  (@start, @gap_start, @gap_end, @end) = (0, earlier, @slots.size - later, @slots.size)
}

// Takes out the first steps, which stay on the staircase.
pub fn Window.release_first(edit self, count: Size, receive: fn([Step])) {
  receive(@earlier()[..count])
  @start += count
}

// Takes out the last steps, which stay on the staircase.
pub fn Window.release_last(edit self, count: Size, receive: fn([Step])) {
  later = @later()
  receive(later[later.size - count..])
  @end -= count
}

// Cuts the staircase at an offset along one axis, and puts in a straight piece along the other. If
// the offset is past an end, the staircase is first lengthened to reach it. The gap has to be open.
//
// For a run, this returns where the staircase had its slope before.
pub inline fn Window.insert(edit self, axis: Axis, offset: Int, length: Int) -> Stretch {
  @seek(axis, axis.joining_end().reach(offset))
  rest = offset - @origin.along(axis)
  shared = @current.stretch_at(rest, @origin.run)
  (head, tail) = @current.with_piece(axis, rest, length)
  if head is some(step) { @pass(step) }
  @current = tail
  shared
}

// Removes the start of the staircase, up to the latest point at a distance along an axis, and
// returns its span. The window has to begin the staircase, and be longer than that.
pub inline fn Window.trim_start(edit self, axis: Axis, distance: Int) -> Span {
  var removed = Span {}
  for at in @start..@gap_start {
    step = @slots[at]
    rest = distance - removed.along(axis)
    if step.along(axis) > rest {
      (head, tail) = step.cut(axis, rest)
      removed = removed.then(head.span())
      (@slots[at], @start, @origin) = (tail, at, @origin.minus(removed.size()))
      return removed
    }

    removed = removed.then(step.span())
  }

  while removed.along(axis) + @current.along(axis) <= distance {
    removed = removed.then(@current.span())
    @current = @later()[0]
    @gap_end += 1
  }

  (head, tail) = @current.cut(axis, distance - removed.along(axis))
  (@current, @origin, @start, @gap_start) = (tail, Step {}, 0, 0)
  removed.then(head.span())
}

// Removes the end of the staircase, from the earliest point at a distance before that end, and
// returns its span. The window has to end the staircase, and be longer than that.
pub inline fn Window.trim_end(edit self, axis: Axis, distance: Int) -> Span {
  var removed = Span {}
  for at in reverse @gap_end..@end {
    step = @slots[at]
    kept = removed.along(axis) + step.along(axis) - distance
    if kept > 0 {
      (head, tail) = step.cut(axis, kept)
      (@slots[at], @end) = (head, at + 1)
      return tail.span().then(removed)
    }

    removed = step.span().then(removed)
  }

  while removed.along(axis) + @current.along(axis) <= distance {
    removed = @current.span().then(removed)
    @current = @earlier()[@gap_start - @start - 1]
    @gap_start -= 1
    @origin = @origin.minus(@current)
  }

  (head, tail) = @current.cut(axis, removed.along(axis) + @current.along(axis) - distance)
  (@current, @gap_end, @end) = (head, @slots.size, @slots.size)
  tail.span().then(removed)
}

// Moves to the first step that reaches so far along an axis, or else to the last.
inline fn Window.seek(edit self, axis: Axis, reach: Int) {
  rest = reach - @origin.along(axis)
  if rest <= 0 {
    if @gap_start > @start { @seek_back(axis, -rest) }
  } else if rest > @current.along(axis) and @gap_end < @end {
    @seek_forward(axis, rest - @current.along(axis))
  }
}

inline fn Window.seek_back(edit self, axis: Axis, distance: Int) {
  @slots[@gap_end - 1] = @current
  (count, passed) =
    carry_back(edit @slots[@start..@gap_end - 1], @gap_end - @gap_start - 1, axis, distance)
  (@gap_start, @gap_end) = (@gap_start - count, @gap_end - count)
  @current = @slots[@gap_start]
  @origin = @origin.minus(passed)
}

inline fn Window.seek_forward(edit self, axis: Axis, distance: Int) {
  @pass(@current)
  (count, passed) =
    carry_forward(edit @slots[@gap_start..@end], @gap_end - @gap_start, axis, distance)
  (@gap_start, @gap_end) = (@gap_start + count - 1, @gap_end + count)
  @current = @slots[@gap_end - 1]
  @origin = @origin.plus(passed.minus(@current))
}

// Carries steps across the gap at the end of some slots, until it finds the one that goes back more
// than a distance, or the first. Returns the number and the size of those steps and that one.
inline fn carry_back(edit slots: [Step], gap: Int, axis: Axis, distance: Int) -> (Int, Step) {
  require 0 <= gap < slots.size

  var passed = Step {}, at = slots.size - gap - 1
  loop {
    step = slots[at]
    passed = passed.plus(step)
    if passed.along(axis) > distance or at == 0 { return (slots.size - gap - at, passed) }
    slots[at + gap] = step
    at -= 1
  }
}

// Does the same across a gap at the start, until it finds the step that reaches a distance.
inline fn carry_forward(edit slots: [Step], gap: Int, axis: Axis, distance: Int) -> (Int, Step) {
  require 0 <= gap < slots.size

  var passed = Step {}, at = gap
  loop {
    step = slots[at]
    passed = passed.plus(step)
    if passed.along(axis) >= distance or at == slots.size - 1 { return (at - gap + 1, passed) }
    slots[at - gap] = step
    at += 1
  }
}

// Puts a step in just before the current one.
inline fn Window.pass(edit self, step: Step) {
  @slots[@gap_start] = step
  @gap_start += 1
  @origin = @origin.plus(step)
}
