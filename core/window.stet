// Some consecutive steps of a staircase, in a gap buffer. A change costs as much as its distance
// from the one before, which suits the usual plan, whose changes are all near its lowest cost.
import ./point { Point }
import ./staircase {
  area_of_join, area_of_step, area_over, area_over_join, area_over_nothing, area_over_step,
  area_until, can_reach, end_trim_at, first_reaches, found_at, insertion_at, is_end_trim,
  is_found_at, is_proper, is_size, is_span, is_start_trim, one_or_two, proper_join, proper_parts,
  span_from_step, span_with_step, split_at, start_trim_at, stretch_at_step, took_piece, total,
}
import ./step { Axis, Span, Step, Stretch, area_above, area_to, product }

part proofs/window

// A window has to have fewer steps than this when it's asked to make room.
pub const max_slots = 192

// `slots[start..gap_start]` are the steps before the current one, and `slots[gap_end..end]` those
// after it.
pub type Window {
  pub readonly current: Step,
  pub origin: Step,  // Where the current step starts on the whole staircase.
  slots: List<Step>,
  start: Int = 0,
  gap_start: Int = 0,
  gap_end: Int,
  end: Int,
}

// Makes a window of some steps, the first of which starts at `origin`.
pub fn Window.of(take steps: List<Step>, origin: Step) -> Window {
  proved require is_proper(steps)

  claim result.is_valid() and result.held() == steps
  claim result.base(:position) == origin.run and result.base(:slope) == origin.rise

  Window { current: steps[0], origin, gap_end: 1, end: steps.size, slots: steps }
}

pub inline fn Window.step_count(self) -> Int {
  claim if @is_valid() { result == @held().size }

  @gap_start - @start + 1 + @end - @gap_end
}

pub inline fn Window.earlier(self) -> [Step] { @slots[@start..@gap_start] }

pub inline fn Window.later(self) -> [Step] { @slots[@gap_end..@end] }

pub inline fn Window.step(self, at: Int) -> Step {
  claim if @is_valid() and 0 <= at < @held().size { result == @held()[at] }

  past_current = at - (@gap_start - @start)
  if past_current == 0 { return @current }
  @slots[if past_current < 0 { @start + at } else { @gap_end + past_current - 1 }]
}

pub fn Window.span(self) -> Span {
  proved require @is_valid()

  claim is_span(result, @held())

  var span = Span {}
  for at in 0..@step_count() {
    proof span_with_step(@held(), at)

    span = span.then(@step(at).span())
  }

  span
}

// Finds the first step that reaches so far along an axis, or else the last. Returns where it starts
// too.
pub fn Window.find(self, axis: Axis, reach: Int) -> (Step, Step) {
  proved require @is_valid()

  claim is_found_at(
    @held(),
    axis,
    reach - @base(axis),
    result.0.run - @base(:position),
    result.0.rise - @base(:slope),
    result.1,
  )

  spec held = @held()
  spec var index = @passed().size

  var start = @origin, found = @current
  for at, step in reverse @earlier() {
    invariant index == at and @has_step(index, start, found)
    invariant if at == @passed().size { start == @origin } else { @origin.along(axis) >= reach }
    invariant @origin.along(axis) < reach or start.along(axis) + found.along(axis) >= reach

    if start.along(axis) < reach { break }
    (start, found) = (start.minus(step), step)
    spec index -= 1
  }

  proof split_at(held, index)
  if @origin.along(axis) >= reach {
    proof found_at(held, index, axis, reach - @base(axis))
    return (start, found)
  }

  for at, step in @later() {
    invariant index == @passed().size + at and @has_step(index, start, found)
    invariant start.along(axis) < reach

    proof split_at(held, index)

    if start.along(axis) + found.along(axis) >= reach { break }
    (start, found) = (start.plus(found), step)
    spec index += 1
  }

  (start, found)
}

// Returns the cost at a position that's in the window, given the points where that starts and ends.
// The offset is from the start of the whole staircase. It works from the nearer end.
pub fn Window.cost_at(self, start: Point, end: Point, position: Int, offset: Int) -> i128 {
  spec within = position - start.position
  proved require @is_valid() and offset == @base(:position) + within and position <= end.position
  proved require start.leads_to(@held(), end)

  claim result == start.cost_along(@held(), position)

  proof window_parts(self)
  proof window_areas(self, within)

  past_origin = offset - @origin.run
  past_current = past_origin - @current.run
  if position - start.position <= end.position - position {
    var area = area_to(@earlier(), position - start.position)
    if past_current > 0 {
      area += product(@current.rise, past_current) + area_to(@later(), past_current)
    }

    start.slid_to(:position, position).cost + area
  } else {
    var area = area_above(@later(), end.position - position)
    if past_current < 0 { area += product(@current.rise, -past_current) }
    if past_origin < 0 { area += area_above(@earlier(), -past_origin) }
    end.slid_to(:position, position).cost + area
  }
}

pub inline fn Window.has_room(self) -> Bool { @gap_start < @gap_end }

// Opens the gap, by taking in the slots that trimming has freed and by doubling them if need be.
pub fn Window.make_room(edit self) {
  proved require @is_valid()

  claim @is_like(old self)

  (earlier, later) = (@gap_start - @start, @end - @gap_end)
  if 2 * (earlier + later) >= @slots.size and @slots.size < max_slots {
    size = min(2 * @slots.size, max_slots)
    @slots.reserve_exact(size - @slots.size)
    @slots.grow_to(size, Step {})
  }

  @slots.copy_items(@start, 0, earlier)
  @slots.copy_items(@gap_end, @slots.size - later, later)
  (@start, @gap_start, @gap_end, @end) = (0, earlier, @slots.size - later, @slots.size)
}

// Returns the first steps, which have to come before the current one.
pub inline fn Window.first_steps(self, count: Size) -> [Step] {
  claim if @is_valid() { count < @held().size and result == @held()[..count] }

  @earlier()[..count]
}

// Returns the last steps, which have to come after the current one.
pub inline fn Window.last_steps(self, count: Size) -> [Step] {
  claim if @is_valid() {
    count < @held().size and result == @held()[@held().size - count..]
  }

  later = @later()
  later[later.size - count..]
}

// Takes out the first steps, which stay on the staircase.
pub fn Window.release_first(edit self, count: Size) {
  require count <= @earlier().size
  proved require @is_valid()
  spec gone = (old self).held()[..count]

  claim @is_valid() and (old self).held() == gone + @held()
  claim @base(:position) == (old self).base(:position) + total(gone, :position)
  claim @base(:slope) == (old self).base(:slope) + total(gone, :slope)

  @start += count
}

// Takes out the last steps, which stay on the staircase.
pub fn Window.release_last(edit self, count: Size) {
  require count <= @later().size
  proved require @is_valid()

  claim @is_valid() and @starts_like(old self)
  claim @held() == (old self).held()[..(old self).held().size - count]

  @end -= count
}

// Cuts the staircase at an offset along one axis, and puts in a straight piece along the other. If
// the offset is past an end, the staircase is first lengthened to reach it. The gap has to be open.
//
// For a run, this returns where the staircase had its slope before.
pub inline fn Window.insert(edit self, axis: Axis, offset: Int, length: Int) -> Stretch {
  require @has_room()
  spec within = offset - (old self).base(axis)
  spec base = (old self).base(:position)
  proved require @is_valid() and can_reach(@held(), axis, within) and length > 0

  claim @is_valid() and @starts_like(old self)
  claim took_piece(
    (old self).held(),
    @held(),
    axis,
    within,
    length,
    (result.0 - base, result.1 - base),
  )

  @seek(axis, axis.joining_end().reach(offset))
  spec (was, at) = (@held(), @passed().size)
  proof window_parts(self)
  proof split_at(was, at)
  proof proper_parts(was[..at], [was[at]], was[at + 1..])

  rest = offset - @origin.along(axis)
  shared = @current.stretch_at(rest, @origin.run)
  (head, tail) = @current.with_piece(axis, rest, length)
  if head is some(step) { @pass(step) }
  @current = tail

  // The prover finds this without the step, but only by a long search.
  prove @starts_like(old self)
  proof {
    insertion_at(was, @held(), at, one_or_two(head, tail), axis, within, length)
    if axis == :slope { stretch_at_step(was, at, within) }
  }

  shared
}

// Removes the start of the staircase, up to the latest point at a distance along an axis, and
// returns its span. The window has to begin the staircase, and be longer than that.
pub inline fn Window.trim_start(edit self, axis: Axis, distance: Int) -> Span {
  proved require @is_valid() and 0 <= distance < total(@held(), axis)
  proved require @base(:position) == 0 and @base(:slope) == 0

  claim @is_valid() and @starts_like(old self)
  claim is_start_trim((old self).held(), @held(), axis, distance, result)

  spec was = @held()

  var removed = Span {}
  for at in @start..@gap_start {
    invariant is_span(removed, was[..at - @start]) and removed.along(axis) <= distance

    proof span_with_step(was, at - @start)

    step = @slots[at]
    rest = distance - removed.along(axis)
    if step.along(axis) > rest {
      (head, tail) = step.cut(axis, rest)
      removed = removed.then(head.span())
      (@slots[at], @start, @origin) = (tail, at, @origin.minus(removed.size()))
      proof {
        spec index = at - old @start
        prove (old self).passed() == was[..index] + [step] + @passed()[1..]
        prove @held() == [tail] + was[index + 1..]
        start_trim_at(was, index, head, tail, axis, removed)
      }

      return removed
    }

    removed = removed.then(step.span())
  }

  spec var index = @passed().size
  while removed.along(axis) + @current.along(axis) <= distance {
    invariant @has_slots_in_order() and 0 <= index < was.size
    invariant @current == was[index] and @to_come() == was[index + 1..]
    invariant is_span(removed, was[..index]) and removed.along(axis) <= distance

    proof span_with_step(was, index)

    removed = removed.then(@current.span())
    @current = @later()[0]
    @gap_end += 1
    spec index += 1
  }

  (head, tail) = @current.cut(axis, distance - removed.along(axis))
  (@current, @origin, @start, @gap_start) = (tail, Step {}, 0, 0)
  removed = removed.then(head.span())
  prove @held() == [tail] + was[index + 1..]
  proof start_trim_at(was, index, head, tail, axis, removed)
  removed
}

// Removes the end of the staircase, from the earliest point at a distance before that end, and
// returns its span. The window has to end the staircase, and be longer than that.
pub inline fn Window.trim_end(edit self, axis: Axis, distance: Int) -> Span {
  proved require @is_valid() and 0 <= distance < total(@held(), axis)

  claim @is_valid() and @starts_like(old self)
  claim is_end_trim((old self).held(), @held(), axis, distance, result)

  spec was = @held()

  var removed = Span {}
  for at in reverse @gap_end..@end {
    invariant is_span(removed, was[was.size - (@end - at)..]) and removed.along(axis) <= distance

    spec index = was.size - (@end - at)
    proof span_from_step(was, index)

    step = @slots[at]
    kept = removed.along(axis) + step.along(axis) - distance
    if kept > 0 {
      (head, tail) = step.cut(axis, kept)
      (@slots[at], @end) = (head, at + 1)
      removed = tail.span().then(removed)
      prove @held() == was[..index] + [head]
      proof end_trim_at(was, index, head, tail, axis, removed)
      return removed
    }

    removed = step.span().then(removed)
  }

  proof window_parts(self)
  while removed.along(axis) + @current.along(axis) <= distance {
    spec index = @gap_start - @start

    invariant @has_slots_in_order() and index < was.size and @starts_like(old self)
    invariant @current == was[index] and @passed() == was[..index]
    invariant is_span(removed, was[index + 1..]) and removed.along(axis) <= distance

    proof span_from_step(was, index)

    removed = @current.span().then(removed)
    @current = @earlier()[@gap_start - @start - 1]
    @gap_start -= 1
    @origin = @origin.minus(@current)
  }

  (head, tail) = @current.cut(axis, removed.along(axis) + @current.along(axis) - distance)
  (@current, @gap_end, @end) = (head, @slots.size, @slots.size)
  removed = tail.span().then(removed)
  prove @held() == was[..@passed().size] + [head]
  proof end_trim_at(was, @passed().size, head, tail, axis, removed)
  removed
}

// Moves to the first step that reaches so far along an axis, or else to the last.
inline fn Window.seek(edit self, axis: Axis, reach: Int) {
  proved require @is_valid() and @has_room()

  claim @is_like(old self) and @has_room()
  claim first_reaches(@held(), @passed().size, axis, reach - @base(axis))

  rest = reach - @origin.along(axis)
  if rest <= 0 {
    if @gap_start > @start { @seek_back(axis, -rest) }
  } else if rest > @current.along(axis) and @gap_end < @end {
    @seek_forward(axis, rest - @current.along(axis))
  }
}

inline fn Window.seek_back(edit self, axis: Axis, distance: Int) {
  proved require @is_valid() and @has_room() and distance >= 0

  claim @is_like(old self) and @has_room()
  claim @passed().size == 0 or @origin.along(axis) < old @origin.along(axis) - distance
  claim @origin.along(axis) + @current.along(axis) >= old @origin.along(axis) - distance

  @slots[@gap_end - 1] = @current
  (count, passed) =
    carry_back(edit @slots[@start..@gap_end - 1], @gap_end - @gap_start - 1, axis, distance)
  (@gap_start, @gap_end) = (@gap_start - count, @gap_end - count)
  @current = @slots[@gap_start]
  @origin = @origin.minus(passed)
  proof {
    spec (was, at) = ((old self).passed(), @gap_start - @start)
    prove @passed() == was[..at] and @current == was[at]
    prove was == was[..at] + was[at..] and was[at..] == [was[at]] + was[at + 1..]
  }
}

inline fn Window.seek_forward(edit self, axis: Axis, distance: Int) {
  proved require @is_valid() and @has_room() and distance > 0
  spec reach = old @origin.along(axis) + old @current.along(axis) + distance

  claim @is_like(old self) and @has_room() and @origin.along(axis) < reach
  claim @to_come().size == 0 or @origin.along(axis) + @current.along(axis) >= reach

  @pass(@current)
  (count, passed) =
    carry_forward(edit @slots[@gap_start..@end], @gap_end - @gap_start, axis, distance)
  (@gap_start, @gap_end) = (@gap_start + count - 1, @gap_end + count)
  @current = @slots[@gap_end - 1]
  @origin = @origin.plus(passed.minus(@current))
  proof {
    spec was = (old self).to_come()
    prove @to_come() == was[count..] and @current == was[count - 1]
    prove @passed() == (old self).passed() + [old @current] + was[..count - 1]
    prove was[..count] == was[..count - 1] + [was[count - 1]]
  }
}

// Carries steps across the gap at the end of some slots, until it finds the one that goes back more
// than a distance, or the first. Returns the number and the size of those steps and that one.
inline fn carry_back(edit slots: [Step], gap: Int, axis: Axis, distance: Int) -> (Int, Step) {
  require 0 <= gap < slots.size

  spec was = (old slots)[..(old slots).size - gap]
  spec found = was.size - result.0

  claim 0 <= found < was.size and is_size(result.1, was[found..])
  claim found == 0 or result.1.along(axis) > distance
  claim distance < 0 or total(was[found + 1..], axis) <= distance
  claim slots[..found + 1] == was[..found + 1] and slots[found + 1 + gap..] == was[found + 1..]

  var passed = Step {}, at = slots.size - gap - 1
  loop {
    step = slots[at]
    passed = passed.plus(step)
    if passed.along(axis) > distance or at == 0 { return (slots.size - gap - at, passed) }
    slots[at + gap] = step
    at -= 1
  }
}

// Does the same across a gap at the start, until it finds the step that reaches a distance.
inline fn carry_forward(edit slots: [Step], gap: Int, axis: Axis, distance: Int) -> (Int, Step) {
  require 0 <= gap < slots.size

  spec was = (old slots)[gap..]

  claim 0 < result.0 <= was.size and is_size(result.1, was[..result.0])
  claim result.0 == was.size or result.1.along(axis) >= distance
  claim distance <= 0 or total(was[..result.0 - 1], axis) < distance
  claim slots[..result.0 - 1] == was[..result.0 - 1]
    and slots[gap + result.0 - 1..] == was[result.0 - 1..]

  var passed = Step {}, at = gap
  loop {
    step = slots[at]
    passed = passed.plus(step)
    if passed.along(axis) >= distance or at == slots.size - 1 { return (at - gap + 1, passed) }
    slots[at - gap] = step
    at += 1
  }
}

// Puts a step in just before the current one.
inline fn Window.pass(edit self, step: Step) {
  @slots[@gap_start] = step
  @gap_start += 1
  @origin = @origin.plus(step)
}
