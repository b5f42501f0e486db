// The steps of a short staircase, such as a penalty or a tiered price. They need no allocation.
import ./staircase {
  can_reach, end_trim_at, first_reaches, insertion_at, is_end_trim, is_found, is_proper, is_size,
  is_span, is_start_trim, one_or_two, proper_parts, span_with_step, split_at, start_trim_at,
  stretch_at_step, took_piece, total, unless_empty,
}
import ./step { Axis, Span, Step, Stretch }

pub const max_few = 4

// There's always a last step, though in an empty staircase it's empty.
pub type Few { steps: [Step; max_few], last: Int } where 0 <= last < max_few

pub inline fn Few.new(step: Step) -> Few {
  claim result.all() == unless_empty(step)

  Few { steps: [step, Step {}, Step {}, Step {}], last: 0 }
}

// Returns none if there are too many steps.
pub fn Few.of(steps: [Step]) -> Few? {
  require steps.size > 0

  claim if result is some(few) and is_proper(steps) { few.all() == steps }

  if steps.size > max_few { return none }

  var few = Few { steps: [Step {}; max_few], last: steps.size - 1 }
  few.steps[..steps.size].copy_from(steps)
  few
}

pub inline fn Few.all(self) -> [Step] { @steps[..@last + Int(not @steps[0].is_empty())] }

pub inline fn Few.is_full(self) -> Bool { @last == max_few - 1 }

// Finds the first step that reaches so far along an axis, or else the last. Returns where it
// starts too.
pub inline fn Few.find(self, axis: Axis, reach: Int) -> (Step, Step) {
  proved require is_proper(@all())

  claim is_found(@all(), axis, reach, result.0, result.1)

  (at, start) = @locate(axis, reach)
  (start, @steps[at])
}

// Cuts the staircase at an offset along one axis, and puts in a straight piece along the other. For
// a run, this returns where the staircase had its slope before.
pub inline fn Few.insert(edit self, axis: Axis, offset: Int, length: Int) -> Stretch {
  require not @is_full()

  proved require is_proper(@all()) and can_reach(@all(), axis, offset) and length > 0

  claim took_piece((old self).all(), @all(), axis, offset, length, result)

  (at, start) = @locate(axis, axis.joining_end().reach(offset))
  (step, rest) = (@steps[at], offset - start.along(axis))
  (head, tail) = step.with_piece(axis, rest, length)
  if head is some(first) {
    for later in reverse at + 1..=@last { @steps[later + 1] = @steps[later] }
    (@steps[at], @steps[at + 1]) = (first, tail)
    @last += 1
  } else {
    @steps[at] = tail
  }

  spec was = (old self).all()
  proof if was.size > 0 {
    insertion_at(was, @all(), at, one_or_two(head, tail), axis, offset, length)
    if axis == :slope { stretch_at_step(was, at, offset) }
  } else {
    prove @all() == one_or_two(head, tail)
  }

  step.stretch_at(rest, start.run)
}

// Removes everything before the latest point at an offset, and returns its span.
pub fn Few.trim_start(edit self, axis: Axis, offset: Int) -> Span {
  proved require is_proper(@all()) and 0 <= offset < total(@all(), axis)

  claim is_start_trim((old self).all(), @all(), axis, offset, result)

  (at, start) = @locate(axis, offset + 1)
  (head, tail) = @steps[at].cut(axis, offset - start.along(axis))
  removed = span_of(@steps[..at]).then(head.span())
  @last -= at
  @steps[0] = tail
  for kept in 1..=@last { @steps[kept] = @steps[kept + at] }
  proof {
    spec was = (old self).all()
    prove @all() == [tail] + was[at + 1..]
    start_trim_at(was, at, head, tail, axis, removed)
  }

  removed
}

// Removes everything after the earliest point at a distance from the end, and returns its span.
pub fn Few.trim_end(edit self, axis: Axis, distance: Int) -> Span {
  proved require is_proper(@all()) and 0 <= distance < total(@all(), axis)

  claim is_end_trim((old self).all(), @all(), axis, distance, result)

  offset = @all().sum(step => step.along(axis)) - distance
  (at, start) = @locate(axis, offset)
  (head, tail) = @steps[at].cut(axis, offset - start.along(axis))
  removed = tail.span().then(span_of(@all()[at + 1..]))
  (@steps[at], @last) = (head, at)
  proof {
    spec was = (old self).all()
    split_at(was, at)
    proper_parts(was[..at], [was[at]], was[at + 1..])
    prove @all() == was[..at] + [head]
    end_trim_at(was, at, head, tail, axis, removed)
  }

  removed
}

// Returns the first step that reaches so far along an axis, or else the last, and where it starts.
inline fn Few.locate(self, axis: Axis, reach: Int) -> (Int, Step) {
  proved require is_proper(@all())

  claim 0 <= result.0 <= @last and is_size(result.1, @all()[..result.0])
  claim @all().size == 0 or first_reaches(@all(), result.0, axis, reach)

  var start = Step {}
  for at in 0..@last {
    end = start.plus(@steps[at])
    if end.along(axis) >= reach { return (at, start) }
    start = end
  }

  (@last, start)
}

inline fn span_of(steps: [Step]) -> Span {
  proved require is_proper(steps)

  claim is_span(result, steps)

  var span = Span {}
  for at, step in steps {
    proof span_with_step(steps, at)

    span = span.then(step.span())
  }

  span
}
