// The steps of a short staircase, such as a penalty or a tiered price. They need no allocation.
import ./step { Axis, Span, Step, Stretch }

pub const max_few = 4

// There's always a last step, though in an empty staircase it's empty.
pub type Few { steps: [Step; max_few], last: Int } where 0 <= last < max_few

pub inline fn Few.new(step: Step) -> Few {
  Few { steps: [step, Step {}, Step {}, Step {}], last: 0 }
}

// Returns none if there are too many steps.
pub fn Few.of(steps: [Step]) -> Few? {
  require steps.size > 0

  if steps.size > max_few { return none }

  var few = Few { steps: [Step {}; max_few], last: steps.size - 1 }
  few.steps[..steps.size].copy_from(steps)
  few
}

pub inline fn Few.all(self) -> [Step] { @steps[..@last + Int(not @steps[0].is_empty())] }

pub inline fn Few.is_full(self) -> Bool { @last == max_few - 1 }

// Finds the first step that reaches so far along an axis, or else the last. Returns where it
// starts too.
pub inline fn Few.find(self, axis: Axis, reach: Int) -> (Step, Step) {
  (at, start) = @locate(axis, reach)
  (start, @steps[at])
}

// Cuts the staircase at an offset along one axis, and puts in a straight piece along the other. For
// a run, this returns where the staircase had its slope before.
pub inline fn Few.insert(edit self, axis: Axis, offset: Int, length: Int) -> Stretch {
  require not @is_full()

  (at, start) = @locate(axis, axis.joining_end().reach(offset))
  (step, rest) = (@steps[at], offset - start.along(axis))
  (head, tail) = step.with_piece(axis, rest, length)
  if head is some(first) {
    for later in reverse at + 1..=@last { @steps[later + 1] = @steps[later] }
    (@steps[at], @steps[at + 1]) = (first, tail)
    @last += 1
  } else {
    @steps[at] = tail
  }

  step.stretch_at(rest, start.run)
}

// Removes everything before the latest point at an offset, and returns its span.
pub fn Few.trim_start(edit self, axis: Axis, offset: Int) -> Span {
  (at, start) = @locate(axis, offset + 1)
  (head, tail) = @steps[at].cut(axis, offset - start.along(axis))
  removed = span_of(@steps[..at]).then(head.span())
  @last -= at
  @steps[0] = tail
  for kept in 1..=@last { @steps[kept] = @steps[kept + at] }
  removed
}

// Removes everything after the earliest point at a distance from the end, and returns its span.
pub fn Few.trim_end(edit self, axis: Axis, distance: Int) -> Span {
  offset = @all().sum(step => step.along(axis)) - distance
  (at, start) = @locate(axis, offset)
  (head, tail) = @steps[at].cut(axis, offset - start.along(axis))
  removed = tail.span().then(span_of(@all()[at + 1..]))
  (@steps[at], @last) = (head, at)
  removed
}

// Returns the first step that reaches so far along an axis, or else the last, and where it starts.
inline fn Few.locate(self, axis: Axis, reach: Int) -> (Int, Step) {
  var start = Step {}
  for at in 0..@last {
    end = start.plus(@steps[at])
    if end.along(axis) >= reach { return (at, start) }
    start = end
  }

  (@last, start)
}

inline fn span_of(steps: [Step]) -> Span {
  var span = Span {}
  for step in steps { span = span.then(step.span()) }
  span
}
