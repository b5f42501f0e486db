// The graph of a convex cost's slope, which is a staircase. It runs right where the slope is steady
// and rises where the slope changes, and the area under it is the change in cost.
//
// The steps are kept in a B-tree, and each holds only its own size. So lengthening one moves all
// that follow it without touching them.

const max_steps = 32
const max_children = 16

// A staircase runs along the position axis, and rises along the slope axis.
pub type Axis = position | slope

// A staircase may keep one coordinate for a while as the other grows. This picks an end of that
// stretch.
pub type End = earliest | latest

// A run and then a rise. Only the first step's run or the last step's rise can be 0.
pub data Step { run: Int, rise: Int }

// The size of some consecutive steps, and the area between them and the level that they start on.
pub data Span { run: Int = 0, rise: Int = 0, area: i128 = 0 }

// The caller has to keep the total run and the total rise within an Int.
pub type Stairs { pub readonly span: Span, pub readonly step_count: Int, node: Node }

// Steps are only ever removed from the two ends. So only the nodes along the tree's edges can be
// less than half full, and no nodes have to be joined.
type Node = leaf(List<Step>) | branch(List<Stairs>)

pub fn Axis.other(self) -> Axis {
  if self == :position { :slope } else { :position }
}

pub fn Step.span(self) -> Span { Span { run: @run, rise: @rise } }

// Returns the parts of a step before and after an offset along an axis.
fn Step.cut(self, axis: Axis, offset: Int) -> (Step, Step) {
  match axis {
    :position => (Step { run: offset, rise: 0 }, Step { run: @run - offset, rise: @rise })
    :slope => (Step { run: @run, rise: offset }, Step { run: 0, rise: @rise - offset })
  }
}

pub fn Span.along(self, axis: Axis) -> Int {
  if axis == :position { @run } else { @rise }
}

fn Span.then(self, next: Span) -> Span {
  Span {
    run: @run + next.run,
    rise: @rise + next.rise,
    area: @area + i128(@rise) * next.run + next.area,
  }
}

pub fn Stairs.new() -> Stairs { Stairs { span: Span {}, step_count: 0, node: :leaf([]) } }

// Measures from the start to a point whose coordinate along the axis is `offset`.
pub fn Stairs.span_to(self, axis: Axis, offset: Int, end: End) -> Span {
  require 0 <= offset <= @span.along(axis)

  claim result.along(axis) == offset

  var passed = Span {}
  if reaches(0, offset, end) { return passed }
  if not reaches(@span.along(axis), offset, end) { return @span }

  match @node {
    :leaf(steps) => for step in steps {
      rest = offset - passed.along(axis)
      if reaches(step.span().along(axis), rest, end) {
        return passed.then(step.cut(axis, rest).0.span())
      }

      passed = passed.then(step.span())
    }
    :branch(children) => for child in children {
      rest = offset - passed.along(axis)
      if reaches(child.span.along(axis), rest, end) {
        return passed.then(child.span_to(axis, rest, end))
      }

      passed = passed.then(child.span)
    }
  }

  panic("a node's span is the sum of its parts")
}

// Cuts the staircase at an offset along one axis, and puts in a straight piece along the other.
pub fn Stairs.insert(edit self, axis: Axis, offset: Int, length: Int) {
  require 0 <= offset <= @span.along(axis), length > 0

  if @insert_below(axis, offset, length) is some(sibling) {
    self = summed(:branch([replace(edit self, Stairs.new()), sibling]))
  }
}

// Removes everything after the earliest point at an offset.
pub fn Stairs.keep_before(edit self, axis: Axis, offset: Int) {
  require 0 <= offset <= @span.along(axis)

  if offset == 0 { return @clear() }

  match edit @node {
    :leaf(steps) => {
      (at, rest) = locate(steps, offset, :earliest, step => step.span().along(axis))
      steps[at] = steps[at].cut(axis, rest).0
      steps.truncate(at + 1)
    }
    :branch(children) => {
      (at, rest) = locate(children, offset, :earliest, child => child.span.along(axis))
      children[at].keep_before(axis, rest)
      children.truncate(at + 1)
    }
  }

  @recount()
}

// Removes everything before the latest point at an offset.
pub fn Stairs.keep_after(edit self, axis: Axis, offset: Int) {
  require 0 <= offset <= @span.along(axis)

  if offset == @span.along(axis) { return @clear() }

  match edit @node {
    :leaf(steps) => {
      (at, rest) = locate(steps, offset, :latest, step => step.span().along(axis))
      steps[at] = steps[at].cut(axis, rest).1
      steps.remove_range(0, at)
    }
    :branch(children) => {
      (at, rest) = locate(children, offset, :latest, child => child.span.along(axis))
      children[at].keep_after(axis, rest)
      children.remove_range(0, at)
    }
  }

  @recount()
}

pub fn Stairs.each_step(self, visit: fn(Step)) {
  match @node {
    :leaf(steps) => for step in steps { visit(step) }
    :branch(children) => for child in children { child.each_step(visit) }
  }
}

// If the piece overfills this node, this splits off its second half and returns that.
fn Stairs.insert_below(edit self, axis: Axis, offset: Int, length: Int) -> Stairs? {
  match axis {
    :position => {
      @span.rise += length
      @span.area += i128(length) * (@span.run - offset)
    }
    :slope => {
      @span.run += length
      @span.area += i128(length) * offset
    }
  }

  second_half: Node = match edit @node {
    :leaf(steps) => {
      insert_in_leaf(edit steps, axis, offset, length)
      @step_count = steps.size
      if steps.size <= max_steps { return none }
      :leaf(steps.split_off(steps.size / 2))
    }
    :branch(children) => {
      (at, rest) = locate(children, offset, joining_end(axis), child => child.span.along(axis))
      @step_count -= children[at].step_count
      overflow = children[at].insert_below(axis, rest, length)
      @step_count += children[at].step_count

      sibling = try overflow
      @step_count += sibling.step_count
      children.insert(at + 1, sibling)
      if children.size <= max_children { return none }
      :branch(children.split_off(children.size / 2))
    }
  }

  @recount()
  summed(second_half)
}

fn insert_in_leaf(edit steps: List<Step>, axis: Axis, offset: Int, length: Int) {
  if steps.is_empty() { steps.push(Step { run: 0, rise: 0 }) }

  (at, rest) = locate(steps, offset, joining_end(axis), step => step.span().along(axis))
  (head, tail) = steps[at].cut(axis, rest)
  match axis {
    :position if tail.run == 0 => steps[at].rise += length
    :slope if head.rise == 0 => steps[at].run += length
    :position => {
      steps[at] = Step { ..head, rise: length }
      steps.insert(at + 1, tail)
    }
    :slope => {
      steps[at] = head
      steps.insert(at + 1, Step { ..tail, run: length })
    }
  }
}

// Between two steps, a new rise joins the one before it, and a new run joins the one after it.
fn joining_end(axis: Axis) -> End {
  if axis == :position { :earliest } else { :latest }
}

// Says whether the point at an offset comes within the first `length` of the axis.
fn reaches(length: Int, offset: Int, end: End) -> Bool {
  if end == :earliest { length >= offset } else { length > offset }
}

// Finds the item that an offset falls in, and the offset within that item.
fn locate<T>(items: [T], offset: Int, end: End, length_of: fn(T) -> Int) -> (Int, Int) {
  require items.size > 0

  var at = 0, rest = offset
  while at < items.size - 1 and not reaches(length_of(items[at]), rest, end) {
    rest -= length_of(items[at])
    at += 1
  }

  (at, rest)
}

fn Stairs.clear(edit self) { self = Stairs.new() }

fn Stairs.recount(edit self) { (@span, @step_count) = @node.totals() }

fn summed(take node: Node) -> Stairs {
  (span, step_count) = node.totals()
  Stairs { span, step_count, node }
}

fn Node.totals(self) -> (Span, Int) {
  var span = Span {}
  match self {
    :leaf(steps) => {
      for step in steps { span = span.then(step.span()) }
      (span, steps.size)
    }
    :branch(children) => {
      for child in children { span = span.then(child.span) }
      (span, children.sum(child => child.step_count))
    }
  }
}
