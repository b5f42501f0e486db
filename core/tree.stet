// Steps of a staircase in a B-tree. Each holds only its own size, so lengthening one moves all that
// follow it without touching them.
import ./step { Axis, End, Span, Step }

pub const max_steps = 32
const max_children = 16

pub type Tree { pub readonly span: Span, pub readonly step_count: Int, node: Node }

// Steps are only ever removed from the two ends. So only the nodes along the tree's edges can be
// less than half full, and no nodes have to be joined.
type Node = leaf(List<Step>) | branch(List<Tree>)

pub fn Tree.new() -> Tree { Tree { span: Span {}, step_count: 0, node: :leaf([]) } }

pub fn Tree.is_empty(self) -> Bool { @step_count == 0 }

// Finds the first step that reaches so far along an axis, or else the last. Returns the span before
// it too.
pub fn Tree.find(self, axis: Axis, reach: Int) -> (Span, Step) {
  var before = Span {}
  match @node {
    :leaf(steps) => {
      (at, _) = locate(steps, reach, :earliest, step => step.along(axis))
      for step in steps[..at] { before = before.then(step.span()) }
      (before, steps[at])
    }
    :branch(children) => {
      (at, rest) = locate(children, reach, :earliest, child => child.span.along(axis))
      for child in children[..at] { before = before.then(child.span) }
      (within, step) = children[at].find(axis, rest)
      (before.then(within), step)
    }
  }
}

// Cuts the staircase at an offset along one axis, and puts in a straight piece along the other.
//
// For a run, this returns the offsets where the staircase had its slope before, from least to most.
pub fn Tree.insert(edit self, axis: Axis, offset: Int, length: Int) -> (Int, Int) {
  require 0 <= offset <= @span.along(axis), length > 0

  var shared = (0, 0)
  if axis == :slope {
    (before, step) = @find(axis, offset + 1)
    shared = (before.run + if before.rise == offset { 0 } else { step.run }, before.run + step.run)
  }

  if @insert_below(axis, offset, length) is some(sibling) {
    self = summed(:branch([replace(edit self, Tree.new()), sibling]))
  }

  shared
}

// Removes everything before the latest point at an offset, and returns its span.
pub fn Tree.trim_start(edit self, axis: Axis, offset: Int) -> Span {
  whole = @span
  @keep_after(axis, offset)
  whole.until(@span)
}

// Removes everything after the earliest point at a distance from the end, and returns its span.
pub fn Tree.trim_end(edit self, axis: Axis, distance: Int) -> Span {
  whole = @span
  @keep_before(axis, whole.along(axis) - distance)
  whole.since(@span)
}

// Adds a leaf at the start.
pub fn Tree.push_first(edit self, steps: [Step]) { @push(summed(:leaf(copy steps)), :earliest) }

// Adds a leaf at the end.
pub fn Tree.push_last(edit self, steps: [Step]) { @push(summed(:leaf(copy steps)), :latest) }

pub fn Tree.pop_first(edit self) -> List<Step> { @pop(:earliest) }

pub fn Tree.pop_last(edit self) -> List<Step> { @pop(:latest) }

fn Tree.push(edit self, take leaf: Tree, end: End) {
  if @is_empty() {
    self = leaf
  } else if @push_below(leaf, end) is some(sibling) {
    root = replace(edit self, Tree.new())
    self = summed(:branch(if end == :earliest { [sibling, root] } else { [root, sibling] }))
  }
}

// If this node has no room for the leaf, this returns a sibling that holds it.
fn Tree.push_below(edit self, take leaf: Tree, end: End) -> Tree? {
  :branch(children) = edit @node else return leaf
  edge = if end == :earliest { 0 } else { children.size - 1 }
  if children[edge].push_below(leaf, end) is some(child) {
    if children.size == max_children { return summed(:branch([child])) }
    children.insert(edge + Int(end == :latest), child)
  }

  @recount()
  none
}

fn Tree.pop(edit self, end: End) -> List<Step> {
  steps = match edit @node {
    :leaf(own) => own.take()
    :branch(children) => {
      edge = if end == :earliest { 0 } else { children.size - 1 }
      popped = children[edge].pop(end)
      if children[edge].is_empty() { children.remove(edge) }
      popped
    }
  }

  @recount()
  steps
}

// Removes everything after the earliest point at an offset.
fn Tree.keep_before(edit self, axis: Axis, offset: Int) {
  require 0 <= offset <= @span.along(axis)

  if offset == 0 { return @clear() }

  match edit @node {
    :leaf(steps) => {
      (at, rest) = locate(steps, offset, :earliest, step => step.span().along(axis))
      steps[at] = steps[at].cut(axis, rest).0
      steps.truncate(at + 1)
    }
    :branch(children) => {
      (at, rest) = locate(children, offset, :earliest, child => child.span.along(axis))
      children[at].keep_before(axis, rest)
      children.truncate(at + 1)
    }
  }

  @recount()
}

// Removes everything before the latest point at an offset.
fn Tree.keep_after(edit self, axis: Axis, offset: Int) {
  require 0 <= offset <= @span.along(axis)

  if offset == @span.along(axis) { return @clear() }

  match edit @node {
    :leaf(steps) => {
      (at, rest) = locate(steps, offset, :latest, step => step.span().along(axis))
      steps[at] = steps[at].cut(axis, rest).1
      steps.remove_range(0, at)
    }
    :branch(children) => {
      (at, rest) = locate(children, offset, :latest, child => child.span.along(axis))
      children[at].keep_after(axis, rest)
      children.remove_range(0, at)
    }
  }

  @recount()
}

pub fn Tree.each_step(self, visit: fn(Step)) {
  match @node {
    :leaf(steps) => for step in steps { visit(step) }
    :branch(children) => for child in children { child.each_step(visit) }
  }
}

// If the piece overfills this node, this splits off its second half and returns that.
fn Tree.insert_below(edit self, axis: Axis, offset: Int, length: Int) -> Tree? {
  match axis {
    :position => {
      @span.rise += length
      @span.area += i128(length) * (@span.run - offset)
    }
    :slope => {
      @span.run += length
      @span.area += i128(length) * offset
    }
  }

  second_half: Node = match edit @node {
    :leaf(steps) => {
      insert_in_leaf(edit steps, axis, offset, length)
      @step_count = steps.size
      if steps.size <= max_steps { return none }
      :leaf(steps.split_off(steps.size / 2))
    }
    :branch(children) => {
      (at, rest) = locate(children, offset, axis.joining_end(), child => child.span.along(axis))
      @step_count -= children[at].step_count
      overflow = children[at].insert_below(axis, rest, length)
      @step_count += children[at].step_count

      sibling = try overflow
      @step_count += sibling.step_count
      children.insert(at + 1, sibling)
      if children.size <= max_children { return none }
      :branch(children.split_off(children.size / 2))
    }
  }

  @recount()
  summed(second_half)
}

fn insert_in_leaf(edit steps: List<Step>, axis: Axis, offset: Int, length: Int) {
  if steps.is_empty() { steps.push(Step { run: 0, rise: 0 }) }

  (at, rest) = locate(steps, offset, axis.joining_end(), step => step.span().along(axis))
  (head, tail) = steps[at].cut(axis, rest)
  match axis {
    :position if tail.run == 0 => steps[at].rise += length
    :slope if head.rise == 0 => steps[at].run += length
    :position => {
      steps[at] = Step { ..head, rise: length }
      steps.insert(at + 1, tail)
    }
    :slope => {
      steps[at] = head
      steps.insert(at + 1, Step { ..tail, run: length })
    }
  }
}

// Says whether the point at an offset comes within the first `length` of the axis.
fn reaches(length: Int, offset: Int, end: End) -> Bool {
  if end == :earliest { length >= offset } else { length > offset }
}

// Finds the item that an offset falls in, and the offset within that item.
fn locate<T>(items: [T], offset: Int, end: End, length_of: fn(T) -> Int) -> (Int, Int) {
  require items.size > 0

  var at = 0, rest = offset
  while at < items.size - 1 and not reaches(length_of(items[at]), rest, end) {
    rest -= length_of(items[at])
    at += 1
  }

  (at, rest)
}

fn Tree.clear(edit self) { self = Tree.new() }

fn Tree.recount(edit self) { (@span, @step_count) = @node.totals() }

fn summed(take node: Node) -> Tree {
  (span, step_count) = node.totals()
  Tree { span, step_count, node }
}

fn Node.totals(self) -> (Span, Int) {
  var span = Span {}
  match self {
    :leaf(steps) => {
      for step in steps { span = span.then(step.span()) }
      (span, steps.size)
    }
    :branch(children) => {
      for child in children { span = span.then(child.span) }
      (span, children.sum(child => child.step_count))
    }
  }
}
