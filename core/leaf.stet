// The steps in a leaf of a tree, in the narrowest lanes that hold their total size.
import ./corners { Corners }
import ./step { Axis, Piece, Span, Step }

pub type Leaf = short(Box<Corners<u16>>) | medium(Box<Corners<u32>>) | long(Box<Corners<Int>>)

// Makes a leaf of at least one step, whose size can grow by `room` in the lanes that it's given.
pub fn Leaf.of(steps: [Step], room: Int = 0) -> Leaf {
  var size = Step {}
  for step in steps { size = size.plus(step) }

  largest = max(size.run, size.rise)
  if largest <= u16.max_value() - room {
    :short(Corners.boxed(steps))
  } else if largest <= u32.max_value() - room {
    :medium(Corners.boxed(steps))
  } else {
    :long(Corners.boxed(steps))
  }
}

pub fn Leaf.steps(self) -> List<Step> {
  var steps = List<Step>()
  match self {
    :short(corners) => corners.append_steps(edit steps)
    :medium(corners) => corners.append_steps(edit steps)
    :long(corners) => corners.append_steps(edit steps)
  }

  steps
}

pub simd fn Leaf.span(self) -> Span {
  (before, last) = @find(:position, Int.max_value())
  before.then(last.span())
}

pub inline fn Leaf.is_full(self) -> Bool {
  match self {
    :short(corners) => corners.is_full()
    :medium(corners) => corners.is_full()
    :long(corners) => corners.is_full()
  }
}

// Finds the first step that reaches so far along an axis, or else the last. Returns the span before
// it too.
pub inline fn Leaf.find(self, axis: Axis, reach: Int) -> (Span, Step) {
  match self {
    :short(corners) => corners.find(axis, reach)
    :medium(corners) => corners.find(axis, reach)
    :long(corners) => corners.find(axis, reach)
  }
}

// Puts a piece into a leaf that isn't full, and that starts at `origin`.
pub inline fn Leaf.insert(edit self, axis: Axis, edit piece: Piece, origin: Step) {
  (offset, length) = (piece.offset - origin.along(axis), piece.length)
  if length > @room(axis.other()) { self = Leaf.of(@steps(), room: length) }

  (from, to) = match edit self {
    :short(corners) => corners.insert(axis, offset, length)
    :medium(corners) => corners.insert(axis, offset, length)
    :long(corners) => corners.insert(axis, offset, length)
  }

  (piece.shared_from, piece.shared_to) = (origin.run + from, origin.run + to)
}

// Removes everything after the earliest point at an offset, and returns the span that's left.
pub fn Leaf.keep_before(edit self, axis: Axis, offset: Int) -> Span {
  var steps = @steps()
  (at, before) = locate(steps, axis, offset)
  steps[at] = steps[at].cut(axis, offset - before.along(axis)).0
  self = Leaf.of(steps[..at + 1])
  before.then(steps[at].span())
}

// Removes everything before the latest point at an offset, and returns its span.
pub fn Leaf.keep_after(edit self, axis: Axis, offset: Int) -> Span {
  var steps = @steps()
  (at, before) = locate(steps, axis, offset + 1)
  (head, tail) = steps[at].cut(axis, offset - before.along(axis))
  steps[at] = tail
  self = Leaf.of(steps[at..])
  before.then(head.span())
}

inline fn Leaf.room(self, axis: Axis) -> Int {
  match self {
    :short(corners) => u16.max_value() - corners.size().along(axis)
    :medium(corners) => u32.max_value() - corners.size().along(axis)
    :long(corners) => Int.max_value() - corners.size().along(axis)
  }
}

// Finds the first step that reaches so far along an axis, and the span before it.
fn locate(steps: [Step], axis: Axis, reach: Int) -> (Int, Span) {
  var at = 0, before = Span {}
  while before.along(axis) + steps[at].along(axis) < reach {
    before = before.then(steps[at].span())
    at += 1
  }

  (at, before)
}
