// The steps in a leaf of a tree, in the narrowest lanes that hold their total size.
import ./corners { Corners }
import ./step { Axis, Span, Step, Stretch }

pub type Leaf = short(Box<Corners<u16>>) | medium(Box<Corners<u32>>) | long(Box<Corners<Int>>)

// Makes a leaf of at least one step, whose lanes can hold its size and `reach` too.
pub fn Leaf.of(steps: [Step], reach: Int = 0) -> Leaf {
  var size = Step {}
  for step in steps { size = size.plus(step) }

  largest = max(max(size.run, size.rise), reach)
  if largest <= u16.max_value() {
    :short(Corners.boxed(steps))
  } else if largest <= u32.max_value() {
    :medium(Corners.boxed(steps))
  } else {
    :long(Corners.boxed(steps))
  }
}

pub fn Leaf.steps(self) -> List<Step> {
  var steps = List<Step>()
  match self {
    :short(corners) => corners.append_steps(edit steps)
    :medium(corners) => corners.append_steps(edit steps)
    :long(corners) => corners.append_steps(edit steps)
  }

  steps
}

pub simd fn Leaf.span(self) -> Span {
  Step { run, rise } = @size()
  Span { run, rise, area: @area_to(run) }
}

pub inline fn Leaf.size(self) -> Step {
  match self {
    :short(corners) => corners.size()
    :medium(corners) => corners.size()
    :long(corners) => corners.size()
  }
}

pub inline fn Leaf.is_full(self) -> Bool {
  match self {
    :short(corners) => corners.is_full()
    :medium(corners) => corners.is_full()
    :long(corners) => corners.is_full()
  }
}

// Returns the area under the steps, up to a position that's on them.
pub inline fn Leaf.area_to(self, position: Int) -> i128 {
  match self {
    :short(corners) => corners.area_to(position)
    :medium(corners) => corners.area_to(position)
    :long(corners) => corners.area_to(position)
  }
}

// Finds the first step that reaches so far along an axis, or else the last. Returns where it
// starts too.
pub inline fn Leaf.find(self, axis: Axis, reach: Int) -> (Step, Step) {
  match self {
    :short(corners) => corners.find(axis, reach)
    :medium(corners) => corners.find(axis, reach)
    :long(corners) => corners.find(axis, reach)
  }
}

// Cuts the leaf at an offset along one axis, and puts in a straight piece along the other. If the
// offset is past an end, the leaf is first lengthened to reach it. For a run, this returns the
// offsets where the leaf had its slope before. If the leaf is full, it returns none instead.
pub inline fn Leaf.insert(edit self, axis: Axis, offset: Int, length: Int) -> Stretch? {
  shared = match edit self {
    :short(corners) => corners.try_insert(axis, offset, length)
    :medium(corners) => corners.try_insert(axis, offset, length)
    :long(corners) => corners.try_insert(axis, offset, length)
  }

  shared else @insert_unusual(axis, offset, length)
}

// Removes everything before the latest point at an offset, and returns its span. The offset has to
// be less than the size.
pub inline fn Leaf.trim_start(edit self, axis: Axis, offset: Int) -> Span {
  match edit self {
    :short(corners) => corners.trim_start(axis, offset)
    :medium(corners) => corners.trim_start(axis, offset)
    :long(corners) => corners.trim_start(axis, offset)
  }
}

// Removes everything after the earliest point at a distance from the end, and returns its span. The
// distance has to be less than the size.
pub inline fn Leaf.trim_end(edit self, axis: Axis, distance: Int) -> Span {
  match edit self {
    :short(corners) => corners.trim_end(axis, distance)
    :medium(corners) => corners.trim_end(axis, distance)
    :long(corners) => corners.trim_end(axis, distance)
  }
}

simd fn Leaf.insert_unusual(edit self, axis: Axis, offset: Int, length: Int) -> Stretch? {
  if @is_full() { return none }

  (size, across) = (@size(), axis.other())
  gap = max(max(offset - size.along(axis), -offset), 0)
  largest = max(size.along(axis) + gap, size.along(across) + length)
  if largest > @largest() { self = Leaf.of(@steps(), largest) }

  // Only one of the two pieces needs a new lane, since the other joins a step that's there.
  if gap > 0 {
    _ = @put(across, if offset < 0 { 0 } else { size.along(across) }, gap)
  }

  @put(axis, max(offset, 0), length)
}

inline fn Leaf.put(edit self, axis: Axis, offset: Int, length: Int) -> Stretch {
  match edit self {
    :short(corners) => corners.insert(axis, offset, length)
    :medium(corners) => corners.insert(axis, offset, length)
    :long(corners) => corners.insert(axis, offset, length)
  }
}

fn Leaf.largest(self) -> Int {
  match self {
    :short(_) => u16.max_value()
    :medium(_) => u32.max_value()
    :long(_) => Int.max_value()
  }
}
