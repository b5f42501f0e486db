// The steps in a leaf of a tree, in the narrowest lanes that hold their total size.
import ./corners { Corners, max_steps, needs_no_lane }
import ./staircase {
  area_until, can_reach, is_end_trim, is_found, is_proper, is_size, is_span, is_start_trim,
  lengthened_to_reach, piece_after_lengthening, took_piece, total,
}
import ./step { Axis, Span, Step, Stretch }

pub type Leaf = short(Box<Corners<u16>>) | medium(Box<Corners<u32>>) | long(Box<Corners<Int>>)

pub spec fn Leaf.is_valid(self) -> Bool {
  opaque

  claim if result { is_proper(@held()) and 0 < @held().size <= max_steps }

  match self {
    :short(corners) => corners.is_valid()
    :medium(corners) => corners.is_valid()
    :long(corners) => corners.is_valid()
  }
}

pub spec fn Leaf.held(self) -> [Step] {
  match self {
    :short(corners) => corners.held()
    :medium(corners) => corners.held()
    :long(corners) => corners.held()
  }
}

// Makes a leaf of at least one step, whose lanes can hold its size and `reach` too.
pub fn Leaf.of(steps: [Step], reach: Int = 0) -> Leaf {
  proved require is_proper(steps)

  claim result.is_valid() and result.held() == steps

  var size = Step {}
  for step in steps { size = size.plus(step) }

  largest = max(max(size.run, size.rise), reach)
  if largest <= u16.max_value() {
    :short(Corners.boxed(steps))
  } else if largest <= u32.max_value() {
    :medium(Corners.boxed(steps))
  } else {
    :long(Corners.boxed(steps))
  }
}

pub fn Leaf.steps(self) -> List<Step> {
  proved require @is_valid()

  claim result == @held()

  var steps = List<Step>()
  @append_steps(edit steps)
  steps
}

pub fn Leaf.append_steps(self, edit steps: List<Step>) {
  proved require @is_valid()

  claim steps == old steps + @held()

  match self {
    :short(corners) => corners.append_steps(edit steps)
    :medium(corners) => corners.append_steps(edit steps)
    :long(corners) => corners.append_steps(edit steps)
  }
}

pub simd fn Leaf.span(self) -> Span {
  proved require @is_valid()

  claim is_span(result, @held())

  Step { run, rise } = @size()
  Span { run, rise, area: @area_to(run) }
}

pub inline fn Leaf.size(self) -> Step {
  claim if @is_valid() { is_size(result, @held()) }

  match self {
    :short(corners) => corners.size()
    :medium(corners) => corners.size()
    :long(corners) => corners.size()
  }
}

pub inline fn Leaf.is_full(self) -> Bool {
  claim if @is_valid() { result == (@held().size == max_steps) }

  match self {
    :short(corners) => corners.is_full()
    :medium(corners) => corners.is_full()
    :long(corners) => corners.is_full()
  }
}

// Returns the area under the steps, up to a position that's on them.
pub inline fn Leaf.area_to(self, position: Int) -> i128 {
  proved require @is_valid() and position <= total(@held(), :position)

  claim result == area_until(@held(), :position, position)

  match self {
    :short(corners) => corners.area_to(position)
    :medium(corners) => corners.area_to(position)
    :long(corners) => corners.area_to(position)
  }
}

// Finds the first step that reaches so far along an axis, or else the last. Returns where it
// starts too.
pub inline fn Leaf.find(self, axis: Axis, reach: Int) -> (Step, Step) {
  proved require @is_valid()

  claim is_found(@held(), axis, reach, result.0, result.1)

  match self {
    :short(corners) => corners.find(axis, reach)
    :medium(corners) => corners.find(axis, reach)
    :long(corners) => corners.find(axis, reach)
  }
}

// Cuts the leaf at an offset along one axis, and puts in a straight piece along the other. If the
// offset is past an end, the leaf is first lengthened to reach it. For a run, this returns the
// offsets where the leaf had its slope before. If the leaf is full, it returns none instead.
pub inline fn Leaf.insert(edit self, axis: Axis, offset: Int, length: Int) -> Stretch? {
  proved require @is_valid() and can_reach(@held(), axis, offset) and length > 0

  claim if result is some(shared) {
    @is_valid() and took_piece((old self).held(), @held(), axis, offset, length, shared)
  } else {
    identical(self, old self)
  }

  shared = match edit self {
    :short(corners) => corners.try_insert(axis, offset, length)
    :medium(corners) => corners.try_insert(axis, offset, length)
    :long(corners) => corners.try_insert(axis, offset, length)
  }

  shared else @insert_unusual(axis, offset, length)
}

// Removes everything before the latest point at an offset, and returns its span. The offset has to
// be less than the size.
pub inline fn Leaf.trim_start(edit self, axis: Axis, offset: Int) -> Span {
  proved require @is_valid() and 0 <= offset < total(@held(), axis)

  claim @is_valid() and is_start_trim((old self).held(), @held(), axis, offset, result)

  match edit self {
    :short(corners) => corners.trim_start(axis, offset)
    :medium(corners) => corners.trim_start(axis, offset)
    :long(corners) => corners.trim_start(axis, offset)
  }
}

// Removes everything after the earliest point at a distance from the end, and returns its span. The
// distance has to be less than the size.
pub inline fn Leaf.trim_end(edit self, axis: Axis, distance: Int) -> Span {
  proved require @is_valid() and 0 <= distance < total(@held(), axis)

  claim @is_valid() and is_end_trim((old self).held(), @held(), axis, distance, result)

  match edit self {
    :short(corners) => corners.trim_end(axis, distance)
    :medium(corners) => corners.trim_end(axis, distance)
    :long(corners) => corners.trim_end(axis, distance)
  }
}

simd fn Leaf.insert_unusual(edit self, axis: Axis, offset: Int, length: Int) -> Stretch? {
  proved require @is_valid() and can_reach(@held(), axis, offset) and length > 0

  claim if result is some(shared) {
    @is_valid() and took_piece((old self).held(), @held(), axis, offset, length, shared)
  } else {
    identical(self, old self)
  }

  if @is_full() { return none }

  (size, across) = (@size(), axis.other())
  gap = max(max(offset - size.along(axis), -offset), 0)
  largest = max(size.along(axis) + gap, size.along(across) + length)
  if largest > @largest() { self = Leaf.of(@steps(), largest) }

  // Only one of the two pieces needs a new lane, since the other joins a step that's there.
  if gap > 0 {
    _ = @put(across, if offset < 0 { 0 } else { size.along(across) }, gap)
  }

  spec (was, longer) = ((old self).held(), @held())
  proof if gap > 0 { lengthened_to_reach(was, longer, axis, offset) }
  shared = @put(axis, max(offset, 0), length)
  proof if gap > 0 {
    piece_after_lengthening(was, longer, @held(), axis, offset, length, shared)
  }

  shared
}

inline fn Leaf.put(edit self, axis: Axis, offset: Int, length: Int) -> Stretch {
  proved require @is_valid() and 0 <= offset <= total(@held(), axis) and length > 0
  proved require not @is_full() or needs_no_lane(@held(), axis, offset)

  claim @is_valid() and took_piece((old self).held(), @held(), axis, offset, length, result)
  claim if needs_no_lane((old self).held(), axis, offset) { @is_full() == (old self).is_full() }

  match edit self {
    :short(corners) => corners.insert(axis, offset, length)
    :medium(corners) => corners.insert(axis, offset, length)
    :long(corners) => corners.insert(axis, offset, length)
  }
}

fn Leaf.largest(self) -> Int {
  match self {
    :short(_) => u16.max_value()
    :medium(_) => u32.max_value()
    :long(_) => Int.max_value()
  }
}
