// The steps of a long staircase. Those near the latest changes are in a window, and if there are
// too many for that, the rest are in a tree on each side of it. Its methods do what those of Stairs
// do.
import ./corners { max_steps }
import ./point { Point }
import ./step { Axis, Piece, Span, Step, Stretch }
import ./tree { Tree }
import ./window { Window, max_slots }

// The window moves toward the side that has had this many more changes than the other.
const patience = 16

pub type LongStairs { window: Window, sides: Box<Sides>? }

// `size` is the whole staircase's. `lean` counts up for each change after the window, and down for
// each one before it.
type Sides { size: Step, before: Tree, after: Tree, lean: Int = 0 }

// Makes a staircase from a tree and then some more steps, of which there's at least one.
pub fn LongStairs.ending_with(take before: Tree, take steps: List<Step>) -> LongStairs {
  window = Window.of(steps, origin: before.span.size())
  if before.is_empty() { return LongStairs { window, sides: none } }

  size = before.span.size().plus(window.span().size())
  LongStairs { window, sides: Box.of(Sides { size, before, after: Tree.new() }) }
}

// Makes a staircase from a tree that isn't empty.
fn LongStairs.of(take tree: Tree) -> LongStairs {
  size = tree.span.size()
  window = Window.of(tree.pop(:earliest), origin: Step {})
  if tree.is_empty() { return LongStairs { window, sides: none } }
  LongStairs { window, sides: Box.of(Sides { size, before: Tree.new(), after: tree }) }
}

pub fn LongStairs.rough_step_count(self) -> Int {
  (before, after) = @leaf_counts()
  @window.step_count() + (before + after) * max_steps
}

// Returns the number of leaves before the window, and the number after it.
pub fn LongStairs.leaf_counts(self) -> (Int, Int) {
  sides = @sides else return (0, 0)
  (sides.before.leaf_count(), sides.after.leaf_count())
}

pub fn LongStairs.steps(self) -> List<Step> {
  var steps = List<Step>()
  steps.reserve(@rough_step_count())
  if @sides is some(sides) { sides.before.append_steps(edit steps) }
  for at in 0..@window.step_count() { steps.push(@window.step(at)) }
  if @sides is some(sides) { sides.after.append_steps(edit steps) }
  steps
}

pub inline fn LongStairs.cost_at(self, first: Point, last: Point, position: Int) -> i128 {
  offset = position - first.position
  var start = first, end = last
  if @sides is some(sides) {
    if offset <= sides.before.span.run {
      return first.slid_to(:position, position).cost + sides.before.area_to(offset)
    }

    end = last.before(sides.after.span)
    if position >= end.position {
      return end.slid_to(:position, position).cost + sides.after.area_to(position - end.position)
    }

    start = first.after(sides.before.span)
  }

  @window.cost_at(start, end, position, offset)
}

pub fn LongStairs.find(self, axis: Axis, reach: Int) -> (Step, Step) {
  sides = @sides else return @window.find(axis, reach)
  if reach <= sides.before.span.along(axis) and not sides.before.is_empty() {
    return sides.before.find(axis, reach)
  }

  window_end = sides.window_end()
  if reach <= window_end.along(axis) or sides.after.is_empty() { return @window.find(axis, reach) }

  (start, step) = sides.after.find(axis, reach - window_end.along(axis))
  (window_end.plus(start), step)
}

pub inline fn LongStairs.insert(edit self, axis: Axis, offset: Int, length: Int) -> Stretch {
  if not @window.has_room() { @make_room() }
  if edit @sides is some(sides) {
    if not sides.surround(axis, offset) { return @insert_near_sides(axis, offset, length) }
    if axis == :position { sides.size.rise += length } else { sides.size.run += length }
  }

  @window.insert(axis, offset, length)
}

pub fn LongStairs.insert_runs(edit self, edit pieces: [Piece]) {
  var done = 0
  while done < pieces.size {
    done += @insert_runs_in_side(edit pieces[done..])
    edit piece = pieces.get(done) else return
    piece.shared = @insert(:slope, piece.offset, piece.length)
    done += 1
  }
}

pub inline fn LongStairs.trim_start(edit self, axis: Axis, offset: Int) -> Span {
  if @sides is not none { return @trim_start_with_sides(axis, offset) }
  @window.trim_start(axis, offset)
}

pub inline fn LongStairs.trim_end(edit self, axis: Axis, distance: Int) -> Span {
  if @sides is not none { return @trim_end_with_sides(axis, distance) }
  @window.trim_end(axis, distance)
}

inline fn Sides.surround(self, axis: Axis, offset: Int) -> Bool {
  @before.span.along(axis) < offset and offset < @size.along(axis) - @after.span.along(axis)
}

inline fn Sides.window_end(self) -> Step { @size.minus(@after.span.size()) }

// If the first runs belong in a side, this puts them there. It returns how many there were.
inline fn LongStairs.insert_runs_in_side(edit self, edit pieces: [Piece]) -> Int {
  edit sides = @sides else return 0
  (before, after, window_end) = (sides.before.span, sides.after.span, sides.window_end())
  if pieces[0].offset < before.rise {
    count = pieces.partition_point(piece => piece.offset < before.rise)
    sides.before.insert(:slope, edit pieces[..count], origin: Step {})
    sides.size.run += sides.before.span.run - before.run
    @window.origin.run += sides.before.span.run - before.run
    return count
  }

  if pieces[0].offset < window_end.rise or sides.after.is_empty() { return 0 }

  sides.after.insert(:slope, edit pieces, origin: window_end)
  sides.size.run += sides.after.span.run - after.run
  pieces.size
}

fn LongStairs.insert_near_sides(edit self, axis: Axis, offset: Int, length: Int) -> Stretch {
  across = axis.other()
  size = @sides?.size else panic("the caller has found sides")
  if offset < 0 { _ = @insert_within(across, 0, -offset) }
  if offset > size.along(axis) {
    _ = @insert_within(across, size.along(across), offset - size.along(axis))
  }

  @insert_within(axis, max(offset, 0), length)
}

// Puts a piece into whichever side or window has its offset.
fn LongStairs.insert_within(edit self, axis: Axis, offset: Int, length: Int) -> Stretch {
  if not @window.has_room() { @make_room() }

  edit sides = @sides else panic("the caller has found sides")
  reach = axis.joining_end().reach(offset)
  window_end = sides.window_end()
  growth = if axis == :position { Step { rise: length } } else { Step { run: length } }
  sides.size = sides.size.plus(growth)

  var pieces = [Piece { offset, length }]
  if reach <= sides.before.span.along(axis) and not sides.before.is_empty() {
    sides.before.insert(axis, edit pieces, origin: Step {})
    @window.origin = @window.origin.plus(growth)
    sides.lean -= 1
  } else if reach > window_end.along(axis) and not sides.after.is_empty() {
    sides.after.insert(axis, edit pieces, origin: window_end)
    sides.lean += 1
  } else {
    return @window.insert(axis, offset, length)
  }

  if sides.lean.abs() >= patience { @move_window(is_forward: sides.lean > 0) }
  pieces[0].shared
}

// Gives the window a free slot. If it's nearly full, that takes moving its farthest steps to a
// side.
fn LongStairs.make_room(edit self) {
  if @window.step_count() > max_slots - max_steps / 2 {
    if @sides is none {
      @sides = Box.of(Sides { size: @window.span().size(), before: Tree.new(), after: Tree.new() })
    }

    edit sides = @sides else panic("they were just made")
    if @window.earlier().size > @window.later().size {
      @window.release_first(max_steps, steps => sides.before.push(:latest, steps))
    } else {
      @window.release_last(max_steps, steps => sides.after.push(:earliest, steps))
    }
  }

  @window.make_room()
}

// Takes the nearest leaf of one side into the window, and if it's crowded, gives one to the other.
fn LongStairs.move_window(edit self, is_forward: Bool) {
  edit sides = @sides else panic("the caller has found sides")
  var steps = List.filled_by(@window.step_count(), at => @window.step(at))
  is_crowded = steps.size >= max_slots - max_steps
  if is_forward {
    steps.append(sides.after.pop(:earliest))
    if is_crowded {
      sides.before.push(:latest, steps[..max_steps])
      steps.remove_range(0, max_steps)
    }
  } else {
    if is_crowded {
      sides.after.push(:earliest, steps.split_off(steps.size - max_steps))
    }

    steps = sides.before.pop(:latest) + steps
  }

  sides.lean = 0
  @window = Window.of(steps, origin: sides.before.span.size())
}

fn LongStairs.trim_start_with_sides(edit self, axis: Axis, offset: Int) -> Span {
  edit sides = @sides else panic("the caller has found sides")
  before = sides.before.span
  past_window = offset - sides.window_end().along(axis)
  if past_window >= 0 {
    removed = before.then(@window.span()).then(sides.after.trim_start(axis, past_window))
    self = LongStairs.of(replace(edit sides.after, Tree.new()))
    return removed
  }

  var removed = before
  if offset < before.along(axis) {
    removed = sides.before.trim_start(axis, offset)
    @window.origin = @window.origin.minus(removed.size())
  } else {
    sides.before = Tree.new()
    @window.origin = @window.origin.minus(before.size())
    removed = before.then(@window.trim_start(axis, offset - before.along(axis)))
  }

  sides.size = sides.size.minus(removed.size())
  if sides.before.is_empty() and sides.after.is_empty() { @sides = none }
  removed
}

fn LongStairs.trim_end_with_sides(edit self, axis: Axis, distance: Int) -> Span {
  edit sides = @sides else panic("the caller has found sides")
  after = sides.after.span
  past_window = distance - (sides.size.along(axis) - sides.before.span.along(axis))
  if past_window >= 0 {
    removed = sides.before.trim_end(axis, past_window).then(@window.span()).then(after)
    self = LongStairs.of(replace(edit sides.before, Tree.new()))
    return removed
  }

  var removed = after
  if distance < after.along(axis) {
    removed = sides.after.trim_end(axis, distance)
  } else {
    sides.after = Tree.new()
    removed = @window.trim_end(axis, distance - after.along(axis)).then(after)
  }

  sides.size = sides.size.minus(removed.size())
  if sides.before.is_empty() and sides.after.is_empty() { @sides = none }
  removed
}
