// The steps of a staircase. Those near the latest changes are in a window, where a change takes a
// few instructions. If there are too many for that, the rest are in a tree on each side of it.
import hint
import ./corners { max_steps }
import ./point { Point }
import ./step { Axis, Piece, Span, Step }
import ./tree { Tree }
import ./window { Window, max_slots }

// The window moves toward the side that has had this many more changes than the other.
const patience = 16

// The caller has to keep the total run and the total rise within an Int.
pub type Stairs { window: Window, sides: Box<Sides>? }

// If there are sides, the window isn't empty. `size` is the whole staircase's. `lean` counts up for
// each change after the window, and down for each one before it.
type Sides { size: Step, before: Tree, after: Tree, lean: Int = 0 }

// Makes a staircase of one step, or of none if that's empty. It allocates nothing.
pub inline fn Stairs.new(step: Step = Step {}) -> Stairs {
  Stairs { window: Window.new(step), sides: none }
}

// Makes a staircase from a tree and then some more steps, of which there's at least one.
pub fn Stairs.ending_with(take before: Tree, take steps: List<Step>) -> Stairs {
  window = Window.of(steps, origin: before.span.size())
  if before.is_empty() { return Stairs { window, sides: none } }

  size = before.span.size().plus(window.span().size())
  Stairs { window, sides: Box.of(Sides { size, before, after: Tree.new() }) }
}

// Makes a staircase from a tree that isn't empty.
fn Stairs.of(take tree: Tree) -> Stairs {
  size = tree.span.size()
  window = Window.of(tree.pop(:earliest), origin: Step {})
  if tree.is_empty() { return Stairs { window, sides: none } }
  Stairs { window, sides: Box.of(Sides { size, before: Tree.new(), after: tree }) }
}

// Returns the number of steps, but counts each leaf of a tree as full.
pub fn Stairs.rough_step_count(self) -> Int {
  sides = @sides else return @window.step_count()
  @window.step_count() + (sides.before.leaf_count() + sides.after.leaf_count()) * max_steps
}

// Says whether its steps are so few that there's no gain from handling them as a batch.
pub inline fn Stairs.is_short(self) -> Bool { @sides is none and @window.step_count() <= 16 }

pub inline fn Stairs.window_size(self) -> Int { @window.step_count() }

// Returns a step of a staircase that's short.
pub inline fn Stairs.step(self, at: Int) -> Step { @window.step(at) }

pub fn Stairs.each_step(self, visit: fn(Step)) {
  if @sides is some(sides) { sides.before.each_step(visit) }
  for at in 0..@window.step_count() { visit(@window.step(at)) }
  if @sides is some(sides) { sides.after.each_step(visit) }
}

// Lists the runs as pieces, the first of which has the given offset.
pub fn Stairs.runs(self, first_offset: Int) -> List<Piece> {
  var pieces = List<Piece>(), offset = first_offset
  pieces.reserve(@rough_step_count())
  @each_step(step => {
    pieces.push(Piece { offset, length: step.run })
    offset += step.rise
  })

  pieces
}

// Finds the first step that reaches so far along an axis, or else the last. Returns the point where
// it starts too, given the points where the staircase starts and ends.
pub inline fn Stairs.find(
  self,
  first: Point,
  last: Point,
  axis: Axis,
  reach: Int,
) -> (Point, Step) {
  var start = first, end = last
  if @sides is some(sides) {
    if reach <= sides.before.span.along(axis) and not sides.before.is_empty() {
      (before, step) = sides.before.find(axis, reach)
      return (first.after(before), step)
    }

    end = last.before(sides.after.span)
    past_window = reach - sides.window_end().along(axis)
    if past_window > 0 and not sides.after.is_empty() {
      (before, step) = sides.after.find(axis, past_window)
      return (end.after(before), step)
    }

    start = first.after(sides.before.span)
  }

  if reach <= @window.origin.along(axis) + @window.current.along(axis) {
    (before, step) = @window.find_from_start(axis, reach - (start.along(axis) - first.along(axis)))
    (start.after(before), step)
  } else {
    (onward, step) = @window.find_from_end(axis, end.along(axis) - first.along(axis) - reach)
    (end.before(onward), step)
  }
}

// Cuts the staircase at an offset along one axis, and puts in a straight piece along the other. If
// the offset is past an end, the staircase is first lengthened along the axis to reach it.
pub fn Stairs.insert(edit self, axis: Axis, offset: Int, length: Int) {
  if axis == :position { @insert_rise(offset, length) } else { _ = @insert_run(offset, length) }
}

pub inline fn Stairs.insert_rise(edit self, offset: Int, length: Int) {
  if not @window.has_room() { @make_room() }
  if edit @sides is some(sides) {
    if not sides.surround(:position, offset) {
      _ = @insert_near_sides(:position, offset, length)
      return
    }

    sides.size.rise += length
  }

  @window.insert_rise(offset, length)
}

// Returns the offsets where the staircase had the run's slope before, from least to most.
pub inline fn Stairs.insert_run(edit self, offset: Int, length: Int) -> (Int, Int) {
  if not @window.has_room() { @make_room() }
  if edit @sides is some(sides) {
    if not sides.surround(:slope, offset) { return @insert_near_sides(:slope, offset, length) }
    sides.size.run += length
  }

  @window.insert_run(offset, length)
}

// Puts in some runs, which are in order and within the staircase.
pub fn Stairs.insert_runs(edit self, edit pieces: [Piece]) {
  var done = 0
  while done < pieces.size {
    done += @insert_runs_in_side(edit pieces[done..])
    edit piece = pieces.get(done) else return
    (piece.shared_from, piece.shared_to) = @insert_run(piece.offset, piece.length)
    done += 1
  }
}

// Removes everything before the latest point at an offset, and returns its span. The offset has to
// be less than the staircase's size.
pub inline fn Stairs.trim_start(edit self, axis: Axis, offset: Int) -> Span {
  if @sides is not none { return @trim_start_with_sides(axis, offset) }
  @window.trim_start(axis, offset)
}

// Removes everything after the earliest point at a distance from the end, and returns its span. The
// distance has to be less than the staircase's size.
pub inline fn Stairs.trim_end(edit self, axis: Axis, distance: Int) -> Span {
  if @sides is not none { return @trim_end_with_sides(axis, distance) }
  @window.trim_end(axis, distance)
}

inline fn Sides.surround(self, axis: Axis, offset: Int) -> Bool {
  @before.span.along(axis) < offset and offset < @window_end().along(axis)
}

inline fn Sides.window_end(self) -> Step { @size.minus(@after.span.size()) }

// If the first runs belong in a side, this puts them there. It returns how many there were.
inline fn Stairs.insert_runs_in_side(edit self, edit pieces: [Piece]) -> Int {
  edit sides = @sides else return 0
  (before, after, window_end) = (sides.before.span, sides.after.span, sides.window_end())
  if pieces[0].offset < before.rise {
    count = pieces.partition_point(piece => piece.offset < before.rise)
    sides.before.insert(:slope, edit pieces[..count], origin: Step {})
    sides.size.run += sides.before.span.run - before.run
    @window.origin.run += sides.before.span.run - before.run
    return count
  }

  if pieces[0].offset < window_end.rise or sides.after.is_empty() { return 0 }

  sides.after.insert(:slope, edit pieces, origin: window_end)
  sides.size.run += sides.after.span.run - after.run
  pieces.size
}

fn Stairs.insert_near_sides(edit self, axis: Axis, offset: Int, length: Int) -> (Int, Int) {
  hint.no_inline()
  across = axis.other()
  size = @sides?.size else panic("the caller has found sides")
  if offset < 0 { @insert(across, 0, -offset) }
  if offset > size.along(axis) {
    @insert(across, size.along(across), offset - size.along(axis))
  }

  if not @window.has_room() { @make_room() }

  edit sides = @sides else panic("the caller has found sides")
  within = max(offset, 0)
  reach = axis.joining_end().reach(within)
  window_end = sides.window_end()
  growth = if axis == :position { Step { rise: length } } else { Step { run: length } }
  sides.size = sides.size.plus(growth)

  var pieces = [Piece { offset: within, length }]
  if reach <= sides.before.span.along(axis) and not sides.before.is_empty() {
    sides.before.insert(axis, edit pieces, origin: Step {})
    @window.origin = @window.origin.plus(growth)
    sides.lean -= 1
  } else if reach > window_end.along(axis) and not sides.after.is_empty() {
    sides.after.insert(axis, edit pieces, origin: window_end)
    sides.lean += 1
  } else if axis == :position {
    @window.insert_rise(within, length)
  } else {
    return @window.insert_run(within, length)
  }

  if sides.lean.abs() >= patience { @move_window(is_forward: sides.lean > 0) }
  (pieces[0].shared_from, pieces[0].shared_to)
}

// Gives the window a free slot. If it's full, that takes moving its farthest steps to a side.
fn Stairs.make_room(edit self) {
  hint.no_inline()
  if @window.step_count() > max_slots - max_steps {
    if @sides is none {
      @sides = Box.of(Sides { size: @window.span().size(), before: Tree.new(), after: Tree.new() })
    }

    edit sides = @sides else panic("they were just made")
    if @window.earlier().size > @window.later().size {
      @window.release_first(max_steps, steps => sides.before.push(:latest, steps))
    } else {
      @window.release_last(max_steps, steps => sides.after.push(:earliest, steps))
    }
  }

  @window.make_room()
}

// Takes the nearest leaf of one side into the window, and if it's crowded, gives one to the other.
fn Stairs.move_window(edit self, is_forward: Bool) {
  edit sides = @sides else panic("the caller has found sides")
  var steps = List.filled_by(@window.step_count(), at => @window.step(at))
  is_crowded = steps.size >= max_slots - max_steps
  if is_forward {
    steps.append(sides.after.pop(:earliest))
    if is_crowded {
      sides.before.push(:latest, steps[..max_steps])
      steps.remove_range(0, max_steps)
    }
  } else {
    if is_crowded {
      sides.after.push(:earliest, steps.split_off(steps.size - max_steps))
    }

    steps = sides.before.pop(:latest) + steps
  }

  sides.lean = 0
  @window = Window.of(steps, origin: sides.before.span.size())
}

fn Stairs.trim_start_with_sides(edit self, axis: Axis, offset: Int) -> Span {
  edit sides = @sides else panic("the caller has found sides")
  before = sides.before.span
  past_window = offset - sides.window_end().along(axis)
  if past_window >= 0 {
    removed = before.then(@window.span()).then(sides.after.trim_start(axis, past_window))
    self = Stairs.of(replace(edit sides.after, Tree.new()))
    return removed
  }

  var removed = before
  if offset < before.along(axis) {
    removed = sides.before.trim_start(axis, offset)
    @window.origin = @window.origin.minus(removed.size())
  } else {
    sides.before = Tree.new()
    @window.origin = @window.origin.minus(before.size())
    removed = before.then(@window.trim_start(axis, offset - before.along(axis)))
  }

  sides.size = sides.size.minus(removed.size())
  if sides.before.is_empty() and sides.after.is_empty() { @sides = none }
  removed
}

fn Stairs.trim_end_with_sides(edit self, axis: Axis, distance: Int) -> Span {
  edit sides = @sides else panic("the caller has found sides")
  after = sides.after.span
  past_window = distance - (sides.size.along(axis) - sides.before.span.along(axis))
  if past_window >= 0 {
    removed = sides.before.trim_end(axis, past_window).then(@window.span()).then(after)
    self = Stairs.of(replace(edit sides.before, Tree.new()))
    return removed
  }

  var removed = after
  if distance < after.along(axis) {
    removed = sides.after.trim_end(axis, distance)
  } else {
    sides.after = Tree.new()
    removed = @window.trim_end(axis, distance - after.along(axis)).then(after)
  }

  sides.size = sides.size.minus(removed.size())
  if sides.before.is_empty() and sides.after.is_empty() { @sides = none }
  removed
}
