// The steps of a long staircase. Those near the latest changes are in a window, and if there are
// too many for that, the rest are in a tree on each side of it. Its methods do what those of Stairs
// do.
import ./corners { max_steps }
import ./point { Point }
import ./staircase {
  are_in_order, are_same_pieces, are_within, area_of_join, area_past_end, area_until, batch_inside,
  batch_of_one, can_reach, empty_batch, end_trim_inside, found_inside, insertion_inside,
  is_end_trim, is_found, is_found_at, is_proper, is_size, is_start_trim, joining_reach,
  lengthened_to_reach, more_runs, one_more_run, piece_after_lengthening, proper_join, proper_parts,
  proper_size, span_of_join, start_trim_inside, stretch_inside, took_piece, took_pieces, took_runs,
  total, whole_area,
}
import ./step { Axis, Piece, Span, Step, Stretch }
import ./tree { Tree }
import ./window { Window, max_slots }

part proofs/long_stairs

// The window moves toward the side that has had this many more changes than the other.
const patience = 16

pub type LongStairs { window: Window, sides: Box<Sides>? }

// `size` is the whole staircase's. `lean` counts up for each change after the window, and down for
// each one before it.
type Sides { size: Step, before: Tree, after: Tree, lean: Int = 0 }

// Makes a staircase from a tree and then some more steps, of which there's at least one.
pub fn LongStairs.ending_with(take before: Tree, take steps: List<Step>) -> LongStairs {
  proved require before.is_valid() and is_proper(before.held() + steps)

  claim result.is_valid() and result.held() == before.held() + steps

  window = Window.of(steps, origin: before.span.size())
  if before.is_empty() { return LongStairs { window, sides: none } }

  size = before.span.size().plus(window.span().size())
  LongStairs { window, sides: Box.of(Sides { size, before, after: Tree.new() }) }
}

// Makes a staircase from a tree that isn't empty.
fn LongStairs.of(take tree: Tree) -> LongStairs {
  proved require tree.is_valid()

  claim result.is_valid() and result.held() == tree.held()

  size = tree.span.size()
  window = Window.of(tree.pop(:earliest), origin: Step {})
  if tree.is_empty() { return LongStairs { window, sides: none } }
  LongStairs { window, sides: Box.of(Sides { size, before: Tree.new(), after: tree }) }
}

pub fn LongStairs.rough_step_count(self) -> Int {
  (before, after) = @leaf_counts()
  @window.step_count() + (before + after) * max_steps
}

// Returns the number of leaves before the window, and the number after it.
pub fn LongStairs.leaf_counts(self) -> (Int, Int) {
  sides = @sides else return (0, 0)
  (sides.before.leaf_count(), sides.after.leaf_count())
}

pub fn LongStairs.steps(self) -> List<Step> {
  proved require @is_valid()

  claim result == @held()

  var steps = List<Step>()
  steps.reserve(@rough_step_count())
  if @sides is some(sides) { sides.before.append_steps(edit steps) }
  for at in 0..@window.step_count() { steps.push(@window.step(at)) }

  if @sides is some(sides) { sides.after.append_steps(edit steps) }
  steps
}

pub inline fn LongStairs.cost_at(self, first: Point, last: Point, position: Int) -> i128 {
  proved require @is_valid()
    and first.leads_to(@held(), last)
    and first.position <= position <= last.position

  claim result == first.cost_along(@held(), position)

  proof long_parts(self)
  proof long_costs(self, first, last, position)

  offset = position - first.position
  var start = first, end = last
  if @sides is some(sides) {
    if offset <= sides.before.span.run {
      return first.slid_to(:position, position).cost + sides.before.area_to(offset)
    }

    end = last.before(sides.after.span)
    if position >= end.position {
      return end.slid_to(:position, position).cost + sides.after.area_to(position - end.position)
    }

    start = first.after(sides.before.span)
  }

  @window.cost_at(start, end, position, offset)
}

pub fn LongStairs.find(self, axis: Axis, reach: Int) -> (Step, Step) {
  proved require @is_valid()

  claim is_found(@held(), axis, reach, result.0, result.1) by {
    found_in_part(self, axis, reach, result.0, result.1)
  }

  proof long_parts(self)
  sides = @sides else return @window.find(axis, reach)
  if reach <= sides.before.span.along(axis) and not sides.before.is_empty() {
    return sides.before.find(axis, reach)
  }

  window_end = sides.window_end()
  if reach <= window_end.along(axis) or sides.after.is_empty() { return @window.find(axis, reach) }

  (start, step) = sides.after.find(axis, reach - window_end.along(axis))
  (window_end.plus(start), step)
}

pub inline fn LongStairs.insert(edit self, axis: Axis, offset: Int, length: Int) -> Stretch {
  proved require @is_valid() and can_reach(@held(), axis, offset) and length > 0

  claim @is_valid() and took_piece((old self).held(), @held(), axis, offset, length, result)

  if not @window.has_room() { @make_room() }
  spec was = self
  proof long_parts(was)
  if edit @sides is some(sides) {
    if not sides.surround(axis, offset) { return @insert_near_sides(axis, offset, length) }
    if axis == :position { sides.size.rise += length } else { sides.size.run += length }
  }

  shared = @window.insert(axis, offset, length)
  proof piece_in_part(
    @head(),
    was.window.held(),
    @window.held(),
    @tail(),
    axis,
    offset,
    length,
    shared,
  )
  shared
}

pub fn LongStairs.insert_runs(edit self, edit pieces: [Piece]) {
  proved require @is_valid() and are_within(pieces, @held())

  claim @is_valid() and are_same_pieces(pieces, old pieces)
  claim took_runs((old self).held(), @held(), pieces, pieces.size)

  spec was = @held()
  proof empty_batch(was, :slope, pieces[..0], 0, 0)

  var done = 0
  while done < pieces.size {
    invariant @is_valid() and are_same_pieces(pieces, old pieces)
    invariant took_runs(was, @held(), pieces, done) and total(@held(), :slope) == total(was, :slope)

    spec (start, untold, count) = (@held(), pieces, done)
    done += @insert_runs_in_side(edit pieces[done..])
    proof more_runs(was, start, @held(), untold, pieces, count, done - count)

    spec (then, half_told) = (@held(), pieces)
    edit piece = pieces.get(done) else return
    piece.shared = @insert(:slope, piece.offset, piece.length)
    proof one_more_run(was, then, @held(), half_told, pieces, done)
    done += 1
  }
}

pub inline fn LongStairs.trim_start(edit self, axis: Axis, offset: Int) -> Span {
  proved require @is_valid() and 0 <= offset < total(@held(), axis)

  claim @is_valid() and is_start_trim((old self).held(), @held(), axis, offset, result)

  if @sides is not none { return @trim_start_with_sides(axis, offset) }
  @window.trim_start(axis, offset)
}

pub inline fn LongStairs.trim_end(edit self, axis: Axis, distance: Int) -> Span {
  proved require @is_valid() and 0 <= distance < total(@held(), axis)

  claim @is_valid() and is_end_trim((old self).held(), @held(), axis, distance, result)

  if @sides is not none { return @trim_end_with_sides(axis, distance) }
  @window.trim_end(axis, distance)
}

inline fn Sides.surround(self, axis: Axis, offset: Int) -> Bool {
  @before.span.along(axis) < offset and offset < @size.along(axis) - @after.span.along(axis)
}

inline fn Sides.window_end(self) -> Step { @size.minus(@after.span.size()) }

// If the first runs belong in a side, this puts them there. It returns how many there were.
inline fn LongStairs.insert_runs_in_side(edit self, edit pieces: [Piece]) -> Int {
  proved require @is_valid() and are_within(pieces, @held())

  claim @is_valid() and are_same_pieces(pieces, old pieces)
  claim took_runs((old self).held(), @held(), pieces, result)

  proof long_parts(self)
  proof empty_batch(@held(), :slope, pieces[..0], 0, 0)

  edit sides = @sides else return 0
  (before, after, window_end) = (sides.before.span, sides.after.span, sides.window_end())
  if pieces[0].offset < before.rise {
    count = pieces.partition_point(piece => piece.offset < before.rise)
    sides.before.insert(:slope, edit pieces[..count], origin: Step {})
    sides.size.run += sides.before.span.run - before.run
    @window.origin.run += sides.before.span.run - before.run
    proof runs_in_side(old self, self, pieces[..count], true)
    return count
  }

  if pieces[0].offset < window_end.rise or sides.after.is_empty() { return 0 }

  sides.after.insert(:slope, edit pieces, origin: window_end)
  sides.size.run += sides.after.span.run - after.run
  proof runs_in_side(old self, self, pieces, false)
  pieces.size
}

fn LongStairs.insert_near_sides(edit self, axis: Axis, offset: Int, length: Int) -> Stretch {
  proved require @is_valid() and length > 0

  claim @is_valid() and took_piece((old self).held(), @held(), axis, offset, length, result)

  spec was = @held()
  proof proper_size(was)

  across = axis.other()
  size = @sides?.size else panic("the caller has found sides")
  if offset < 0 { _ = @insert_within(across, 0, -offset) }
  if offset > size.along(axis) {
    _ = @insert_within(across, size.along(across), offset - size.along(axis))
  }

  spec longer = @held()
  spec is_longer = not 0 <= offset <= size.along(axis)
  proof if is_longer { lengthened_to_reach(was, longer, axis, offset) }
  shared = @insert_within(axis, max(offset, 0), length)
  proof if is_longer {
    piece_after_lengthening(was, longer, @held(), axis, offset, length, shared)
  }

  shared
}

// Puts a piece into whichever side or window has its offset.
fn LongStairs.insert_within(edit self, axis: Axis, offset: Int, length: Int) -> Stretch {
  proved require @is_valid() and 0 <= offset <= total(@held(), axis) and length > 0

  claim @is_valid() and took_piece((old self).held(), @held(), axis, offset, length, result)

  if not @window.has_room() { @make_room() }

  spec was = self
  proof long_parts(was)
  edit sides = @sides else panic("the caller has found sides")
  reach = axis.joining_end().reach(offset)
  window_end = sides.window_end()
  growth = if axis == :position { Step { rise: length } } else { Step { run: length } }
  sides.size = sides.size.plus(growth)

  var pieces = [Piece { offset, length }]
  if reach <= sides.before.span.along(axis) and not sides.before.is_empty() {
    sides.before.insert(axis, edit pieces, origin: Step {})
    @window.origin = @window.origin.plus(growth)
    sides.lean -= 1
    proof piece_in_side(was, self, axis, pieces)
  } else if reach > window_end.along(axis) and not sides.after.is_empty() {
    sides.after.insert(axis, edit pieces, origin: window_end)
    sides.lean += 1
    proof piece_in_side(was, self, axis, pieces)
  } else {
    shared = @window.insert(axis, offset, length)
    proof piece_in_part(
      @head(),
      was.window.held(),
      @window.held(),
      @tail(),
      axis,
      offset,
      length,
      shared,
    )
    return shared
  }

  if sides.lean.abs() >= patience { @move_window(is_forward: sides.lean > 0) }
  pieces[0].shared
}

// Gives the window a free slot. If it's nearly full, that takes moving its farthest steps to a
// side.
fn LongStairs.make_room(edit self) {
  proved require @is_valid()

  claim @is_valid() and @held() == (old self).held()

  if @window.step_count() > max_slots - max_steps / 2 {
    if @sides is none {
      @sides = Box.of(Sides { size: @window.span().size(), before: Tree.new(), after: Tree.new() })
    }

    edit sides = @sides else panic("they were just made")
    if @window.earlier().size > @window.later().size {
      proof proper_ends(sides.before.held(), @window.held(), sides.after.held(), max_steps)
      sides.before.push(:latest, @window.first_steps(max_steps))
      @window.release_first(max_steps)
    } else {
      proof proper_ends(
        sides.before.held(),
        @window.held(),
        sides.after.held(),
        @window.held().size - max_steps,
      )
      sides.after.push(:earliest, @window.last_steps(max_steps))
      @window.release_last(max_steps)
    }
  }

  prove @held() == (old self).held()
  @window.make_room()
}

// Takes the nearest leaf of one side into the window, and if it's crowded, gives one to the other.
fn LongStairs.move_window(edit self, is_forward: Bool) {
  proved require @is_valid()

  claim @is_valid() and @held() == (old self).held()

  edit sides = @sides else panic("the caller has found sides")
  var steps = List.filled_by(@window.step_count(), at => @window.step(at))
  is_crowded = steps.size >= max_slots - max_steps
  spec whole = (old self).held()
  prove steps == @window.held()
  if is_forward {
    steps.append(sides.after.pop(:earliest))
    prove whole == sides.before.held() + steps + sides.after.held()
    if is_crowded {
      proof proper_ends(sides.before.held(), steps, sides.after.held(), max_steps)
      sides.before.push(:latest, steps[..max_steps])
      steps.remove_range(0, max_steps)
    }
  } else {
    if is_crowded {
      proof proper_ends(sides.before.held(), steps, sides.after.held(), steps.size - max_steps)
      sides.after.push(:earliest, steps.split_off(steps.size - max_steps))
    }

    steps = sides.before.pop(:latest) + steps
  }

  prove whole == sides.before.held() + steps + sides.after.held()
  proof proper_parts(sides.before.held(), steps, sides.after.held())
  sides.lean = 0
  @window = Window.of(steps, origin: sides.before.span.size())
}

fn LongStairs.trim_start_with_sides(edit self, axis: Axis, offset: Int) -> Span {
  proved require @is_valid() and 0 <= offset < total(@held(), axis)

  claim @is_valid() and is_start_trim((old self).held(), @held(), axis, offset, result)

  proof long_parts(self)

  edit sides = @sides else panic("the caller has found sides")
  before = sides.before.span
  past_window = offset - sides.window_end().along(axis)
  if past_window >= 0 {
    within = sides.after.trim_start(axis, past_window)
    removed = before.then(@window.span()).then(within)
    proof start_of_part_went(old self, sides.after.held(), axis, offset, within, removed)
    self = LongStairs.of(replace(edit sides.after, Tree.new()))
    return removed
  }

  var removed = before
  if offset < before.along(axis) {
    removed = sides.before.trim_start(axis, offset)
    @window.origin = @window.origin.minus(removed.size())
    proof start_of_part_went(old self, sides.before.held(), axis, offset, removed, removed)
  } else {
    sides.before = Tree.new()
    @window.origin = @window.origin.minus(before.size())
    within = @window.trim_start(axis, offset - before.along(axis))
    removed = before.then(within)
    proof start_of_part_went(old self, @window.held(), axis, offset, within, removed)
  }

  sides.size = sides.size.minus(removed.size())
  if sides.before.is_empty() and sides.after.is_empty() { @sides = none }
  removed
}

fn LongStairs.trim_end_with_sides(edit self, axis: Axis, distance: Int) -> Span {
  proved require @is_valid() and 0 <= distance < total(@held(), axis)

  claim @is_valid() and is_end_trim((old self).held(), @held(), axis, distance, result)

  proof long_parts(self)

  edit sides = @sides else panic("the caller has found sides")
  after = sides.after.span
  past_window = distance - (sides.size.along(axis) - sides.before.span.along(axis))
  if past_window >= 0 {
    within = sides.before.trim_end(axis, past_window)
    removed = within.then(@window.span()).then(after)
    proof end_of_part_went(old self, sides.before.held(), axis, distance, within, removed)
    self = LongStairs.of(replace(edit sides.before, Tree.new()))
    return removed
  }

  var removed = after
  if distance < after.along(axis) {
    removed = sides.after.trim_end(axis, distance)
    proof end_of_part_went(old self, sides.after.held(), axis, distance, removed, removed)
  } else {
    sides.after = Tree.new()
    within = @window.trim_end(axis, distance - after.along(axis))
    removed = within.then(after)
    proof end_of_part_went(old self, @window.held(), axis, distance, within, removed)
  }

  sides.size = sides.size.minus(removed.size())
  if sides.before.is_empty() and sides.after.is_empty() { @sides = none }
  removed
}
