// The steps of a staircase, in whichever form is quickest for their number:
// - Up to 4 steps are in the curve itself, so a penalty or a tiered price allocates nothing.
// - Up to 64 are in vector lanes of 16, 32 or 64 bits, whichever is the narrowest that holds them.
// - Past that, the steps near the latest changes are in a gap buffer, and the rest are in two
//   B-trees with such lanes for leaves. So changes are quickest when each is near the one before.
import ./corners { max_steps }
import ./few { Few }
import ./leaf { Leaf }
import ./long_stairs { LongStairs }
import ./point { Point }
import ./staircase {
  are_runs_of, are_same_pieces, are_within, can_reach, empty_batch, is_end_trim, is_found,
  is_proper, is_start_trim, more_runs, one_more_run, took_piece, took_runs, total, unless_empty,
}
import ./step { Axis, Piece, Span, Step, Stretch, area_to }
import ./tree { Tree }

// A staircase moves to the next form when it outgrows one, and stays there. The caller has to keep
// its total run and its total rise within an Int.
pub type Stairs = few(Few) | leaf(Leaf) | long(Box<LongStairs>)

// The steps that a staircase holds, whatever its form.
pub spec fn Stairs.held(self) -> [Step] {
  opaque

  match self {
    :few(few) => few.all()
    :leaf(leaf) => leaf.held()
    :long(long) => long.held()
  }
}

pub spec fn Stairs.is_valid(self) -> Bool {
  opaque

  claim if result { is_proper(@held()) }

  match self {
    :few(few) => is_proper(few.all())
    :leaf(leaf) => leaf.is_valid()
    :long(long) => long.is_valid()
  }
}

// Makes a staircase of one step, or of none if that's empty.
pub inline fn Stairs.new(step: Step = Step {}) -> Stairs {
  proved require step.run >= 0 and step.rise >= 0

  claim result.is_valid() and result.held() == unless_empty(step)

  :few(Few.new(step))
}

// Makes a staircase from a tree and then up to a leaf's worth of steps, of which there's at least
// one.
pub fn Stairs.ending_with(take before: Tree, take steps: List<Step>) -> Stairs {
  proved require before.is_valid() and is_proper(before.held() + steps)

  claim result.is_valid() and result.held() == before.held() + steps

  if not before.is_empty() { return :long(Box.of(LongStairs.ending_with(before, steps))) }
  if Few.of(steps) is some(few) { :few(few) } else { :leaf(Leaf.of(steps)) }
}

// Returns the number of steps, but counts each leaf as full.
pub fn Stairs.rough_step_count(self) -> Int {
  match self {
    :few(few) => few.all().size
    :leaf(_) => max_steps
    :long(long) => long.rough_step_count()
  }
}

// Visits each step, along with its index.
pub fn Stairs.each_step(self, visit: fn(Int, Step)) {
  proved require @is_valid()

  if self is :few(few) {
    for at, step in few.all() { visit(at, step) }
  } else {
    for at, step in @steps() { visit(at, step) }
  }
}

pub fn Stairs.steps(self) -> List<Step> {
  proved require @is_valid()

  claim result == @held()

  match self {
    :few(few) => few.all().list()
    :leaf(leaf) => leaf.steps()
    :long(long) => long.steps()
  }
}

// Lists the runs as pieces, the first of which has the given offset.
pub fn Stairs.runs(self, first_offset: Int) -> List<Piece> {
  proved require @is_valid()

  claim are_runs_of(result, @held(), first_offset)

  var pieces = List<Piece>(), offset = first_offset
  pieces.reserve(@rough_step_count())
  @each_step((at, step) => {
    invariant are_runs_of(pieces, @held()[..at], first_offset)
    invariant offset == first_offset + total(@held()[..at], :slope)

    pieces.push(Piece { offset, length: step.run })
    offset += step.rise
  })

  pieces
}

// Returns the cost at a position that's strictly between the points where the staircase starts and
// ends.
pub inline fn Stairs.cost_at(self, first: Point, last: Point, position: Int) -> i128 {
  proved require @is_valid()
    and first.leads_to(@held(), last)
    and first.position < position < last.position

  claim result == first.cost_along(@held(), position)

  offset = position - first.position
  area = match self {
    :few(few) => area_to(few.all(), offset)
    :leaf(leaf) => area_of_leaf(leaf, offset)
    :long(long) => return long.cost_at(first, last, position)
  }

  first.slid_to(:position, position).cost + area
}

// Finds the first step that reaches so far along an axis, or else the last. Returns where it starts
// too.
pub inline fn Stairs.find(self, axis: Axis, reach: Int) -> (Step, Step) {
  proved require @is_valid()

  claim is_found(@held(), axis, reach, result.0, result.1)

  match self {
    :few(few) => few.find(axis, reach)
    :leaf(leaf) => find_in_leaf(leaf, axis, reach)
    :long(long) => long.find(axis, reach)
  }
}

// Cuts the staircase at an offset along one axis, and puts in a straight piece along the other. If
// the offset is past an end, the staircase is first lengthened along the axis to reach it.
//
// For a run, this returns where the staircase had its slope before.
pub inline fn Stairs.insert(edit self, axis: Axis, offset: Int, length: Int) -> ignorable Stretch {
  proved require @is_valid() and can_reach(@held(), axis, offset) and length > 0

  claim @is_valid() and took_piece((old self).held(), @held(), axis, offset, length, result)

  @try_insert(axis, offset, length) else @insert_in_next_form(axis, offset, length)
}

// Puts in some runs, which are in order and within the staircase.
pub fn Stairs.insert_runs(edit self, edit pieces: [Piece]) {
  proved require @is_valid() and are_within(pieces, @held())

  claim @is_valid() and are_same_pieces(pieces, old pieces)
  claim took_runs((old self).held(), @held(), pieces, pieces.size)

  spec was = @held()
  proof empty_batch(was, :slope, pieces[..0], 0, 0)

  for at in 0..pieces.size {
    invariant @is_valid() and are_same_pieces(pieces, old pieces)
    invariant took_runs(was, @held(), pieces, at) and total(@held(), :slope) == total(was, :slope)

    spec (then, untold) = (@held(), pieces)
    if edit self is :long(long) {
      long.insert_runs(edit pieces[at..])
      proof more_runs(was, then, @held(), untold, pieces, at, pieces.size - at)
      return
    }

    edit piece = pieces[at]
    piece.shared = @insert(:slope, piece.offset, piece.length)
    proof one_more_run(was, then, @held(), untold, pieces, at)
  }
}

// Removes everything before the latest point at an offset, and returns its span. The offset has to
// be less than the staircase's size.
pub inline fn Stairs.trim_start(edit self, axis: Axis, offset: Int) -> Span {
  proved require @is_valid() and 0 <= offset < total(@held(), axis)

  claim @is_valid() and is_start_trim((old self).held(), @held(), axis, offset, result)

  match edit self {
    :few(few) => few.trim_start(axis, offset)
    :leaf(leaf) => trim_start_of_leaf(edit leaf, axis, offset)
    :long(long) => long.trim_start(axis, offset)
  }
}

// Removes everything after the earliest point at a distance from the end, and returns its span. The
// distance has to be less than the staircase's size.
pub inline fn Stairs.trim_end(edit self, axis: Axis, distance: Int) -> Span {
  proved require @is_valid() and 0 <= distance < total(@held(), axis)

  claim @is_valid() and is_end_trim((old self).held(), @held(), axis, distance, result)

  match edit self {
    :few(few) => few.trim_end(axis, distance)
    :leaf(leaf) => trim_end_of_leaf(edit leaf, axis, distance)
    :long(long) => long.trim_end(axis, distance)
  }
}

// Returns none if this form is full.
inline fn Stairs.try_insert(edit self, axis: Axis, offset: Int, length: Int) -> Stretch? {
  proved require @is_valid() and can_reach(@held(), axis, offset) and length > 0

  claim if result is some(shared) {
    @is_valid() and took_piece((old self).held(), @held(), axis, offset, length, shared)
  } else {
    identical(self, old self)
  }

  match edit self {
    :few(few) => if few.is_full() { none } else { few.insert(axis, offset, length) }
    :leaf(leaf) if axis == :slope => insert_run_in_leaf(edit leaf, offset, length)
    :leaf(leaf) => insert_rise_in_leaf(edit leaf, offset, length)
    :long(long) => long.insert(axis, offset, length)
  }
}

fn Stairs.insert_in_next_form(edit self, axis: Axis, offset: Int, length: Int) -> Stretch {
  proved require @is_valid() and can_reach(@held(), axis, offset) and length > 0

  claim @is_valid() and took_piece((old self).held(), @held(), axis, offset, length, result)

  self = match self {
    :few(few) => :leaf(Leaf.of(few.all()))
    :leaf(leaf) => :long(Box.of(LongStairs.ending_with(Tree.new(), leaf.steps())))
    :long(_) => panic("a long staircase is never full")
  }

  @try_insert(axis, offset, length) else panic("the next form has room")
}

// A leaf's methods are inlined into vector code, which these give them.
simd fn area_of_leaf(leaf: Leaf, position: Int) -> i128 {
  proved require leaf.is_valid() and position <= total(leaf.held(), :position)

  leaf.area_to(position)
}

simd fn find_in_leaf(leaf: Leaf, axis: Axis, reach: Int) -> (Step, Step) {
  proved require leaf.is_valid()

  leaf.find(axis, reach)
}

simd fn insert_run_in_leaf(edit leaf: Leaf, offset: Int, length: Int) -> Stretch? {
  proved require leaf.is_valid() and can_reach(leaf.held(), :slope, offset) and length > 0

  leaf.insert(:slope, offset, length)
}

simd fn insert_rise_in_leaf(edit leaf: Leaf, offset: Int, length: Int) -> Stretch? {
  proved require leaf.is_valid() and can_reach(leaf.held(), :position, offset) and length > 0

  leaf.insert(:position, offset, length)
}

simd fn trim_start_of_leaf(edit leaf: Leaf, axis: Axis, offset: Int) -> Span {
  proved require leaf.is_valid() and 0 <= offset < total(leaf.held(), axis)

  leaf.trim_start(axis, offset)
}

simd fn trim_end_of_leaf(edit leaf: Leaf, axis: Axis, distance: Int) -> Span {
  proved require leaf.is_valid() and 0 <= distance < total(leaf.held(), axis)

  leaf.trim_end(axis, distance)
}
