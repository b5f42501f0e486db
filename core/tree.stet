// Steps of a staircase in a B-tree. Each node measures from its own start, so lengthening a step
// moves all that follow it without touching them.
import ./leaf { Leaf }
import ./node { Branch, Node, joined_at, node_holds, node_is_made }
import ./staircase {
  are_in_order, are_same_pieces, area_until, end_trim_span, is_end_trim, is_found, is_proper,
  is_span, is_start_trim, longer_batch, span_of_join, start_trim_span, took_pieces,
}
import ./step { Axis, End, Piece, Span, Step }

// Steps are only ever removed from the two ends. So only the nodes along the tree's edges can be
// less than half full, and no nodes have to be joined. `height` counts the levels of branches.
pub type Tree { pub readonly span: Span, root: Node?, pub readonly height: Size = 0 }

pub spec fn Tree.held(self) -> [Step] {
  if @root is some(root) { root.held() } else { [] }
}

pub spec fn Tree.is_valid(self) -> Bool {
  claim if result { is_proper(@held()) and @is_empty() == (@held().size == 0) } by {
    if @root is some(root) and root.is_valid() { node_holds(root) }
  }

  is_span(@span, @held()) and @has_valid_root()
}

spec fn Tree.has_valid_root(self) -> Bool {
  @root is none or @root is some(root) and root.is_valid()
}

pub fn Tree.new() -> Tree {
  claim result.is_valid() and result.held().size == 0

  Tree { span: Span {}, root: none }
}

pub inline fn Tree.is_empty(self) -> Bool { @root is none }

pub fn Tree.leaf_count(self) -> Int { @root?.leaf_count() else 0 }

pub fn Tree.append_steps(self, edit steps: List<Step>) {
  proved require @is_valid()

  claim steps == old steps + @held()

  if @root is some(root) { root.append_steps(edit steps) }
}

// Returns the area under the steps, up to a position that's on them.
pub inline fn Tree.area_to(self, position: Int) -> i128 {
  proved require @is_valid() and 0 <= position <= @span.run

  claim result == area_until(@held(), :position, position)

  root = @root else panic("an empty tree has no positions")
  root.area_to(position)
}

// Finds the first step that reaches so far along an axis, or else the last. Returns where it
// starts too.
pub inline fn Tree.find(self, axis: Axis, reach: Int) -> (Step, Step) {
  proved require @is_valid()

  claim is_found(@held(), axis, reach, result.0, result.1)

  root = @root else panic("an empty tree has no steps")
  root.find(axis, reach)
}

// Puts in some pieces, which are in order and within the tree. It starts at `origin`, on the
// staircase that their offsets refer to.
pub fn Tree.insert(edit self, axis: Axis, edit pieces: [Piece], origin: Step) {
  spec was = (old self).held()
  spec start = origin.along(axis)
  proved require @is_valid() and are_in_order(pieces)
  proved require every piece in pieces { start <= piece.offset <= start + @span.along(axis) }

  claim @is_valid() and are_same_pieces(pieces, old pieces)
  claim took_pieces(was, @held(), axis, pieces, start, origin.run)

  var done = 0
  while done < pieces.size {
    invariant took_pieces(was, @held(), axis, pieces[..done], start, origin.run)

    spec (then, untold, count) = (@held(), pieces, done)

    if @root is some(root) and root.is_full() { @deepen() }
    edit root = @root else panic("an empty tree has nowhere to put a piece")
    growth = root.insert(axis, edit pieces[done..], origin, Int.max_value(), @height)
    if growth.count <= 0 { panic("a node that isn't full takes a piece") }
    done += growth.count
    @span = growth.applied_to(@span, axis)
    proof {
      prove pieces[..done][..count] == untold[..count]
      prove pieces[..done][count..] == pieces[count..][..growth.count]
      longer_batch(was, then, @held(), axis, pieces[..done], count, start, origin.run)
    }
  }
}

// Removes everything before the latest point at an offset, and returns its span.
pub fn Tree.trim_start(edit self, axis: Axis, offset: Int) -> Span {
  require 0 <= offset < @span.along(axis)

  proved require @is_valid()

  claim @is_valid() and is_start_trim((old self).held(), @held(), axis, offset, result)

  edit root = @root else panic("it has a size")
  removed = root.keep_after(axis, offset)
  @span = @span.since(removed)
  proof start_trim_span((old self).held(), @held(), axis, offset, removed)
  @shorten()
  removed
}

// Removes everything after the earliest point at a distance from the end, and returns its span.
pub fn Tree.trim_end(edit self, axis: Axis, distance: Int) -> Span {
  require 0 <= distance < @span.along(axis)

  proved require @is_valid()

  claim @is_valid() and is_end_trim((old self).held(), @held(), axis, distance, result)

  edit root = @root else panic("it has a size")
  removed = root.keep_before(axis, @span.along(axis) - distance, @span)
  @span = @span.until(removed)
  proof end_trim_span((old self).held(), @held(), axis, distance, removed)
  @shorten()
  removed
}

// Adds a leaf at one end.
pub fn Tree.push(edit self, end: End, steps: [Step]) {
  proved require @is_valid() and is_proper(joined_at(end, steps, @held()))

  claim @is_valid() and @held() == joined_at(end, steps, (old self).held())

  proof if end == :earliest { span_of_join(steps, @held()) } else { span_of_join(@held(), steps) }

  leaf = Leaf.of(steps)
  span = leaf.span()
  if @root is some(root) and not root.has_room_at(end) { @deepen() }
  proof if @root is some(root) { node_holds(root) }
  if edit @root is some(:branch(branch)) {
    branch.push(end, leaf, span, @span)
  } else {
    @root = :leaf(leaf)
  }

  proof if @root is some(root) { node_is_made(root) }
  @span = if end == :earliest { span.then(@span) } else { @span.then(span) }
}

// Removes the leaf at one end of a tree that isn't empty, and returns its steps.
pub fn Tree.pop(edit self, end: End) -> List<Step> {
  proved require @is_valid()

  claim @is_valid() and (old self).held() == joined_at(end, result, @held()) and result.size > 0

  proof if @root is some(root) { node_holds(root) }

  leaf = match @root.take() else panic("an empty tree has no leaves") {
    :leaf(only) => only
    :branch(branch) => {
      var rest = branch
      popped = rest.pop(end)
      @root = :branch(rest)
      popped
    }
  }

  proof {
    if @root is some(root) { node_is_made(root) }
    if end == :earliest {
      span_of_join(leaf.held(), @held())
    } else {
      span_of_join(@held(), leaf.held())
    }
  }

  @span = if end == :earliest { @span.since(leaf.span()) } else { @span.until(leaf.span()) }
  @shorten()
  leaf.steps()
}

// Puts a branch above the root.
fn Tree.deepen(edit self) {
  proved require @is_valid()

  claim @is_valid() and @held() == (old self).held() and @root is some(:branch(_)) by {
    if @root is some(root) { node_is_made(root) }
  }

  @root = :branch(Branch.of(@root.take() else panic("an empty tree needs no branch")))
  @height += 1
}

// Removes any branches at the top that have only one child.
fn Tree.shorten(edit self) {
  proved require @is_valid()

  claim @is_valid() and @held() == (old self).held()

  while @height > 0 and edit @root is some(:branch(branch)) {
    child = branch.take_only_child() else return
    @root = child
    @height -= 1
  }
}
