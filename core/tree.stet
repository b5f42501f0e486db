// Steps of a staircase in a B-tree. Each node measures from its own start, so lengthening a step
// moves all that follow it without touching them.
import ./leaf { Leaf }
import ./node { Branch, Node }
import ./step { Axis, End, Piece, Span, Step }

// Steps are only ever removed from the two ends. So only the nodes along the tree's edges can be
// less than half full, and no nodes have to be joined. `height` counts the levels of branches.
pub type Tree { pub readonly span: Span, root: Node?, pub readonly height: Size = 0 }

pub fn Tree.new() -> Tree { Tree { span: Span {}, root: none } }

pub inline fn Tree.is_empty(self) -> Bool { @root is none }

pub fn Tree.leaf_count(self) -> Int { @root?.leaf_count() else 0 }

pub fn Tree.each_step(self, visit: fn(Step)) {
  if @root is some(root) { root.each_step(visit) }
}

// Returns the area under the steps, up to a position that's on them.
pub inline fn Tree.area_to(self, position: Int) -> i128 {
  root = @root else panic("an empty tree has no positions")
  root.area_to(position)
}

// Finds the first step that reaches so far along an axis, or else the last. Returns where it
// starts too.
pub inline fn Tree.find(self, axis: Axis, reach: Int) -> (Step, Step) {
  root = @root else panic("an empty tree has no steps")
  root.find(axis, reach)
}

// Puts in some pieces, which are in order and within the tree. It starts at `origin`, on the
// staircase that their offsets refer to.
pub fn Tree.insert(edit self, axis: Axis, edit pieces: [Piece], origin: Step) {
  var done = 0
  while done < pieces.size {
    if @root is some(root) and root.is_full() { @deepen() }
    edit root = @root else panic("an empty tree has nowhere to put a piece")
    growth = root.insert(axis, edit pieces[done..], origin, Int.max_value(), @height)
    if growth.count <= 0 { panic("a node that isn't full takes a piece") }
    done += growth.count
    @span = growth.applied_to(@span, axis)
  }
}

// Removes everything before the latest point at an offset, and returns its span.
pub fn Tree.trim_start(edit self, axis: Axis, offset: Int) -> Span {
  require 0 <= offset < @span.along(axis)

  edit root = @root else panic("it has a size")
  removed = root.keep_after(axis, offset)
  @span = @span.since(removed)
  @shorten()
  removed
}

// Removes everything after the earliest point at a distance from the end, and returns its span.
pub fn Tree.trim_end(edit self, axis: Axis, distance: Int) -> Span {
  require 0 <= distance < @span.along(axis)

  edit root = @root else panic("it has a size")
  removed = root.keep_before(axis, @span.along(axis) - distance, @span)
  @span = @span.until(removed)
  @shorten()
  removed
}

// Adds a leaf at one end.
pub fn Tree.push(edit self, end: End, steps: [Step]) {
  leaf = Leaf.of(steps)
  span = leaf.span()
  if @root is some(root) and not root.has_room_at(end) { @deepen() }
  if edit @root is some(:branch(branch)) {
    branch.push(end, leaf, span, @span)
  } else {
    @root = :leaf(leaf)
  }

  @span = if end == :earliest { span.then(@span) } else { @span.then(span) }
}

// Removes the leaf at one end of a tree that isn't empty, and returns its steps.
pub fn Tree.pop(edit self, end: End) -> List<Step> {
  leaf = match @root.take() else panic("an empty tree has no leaves") {
    :leaf(only) => only
    :branch(branch) => {
      var rest = branch
      popped = rest.pop(end)
      @root = :branch(rest)
      popped
    }
  }

  @span = if end == :earliest { @span.since(leaf.span()) } else { @span.until(leaf.span()) }
  @shorten()
  leaf.steps()
}

// Puts a branch above the root.
fn Tree.deepen(edit self) {
  @root = :branch(Branch.of(@root.take() else panic("an empty tree needs no branch")))
  @height += 1
}

// Removes any branches at the top that have only one child.
fn Tree.shorten(edit self) {
  while @height > 0 and edit @root is some(:branch(branch)) {
    child = branch.take_only_child() else return
    @root = child
    @height -= 1
  }
}
