// The nodes of a tree of steps.
import ./leaf { Leaf }
import ./step { Axis, End, Piece, Span, Step, product }

const max_children = 32

pub type Node = leaf(Leaf) | branch(Box<Branch>)

// The rows hold the span before each child. Past the last child, a run or a rise is out of reach.
pub type Branch {
  runs: [Int; max_children],
  rises: [Int; max_children],
  areas: [i128; max_children],
  pub readonly children: List<Node>,
  leaf_count: Int,
}

// The number and the total length of some pieces. `moment` is the sum of each one's length times
// its offset in a node.
pub data Growth { count: Int = 0, length: Int = 0, moment: i128 = 0 }

// Counts in some more pieces, whose own offsets are measured from an offset in the node.
inline fn Growth.include(edit self, more: Growth, offset: Int) {
  @count += more.count
  @length += more.length
  @moment += more.moment + product(more.length, offset)
}

// Returns what a span from the node's start becomes, if all the pieces go into it.
pub inline fn Growth.applied_to(self, span: Span, axis: Axis) -> Span {
  if axis == :slope {
    return Span { ..span, run: span.run + @length, area: span.area + @moment }
  }

  area = span.area + (product(@length, span.run) - @moment)
  Span { ..span, rise: span.rise + @length, area }
}

pub inline fn Node.leaf_count(self) -> Int {
  if self is :branch(branch) { branch.leaf_count } else { 1 }
}

pub inline fn Node.is_full(self) -> Bool {
  match self {
    :leaf(leaf) => leaf.is_full()
    :branch(branch) => branch.children.size == max_children
  }
}

// Says whether a leaf could be added at one end.
pub fn Node.has_room_at(self, end: End) -> Bool {
  :branch(branch) = self else return false
  branch.children.size < max_children or branch.children[branch.edge(end)].has_room_at(end)
}

pub fn Node.each_step(self, visit: fn(Step)) {
  match self {
    :leaf(leaf) => for step in leaf.steps() { visit(step) }
    :branch(branch) => for child in branch.children { child.each_step(visit) }
  }
}

// Returns the area under the steps, up to a position that's on them. It's kept short, so that the
// processor can start on a caller's next read while this one waits for memory.
pub simd fn Node.area_to(self, position: Int) -> i128 {
  var node: read Node = self, rest = position, area: i128 = 0
  loop {
    match node {
      :leaf(leaf) => return area + leaf.area_to(rest)
      :branch(branch) => {
        // The children load while the search runs. A cache line holds four of them.
        for line in 0..max_children / 4 { branch.children.prefetch(4 * line) }
        at = branch.locate(:position, rest)
        rest -= branch.runs[at]
        area += branch.areas[at] + product(branch.rises[at], rest)
        node = branch.children[at]
      }
    }
  }
}

// Finds the first step that reaches so far along an axis, or else the last. Returns where it
// starts too.
pub simd fn Node.find(self, axis: Axis, reach: Int) -> (Step, Step) {
  var node: read Node = self, before = Step {}
  loop {
    match node {
      :leaf(leaf) => {
        (within, step) = leaf.find(axis, reach - before.along(axis))
        return (before.plus(within), step)
      }
      :branch(branch) => {
        at = branch.locate(axis, reach - before.along(axis))
        before = before.plus(branch.start(at).size())
        node = branch.children[at]
      }
    }
  }
}

// Puts in at least one of the pieces, and stops at the limit's offset or at a node that's full.
// This node starts at `origin`, has `height` levels of branches, and isn't full to begin with.
pub simd fn Node.insert(
  edit self,
  axis: Axis,
  edit pieces: [Piece],
  origin: Step,
  limit: Int,
  height: Size,
) -> Growth {
  decreases height

  edit branch = match edit self {
    :leaf(leaf) => return insert_in_leaf(edit leaf, axis, edit pieces, origin, limit)
    :branch(branch) => branch
  }

  // The starts from `stale` on have yet to grow, so that each grows once however many pieces go in.
  var growth = Growth {}, stale = 1
  for _ in 0..pieces.size {
    next = pieces.get(growth.count) else break
    if next.offset >= limit { break }

    reach = axis.joining_end().reach(next.offset - origin.along(axis))
    var at = branch.locate(axis, reach)
    if branch.children[at].is_full() {
      if growth.count > 0 { break }
      branch.split_child(at)
      at = branch.locate(axis, reach)
    }

    branch.grow_starts(axis, growth, stale, at + 1)
    stale = max(stale, at + 1)
    start = branch.start(at).size()
    end = if at + 1 == branch.children.size {
      limit
    } else {
      origin.along(axis) + branch.start(at + 1).along(axis) + Int(axis == :position)
    }

    edit child = branch.children[at]
    leaves_before = child.leaf_count()

    // allow(deep-input): the height is the logarithm of the number of leaves.
    added = child.insert(axis, edit pieces[growth.count..], origin.plus(start), end, height - 1)
    branch.leaf_count += child.leaf_count() - leaves_before
    growth.include(added, start.along(axis))
  }

  branch.grow_starts(axis, growth, stale, branch.children.size)
  growth
}

// Removes everything after the earliest point at an offset, and returns its span. It's given the
// span of the whole node.
pub simd fn Node.keep_before(edit self, axis: Axis, offset: Int, whole: Span) -> Span {
  match edit self {
    :leaf(leaf) => leaf.trim_end(axis, whole.along(axis) - offset)
    :branch(branch) => {
      at = branch.locate(axis, offset)
      start = branch.start(at)
      end = if at + 1 < branch.children.size { branch.start(at + 1) } else { whole }
      removed = branch.children[at].keep_before(axis, offset - start.along(axis), end.since(start))
      branch.truncate(at + 1)
      removed.then(whole.since(end))
    }
  }
}

// Removes everything before the latest point at an offset, and returns its span.
pub simd fn Node.keep_after(edit self, axis: Axis, offset: Int) -> Span {
  match edit self {
    :leaf(leaf) => leaf.trim_start(axis, offset)
    :branch(branch) => {
      at = branch.locate(axis, offset + 1)
      start = branch.start(at)
      removed = start.then(branch.children[at].keep_after(axis, offset - start.along(axis)))
      branch.remove_first(at, removed)
      removed
    }
  }
}

pub fn Branch.of(take child: Node) -> Box<Branch> {
  var branch = Box.of(Branch {
    runs: [Int.max_value(); max_children],
    rises: [Int.max_value(); max_children],
    areas: [0; max_children],
    leaf_count: child.leaf_count(),
    children: [child],
  })

  branch.set_start(0, Span {})
  branch
}

pub fn Branch.take_only_child(edit self) -> Node? {
  if @children.size == 1 { @children.pop() } else { none }
}

// Adds a leaf at an end that has room for it, given the spans of the leaf and of the whole branch.
pub fn Branch.push(edit self, end: End, take leaf: Leaf, span: Span, whole: Span) {
  (edge, count) = (@edge(end), @children.size)
  edge_span = if edge + 1 < count { @start(edge + 1) } else { whole.since(@start(edge)) }
  if @children[edge].has_room_at(end) and edit @children[edge] is :branch(branch) {
    branch.push(end, leaf, span, edge_span)
  } else if end == :earliest {
    @insert_child(1, Span {}, @children[edge].sibling_holding(leaf))
    @children.swap(0, 1)
  } else {
    @insert_child(count, whole, @children[edge].sibling_holding(leaf))
  }

  if end == :earliest {
    for at in 1..@children.size { @set_start(at, span.then(@start(at))) }
  }

  @leaf_count += 1
}

// Removes the leaf at one end, of a branch that has more than one.
pub fn Branch.pop(edit self, end: End) -> Leaf {
  edge = @edge(end)
  is_emptied = @children[edge].leaf_count() == 1
  leaf = if not is_emptied and edit @children[edge] is :branch(branch) {
    branch.pop(end)
  } else {
    @children[edge].first_leaf()
  }

  if end == :earliest {
    @remove_first(Int(is_emptied), leaf.span())
  } else {
    @truncate(@children.size - Int(is_emptied))
  }

  leaf
}

inline fn insert_in_leaf(
  edit leaf: Leaf,
  axis: Axis,
  edit pieces: [Piece],
  origin: Step,
  limit: Int,
) -> Growth {
  var growth = Growth {}
  for edit piece in pieces {
    if piece.offset >= limit { break }

    offset = piece.offset - origin.along(axis)
    (from, to) = leaf.insert(axis, offset, piece.length) else break
    piece.shared = (origin.run + from, origin.run + to)
    growth.include(Growth { count: 1, length: piece.length }, offset)
  }

  growth
}

inline fn Branch.grow_starts(edit self, axis: Axis, growth: Growth, from: Int, to: Int) {
  if axis == :slope {
    for at in from..to { @set_start(at, growth.applied_to(@start(at), :slope)) }
  } else {
    for at in from..to { @set_start(at, growth.applied_to(@start(at), :position)) }
  }
}

// Moves the second half of a full child to a new one.
fn Branch.split_child(edit self, at: Int) {
  (head, sibling) = @children[at].split()
  @leaf_count += Int(sibling is :leaf(_))
  @insert_child(at + 1, @start(at).then(head), sibling)
}

// Keeps the first half of a node. Returns that half's span, and the second half.
fn Node.split(edit self) -> (Span, Node) {
  match edit self {
    :leaf(leaf) => {
      steps = leaf.steps()
      leaf = Leaf.of(steps[..steps.size / 2])
      (leaf.span(), :leaf(Leaf.of(steps[steps.size / 2..])))
    }
    :branch(branch) => {
      half = branch.children.size / 2
      head = branch.start(half)
      var moved = branch.children.split_off(half), sibling = Branch.of(moved.remove(0))
      for child in take moved {
        count = sibling.children.size
        sibling.insert_child(count, branch.start(half + count).since(head), child)
      }

      branch.truncate(half)
      sibling.recount()
      (head, :branch(sibling))
    }
  }
}

// Returns a node that's as high as this one, and holds only a leaf.
fn Node.sibling_holding(self, take leaf: Leaf) -> Node {
  :branch(branch) = self else return :leaf(leaf)
  :branch(Branch.of(branch.children[0].sibling_holding(leaf)))
}

fn Node.first_leaf(self) -> Leaf {
  match self {
    :leaf(leaf) => leaf
    :branch(branch) => branch.children[0].first_leaf()
  }
}

// Finds the first child that reaches so far along an axis, or else the last.
inline fn Branch.locate(self, axis: Axis, reach: Int) -> Int {
  starts = if axis == :position { @runs } else { @rises }
  var count = 0
  for part in 0..max_children / 16 {
    var below: u32 = 0
    for k in 0..16 {
      below |= if starts[16 * part + k] < reach { u32(1) << k } else { 0 }
    }

    count += below.count_ones()
  }

  max(count - 1, 0)
}

inline fn Branch.start(self, at: Int) -> Span {
  Span { run: @runs[at], rise: @rises[at], area: @areas[at] }
}

inline fn Branch.set_start(edit self, at: Int, start: Span) {
  (@runs[at], @rises[at], @areas[at]) = (start.run, start.rise, start.area)
}

fn Branch.edge(self, end: End) -> Int {
  if end == :earliest { 0 } else { @children.size - 1 }
}

// Leaves the count of leaves to the caller.
fn Branch.insert_child(edit self, at: Int, start: Span, take child: Node) {
  for later in reverse at..@children.size { @set_start(later + 1, @start(later)) }
  @set_start(at, start)
  @children.insert(at, child)
}

// Removes the first children, and measures the rest from the end of a span that's been removed.
fn Branch.remove_first(edit self, count: Int, removed: Span) {
  @children.remove_range(0, count)
  for at in 1..@children.size { @set_start(at, @start(at + count).since(removed)) }
  @truncate(@children.size)
}

fn Branch.truncate(edit self, count: Int) {
  @children.truncate(count)
  @runs[count..].fill(Int.max_value())
  @rises[count..].fill(Int.max_value())
  @recount()
}

fn Branch.recount(edit self) { @leaf_count = @children.sum(child => child.leaf_count()) }
