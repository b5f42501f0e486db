// The nodes of a tree of steps.
import ./leaf { Leaf }
import ./masks { count_lanes_below }
import ./staircase {
  are_in_order, are_same_pieces, area_inside, area_until, batch_inside, empty_batch,
  end_trim_inside, found_inside, inserted_area, is_end_trim, is_found, is_proper, is_size, is_span,
  is_start_trim, joining_reach, longer_batch, proper_join, proper_size, span_of_join,
  start_trim_inside, start_trim_span, took_piece, took_pieces, total, whole_area,
}
import ./step { Axis, End, Piece, Span, Step, product }

part proofs/node

const max_children = 32

pub type Node = leaf(Leaf) | branch(Box<Branch>)

// The rows hold the span before each child. Past the last child, a run or a rise is out of reach.
pub type Branch {
  runs: [Int; max_children],
  rises: [Int; max_children],
  areas: [i128; max_children],
  pub readonly children: List<Node>,
  leaf_count: Int,
}

// The number and the total length of some pieces. `moment` is the sum of each one's length times
// its offset in a node.
pub data Growth { count: Int = 0, length: Int = 0, moment: i128 = 0 }

// Counts in some more pieces, whose own offsets are measured from an offset in the node.
inline fn Growth.include(edit self, more: Growth, offset: Int) {
  @count += more.count
  @length += more.length
  @moment += more.moment + product(more.length, offset)
}

// Returns what a span from the node's start becomes, if all the pieces go into it.
pub inline fn Growth.applied_to(self, span: Span, axis: Axis) -> Span {
  if axis == :slope {
    return Span { ..span, run: span.run + @length, area: span.area + @moment }
  }

  area = span.area + (product(@length, span.run) - @moment)
  Span { ..span, rise: span.rise + @length, area }
}

pub inline fn Node.leaf_count(self) -> Int {
  if self is :branch(branch) { branch.leaf_count } else { 1 }
}

pub inline fn Node.is_full(self) -> Bool {
  match self {
    :leaf(leaf) => leaf.is_full()
    :branch(branch) => branch.children.size == max_children
  }
}

// Says whether a leaf could be added at one end.
pub fn Node.has_room_at(self, end: End) -> Bool {
  claim if result { self is :branch(_) }

  :branch(branch) = self else return false
  branch.children.size < max_children or branch.children[branch.edge(end)].has_room_at(end)
}

pub fn Node.append_steps(self, edit steps: List<Step>) {
  proved require @is_valid()

  claim steps == old steps + @held()

  match self {
    :leaf(leaf) => leaf.append_steps(edit steps)
    :branch(branch) => for at, child in branch.children {
      invariant steps == old steps + steps_under(branch.children[..at])

      child.append_steps(edit steps)
    }
  }
}

// Returns the area under the steps, up to a position that's on them. It's kept short, so that the
// processor can start on a caller's next read while this one waits for memory.
pub simd fn Node.area_to(self, position: Int) -> i128 {
  proved require @is_valid() and 0 <= position <= total(@held(), :position)

  claim result == area_until(@held(), :position, position)

  var node: read Node = self, rest = position, area: i128 = 0
  loop {
    invariant node.is_valid() and 0 <= rest <= total(node.held(), :position)
    invariant area + area_until(node.held(), :position, rest)
      == area_until(@held(), :position, position)

    proof node_holds(node)

    match node {
      :leaf(leaf) => return area + leaf.area_to(rest)
      :branch(branch) => {
        // The children load while the search runs. A cache line holds four of them.
        for line in 0..max_children / 4 { branch.children.prefetch(4 * line) }
        at = branch.locate(:position, rest)
        rest -= branch.runs[at]
        proof area_in_child(branch, at, rest)
        area += branch.areas[at] + product(branch.rises[at], rest)
        node = branch.children[at]
      }
    }
  }
}

// Finds the first step that reaches so far along an axis, or else the last. Returns where it
// starts too.
pub simd fn Node.find(self, axis: Axis, reach: Int) -> (Step, Step) {
  proved require @is_valid()

  claim is_found(@held(), axis, reach, result.0, result.1)

  // The steps before and after those of `node`.
  spec var head: [Step] = []
  spec var tail: [Step] = []

  var node: read Node = self, before = Step {}
  loop {
    invariant node.is_valid() and @held() == head + node.held() + tail and is_size(before, head)
    invariant head.size == 0 or reach > total(head, axis)
    invariant tail.size == 0 or reach <= total(head, axis) + total(node.held(), axis)

    proof node_holds(node)

    match node {
      :leaf(leaf) => {
        (within, step) = leaf.find(axis, reach - before.along(axis))
        proof found_inside(
          head,
          leaf.held(),
          tail,
          axis,
          reach - before.along(axis),
          within.run,
          within.rise,
          step,
        )
        return (before.plus(within), step)
      }
      :branch(branch) => {
        at = branch.locate(axis, reach - before.along(axis))
        before = before.plus(branch.start(at).size())
        proof around_child(branch.children, at)
        proof proper_size(steps_under(branch.children[at + 1..]))
        spec head = head + steps_under(branch.children[..at])
        spec tail = steps_under(branch.children[at + 1..]) + tail
        node = branch.children[at]
      }
    }
  }
}

// Puts in at least one of the pieces, and stops at the limit's offset or at a node that's full.
// This node starts at `origin`, has `height` levels of branches, and isn't full to begin with.
pub simd fn Node.insert(
  edit self,
  axis: Axis,
  edit pieces: [Piece],
  origin: Step,
  limit: Int,
  height: Size,
) -> Growth {
  proved require @is_valid() and are_for(pieces, @held(), axis, origin.along(axis), limit)
  decreases height

  claim @is_valid() and are_same_pieces(pieces, old pieces)
  claim result.tells((old self).held(), @held(), axis, pieces, origin, limit)

  spec was = @held()
  proof node_holds(self)
  edit branch = match edit self {
    :leaf(leaf) => return insert_in_leaf(edit leaf, axis, edit pieces, origin, limit)
    :branch(branch) => branch
  }

  // The starts from `stale` on have yet to grow, so that each grows once however many pieces go in.
  var growth = Growth {}, stale = 1
  proof empty_batch(was, axis, pieces[..0], origin.along(axis), origin.run)
  for _ in 0..pieces.size {
    invariant branch.has_children() and branch.has_stale_starts(axis, growth, stale)
    invariant are_same_pieces(pieces, old pieces)
    invariant growth.tells(was, branch.held(), axis, pieces, origin, limit)
    invariant 0 < stale <= branch.children.size
    invariant growth.count == 0
      or growth.count == pieces.size
      or stale == 1
      or branch.start(stale - 1).along(axis)
        < joining_reach(axis, pieces[growth.count].offset - origin.along(axis))

    next = pieces.get(growth.count) else break
    if next.offset >= limit { break }

    reach = axis.joining_end().reach(next.offset - origin.along(axis))
    var at = branch.locate(axis, reach)
    proof if at + 1 < stale { spans_between(branch.children, at + 1, stale - 1) }
    if branch.children[at].is_full() {
      if growth.count > 0 { break }
      branch.split_child(at)
      at = branch.locate(axis, reach)
    }

    branch.grow_starts(axis, growth, stale, at + 1)
    stale = at + 1
    start = branch.start(at).size()
    end = if at + 1 == branch.children.size {
      limit
    } else {
      origin.along(axis) + branch.start(at + 1).along(axis) + Int(axis == :position)
    }

    spec (then, earlier, untold) = (branch.value, growth, pieces)
    prove then.has_children() and then.has_stale_starts(axis, growth, at + 1)
    proof pieces_for_child(then, at, axis, pieces, growth, was, origin, limit, end)

    edit child = branch.children[at]
    leaves_before = child.leaf_count()

    // allow(deep-input): the height is the logarithm of the number of leaves.
    added = child.insert(axis, edit pieces[growth.count..], origin.plus(start), end, height - 1)
    branch.leaf_count += child.leaf_count() - leaves_before
    growth.include(added, start.along(axis))
    proof {
      around_new_child(then.children, branch.children, at)
      child_took_pieces(
        was,
        then.children,
        branch.children,
        at,
        axis,
        untold,
        pieces,
        origin,
        origin.plus(start),
        limit,
        end,
        earlier,
        added,
        growth,
      )
      child_grew(then, branch.value, at, axis, earlier, added, growth)
    }
  }

  branch.grow_starts(axis, growth, stale, branch.children.size)
  proof node_is_made(self)
  growth
}

// Removes everything after the earliest point at an offset, and returns its span. It's given the
// span of the whole node.
pub simd fn Node.keep_before(edit self, axis: Axis, offset: Int, whole: Span) -> Span {
  proved require @is_valid() and is_span(whole, @held()) and 0 < offset <= whole.along(axis)

  claim @is_valid()
      and is_end_trim((old self).held(), @held(), axis, whole.along(axis) - offset, result) by {
    node_is_made(self)
  }

  proof node_holds(self)

  match edit self {
    :leaf(leaf) => leaf.trim_end(axis, whole.along(axis) - offset)
    :branch(branch) => {
      at = branch.locate(axis, offset)
      start = branch.start(at)
      end = if at + 1 < branch.children.size { branch.start(at + 1) } else { whole }
      spec was = branch.value
      proof around_child(was.children, at)

      removed = branch.children[at].keep_before(axis, offset - start.along(axis), end.since(start))
      branch.truncate(at + 1)
      all_removed = removed.then(whole.since(end))
      proof end_of_branch_went(
        was,
        branch.value,
        at,
        axis,
        end.along(axis) - offset,
        removed,
        all_removed,
      )
      all_removed
    }
  }
}

// Removes everything before the latest point at an offset, and returns its span.
pub simd fn Node.keep_after(edit self, axis: Axis, offset: Int) -> Span {
  proved require @is_valid() and 0 <= offset < total(@held(), axis)

  claim @is_valid() and is_start_trim((old self).held(), @held(), axis, offset, result) by {
    node_is_made(self)
  }

  proof node_holds(self)

  match edit self {
    :leaf(leaf) => leaf.trim_start(axis, offset)
    :branch(branch) => {
      at = branch.locate(axis, offset + 1)
      start = branch.start(at)
      spec was = branch.value
      proof around_child(was.children, at)

      within = branch.children[at].keep_after(axis, offset - start.along(axis))
      removed = start.then(within)
      branch.remove_first(at, removed)
      proof start_of_branch_went(
        was,
        branch.value,
        at,
        axis,
        offset - start.along(axis),
        within,
        removed,
      )
      removed
    }
  }
}

pub fn Branch.of(take child: Node) -> Box<Branch> {
  proved require child.is_valid()

  claim result.is_valid() and result.children == [child] and result.held() == child.held()

  var branch = Box.of(Branch {
    runs: [Int.max_value(); max_children],
    rises: [Int.max_value(); max_children],
    areas: [0; max_children],
    leaf_count: child.leaf_count(),
    children: [child],
  })

  branch.set_start(0, Span {})
  branch
}

pub fn Branch.take_only_child(edit self) -> Node? {
  claim if result is some(child) { old @children == [child] } else { identical(self, old self) }

  if @children.size == 1 { @children.pop() } else { none }
}

// Adds a leaf at an end that has room for it, given the spans of the leaf and of the whole branch.
pub fn Branch.push(edit self, end: End, take leaf: Leaf, span: Span, whole: Span) {
  proved require @is_valid() and leaf.is_valid() and is_proper(joined_at(end, leaf.held(), @held()))
  proved require is_span(span, leaf.held()) and is_span(whole, @held())

  claim @is_valid() and @held() == joined_at(end, leaf.held(), (old self).held())
  claim @leaf_count == old @leaf_count + 1

  spec (was, steps) = (self, leaf.held())

  (edge, count) = (@edge(end), @children.size)
  edge_span = if edge + 1 < count { @start(edge + 1) } else { whole.since(@start(edge)) }
  proof at_edge(was, end, steps)

  if @children[edge].has_room_at(end) and edit @children[edge] is :branch(branch) {
    branch.push(end, leaf, span, edge_span)
    proof node_is_made(@children[edge])
  } else if end == :earliest {
    @insert_child(1, Span {}, @children[edge].sibling_holding(leaf))
    @children.swap(0, 1)
  } else {
    @insert_child(count, whole, @children[edge].sibling_holding(leaf))
  }

  if end == :earliest {
    spec unmoved = self
    for at in 1..@children.size {
      invariant every k in 0..max_children {
        if 0 < k < at {
          joins_spans(@start(k), span, unmoved.start(k))
        } else {
          @start(k) == unmoved.start(k)
        }
      }

      @set_start(at, span.then(@start(at)))
    }
  }

  @leaf_count += 1
  proof if end == :earliest {
    leaf_went_first(was, self, steps, span)
  } else {
    leaf_went_last(was, self, steps)
  }
}

// Removes the leaf at one end, of a branch that has more than one.
pub fn Branch.pop(edit self, end: End) -> Leaf {
  require @leaf_count > 1
  proved require @is_valid()

  claim @is_valid() and result.is_valid() and @leaf_count == old @leaf_count - 1
  claim (old self).held() == joined_at(end, result.held(), @held())

  edge = @edge(end)
  proof node_holds(@children[edge])
  is_emptied = @children[edge].leaf_count() == 1
  leaf = if not is_emptied and edit @children[edge] is :branch(branch) {
    branch.pop(end)
  } else {
    @children[edge].first_leaf()
  }

  proof node_is_made(@children[edge])
  if end == :earliest {
    span = leaf.span()
    @remove_first(Int(is_emptied), span)
    proof leaf_left(old self, self, end, leaf.held(), span, 1 - Int(is_emptied))
  } else {
    @truncate(@children.size - Int(is_emptied))
    proof leaf_left(old self, self, end, leaf.held(), Span {}, 1 - Int(is_emptied))
  }

  leaf
}

inline fn insert_in_leaf(
  edit leaf: Leaf,
  axis: Axis,
  edit pieces: [Piece],
  origin: Step,
  limit: Int,
) -> Growth {
  proved require leaf.is_valid() and are_for(pieces, leaf.held(), axis, origin.along(axis), limit)

  claim leaf.is_valid() and are_same_pieces(pieces, old pieces)
  claim result.tells((old leaf).held(), leaf.held(), axis, pieces, origin, limit)

  spec was = leaf.held()

  var growth = Growth {}
  for at in 0..pieces.size {
    invariant growth.tells(was, leaf.held(), axis, pieces, origin, limit)

    spec (then, untold, earlier) = (leaf.held(), pieces, growth)
    edit piece = pieces[at]
    if piece.offset >= limit { break }

    offset = piece.offset - origin.along(axis)
    (from, to) = leaf.insert(axis, offset, piece.length) else break
    piece.shared = (origin.run + from, origin.run + to)
    growth.include(Growth { count: 1, length: piece.length }, offset)
    proof leaf_took_piece(
      was,
      then,
      leaf.held(),
      axis,
      untold,
      pieces,
      origin,
      limit,
      earlier,
      growth,
    )
  }

  growth
}

inline fn Branch.grow_starts(edit self, axis: Axis, growth: Growth, from: Int, to: Int) {
  proved require @has_children() and @has_stale_starts(axis, growth, from) and 0 < from
  proved require to <= @children.size
  proved require from <= to or growth.length == 0 and growth.moment == 0

  claim @children == old @children and @has_children() and @has_stale_starts(axis, growth, to)

  // Each axis has a loop of its own, so that the axis is tested once and not for every child.
  if axis == :slope {
    for at in from..to { @set_start(at, growth.applied_to(@start(at), :slope)) }
  } else {
    for at in from..to { @set_start(at, growth.applied_to(@start(at), :position)) }
  }
}

// Moves the second half of a full child to a new one.
fn Branch.split_child(edit self, at: Int) {
  proved require @is_valid() and 0 <= at < @children.size and @children[at].is_full()

  claim @is_valid() and @held() == (old self).held()

  proof around_child(@children, at)

  (head, sibling) = @children[at].split()
  @leaf_count += Int(sibling is :leaf(_))
  @insert_child(at + 1, @start(at).then(head), sibling)
  proof {
    spec (before, first) = (steps_under((old @children)[..at]), @children[at].held())
    span_of_join(before, first)
    child_was_split(old self, self, at)
  }
}

// Keeps the first half of a node. Returns that half's span, and the second half.
fn Node.split(edit self) -> (Span, Node) {
  proved require @is_valid() and @is_full()

  claim @is_valid() and result.1.is_valid() and is_span(result.0, @held()) by {
    node_is_made(result.1)
  }

  claim @held() + result.1.held() == (old self).held()

  claim @leaf_count() + result.1.leaf_count() == (old self).leaf_count() + Int(result.1 is :leaf(_))

  match edit self {
    :leaf(leaf) => {
      steps = leaf.steps()
      leaf = Leaf.of(steps[..steps.size / 2])
      (leaf.span(), :leaf(Leaf.of(steps[steps.size / 2..])))
    }
    :branch(branch) => {
      half = branch.children.size / 2
      head = branch.start(half)
      spec was = branch.value
      var moved = branch.children.split_off(half), sibling = Branch.of(moved.remove(0))
      for at, child in take moved {
        invariant sibling.children == was.children[half..half + at + 1]
          and sibling.start(0) == Span {}
        invariant every k in 1..max_children {
          if k <= at {
            joins_spans(was.start(k + half), head, sibling.start(k))
          } else {
            sibling.runs[k] == Int.max_value() and sibling.rises[k] == Int.max_value()
          }
        }

        count = sibling.children.size
        sibling.insert_child(count, branch.start(half + count).since(head), child)
      }

      branch.truncate(half)
      sibling.recount()
      proof branch_was_split(was, branch.value, sibling.value, half)
      (head, :branch(sibling))
    }
  }
}

// Returns a node that's as high as this one, and holds only a leaf.
fn Node.sibling_holding(self, take leaf: Leaf) -> Node {
  proved require leaf.is_valid()

  claim result.is_valid() and result.held() == leaf.held() and result.leaf_count() == 1

  :branch(branch) = self else return :leaf(leaf)
  :branch(Branch.of(branch.children[0].sibling_holding(leaf)))
}

fn Node.first_leaf(self) -> Leaf {
  proved require @is_valid() and @leaf_count() == 1

  claim result.is_valid() and result.held() == @held()

  proof node_holds(self)

  match self {
    :leaf(leaf) => leaf
    :branch(branch) => branch.children[0].first_leaf()
  }
}

// Finds the first child that reaches so far along an axis, or else the last.
inline fn Branch.locate(self, axis: Axis, reach: Int) -> Int {
  proved require @has_children() and @has_starts_along(axis)

  claim 0 <= result < @children.size and (result == 0 or @start(result).along(axis) < reach)
  claim result == @children.size - 1 or @start(result + 1).along(axis) >= reach

  spec short = @count_short(axis, reach)
  proof starts_are_sorted(self, axis, reach)

  starts = if axis == :position { @runs } else { @rises }
  max(count_lanes_below(starts, reach, proof_only(short)) - 1, 0)
}

inline fn Branch.start(self, at: Int) -> Span {
  require 0 <= at < max_children

  Span { run: @runs[at], rise: @rises[at], area: @areas[at] }
}

inline fn Branch.set_start(edit self, at: Int, start: Span) {
  (@runs[at], @rises[at], @areas[at]) = (start.run, start.rise, start.area)
}

fn Branch.edge(self, end: End) -> Int {
  if end == :earliest { 0 } else { @children.size - 1 }
}

// Leaves the count of leaves to the caller.
fn Branch.insert_child(edit self, at: Int, start: Span, take child: Node) {
  claim @children == (old @children)[..at] + [child] + (old @children)[at..]
  claim @children.size <= max_children and @leaf_count == old @leaf_count
  claim every k in 0..max_children {
    @start(k)
      == if k == at {
        start
      } else {
        (old self).start(if at < k < @children.size { k - 1 } else { k })
      }
  }

  for later in reverse at..@children.size {
    invariant later == @children.size or @children.size < max_children

    @set_start(later + 1, @start(later))
  }

  @set_start(at, start)
  @children.insert(at, child)
}

// Removes the first children, and measures the rest from the end of a span that's been removed.
fn Branch.remove_first(edit self, count: Int, removed: Span) {
  proved require 0 <= count < @children.size <= max_children and @start(0) == Span {}

  claim @children == (old @children)[count..] and @has_rows_since(old self, count, removed)

  @children.remove_range(0, count)
  for at in 1..@children.size {
    invariant every k in 0..max_children {
      if 0 < k < at {
        joins_spans((old self).start(k + count), removed, @start(k))
      } else {
        @start(k) == (old self).start(k)
      }
    }

    @set_start(at, @start(at + count).since(removed))
  }

  @truncate(@children.size)
}

fn Branch.truncate(edit self, count: Int) {
  proved require 0 <= count <= @children.size

  claim @children == (old @children)[..count] and @has_rows_of(old self, count)

  @children.truncate(count)
  @runs[count..].fill(Int.max_value())
  @rises[count..].fill(Int.max_value())
  @recount()
}

fn Branch.recount(edit self) {
  claim identical(self, Branch { ..old self, leaf_count: @leaf_count })
  claim @leaf_count == leaves_under(@children)

  @leaf_count = @children.sum(child => child.leaf_count())
}
