// What a node holds, and why each change to a branch leaves its rows right.
part of node

pub spec fn Node.held(self) -> [Step] {
  match self {
    :leaf(leaf) => leaf.held()
    :branch(branch) => branch.children.flat_map(child => child.held())
  }
}

spec fn steps_under(nodes: [Node]) -> [Step] { nodes.flat_map(node => node.held()) }

pub spec fn Branch.held(self) -> [Step] { steps_under(@children) }

pub spec fn Node.is_valid(self) -> Bool {
  opaque

  match self {
    :leaf(leaf) => leaf.is_valid()
    :branch(branch) => (every child in branch.children { child.is_valid() })
      and branch.is_in_shape()
      and branch.has_starts()
  }
}

pub spec fn Branch.is_valid(self) -> Bool { @has_children() and @has_starts() }

// Everything but the starts is right.
spec fn Branch.has_children(self) -> Bool { are_valid(@children) and @is_in_shape() }

spec fn are_valid(nodes: [Node]) -> Bool {
  every node in nodes { node.is_valid() }
}

spec fn Branch.is_in_shape(self) -> Bool {
  0 < @children.size <= max_children
    and is_proper(@held())
    and @leaf_count == leaves_under(@children)
    and every at in @children.size..max_children {
      @runs[at] == Int.max_value() and @rises[at] == Int.max_value()
    }
}

spec fn leaves_under(nodes: [Node]) -> Int { nodes.sum(node => node.leaf_count()) }

spec fn Branch.has_starts(self) -> Bool {
  every at in 0..min(@children.size, max_children) {
    is_span(@start(at), steps_under(@children[..at]))
  }
}

spec fn Branch.has_starts_along(self, axis: Axis) -> Bool {
  every at in 0..min(@children.size, max_children) {
    @start(at).along(axis) == total(steps_under(@children[..at]), axis)
  }
}

// A node has some proper steps. If it has one leaf, they're its first child's.
pub proof fn node_holds(node: Node) {
  require node.is_valid()
  claim is_proper(node.held()), node.held().size > 0, node.leaf_count() > 0
  claim if node is :branch(branch) {
    branch.is_valid() and node.held() == branch.held() and node.leaf_count() >= branch.children.size
  }

  claim if node is :leaf(leaf) { leaf.is_valid() and node.held() == leaf.held() }

  if node is :branch(branch) {
    prove every child in branch.children { child.held().size > 0 and child.leaf_count() > 0 } by {
      node_holds(child)
    }
  }
}

pub proof fn node_is_made(node: Node) {
  claim if node is :branch(branch) {
    node.is_valid() == branch.is_valid() and node.held() == branch.held()
  }

  claim if node is :leaf(leaf) {
    node.is_valid() == leaf.is_valid() and node.held() == leaf.held()
  }
}

proof fn nodes_hold(nodes: [Node]) {
  require are_valid(nodes)
  claim (steps_under(nodes).size == 0) == (nodes.size == 0), leaves_under(nodes) >= nodes.size

  prove every node in nodes { node.held().size > 0 and node.leaf_count() > 0 } by {
    node_holds(node)
  }
}

proof fn nodes_split(nodes: [Node], from: Int, to: Int) {
  require 0 <= from <= to <= nodes.size
  claim steps_under(nodes[..to]) == steps_under(nodes[..from]) + steps_under(nodes[from..to])
  claim steps_under(nodes) == steps_under(nodes[..to]) + steps_under(nodes[to..])
}

// The span before one child, the span from there to another, and their sum.
proof fn spans_between(nodes: [Node], from: Int, to: Int) {
  require is_proper(steps_under(nodes)), 0 <= from <= to <= nodes.size

  spec (head, between) = (steps_under(nodes[..from]), steps_under(nodes[from..to]))
  spec both = steps_under(nodes[..to])
  claim both == head + between, is_proper(both), is_proper(head), is_proper(between)
  claim total(both, :position) == total(head, :position) + total(between, :position)
  claim total(both, :slope) == total(head, :slope) + total(between, :slope)
  claim total(between, :position) >= 0, total(between, :slope) >= 0
  claim whole_area(both)
    == whole_area(head) + total(head, :slope) * total(between, :position) + whole_area(between)

  span_of_join(head, between)
}

proof fn around_child(nodes: [Node], at: Int) {
  require are_valid(nodes), is_proper(steps_under(nodes)), 0 <= at < nodes.size

  spec (head, held, tail) =
    (steps_under(nodes[..at]), nodes[at].held(), steps_under(nodes[at + 1..]))
  spec both = steps_under(nodes[..at + 1])
  claim steps_under(nodes) == head + held + tail, both == head + held
  claim nodes[at].is_valid(), held.size > 0, is_proper(head), is_proper(held), is_proper(tail)
  claim (head.size == 0) == (at == 0), (tail.size == 0) == (at == nodes.size - 1)
  claim total(both, :position) == total(head, :position) + total(held, :position)
  claim total(both, :slope) == total(head, :slope) + total(held, :slope)
  claim whole_area(both)
    == whole_area(head) + total(head, :slope) * total(held, :position) + whole_area(held)
  claim total(steps_under(nodes), :position) == total(both, :position) + total(tail, :position)
  claim total(steps_under(nodes), :slope) == total(both, :slope) + total(tail, :slope)
  claim whole_area(steps_under(nodes))
    == whole_area(both) + total(both, :slope) * total(tail, :position) + whole_area(tail)

  nodes_split(nodes, at, at + 1)
  spans_between(nodes, at, at + 1)
  span_of_join(both, tail)
  node_holds(nodes[at])
  nodes_hold(nodes[..at])
}

// The number of children that start short of a coordinate.
spec fn Branch.count_short(self, axis: Axis, reach: Int) -> Int {
  opaque

  claim 0 <= result <= max_children
  claim result == max_children or @start(result).along(axis) >= reach
  claim every at in 0..result { @start(at).along(axis) < reach }

  range_list(0, max_children).find_where(at => @start(at).along(axis) >= reach) else max_children
}

proof fn starts_are_sorted(branch: Branch, axis: Axis, reach: Int) {
  require branch.has_children(), branch.has_starts_along(axis), reach <= Int.max_value()

  spec count = branch.count_short(axis, reach)
  claim count <= branch.children.size
  claim every at in 0..max_children { (branch.start(at).along(axis) < reach) == (at < count) } by {
    if count <= at < branch.children.size { spans_between(branch.children, count, at) }
  }
}

// One child has been replaced by another.
spec fn has_new_child(was: [Node], now: [Node], at: Int) -> Bool {
  0 <= at < was.size
    and now.size == was.size
    and now[..at] == was[..at]
    and now[at + 1..] == was[at + 1..]
}

proof fn around_new_child(was: [Node], now: [Node], at: Int) {
  require has_new_child(was, now, at), are_valid(was), now[at].is_valid()
  claim are_valid(now)
  claim steps_under(now) == steps_under(was[..at]) + now[at].held() + steps_under(was[at + 1..])
  claim leaves_under(now) == leaves_under(was) + now[at].leaf_count() - was[at].leaf_count()
  claim every count in 0..at + 1 { steps_under(now[..count]) == steps_under(was[..count]) }

  prove now == was[..at] + [now[at]] + was[at + 1..]
}

// The rows have a branch's first few starts, and no more.
spec fn Branch.has_rows_of(self, was: Branch, count: Int) -> Bool {
  @children.size == count
    and count <= max_children
    and @leaf_count == leaves_under(@children)
    and (every at in 0..count { @start(at) == was.start(at) })
    and every at in count..max_children {
      @runs[at] == Int.max_value() and @rises[at] == Int.max_value()
    }
}

// Only the last child that's left may have changed.
proof fn tail_went(was: Branch, now: Branch, at: Int) {
  require was.is_valid(), 0 <= at < was.children.size, now.has_rows_of(was, at + 1)
  require now.children[..at] == was.children[..at], now.children[at].is_valid()

  spec held = steps_under(was.children[..at]) + now.children[at].held()

  require is_proper(held)

  claim now.is_valid(), now.held() == held
}

// The rows have a branch's starts from some child on, measured from the end of a span.
spec fn Branch.has_rows_since(self, was: Branch, count: Int, gone: Span) -> Bool {
  0 <= count
    and 0 < @children.size
    and count + @children.size <= max_children
    and @leaf_count == leaves_under(@children)
    and @start(0) == Span {}
    and (every at in 1..@children.size { joins_spans(was.start(at + count), gone, @start(at)) })
    and every at in @children.size..max_children {
      @runs[at] == Int.max_value() and @rises[at] == Int.max_value()
    }
}

// A span is that of two others, one after the other.
pub spec fn joins_spans(sum: Span, first: Span, second: Span) -> Bool {
  sum.run == first.run + second.run
    and sum.rise == first.rise + second.rise
    and sum.area == first.area + first.rise * second.run + second.area
}

// A span and some steps after it add up to other steps.
pub spec fn adds_up_to(whole: [Step], gone: Span, rest: [Step]) -> Bool {
  total(whole, :position) == gone.run + total(rest, :position)
    and total(whole, :slope) == gone.rise + total(rest, :slope)
    and whole_area(whole) == gone.area + gone.rise * total(rest, :position) + whole_area(rest)
}

// Only the first child that's left may have changed.
proof fn head_went(was: Branch, now: Branch, at: Int, gone: Span) {
  require was.is_valid(), 0 <= at < was.children.size, now.has_rows_since(was, at, gone)
  require now.children[1..] == was.children[at + 1..], now.children[0].is_valid()

  spec first = now.children[0].held()

  require adds_up_to(steps_under(was.children[..at + 1]), gone, first)
  require is_proper(first + steps_under(was.children[at + 1..]))

  claim now.is_valid(), now.held() == first + steps_under(was.children[at + 1..])

  prove now.children == [now.children[0]] + was.children[at + 1..]
  prove now.held() == first + steps_under(was.children[at + 1..])
  prove every count in 1..now.children.size {
    is_span(now.start(count), steps_under(now.children[..count]))
  } by {
    prove now.children[1..count] == was.children[at + 1..at + count]
    spans_between(now.children, 1, count)
    spans_between(was.children, at + 1, at + count)
    prove joins_spans(was.start(count + at), gone, now.start(count))
  }
}

// One child has been replaced by two that hold the same steps.
proof fn child_was_split(was: Branch, now: Branch, at: Int) {
  require was.is_valid(),
    0 <= at < was.children.size,
    now.children.size == was.children.size + 1 <= max_children

  spec (first, second) = (now.children[at], now.children[at + 1])

  require now.children == was.children[..at] + [first, second] + was.children[at + 1..]
  require first.is_valid(),
    second.is_valid(),
    first.held() + second.held() == was.children[at].held()
  require now.leaf_count
    == was.leaf_count + first.leaf_count() + second.leaf_count() - was.children[at].leaf_count()
  require every k in 0..max_children {
    if k <= at or k >= now.children.size {
      now.start(k) == was.start(k)
    } else if k > at + 1 {
      now.start(k) == was.start(k - 1)
    }
  }

  require is_span(now.start(at + 1), steps_under(was.children[..at]) + first.held())

  claim now.is_valid(), now.held() == was.held()

  prove was.children == was.children[..at] + [was.children[at]] + was.children[at + 1..]
  prove now.held() == was.held()
  prove every count in 0..now.children.size {
    is_span(now.start(count), steps_under(now.children[..count]))
  } by {
    if count <= at {
      prove now.children[..count] == was.children[..count]
    } else if count == at + 1 {
      prove now.children[..count] == was.children[..at] + [first]
    } else {
      spec between = was.children[at + 1..count - 1]
      prove now.children[..count] == was.children[..at] + [first, second] + between
      prove was.children[..count - 1] == was.children[..at] + [was.children[at]] + between
      prove steps_under(now.children[..count]) == steps_under(was.children[..count - 1])
    }
  }
}

// The steps at one end of others.
pub spec fn joined_at(end: End, steps: [Step], others: [Step]) -> [Step] {
  if end == :earliest { steps + others } else { others + steps }
}

// A leaf has gone into the last child, or into a new one after it.
proof fn leaf_went_last(was: Branch, now: Branch, steps: [Step]) {
  require was.is_valid(), is_proper(was.held() + steps)

  spec (count, last) = (was.children.size, now.children.size - 1)

  require count - 1 <= last <= count, last < max_children
  require now.children[..last] == was.children[..last], now.children[last].is_valid()
  require now.leaf_count == was.leaf_count + 1
  require if last == count {
    now.children[last].held() == steps
      and now.children[last].leaf_count() == 1
      and is_span(now.start(last), was.held())
  } else {
    now.children[last].held() == was.children[last].held() + steps
      and now.children[last].leaf_count() == was.children[last].leaf_count() + 1
  }

  require every at in 0..max_children {
    (at == count and last == count) or now.start(at) == was.start(at)
  }

  claim now.is_valid(), now.held() == was.held() + steps

  prove now.children == was.children[..last] + [now.children[last]]
  prove now.held() == was.held() + steps
}

// The same for the first child. `added` is 1 if that's new, and otherwise 0.
proof fn leaf_went_first(was: Branch, now: Branch, steps: [Step], span: Span) {
  require was.is_valid(), is_proper(steps + was.held()), is_span(span, steps)

  spec added = now.children.size - was.children.size

  require 0 <= added <= 1, now.children.size <= max_children
  require now.children[1..] == was.children[1 - added..], now.children[0].is_valid()
  require now.children[0].held() == steps + steps_under(was.children[..1 - added])
  require now.children[0].leaf_count() == 1 + leaves_under(was.children[..1 - added])
  require now.leaf_count == was.leaf_count + 1
  require every at in 0..max_children {
    if 0 < at < now.children.size {
      joins_spans(now.start(at), span, was.start(at - added))
    } else {
      now.start(at) == was.start(at)
    }
  }

  claim now.is_valid(), now.held() == steps + was.held()

  prove now.children == [now.children[0]] + was.children[1 - added..]
  prove now.held() == steps + was.held()
  prove every at in 1..now.children.size {
    is_span(now.start(at), steps_under(now.children[..at]))
  } by {
    spec before = steps_under(was.children[..at - added])
    prove now.children[..at] == [now.children[0]] + was.children[1 - added..at - added]
    nodes_split(was.children, 1 - added, at - added)
    prove steps_under(now.children[..at]) == steps + before
    span_of_join(steps, before)
  }
}

// A span becomes that of some steps, once it has grown.
pub spec fn Growth.makes(self, run: Int, rise: Int, area: Int, steps: [Step], axis: Axis) -> Bool {
  total(steps, :position) == run + (if axis == :slope { @length } else { 0 })
    and total(steps, :slope) == rise + (if axis == :slope { 0 } else { @length })
    and whole_area(steps) == area + if axis == :slope { @moment } else { @length * run - @moment }
}

pub spec fn Growth.turns(self, was: [Step], now: [Step], axis: Axis) -> Bool {
  @makes(total(was, :position), total(was, :slope), whole_area(was), now, axis)
    and (@count > 0 or @length == 0 and @moment == 0)
}

// The starts before `stale` are right, and the rest will be when they've grown.
spec fn Branch.has_stale_starts(self, axis: Axis, growth: Growth, stale: Int) -> Bool {
  every at in 0..min(@children.size, max_children) {
    (start, steps) = (@start(at), steps_under(@children[..at]))
    if at < stale {
      is_span(start, steps)
    } else {
      growth.makes(start.run, start.rise, start.area, steps, axis)
    }
  }
}

// This is what `Growth.include` does.
spec fn Growth.includes(self, earlier: Growth, more: Growth, offset: Int) -> Bool {
  @count == earlier.count + more.count
    and @length == earlier.length + more.length
    and @moment == earlier.moment + more.moment + more.length * offset
}

// What one child's growth does to the steps before a later one.
proof fn prefix_grew(was: [Node], now: [Node], at: Int, count: Int, axis: Axis, added: Growth) {
  require has_new_child(was, now, at), at < count <= was.size
  require are_valid(was), are_valid(now), is_proper(steps_under(was)), is_proper(steps_under(now))
  require added.turns(was[at].held(), now[at].held(), axis)

  spec (before, after) = (steps_under(was[..count]), steps_under(now[..count]))
  spec moment = added.moment + added.length * total(steps_under(was[..at]), axis)
  claim total(after, axis) == total(before, axis)
  claim total(after, axis.other()) == total(before, axis.other()) + added.length
  claim whole_area(after)
    == whole_area(before)
      + if axis == :slope { moment } else { added.length * total(before, :position) - moment }

  around_child(was, at)
  around_child(now, at)
  prove now[at + 1..count] == was[at + 1..count]
  spans_between(was, at + 1, count)
  spans_between(now, at + 1, count)
  cases axis
}

proof fn child_grew(
  was: Branch,
  now: Branch,
  at: Int,
  axis: Axis,
  earlier: Growth,
  added: Growth,
  growth: Growth,
) {
  require was.has_children(), was.has_stale_starts(axis, earlier, at + 1)
  require has_new_child(was.children, now.children, at),
    now.children[at].is_valid(),
    is_proper(now.held())
  require added.turns(was.children[at].held(), now.children[at].held(), axis)
  require growth.includes(earlier, added, was.start(at).along(axis))
  require now.runs == was.runs, now.rises == was.rises, now.areas == was.areas
  require now.leaf_count
    == was.leaf_count + now.children[at].leaf_count() - was.children[at].leaf_count()
  claim now.has_children(), now.has_stale_starts(axis, growth, at + 1)

  around_new_child(was.children, now.children, at)
  prove every count in at + 1..now.children.size {
    start = now.start(count)
    growth.makes(start.run, start.rise, start.area, steps_under(now.children[..count]), axis)
  } by {
    prefix_grew(was.children, now.children, at, count, axis, added)
  }
}

// The pieces are in order. Those before the limit are within the node, which starts at `start`.
pub spec fn are_for(pieces: [Piece], steps: [Step], axis: Axis, start: Int, limit: Int) -> Bool {
  are_in_order(pieces) and every piece in pieces {
    start <= piece.offset and (piece.offset >= limit or piece.offset <= start + total(steps, axis))
  }
}

// The first few pieces have gone in, and none from the limit on, unless that's inside the node.
pub spec fn Growth.tells(
  self,
  was: [Step],
  now: [Step],
  axis: Axis,
  pieces: [Piece],
  origin: Step,
  limit: Int,
) -> Bool {
  end = origin.along(axis) + total(was, axis) + Int(axis == :position)
  0 <= @count <= pieces.size
    and took_pieces(was, now, axis, pieces[..@count], origin.along(axis), origin.run)
    and @turns(was, now, axis)
    and every at in 0..@count { pieces[at].offset < max(limit, end) }
}

proof fn area_in_child(branch: Branch, at: Int, offset: Int) {
  require branch.is_valid(), 0 <= at < branch.children.size, offset >= 0

  spec (start, child) = (branch.start(at), branch.children[at])

  require start.run + offset <= total(branch.held(), :position)
  require at == branch.children.size - 1 or start.run + offset <= branch.start(at + 1).run

  claim child.is_valid(), offset <= total(child.held(), :position)
  claim area_until(branch.held(), :position, start.run + offset)
    == start.area + start.rise * offset + area_until(child.held(), :position, offset)

  area_inside(
    steps_under(branch.children[..at]),
    child.held(),
    steps_under(branch.children[at + 1..]),
    offset,
  )
}

// The pieces that are left go into a child, as far as `end`.
spec fn is_turn_of(
  nodes: [Node],
  at: Int,
  axis: Axis,
  offset: Int,
  start: Int,
  limit: Int,
  end: Int,
) -> Bool {
  0 <= at < nodes.size
    and (at == 0 or total(steps_under(nodes[..at]), axis) < joining_reach(axis, offset - start))
    and end
      == if at == nodes.size - 1 {
        limit
      } else {
        start + total(steps_under(nodes[..at + 1]), axis) + Int(axis == :position)
      }
}

proof fn pieces_for_child(
  branch: Branch,
  at: Int,
  axis: Axis,
  pieces: [Piece],
  growth: Growth,
  was: [Step],
  origin: Step,
  limit: Int,
  end: Int,
) {
  spec start = origin.along(axis)

  require branch.has_children(), are_for(pieces, was, axis, start, limit)
  require growth.turns(was, branch.held(), axis), 0 <= growth.count < pieces.size
  require is_turn_of(branch.children, at, axis, pieces[growth.count].offset, start, limit, end)

  spec (child, inner) =
    (branch.children[at], start + total(steps_under(branch.children[..at]), axis))
  claim child.is_valid(), are_for(pieces[growth.count..], child.held(), axis, inner, end)

  around_child(branch.children, at)
}

proof fn child_took_pieces(
  was: [Step],
  then: [Node],
  now: [Node],
  at: Int,
  axis: Axis,
  untold: [Piece],
  pieces: [Piece],
  origin: Step,
  inner: Step,
  limit: Int,
  end: Int,
  earlier: Growth,
  added: Growth,
  growth: Growth,
) {
  spec (start, head, done) = (origin.along(axis), steps_under(then[..at]), earlier.count)

  require has_new_child(then, now, at), are_valid(then), now[at].is_valid(), is_proper(was)
  require earlier.tells(was, steps_under(then), axis, untold, origin, limit), done < untold.size
  require are_in_order(untold), are_same_pieces(pieces, untold), pieces[..done] == untold[..done]
  require is_turn_of(then, at, axis, untold[done].offset, start, limit, end)
  require inner.run == origin.run + total(head, :position),
    inner.rise == origin.rise + total(head, :slope)
  require added.tells(then[at].held(), now[at].held(), axis, pieces[done..], inner, end)
  require growth.includes(earlier, added, total(head, axis))

  claim is_proper(steps_under(now)),
    growth.tells(was, steps_under(now), axis, pieces, origin, limit)

  spec (tail, batch) = (steps_under(then[at + 1..]), pieces[done..growth.count])
  around_child(then, at)
  around_new_child(then, now, at)
  proper_size(tail)
  prove are_in_order(pieces) and pieces[done..][..added.count] == batch

  batch_inside(head, then[at].held(), now[at].held(), tail, axis, batch, start, origin.run)
  prove pieces[..growth.count][..done] == untold[..done] and pieces[..growth.count][done..] == batch
  longer_batch(
    was,
    steps_under(then),
    steps_under(now),
    axis,
    pieces[..growth.count],
    done,
    start,
    origin.run,
  )
  prefix_grew(then, now, at, then.size, axis, added)
  prove then[..then.size] == then and now[..then.size] == now
  prove growth.turns(was, steps_under(now), axis) by { cases axis }
  prove every k in done..growth.count { pieces[k] == batch[k - done] }
}

proof fn end_of_branch_went(
  was: Branch,
  now: Branch,
  at: Int,
  axis: Axis,
  distance: Int,
  gone: Span,
  all_gone: Span,
) {
  require was.is_valid(), 0 <= at < was.children.size, now.has_rows_of(was, at + 1)
  require now.children[..at] == was.children[..at], now.children[at].is_valid()

  spec (child, tail) = (was.children[at].held(), steps_under(was.children[at + 1..]))

  require 0 <= distance < total(child, axis),
    is_end_trim(child, now.children[at].held(), axis, distance, gone)
  require all_gone.run == gone.run + total(tail, :position),
    all_gone.rise == gone.rise + total(tail, :slope)
  require all_gone.area == gone.area + gone.rise * total(tail, :position) + whole_area(tail)

  claim now.is_valid(),
    is_end_trim(was.held(), now.held(), axis, distance + total(tail, axis), all_gone)

  spec head = steps_under(was.children[..at])
  around_child(was.children, at)
  end_trim_inside(head, child, now.children[at].held(), tail, axis, distance, gone, all_gone)
  tail_went(was, now, at)
}

proof fn start_of_branch_went(
  was: Branch,
  now: Branch,
  at: Int,
  axis: Axis,
  offset: Int,
  gone: Span,
  all_gone: Span,
) {
  require was.is_valid(), 0 <= at < was.children.size, now.has_rows_since(was, at, all_gone)
  require now.children[1..] == was.children[at + 1..], now.children[0].is_valid()

  spec (child, kept) = (was.children[at].held(), now.children[0].held())

  require 0 <= offset < total(child, axis), is_start_trim(child, kept, axis, offset, gone)
  require joins_spans(all_gone, was.start(at), gone)

  claim now.is_valid(),
    is_start_trim(was.held(), now.held(), axis, was.start(at).along(axis) + offset, all_gone)

  spec (head, tail) = (steps_under(was.children[..at]), steps_under(was.children[at + 1..]))
  around_child(was.children, at)
  start_trim_inside(head, child, kept, tail, axis, offset, gone, all_gone)
  start_trim_span(child, kept, axis, offset, gone)
  head_went(was, now, at, all_gone)
}

// Steps that could join a branch at one end could join its child there.
proof fn at_edge(branch: Branch, end: End, steps: [Step]) {
  require branch.is_valid(), is_proper(joined_at(end, steps, branch.held()))

  spec (edge, count) = (branch.edge(end), branch.children.size)
  spec (child, start) = (branch.children[edge], branch.start(edge))
  claim child.is_valid(), is_proper(joined_at(end, steps, child.held()))
  claim if edge + 1 < count {
    is_span(branch.start(edge + 1), child.held())
  } else {
    adds_up_to(branch.held(), start, child.held())
  }

  claim if child is :branch(inner) { inner.is_valid() and inner.held() == child.held() }
  claim branch.start(0) == Span {}, steps_under(branch.children[..1]) == branch.children[0].held()

  around_child(branch.children, edge)
  around_child(branch.children, 0)
  node_holds(child)
  if end == :earliest {
    proper_join(steps + child.held(), steps_under(branch.children[1..]))
  } else {
    proper_join(steps_under(branch.children[..edge]), child.held() + steps)
  }
}

// A leaf has gone from the child at one end, along with that child if it had no other.
proof fn leaf_left(was: Branch, now: Branch, end: End, steps: [Step], span: Span, kept: Int) {
  require was.is_valid(), was.leaf_count > 1, 0 <= kept <= 1

  spec (edge, count) = (was.edge(end), was.children.size)
  spec (child, others) =
    (was.children[edge], if end == :earliest { was.children[1..] } else { was.children[..edge] })

  require now.children.size == count - 1 + kept

  spec rest = if end == :earliest { now.children[..kept] } else { now.children[edge..] }

  require now.children == if end == :earliest { rest + others } else { others + rest }
  require are_valid(rest), child.held() == joined_at(end, steps, steps_under(rest))
  require child.leaf_count() == leaves_under(rest) + 1
  require if end == :earliest {
    now.has_rows_since(was, 1 - kept, span) and is_span(span, steps)
  } else {
    now.has_rows_of(was, now.children.size)
  }

  claim now.is_valid(),
    was.held() == joined_at(end, steps, now.held()),
    now.leaf_count == was.leaf_count - 1

  prove was.children == if end == :earliest { [child] + others } else { others + [child] }
  prove was.held() == joined_at(end, steps, now.held()) and now.leaf_count == was.leaf_count - 1
  if end == :earliest {
    spec (at, first) = (1 - kept, now.children[0].held())
    proper_join(steps, now.held())
    prove now.children[1..] == was.children[at + 1..]
      and now.children == [now.children[0]] + now.children[1..]
    prove was.children[..at + 1] == if kept == 1 { [child] } else { [child, now.children[0]] }
    prove steps_under(was.children[..at + 1]) == steps + first
    spans_between(was.children, 0, at + 1)
    span_of_join(steps, first)
    head_went(was, now, at, span)
  } else {
    spec at = now.children.size - 1
    proper_join(now.held(), steps)
    prove now.children == was.children[..at] + [now.children[at]]
    tail_went(was, now, at)
  }
}

proof fn leaf_took_piece(
  was: [Step],
  then: [Step],
  now: [Step],
  axis: Axis,
  untold: [Piece],
  pieces: [Piece],
  origin: Step,
  limit: Int,
  earlier: Growth,
  growth: Growth,
) {
  spec (start, at) = (origin.along(axis), earlier.count)

  require is_proper(was),
    is_proper(then),
    earlier.tells(was, then, axis, untold, origin, limit),
    at < untold.size
  require are_for(untold, was, axis, start, limit),
    are_same_pieces(pieces, untold),
    pieces[..at] == untold[..at]

  spec (piece, run) = (pieces[at], origin.run)
  spec offset = piece.offset - start

  require piece.offset < limit
  require took_piece(
    then,
    now,
    axis,
    offset,
    piece.length,
    (piece.shared.0 - run, piece.shared.1 - run),
  )
  require growth.includes(earlier, Growth { count: 1, length: piece.length }, offset)

  claim growth.tells(was, now, axis, pieces, origin, limit)

  inserted_area(then, now, axis, offset, piece.length)
  longer_batch(was, then, now, axis, pieces[..at + 1], at, start, run)
}

proof fn branch_was_split(was: Branch, first: Branch, second: Branch, half: Int) {
  require was.is_valid(), 0 < half < was.children.size
  require first.children == was.children[..half], first.has_rows_of(was, half)
  require second.children == was.children[half..], second.has_rows_since(was, half, was.start(half))
  claim first.is_valid(), second.is_valid(), first.held() + second.held() == was.held()
  claim first.leaf_count + second.leaf_count == was.leaf_count

  prove was.children == first.children + second.children

  proper_join(first.held(), second.held())
  around_child(was.children, half - 1)
  around_child(was.children, half)
  prove second.children == [was.children[half]] + was.children[half + 1..]
  tail_went(was, first, half - 1)
  head_went(was, second, half, was.start(half))
}
