// What a long staircase holds.
part of long_stairs

pub spec fn LongStairs.held(self) -> [Step] { @head() + @window.held() + @tail() }

// The steps before the window.
spec fn LongStairs.head(self) -> [Step] {
  if @sides is some(sides) { sides.before.held() } else { [] }
}

// The steps after the window.
spec fn LongStairs.tail(self) -> [Step] {
  if @sides is some(sides) { sides.after.held() } else { [] }
}

pub spec fn LongStairs.is_valid(self) -> Bool {
  claim if result { is_proper(@held()) }

  @window.is_valid()
    and is_proper(@held())
    and @window.base(:position) == total(@head(), :position)
    and @window.base(:slope) == total(@head(), :slope)
    and match @sides {
      some(sides) =>
        sides.before.is_valid() and sides.after.is_valid() and is_size(sides.size, @held())
      none => true
    }
}

proof fn long_parts(long: LongStairs) {
  require long.is_valid()

  spec (head, middle, tail) = (long.head(), long.window.held(), long.tail())
  claim is_proper(head), is_proper(tail), is_proper(head + middle), is_proper(middle + tail)
  claim total(long.held(), :position)
    == total(head, :position) + total(middle, :position) + total(tail, :position)
  claim total(long.held(), :slope)
    == total(head, :slope) + total(middle, :slope) + total(tail, :slope)
  claim total(head, :position) >= 0,
    total(head, :slope) >= 0,
    total(tail, :position) >= 0,
    total(tail, :slope) >= 0
  claim total(middle, :position) >= 0, total(middle, :slope) >= 0
  claim whole_area(head + middle)
    == whole_area(head) + total(head, :slope) * total(middle, :position) + whole_area(middle)
  claim whole_area(middle + tail)
    == whole_area(middle) + total(middle, :slope) * total(tail, :position) + whole_area(tail)

  proper_join(middle, tail)
  span_of_join(head, middle)
  span_of_join(middle, tail)
  proper_size(head)
}

// The cost at a position, from whichever of the three parts has it.
proof fn long_costs(long: LongStairs, first: Point, last: Point, position: Int) {
  require long.is_valid(),
    first.leads_to(long.held(), last),
    first.position <= position <= last.position

  spec (head, middle, tail) = (long.head(), long.window.held(), long.tail())
  spec (offset, cost) = (position - first.position, first.cost_along(long.held(), position))
  spec (start, end) = (total(head, :position), total(head, :position) + total(middle, :position))
  spec (start_slope, end_slope) =
    (first.slope + total(head, :slope), last.slope - total(tail, :slope))
  spec start_cost = first.cost + first.slope * start + whole_area(head)
  spec end_cost = last.cost - whole_area(tail) - end_slope * total(tail, :position)
  claim end_cost == start_cost + start_slope * total(middle, :position) + whole_area(middle)
  claim if offset <= start { cost == first.cost_along(head, position) }
  claim if start <= offset <= end {
    cost
      == start_cost + start_slope * (offset - start) + area_until(middle, :position, offset - start)
  }

  claim if offset >= end {
    cost == end_cost + end_slope * (offset - end) + area_until(tail, :position, offset - end)
  }

  long_parts(long)
  span_of_join(head + middle, tail)
  area_of_join(head + middle, tail, :position, offset)
  area_of_join(head, middle, :position, offset)
  if offset >= start { area_past_end(head, :position, offset) }
  if offset >= end { area_past_end(middle, :position, offset - start) }
}

// A piece has gone into one part. The offset is from the start of the whole staircase.
proof fn piece_in_part(
  head: [Step],
  was: [Step],
  now: [Step],
  tail: [Step],
  axis: Axis,
  offset: Int,
  length: Int,
  shared: Stretch,
) {
  spec (within, run) = (offset - total(head, axis), total(head, :position))

  require is_proper(head + was + tail), was.size > 0, length > 0
  require took_piece(was, now, axis, within, length, (shared.0 - run, shared.1 - run))
  require head.size == 0 or joining_reach(axis, within) > 0
  require tail.size == 0 or joining_reach(axis, within) <= total(was, axis)

  claim took_piece(head + was + tail, head + now + tail, axis, offset, length, shared), now.size > 0
  claim is_proper(head + now + tail), total(now, axis.other()) == total(was, axis.other()) + length
  claim total(now, axis) == max(total(was, axis), within) - min(within, 0)

  insertion_inside(head, was, now, tail, axis, within, length)
  if axis == :slope { stretch_inside(head, was, tail, within) }
  proper_size(was)
}

// Some runs have gone into one side, and the other parts are as they were.
proof fn runs_in_side(was: LongStairs, now: LongStairs, pieces: [Piece], is_before: Bool) {
  require was.is_valid(),
    are_in_order(pieces),
    pieces.size > 0,
    now.window.held() == was.window.held()

  spec front = was.head() + was.window.held()

  require if is_before {
    now.tail() == was.tail()
      and took_pieces(was.head(), now.head(), :slope, pieces, 0, 0)
      and every piece in pieces { 0 <= piece.offset < total(was.head(), :slope) }
  } else {
    now.head() == was.head()
      and was.tail().size > 0
      and took_pieces(
        was.tail(),
        now.tail(),
        :slope,
        pieces,
        total(front, :slope),
        total(front, :position),
      )
      and every piece in pieces { piece.offset >= total(front, :slope) }
  }

  claim took_pieces(was.held(), now.held(), :slope, pieces, 0, 0), is_proper(now.held())
  claim total(now.head(), :slope) == total(was.head(), :slope),
    total(now.tail(), :slope) == total(was.tail(), :slope)

  if is_before {
    spec back = was.window.held() + was.tail()
    batch_inside([], was.head(), now.head(), back, :slope, pieces, 0, 0)
  } else {
    batch_inside(front, was.tail(), now.tail(), [], :slope, pieces, 0, 0)
  }
}

// The steps before, in and after the part that a search for some reach ends in.
spec fn LongStairs.around(self, axis: Axis, reach: Int) -> ([Step], [Step], [Step]) {
  (head, middle, tail) = (@head(), @window.held(), @tail())
  if head.size > 0 and reach <= total(head, axis) { return ([], head, middle + tail) }
  if tail.size > 0 and reach > total(head + middle, axis) { return (head + middle, tail, []) }
  (head, middle, tail)
}

proof fn found_in_part(long: LongStairs, axis: Axis, reach: Int, start: Step, step: Step) {
  spec parts = long.around(axis, reach)
  spec (head, steps, tail) = (parts.0, parts.1, parts.2)
  spec (within, run, rise) = (
    reach - total(head, axis),
    start.run - total(head, :position),
    start.rise - total(head, :slope),
  )

  require is_found_at(steps, axis, within, run, rise, step)

  claim is_found(long.held(), axis, reach, start, step)

  found_inside(head, steps, tail, axis, within, run, rise, step)
}

// A batch of one piece has gone into the side that has its offset.
proof fn piece_in_side(was: LongStairs, now: LongStairs, axis: Axis, pieces: [Piece]) {
  require was.is_valid(), pieces.size == 1, pieces[0].length > 0

  spec piece = pieces[0]
  spec parts = was.around(axis, joining_reach(axis, piece.offset))
  spec (head, side, tail) = (parts.0, parts.1, parts.2)
  spec changed = if head.size == 0 { now.head() } else { now.tail() }

  require now.held() == head + changed + tail,
    0 <= piece.offset - total(head, axis) <= total(side, axis)
  require took_pieces(side, changed, axis, pieces, total(head, axis), total(head, :position))

  claim took_piece(was.held(), now.held(), axis, piece.offset, piece.length, piece.shared),
    is_proper(now.held())
  claim total(changed, axis) == total(side, axis),
    total(changed, axis.other()) == total(side, axis.other()) + piece.length

  batch_of_one(side, changed, axis, piece, total(head, axis), total(head, :position))
  piece_in_part(head, side, changed, tail, axis, piece.offset, piece.length, piece.shared)
}

// Wherever the middle is cut, each of its parts could join the side next to it.
proof fn proper_ends(head: [Step], middle: [Step], tail: [Step], at: Int) {
  require is_proper(head + middle + tail)
  claim if 0 <= at <= middle.size {
    is_proper(head + middle[..at])
      and is_proper(middle[at..] + tail)
      and head + middle + tail == (head + middle[..at]) + (middle[at..] + tail)
  }
}

// All of the parts before one have gone, and the start of that one.
proof fn start_of_part_went(
  was: LongStairs,
  kept: [Step],
  axis: Axis,
  offset: Int,
  gone: Span,
  all_gone: Span,
) {
  require was.is_valid(), 0 <= offset < total(was.held(), axis)

  spec parts = was.around(axis, offset + 1)
  spec (head, steps, tail) = (parts.0, parts.1, parts.2)
  spec within = offset - total(head, axis)

  require is_start_trim(steps, kept, axis, within, gone)
  require all_gone.run == total(head, :position) + gone.run,
    all_gone.rise == total(head, :slope) + gone.rise
  require all_gone.area == whole_area(head) + total(head, :slope) * gone.run + gone.area

  claim is_start_trim(was.held(), kept + tail, axis, offset, all_gone), is_proper(kept + tail)
  claim total(kept, :position) == total(steps, :position) - gone.run,
    total(kept, :slope) == total(steps, :slope) - gone.rise

  long_parts(was)
  start_trim_inside(head, steps, kept, tail, axis, within, gone, all_gone)
}

// All of the parts after one have gone, and the end of that one.
proof fn end_of_part_went(
  was: LongStairs,
  kept: [Step],
  axis: Axis,
  distance: Int,
  gone: Span,
  all_gone: Span,
) {
  require was.is_valid(), 0 <= distance < total(was.held(), axis)

  spec parts = was.around(axis, total(was.held(), axis) - distance)
  spec (head, steps, tail) = (parts.0, parts.1, parts.2)
  spec within = distance - total(tail, axis)

  require is_end_trim(steps, kept, axis, within, gone)
  require all_gone.run == gone.run + total(tail, :position),
    all_gone.rise == gone.rise + total(tail, :slope)
  require all_gone.area == gone.area + gone.rise * total(tail, :position) + whole_area(tail)

  claim is_end_trim(was.held(), head + kept, axis, distance, all_gone), is_proper(head + kept)
  claim total(kept, :position) == total(steps, :position) - gone.run,
    total(kept, :slope) == total(steps, :slope) - gone.rise

  long_parts(was)
  prove was.held() == head + steps + tail
  end_trim_inside(head, steps, kept, tail, axis, within, gone, all_gone)
  unfold is_end_trim(was.held(), head + kept, axis, distance, all_gone)
  unfold is_end_trim(steps, kept, axis, within, gone)
}
