// Lemmas about several pieces that go in together.
part of staircase

pub proof fn added_bounds(pieces: [Piece], offset: Int) {
  require are_in_order(pieces)
  decreases pieces.size
  claim 0 <= added_by(pieces, offset) <= length_of(pieces)
  claim if every piece in pieces { piece.offset > offset } { added_by(pieces, offset) == 0 }
  claim if every piece in pieces { piece.offset <= offset } {
    added_by(pieces, offset) == length_of(pieces)
  }

  if pieces.size > 0 { added_bounds(pieces[..pieces.size - 1], offset) }
}

// A batch's levels, including those past either end.
pub proof fn batch_level(
  was: [Step],
  now: [Step],
  axis: Axis,
  pieces: [Piece],
  start: Int,
  run: Int,
  at: Int,
) {
  require is_proper(was), are_in_order(pieces), took_pieces(was, now, axis, pieces, start, run)
  claim level(now, axis, at) == level(was, axis, at) + added_by(pieces, start + at)

  level_bounds(was, axis, at)
  level_bounds(now, axis, at)
}

pub proof fn empty_batch(steps: [Step], axis: Axis, pieces: [Piece], start: Int, run: Int) {
  require is_proper(steps), pieces.size == 0
  claim took_pieces(steps, steps, axis, pieces, start, run)
}

pub proof fn batch_of_one(
  was: [Step],
  now: [Step],
  axis: Axis,
  piece: Piece,
  start: Int,
  run: Int,
) {
  spec offset = piece.offset - start

  require 0 <= offset <= total(was, axis)

  claim took_pieces(was, now, axis, [piece], start, run) == took_piece(
    was,
    now,
    axis,
    offset,
    piece.length,
    (piece.shared.0 - run, piece.shared.1 - run),
  )
}

// One batch has followed another. `count` is the size of the first.
pub proof fn longer_batch(
  was: [Step],
  then: [Step],
  now: [Step],
  axis: Axis,
  pieces: [Piece],
  count: Int,
  start: Int,
  run: Int,
) {
  require is_proper(was), are_in_order(pieces), 0 <= count <= pieces.size

  spec (first, second) = (pieces[..count], pieces[count..])

  require took_pieces(was, then, axis, first, start, run)
  require took_pieces(then, now, axis, second, start, run)

  claim took_pieces(was, now, axis, pieces, start, run)

  prove every at in 0..total(now, axis) {
    level(now, axis, at) == level(was, axis, at) + added_by(pieces, start + at)
  }

  prove every at in 0..pieces.size {
    start <= pieces[at].offset <= start + total(was, axis)
      and (axis == :position or has_stretch(pieces, at, was, start, run))
  } by {
    if at < count {} else {
      spec offset = pieces[at].offset
      batch_level(was, then, axis, first, start, run, offset - start)
      batch_level(was, then, axis, first, start, run, offset - start - 1)
      added_bounds(first, offset)
      added_bounds(first, offset - 1)
    }
  }
}

// `start` and `run` are for the whole list.
pub proof fn batch_inside(
  head: [Step],
  was: [Step],
  now: [Step],
  tail: [Step],
  axis: Axis,
  pieces: [Piece],
  start: Int,
  run: Int,
) {
  spec (inner_start, inner_run) = (start + total(head, axis), run + total(head, :position))

  require is_proper(head + was + tail), was.size > 0, are_in_order(pieces)
  require took_pieces(was, now, axis, pieces, inner_start, inner_run)
  require every piece in pieces {
    reach = joining_reach(axis, piece.offset - inner_start)
    (head.size == 0 or reach > 0) and (tail.size == 0 or reach <= total(was, axis))
  }

  claim took_pieces(head + was + tail, head + now + tail, axis, pieces, start, run)
  claim now.size > 0

  unfold took_pieces(was, now, axis, pieces, inner_start, inner_run)
  proper_parts(head, was, tail)
  proper_size(head)
  proper_size(was)
  proper_size(tail)
  spec last = total(was, axis) - 1
  edge_levels(was)
  edge_levels(now)
  batch_level(was, now, axis, pieces, inner_start, inner_run, 0)
  batch_level(was, now, axis, pieces, inner_start, inner_run, last)
  added_bounds(pieces, inner_start)
  added_bounds(pieces, inner_start + last)
  proper_parts(head, now, tail)
  prove every at in 0..total(head + now + tail, axis) {
    level(head + now + tail, axis, at)
      == level(head + was + tail, axis, at) + added_by(pieces, start + at)
  } by {
    level_inside(head, now, tail, axis, at)
    level_inside(head, was, tail, axis, at)
    batch_level(was, now, axis, pieces, inner_start, inner_run, at - total(head, axis))
  }

  prove every at in 0..pieces.size {
    axis == :position or has_stretch(pieces, at, head + was + tail, start, run)
  } by {
    if axis == :slope {
      stretch_inside(head, was, tail, pieces[at].offset - inner_start)
    }
  }
}

// A point is on the staircase.
pub spec fn passes_through(steps: [Step], axis: Axis, along: Int, across: Int) -> Bool {
  0 <= along <= total(steps, axis)
    and level(steps, axis, along - 1) <= across <= level(steps, axis, along)
}

pub proof fn point_on_both_axes(steps: [Step], axis: Axis, along: Int, across: Int) {
  require is_proper(steps), passes_through(steps, axis, along, across)
  claim passes_through(steps, axis.other(), across, along)

  spec (size, other) = (total(steps, axis), axis.other())
  level_bounds(steps, axis, along - 1)
  level_bounds(steps, other, across - 1)
  level_bounds(steps, other, across)
  if along < size and across > 0 { levels_agree(steps, axis, along, across - 1) }
  if along > 0 and across < total(steps, other) { levels_agree(steps, axis, along - 1, across) }
}

// Up to a point on the staircase, the areas on its two sides make a rectangle.
pub proof fn areas_fill_rectangle(steps: [Step], axis: Axis, along: Int, across: Int) {
  require is_proper(steps), passes_through(steps, axis, along, across)
  decreases max(along, 0) + max(across, 0)
  claim area_until(steps, axis, along) + area_until(steps, axis.other(), across) == along * across

  level_bounds(steps, axis, along - 1)
  if across > level(steps, axis, along - 1) {
    areas_fill_rectangle(steps, axis, along, across - 1)
    point_on_both_axes(steps, axis, along, across)
    point_on_both_axes(steps, axis, along, across - 1)
  } else if along > 0 {
    areas_fill_rectangle(steps, axis, along - 1, across)
  }
}

proof fn inserted_area_until(
  was: [Step],
  now: [Step],
  axis: Axis,
  offset: Int,
  length: Int,
  end: Int,
) {
  require is_proper(was), is_insertion(was, now, axis, offset, length), offset >= 0
  decreases max(end, 0)
  claim area_until(now, axis, end) == area_until(was, axis, end) + length * max(end - offset, 0)

  if end > 0 {
    inserted_area_until(was, now, axis, offset, length, end - 1)
    inserted_level(was, now, axis, offset, length, end - 1)
  }
}

// A rise lifts all that's after it, and a run brings the area that's under it.
pub proof fn inserted_area(was: [Step], now: [Step], axis: Axis, offset: Int, length: Int) {
  require is_proper(was), is_insertion(was, now, axis, offset, length)

  spec size = total(was, axis)

  require 0 <= offset <= size

  claim total(now, axis) == size, total(now, axis.other()) == total(was, axis.other()) + length
  claim whole_area(now)
    == whole_area(was) + length * if axis == :slope { offset } else { size - offset }

  inserted_area_until(was, now, axis, offset, length, size)
  if axis == :slope {
    level_bounds(was, axis, size)
    level_bounds(now, axis, size - 1)
    level_bounds(now, axis, size)
    areas_fill_rectangle(was, axis, size, total(was, :position))
    areas_fill_rectangle(now, axis, size, total(now, :position))
  }
}

// More runs have followed the first `done`, which haven't been told anything new.
pub proof fn more_runs(
  was: [Step],
  then: [Step],
  now: [Step],
  untold: [Piece],
  pieces: [Piece],
  done: Int,
  count: Int,
) {
  require is_proper(was), are_within(untold, was), took_runs(was, then, untold, done)
  require are_same_pieces(pieces, untold), pieces[..done] == untold[..done]
  require took_runs(then, now, pieces[done..], count)
  claim took_runs(was, now, pieces, done + count), total(now, :slope) == total(was, :slope)

  spec batch = pieces[..done + count]
  longer_batch(was, then, now, :slope, batch, done, 0, 0)
}

pub proof fn one_more_run(
  was: [Step],
  then: [Step],
  now: [Step],
  untold: [Piece],
  pieces: [Piece],
  done: Int,
) {
  require is_proper(was), are_within(untold, was), took_runs(was, then, untold, done)
  require are_same_pieces(pieces, untold), pieces[..done] == untold[..done], done < pieces.size

  spec piece = pieces[done]

  require took_piece(then, now, :slope, piece.offset, piece.length, piece.shared)

  claim took_runs(was, now, pieces, done + 1), total(now, :slope) == total(was, :slope)

  more_runs(was, then, now, untold, pieces, done, 1)
}
