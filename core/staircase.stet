// What a list of steps means, and what it means to change one. Every form that holds steps is
// proved against these words. None of this file is compiled.
import ./step { Axis, Piece, Span, Step, Stretch }

part proofs/batches, proofs/changes, proofs/staircase

// The size of some steps along an axis.
pub spec fn total(steps: [Step], axis: Axis) -> Int {
  if axis == :position { steps.sum(step => step.run) } else { steps.sum(step => step.rise) }
}

// How far the staircase has gone across an axis, while it goes from `at` to `at + 1` along it. It's
// 0 before the start, and past the end it stays as it ended.
pub spec fn level(steps: [Step], axis: Axis, at: Int) -> Int {
  opaque

  last = steps.last() else return 0
  before = steps[..steps.size - 1]
  level(before, axis, at) + step_level(last, axis, at - total(before, axis))
}

pub spec fn step_level(step: Step, axis: Axis, at: Int) -> Int {
  match axis {
    :position => if at >= step.run { step.rise } else { 0 }
    :slope => if at >= 0 { step.run } else { 0 }
  }
}

// The area between the staircase and an axis, as far as `end` along it.
pub spec fn area_until(steps: [Step], axis: Axis, end: Int) -> Int {
  opaque

  decreases max(end, 0)

  if end <= 0 {
    0
  } else {
    area_until(steps, axis, end - 1) + level(steps, axis, end - 1)
  }
}

// The area above the staircase and below the level where it ends, from a distance before that end.
pub spec fn area_over(steps: [Step], distance: Int) -> Int {
  run = total(steps, :position)
  area_until(steps, :position, run - distance) - whole_area(steps) + total(steps, :slope) * distance
}

pub spec fn whole_area(steps: [Step]) -> Int {
  area_until(steps, :position, total(steps, :position))
}

// There's one step for each bend, and no more: only the first's run or the last's rise may be 0.
pub spec fn is_proper(steps: [Step]) -> Bool {
  every at, step in steps {
    step.run >= Int(at > 0) and step.rise >= Int(at < steps.size - 1) and step.run + step.rise > 0
  }
}

pub spec fn starts_with_run(steps: [Step]) -> Bool { steps.size > 0 and steps[0].run > 0 }

pub spec fn ends_with_rise(steps: [Step]) -> Bool {
  steps.size > 0 and steps[steps.size - 1].rise > 0
}

pub spec fn is_size(size: Step, steps: [Step]) -> Bool {
  size.run == total(steps, :position) and size.rise == total(steps, :slope)
}

pub spec fn is_span(span: Span, steps: [Step]) -> Bool {
  span.run == total(steps, :position)
    and span.rise == total(steps, :slope)
    and span.area == area_until(steps, :position, span.run)
}

// The step at an index is the first that reaches so far along an axis, or else the last.
pub spec fn first_reaches(steps: [Step], at: Int, axis: Axis, reach: Int) -> Bool {
  0 <= at < steps.size
    and (at == 0 or total(steps[..at], axis) < reach)
    and (at == steps.size - 1 or total(steps[..at + 1], axis) >= reach)
}

// This is the first step that reaches so far, or else the last, and it starts at (run, rise).
pub spec fn is_found_at(
  steps: [Step],
  axis: Axis,
  reach: Int,
  run: Int,
  rise: Int,
  step: Step,
) -> Bool {
  opaque

  if steps.size == 0 { return run == 0 and rise == 0 and step.is_empty() }
  any at in 0..steps.size {
    first_reaches(steps, at, axis, reach)
      and run == total(steps[..at], :position)
      and rise == total(steps[..at], :slope)
      and step == steps[at]
  }
}

pub spec fn is_found(steps: [Step], axis: Axis, reach: Int, start: Step, step: Step) -> Bool {
  is_found_at(steps, axis, reach, start.run, start.rise, step)
}

// These are the least and the most positions where the staircase has a slope.
pub spec fn is_stretch(stretch: Stretch, steps: [Step], slope: Int) -> Bool {
  stretch.0 == level(steps, :slope, slope - 1) and stretch.1 == level(steps, :slope, slope)
}

// How far a step has to reach for a piece at an offset to go into it.
pub spec fn joining_reach(axis: Axis, offset: Int) -> Int { offset + Int(axis == :slope) }

// Lengthening a staircase to reach an offset mustn't leave two steps where one would do.
pub spec fn can_reach(steps: [Step], axis: Axis, offset: Int) -> Bool {
  steps.size == 0 or match axis {
    :position => offset <= total(steps, axis) or ends_with_rise(steps)
    :slope => offset >= 0 or starts_with_run(steps)
  }
}

// A straight piece has gone in at an offset along an axis, and moved all that follows it across. If
// the offset was past an end, the staircase was first lengthened to reach it.
pub spec fn is_insertion(was: [Step], now: [Step], axis: Axis, offset: Int, length: Int) -> Bool {
  opaque

  is_proper(now)
    and total(now, axis) == max(total(was, axis), offset) - min(offset, 0)
    and total(now, axis.other()) == total(was, axis.other()) + length
    and (every at in 0..total(now, axis) {
      level(now, axis, at)
        == level(was, axis, at + min(offset, 0)) + if at >= offset { length } else { 0 }
    })
}

// The same, where a run has also told where the staircase had its slope before.
pub spec fn took_piece(
  was: [Step],
  now: [Step],
  axis: Axis,
  offset: Int,
  length: Int,
  shared: Stretch,
) -> Bool {
  is_insertion(was, now, axis, offset, length)
    and (axis == :position or is_stretch(shared, was, offset))
}

// The staircase has been lengthened along an axis, by so much at its start and at its end.
pub spec fn is_lengthening(was: [Step], now: [Step], axis: Axis, before: Int, after: Int) -> Bool {
  is_proper(now)
    and total(now, axis) == before + total(was, axis) + after
    and total(now, axis.other()) == total(was, axis.other())
    and every at in 0..total(now, axis) { level(now, axis, at) == level(was, axis, at - before) }
}

// Everything before the latest point at an offset has been removed, and had this span.
pub spec fn is_start_trim(was: [Step], now: [Step], axis: Axis, offset: Int, gone: Span) -> Bool {
  opaque

  across = axis.other()
  is_proper(now)
    and gone.along(axis) == offset
    and gone.along(across) == level(was, axis, offset)
    and gone.area == area_until(was, :position, gone.run)
    and total(now, axis) == total(was, axis) - offset
    and total(now, across) == total(was, across) - gone.along(across)
    and (every at in 0..total(now, axis) {
      level(now, axis, at) == level(was, axis, at + offset) - gone.along(across)
    })
}

// Everything after the earliest point at a distance from the end has been removed, and had this
// span.
pub spec fn is_end_trim(was: [Step], now: [Step], axis: Axis, distance: Int, gone: Span) -> Bool {
  opaque

  (run, rise) = (total(now, :position), total(now, :slope))
  is_proper(now)
    and gone.along(axis) == distance
    and run + gone.run == total(was, :position)
    and rise + gone.rise == total(was, :slope)
    and total(now, axis.other()) == level(was, axis, total(now, axis) - 1)
    and gone.area + rise * gone.run
      == area_until(was, :position, run + gone.run) - area_until(was, :position, run)
    and (every at in 0..total(now, axis) { level(now, axis, at) == level(was, axis, at) })
}

pub spec fn are_in_order(pieces: [Piece]) -> Bool {
  every later, piece in pieces {
    piece.length > 0 and every at in 0..later { pieces[at].offset < piece.offset }
  }
}

// Two lists of pieces differ only in what they've been told.
pub spec fn are_same_pieces(a: [Piece], b: [Piece]) -> Bool {
  a.size == b.size and every at in 0..a.size {
    a[at].offset == b[at].offset and a[at].length == b[at].length
  }
}

pub spec fn length_of(pieces: [Piece]) -> Int { pieces.sum(piece => piece.length) }

// The length of the pieces up to an offset.
pub spec fn added_by(pieces: [Piece], offset: Int) -> Int {
  pieces.sum(piece => if piece.offset <= offset { piece.length } else { 0 })
}

// Some pieces have gone in, in order. The steps begin at `start` along the axis and at the position
// `run`, on the staircase that the pieces refer to.
pub spec fn took_pieces(
  was: [Step],
  now: [Step],
  axis: Axis,
  pieces: [Piece],
  start: Int,
  run: Int,
) -> Bool {
  opaque

  is_proper(now)
    and total(now, axis) == total(was, axis)
    and total(now, axis.other()) == total(was, axis.other()) + length_of(pieces)
    and (every at in 0..total(now, axis) {
      level(now, axis, at) == level(was, axis, at) + added_by(pieces, start + at)
    })
    and every at in 0..pieces.size {
      start <= pieces[at].offset <= start + total(was, axis)
        and (axis == :position or has_stretch(pieces, at, was, start, run))
    }
}

// A run has been told where the staircase had its slope, once those before it had gone in.
pub spec fn has_stretch(pieces: [Piece], at: Int, was: [Step], start: Int, run: Int) -> Bool {
  require 0 <= at < pieces.size

  (piece, moved) = (pieces[at], run + length_of(pieces[..at]))
  is_stretch((piece.shared.0 - moved, piece.shared.1 - moved), was, piece.offset - start)
}

// Some runs are in order, and at slopes that the staircase has.
pub spec fn are_within(pieces: [Piece], steps: [Step]) -> Bool {
  are_in_order(pieces) and every piece in pieces { 0 <= piece.offset <= total(steps, :slope) }
}

// The first few of some runs have gone in.
pub spec fn took_runs(was: [Step], now: [Step], pieces: [Piece], count: Int) -> Bool {
  0 <= count <= pieces.size and took_pieces(was, now, :slope, pieces[..count], 0, 0)
}

pub spec fn are_runs_of(pieces: [Piece], steps: [Step], first_offset: Int) -> Bool {
  pieces.size == steps.size and every at, piece in pieces {
    piece.offset == first_offset + total(steps[..at], :slope) and piece.length == steps[at].run
  }
}
