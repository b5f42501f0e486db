// What a row of corners means, and why each pass over its lanes does what it should.
part of corners

// The corners, in a list that has one for each lane.
spec fn ends_of<T: Lane + Number>(runs: Row<T>, rises: Row<T>) -> [Step] {
  range_list(0, max_steps).map(at => Step { run: runs[at].widened(), rise: rises[at].widened() })
}

spec fn Corners.ends(self) -> [Step] { ends_of(@runs, @rises) }

pub spec fn Corners.is_valid(self) -> Bool {
  claim if result { is_proper(@held()) and 0 < @held().size <= max_steps } by {
    packed_steps(@ends())
  }

  is_packed(@ends())
}

pub spec fn Corners.held(self) -> [Step] { steps_in(@ends()) }

spec fn start_in(ends: [Step], at: Int) -> Step {
  if 0 < at <= ends.size { ends[at - 1] } else { Step {} }
}

// Each corner is that of a proper step, until the last one repeats.
spec fn is_packed(ends: [Step]) -> Bool {
  ends.size == max_steps
    and ends[0].run >= 0
    and ends[0].rise >= 0
    and not ends[0].is_empty()
    and (every later in 0..max_steps {
      every at in 0..later {
        ends[at].run <= ends[later].run and ends[at].rise <= ends[later].rise
      }
    })
    and every at in 0..max_steps - 1 {
      ends[at] == ends[max_steps - 1]
        or (ends[at].run < ends[at + 1].run and start_in(ends, at).rise < ends[at].rise)
    }
}

spec fn last_used(ends: [Step]) -> Int {
  opaque

  claim ends.size == 0 or 0 <= result < ends.size and ends[result] == ends[ends.size - 1]
  claim every at in 0..result { ends[at] != ends[ends.size - 1] }

  ends.find_where(end => end == ends[ends.size - 1]) else -1
}

spec fn step_in(ends: [Step], at: Int) -> Step {
  require 0 <= at < ends.size

  (start, end) = (start_in(ends, at), ends[at])
  Step { run: max(end.run, 0) - max(start.run, 0), rise: max(end.rise, 0) - max(start.rise, 0) }
}

spec fn steps_in(ends: [Step]) -> [Step] {
  opaque

  claim result.size == last_used(ends) + 1
  claim every at in 0..result.size { result[at] == step_in(ends, at) }

  range_list(0, last_used(ends) + 1).map(at => step_in(ends, at))
}

proof fn packed_prefix(ends: [Step], count: Int) {
  require is_packed(ends), 0 <= count <= steps_in(ends).size
  decreases count
  claim is_size(start_in(ends, count), steps_in(ends)[..count])

  if count > 0 { packed_prefix(ends, count - 1) }
}

proof fn packed_steps(ends: [Step]) {
  require is_packed(ends)

  spec steps = steps_in(ends)
  claim is_proper(steps), 0 < steps.size <= max_steps, is_size(ends[max_steps - 1], steps)
  claim (steps.size == max_steps) == (ends[max_steps - 2] != ends[max_steps - 1])
  claim starts_with_run(steps) == (ends[0].run > 0)

  packed_prefix(ends, steps.size)
}

// Between two corners, the level is what they say.
proof fn level_on(ends: [Step], axis: Axis, at: Int, offset: Int) {
  require is_packed(ends)

  spec found = level(steps_in(ends), axis, offset)
  claim if offset < 0 { found == 0 }
  claim if offset >= ends[max_steps - 1].along(axis) {
    found == ends[max_steps - 1].along(axis.other())
  }

  claim if 0 <= at < max_steps and start_in(ends, at).along(axis) <= offset < ends[at].along(axis) {
    found == if axis == :position { start_in(ends, at).rise } else { ends[at].run }
  }

  spec steps = steps_in(ends)
  packed_steps(ends)
  level_bounds(steps, axis, offset)
  if 0 <= at < steps.size {
    packed_prefix(ends, at)
    level_inside(steps[..at], [steps[at]], steps[at + 1..], axis, offset)
    level_of_step(steps[at], axis, offset - start_in(ends, at).along(axis))
  }
}

// The first lane whose corner is past an offset.
spec fn lane_past(ends: [Step], axis: Axis, offset: Int) -> Int {
  opaque

  claim 0 <= result <= ends.size
  claim result == ends.size or ends[result].along(axis) > offset
  claim result == 0 or ends[result - 1].along(axis) <= offset

  ends.find_where(end => end.along(axis) > offset) else ends.size
}

proof fn area_on(ends: [Step], at: Int, from: Int, to: Int) {
  require is_packed(ends), 0 <= at < max_steps
  require from == to or start_in(ends, at).run <= from <= to <= ends[at].run
  claim area_until(steps_in(ends), :position, to)
    == area_until(steps_in(ends), :position, from) + start_in(ends, at).rise * (to - from)

  if from < to { level_on(ends, :position, at, to - 1) }
}

// The area under the first few lanes, as far as a position.
spec fn area_of_lanes(ends: [Step], count: Int, position: Int) -> Int {
  area_until(steps_in(ends), :position, min(start_in(ends, count).run, position))
}

proof fn area_of_lane(ends: [Step], at: Int, position: Int) {
  require is_packed(ends), 0 <= at < max_steps

  spec start = start_in(ends, at)
  claim area_of_lanes(ends, at + 1, position)
    == area_of_lanes(ends, at, position)
      + (max(min(ends[at].run, position), start.run) - start.run) * start.rise

  area_on(ends, at, min(start.run, position), min(ends[at].run, position))
}

// The corners are the running totals of some steps.
proof fn packed_from(ends: [Step], steps: [Step]) {
  require ends.size == max_steps, 0 < steps.size <= max_steps, is_proper(steps)
  require every at in 0..max_steps { is_size(ends[at], steps[..min(at + 1, steps.size)]) }
  claim is_packed(ends), steps_in(ends) == steps

  prove every at in 0..max_steps {
    step = steps.get(at) else Step {}
    ends[at].run == start_in(ends, at).run + step.run
      and ends[at].rise == start_in(ends, at).rise + step.rise
  }

  prove is_packed(ends)
  prove ends[steps.size - 1] == ends[max_steps - 1]
}

proof fn found_in_lane(ends: [Step], axis: Axis, reach: Int, at: Int) {
  require is_packed(ends), 0 <= at < max_steps
  require at == 0 or ends[at - 1] != ends[max_steps - 1] and ends[at - 1].along(axis) < reach
  require ends[at] == ends[max_steps - 1] or ends[at].along(axis) >= reach
  claim is_found(steps_in(ends), axis, reach, start_in(ends, at), step_in(ends, at))

  packed_prefix(ends, at)
  packed_prefix(ends, at + 1)
}

// Each lane holds the same corner or the one before it, grown by a piece if it's past that. `at` is
// the lane of the first corner that reaches the piece. If the piece joins one that's there, no
// corner moves.
spec fn has_rise(was: [Step], now: [Step], at: Int, offset: Int, length: Int) -> Bool {
  require was.size == max_steps, now.size == max_steps, 0 <= at < max_steps

  every k in 0..max_steps {
    from = if was[at].run == offset { was[k] } else { start_in(was, k) }
    if k < at {
      now[k] == was[k]
    } else {
      now[k].run == max(from.run, offset) and now[k].rise == from.rise + length
    }
  }
}

spec fn first_at_least(ends: [Step], axis: Axis, reach: Int, at: Int) -> Bool {
  0 <= at <= ends.size and every k in 0..ends.size { (k < at) == (ends[k].along(axis) < reach) }
}

spec fn has_free_lane(ends: [Step]) -> Bool {
  ends.size == max_steps and ends[max_steps - 2] == ends[max_steps - 1]
}

// Checks an insertion a lane at a time, where each corner has stayed in its lane or moved up one.
proof fn insertion_by_lanes(was: [Step], now: [Step], axis: Axis, offset: Int, length: Int) {
  require is_packed(was), is_packed(now)

  spec (size, across, moved) = (was[max_steps - 1], axis.other(), min(offset, 0))

  require now[max_steps - 1].along(axis) == max(size.along(axis), offset) - moved
  require now[max_steps - 1].along(across) == size.along(across) + length
  require every at in 0..now[max_steps - 1].along(axis) {
    level(steps_in(now), axis, at)
      == level(steps_in(was), axis, at + moved) + if at >= offset { length } else { 0 }
  }

  claim is_insertion(steps_in(was), steps_in(now), axis, offset, length)

  packed_steps(was)
  packed_steps(now)
}

proof fn rise_went_in(was: [Step], now: [Step], at: Int, offset: Int, length: Int) {
  require is_packed(was), now.size == max_steps, length > 0, 0 <= offset
  require at < max_steps, first_at_least(was, :position, offset, at)
  require has_free_lane(was) or was[at].run == offset
  require has_rise(was, now, at, offset, length)
  claim is_packed(now), is_insertion(steps_in(was), steps_in(now), :position, offset, length)
  claim if was[at].run == offset { has_free_lane(now) == has_free_lane(was) }

  prove is_packed(now)
  prove every x in 0..now[max_steps - 1].run {
    level(steps_in(now), :position, x)
      == level(steps_in(was), :position, x) + if x >= offset { length } else { 0 }
  } by {
    k = lane_past(now, :position, x)
    level_on(now, :position, k, x)
    level_on(was, :position, k, x)
    level_on(was, :position, k - 1, x)
  }

  insertion_by_lanes(was, now, :position, offset, length)
}

// Says whether a step has a run at this slope, which a new one would join.
spec fn is_joined(was: [Step], at: Int, offset: Int) -> Bool {
  require was.size == max_steps, 0 <= at < max_steps

  offset == 0 or was[at].rise == offset and at < max_steps - 1 and was[at + 1].run > was[at].run
}

spec fn has_run(was: [Step], now: [Step], at: Int, offset: Int, length: Int) -> Bool {
  require was.size == max_steps, now.size == max_steps, 0 <= at < max_steps

  every k in 0..max_steps {
    start = start_in(was, k)
    if is_joined(was, at, offset) {
      now[k].run == was[k].run + (if start.rise < offset { 0 } else { length })
        and now[k].rise == was[k].rise
    } else if k <= at {
      now[k].run == was[k].run and now[k].rise == min(was[k].rise, offset)
    } else {
      now[k].run == start.run + length and now[k].rise == start.rise
    }
  }
}

proof fn run_went_in(was: [Step], now: [Step], at: Int, offset: Int, length: Int) {
  require is_packed(was), now.size == max_steps, length > 0, 0 <= offset
  require at < max_steps, first_at_least(was, :slope, offset, at)
  require has_free_lane(was) or offset == 0
  require has_run(was, now, at, offset, length)

  spec from = if offset == 0 { 0 } else { was[at].run }
  claim is_packed(now), is_insertion(steps_in(was), steps_in(now), :slope, offset, length)
  claim if offset == 0 { has_free_lane(now) == has_free_lane(was) }
  claim level(steps_in(was), :slope, offset - 1) == from
  claim level(steps_in(was), :slope, offset)
    == if is_joined(was, at, offset) { was[at + Int(offset > 0)].run } else { from }

  prove is_packed(now)
  prove every x in 0..now[max_steps - 1].rise {
    level(steps_in(now), :slope, x)
      == level(steps_in(was), :slope, x) + if x >= offset { length } else { 0 }
  } by {
    k = lane_past(now, :slope, x)
    level_on(now, :slope, k, x)
    level_on(was, :slope, k, x)
    level_on(was, :slope, k - 1, x)
  }

  insertion_by_lanes(was, now, :slope, offset, length)
  level_on(was, :slope, at, offset - 1)
  level_on(was, :slope, at, offset)
  level_on(was, :slope, at + 1, offset)
}

proof fn run_went_first(was: [Step], now: [Step], offset: Int, length: Int) {
  require is_packed(was), has_free_lane(was), now.size == max_steps
  require length > 0, offset < 0, starts_with_run(steps_in(was))
  require every k in 0..max_steps {
    now[k].run == start_in(was, k).run + length and now[k].rise == start_in(was, k).rise - offset
  }

  claim is_packed(now), is_insertion(steps_in(was), steps_in(now), :slope, offset, length)
  claim is_stretch((0, 0), steps_in(was), offset)

  packed_steps(was)
  prove every x in 0..now[max_steps - 1].rise {
    level(steps_in(now), :slope, x) == level(steps_in(was), :slope, x + offset) + length
  } by {
    k = lane_past(now, :slope, x)
    level_on(now, :slope, k, x)
    level_on(was, :slope, k - 1, x + offset)
  }

  insertion_by_lanes(was, now, :slope, offset, length)
  level_on(was, :slope, 0, offset - 1)
  level_on(was, :slope, 0, offset)
}

proof fn run_went_last(was: [Step], now: [Step], offset: Int, length: Int) {
  require is_packed(was), has_free_lane(was), now.size == max_steps, length > 0

  spec size = was[max_steps - 1]

  require offset > size.rise
  require every k in 0..max_steps {
    now[k].run == (if k <= last_used(was) { was[k].run } else { size.run + length })
      and now[k].rise == (if k < last_used(was) { was[k].rise } else { offset })
  }

  claim is_packed(now), is_insertion(steps_in(was), steps_in(now), :slope, offset, length)
  claim is_stretch((size.run, size.run), steps_in(was), offset)

  prove is_packed(now)
  prove every x in 0..offset {
    level(steps_in(now), :slope, x) == level(steps_in(was), :slope, x)
  } by {
    k = lane_past(now, :slope, x)
    level_on(now, :slope, k, x)
    level_on(was, :slope, k, x)
  }

  insertion_by_lanes(was, now, :slope, offset, length)
  level_on(was, :slope, 0, offset - 1)
  level_on(was, :slope, 0, offset)
}

// Only the lanes from the last step on have its run.
proof fn last_run(ends: [Step]) {
  require is_packed(ends)
  claim every k in 0..max_steps {
    (ends[k].run < ends[max_steps - 1].run) == (k < last_used(ends))
  }
}

spec fn is_point_on(ends: [Step], at: Int, axis: Axis, offset: Int, point: Step) -> Bool {
  0 <= at < ends.size
    and point.along(axis) == offset
    and point.along(axis.other())
      == if axis == :position { start_in(ends, at).rise } else { ends[at].run }
}

proof fn start_went(was: [Step], now: [Step], at: Int, axis: Axis, gone: Span) {
  require is_packed(was), now.size == max_steps

  spec offset = gone.along(axis)

  require offset >= 0, first_at_least(was, axis, offset + 1, at)
  require is_point_on(was, at, axis, offset, gone.size())
  require gone.area == area_until(steps_in(was), :position, gone.run)
  require every k in 0..max_steps {
    from = was[min(k + at, max_steps - 1)]
    now[k].run == from.run - gone.run and now[k].rise == from.rise - gone.rise
  }

  claim is_packed(now), is_start_trim(steps_in(was), steps_in(now), axis, offset, gone)

  packed_steps(was)
  packed_steps(now)
  level_on(was, axis, at, offset)
  prove every x in 0..now[max_steps - 1].along(axis) {
    level(steps_in(now), axis, x)
      == level(steps_in(was), axis, x + offset) - gone.along(axis.other())
  } by {
    k = lane_past(now, axis, x)
    level_on(now, axis, k, x)
    level_on(was, axis, k + at, x + offset)
  }

  unfold is_start_trim(steps_in(was), steps_in(now), axis, offset, gone)
}

proof fn end_went(was: [Step], now: [Step], at: Int, axis: Axis, cut: Step, gone: Span) {
  require is_packed(was), now.size == max_steps

  spec (offset, size) = (cut.along(axis), was[max_steps - 1])

  require offset > 0, first_at_least(was, axis, offset, at), is_point_on(was, at, axis, offset, cut)
  require gone.run == size.run - cut.run, gone.rise == size.rise - cut.rise
  require gone.area + cut.rise * gone.run
    == area_until(steps_in(was), :position, size.run)
      - area_until(steps_in(was), :position, cut.run)
  require every k in 0..max_steps {
    now[k].run == min(was[k].run, cut.run) and now[k].rise == min(was[k].rise, cut.rise)
  }

  claim is_packed(now), is_end_trim(steps_in(was), steps_in(now), axis, gone.along(axis), gone)

  prove every k in 0..max_steps {
    now[k] == if k < at { was[k] } else { cut }
  }

  packed_steps(was)
  packed_steps(now)
  level_on(was, axis, at, offset - 1)
  prove every x in 0..offset {
    level(steps_in(now), axis, x) == level(steps_in(was), axis, x)
  } by {
    k = lane_past(now, axis, x)
    level_on(now, axis, k, x)
    level_on(was, axis, k, x)
  }
}

// A run at the start joins the first step, and a rise at the end joins the last.
pub spec fn needs_no_lane(steps: [Step], axis: Axis, offset: Int) -> Bool {
  offset == if axis == :slope { 0 } else { total(steps, :position) }
}
