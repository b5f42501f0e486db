// A few steps, kept by the corners where they end. Each coordinate is a row of vector lanes, so a
// search or an insertion is a few instructions, with no branch that depends on where it lands.
import ./masks { count_lanes_below }
import ./staircase {
  area_until, can_reach, is_end_trim, is_found, is_insertion, is_proper, is_size, is_start_trim,
  is_stretch, level, level_bounds, level_inside, level_of_step, starts_with_run, took_piece, total,
}
import ./step { Axis, Span, Step, Stretch, product }

part proofs/corners

pub const max_steps = 64

// A trim does the work for this many steps even if it removes fewer, so that its loops usually end
// where the processor expects.
const usual_trim = 3  // It's also the most lanes that `without_first` can drop.

type Row<T> = [T; max_steps]

// A type of number that a lane can hold.
pub trait Lane {
  widened(self) -> Int
  narrowed(value: Int) -> Self
  largest() -> Int

  // Returns the area under the steps that end at some corners, up to a position that's on them.
  area(runs: Row<Self>, rises: Row<Self>, position: Int) -> i128
}

u16 is Lane {
  fn widened(self) -> Int { self }
  fn narrowed(value: Int) -> u16 { u16(value) }
  fn largest() -> Int { u16.max_value() }

  inline fn area(runs: Row<u16>, rises: Row<u16>, position: Int) -> i128 {
    spec ends = ends_of(runs, rises)

    claim if is_packed(ends) { result == area_of_lanes(ends, max_steps, position) }

    (widths, levels) = (widths_to(runs, position), shifted(rises))
    var areas = [u32(0); max_steps], area = 0
    for k in 0..max_steps { areas[k] = u32(widths[k]) * u32(levels[k]) }
    spec below = range_list(0, max_steps + 1).map(k => area_of_lanes(ends, k, position))
    prove if is_packed(ends) {
      every k in 0..max_steps { areas[k] == below[k + 1] - below[k] }
    } by {
      prove every k in 0..max_steps { areas[k] == below[k + 1] - below[k] } by {
        area_of_lane(ends, k, position)
      }
    }

    // The whole area fits in 32 bits too, so the lanes are folded before they're widened.
    var folded = [u32(0); 16]
    for k in 0..16 {
      folded[k] = areas[k] + areas[k + 16] + areas[k + 32] + areas[k + 48]
    }

    for k in 0..16 {
      invariant if is_packed(ends) {
        area
          == below[k]
            + below[k + 16]
            + below[k + 32]
            + below[k + 48]
            - below[16]
            - below[32]
            - below[48]
      }

      area += folded[k]
    }

    area
  }
}

u32 is Lane {
  fn widened(self) -> Int { self }
  fn narrowed(value: Int) -> u32 { u32(value) }
  fn largest() -> Int { u32.max_value() }

  inline fn area(runs: Row<u32>, rises: Row<u32>, position: Int) -> i128 {
    spec ends = ends_of(runs, rises)

    claim if is_packed(ends) { result == area_of_lanes(ends, max_steps, position) }

    (widths, levels) = (widths_to(runs, position), shifted(rises))
    var folded = [u64(0); 8], area: u64 = 0
    for part in 0..8 {
      invariant if is_packed(ends) { folded.sum() == area_of_lanes(ends, 8 * part, position) }

      for k in 0..8 {
        invariant if is_packed(ends) { folded.sum() == area_of_lanes(ends, 8 * part + k, position) }

        proof if is_packed(ends) { area_of_lane(ends, 8 * part + k, position) }

        folded[k] += u64(widths[8 * part + k]) * u64(levels[8 * part + k])
      }
    }

    for k in 0..8 { area += folded[k] }
    area
  }
}

Int is Lane {
  fn widened(self) -> Int { self }
  fn narrowed(value: Int) -> Int { value }
  fn largest() -> Int { Int.max_value() }

  inline fn area(runs: Row<Int>, rises: Row<Int>, position: Int) -> i128 {
    spec ends = ends_of(runs, rises)

    claim if is_packed(ends) { result == area_of_lanes(ends, max_steps, position) }

    var area: i128 = 0
    proof if is_packed(ends) { area_of_lane(ends, 0, position) }
    for k in 1..max_steps {
      invariant if is_packed(ends) { area == area_of_lanes(ends, k, position) }

      proof if is_packed(ends) { area_of_lane(ends, k, position) }

      if runs[k - 1] >= position { break }
      area += product(min(runs[k], position) - runs[k - 1], rises[k - 1])
    }

    area
  }
}

// Each corner is measured from where the first step starts. There's at least one step, and the
// lanes past the last repeat its corner, so that they act as empty steps.
pub type Corners<T: Lane + Number> { runs: Row<T>, rises: Row<T> }

pub inline fn Corners.boxed(steps: [Step]) -> Box<Corners<T>> {
  require 0 < steps.size <= max_steps

  proved require is_proper(steps)

  claim result.is_valid() and result.held() == steps

  zero: T = 0
  var corners = Box.of(Corners<T> { runs: [zero; max_steps], rises: [zero; max_steps] })
  var corner = Step {}
  for at, step in steps {
    invariant every k in 0..at { is_size(corners.corner(k), steps[..k + 1]) }

    corner = corner.plus(step)
    corners.runs[at] = T.narrowed(corner.run)
    corners.rises[at] = T.narrowed(corner.rise)
  }

  corners.runs[steps.size..].fill(T.narrowed(corner.run))
  corners.rises[steps.size..].fill(T.narrowed(corner.rise))
  proof packed_from(corners.ends(), steps)
  corners
}

pub inline fn Corners.size(self) -> Step {
  claim result == @ends()[max_steps - 1]
  claim if @is_valid() { is_size(result, @held()) } by { packed_steps(@ends()) }

  @corner(max_steps - 1)
}

pub inline fn Corners.is_full(self) -> Bool {
  claim result == not has_free_lane(@ends())
  claim if @is_valid() { result == (@held().size == max_steps) }

  @corner(max_steps - 2) != @size()
}

pub fn Corners.append_steps(self, edit steps: List<Step>) {
  proved require @is_valid()

  claim steps == old steps + @held()

  steps.reserve(max_steps)
  var start = Step {}
  for at in 0..max_steps {
    invariant at <= @held().size and start == start_in(@ends(), at)
    invariant steps == old steps + @held()[..at]

    end = @corner(at)
    if end == start { break }
    steps.push(end.minus(start))
    start = end
  }
}

// Returns the area under the steps, up to a position that's on them.
pub inline fn Corners.area_to(self, position: Int) -> i128 {
  proved require @is_valid() and position <= total(@held(), :position)

  claim result == area_until(@held(), :position, position) by { packed_steps(@ends()) }

  T.area(@runs, @rises, position)
}

// Finds the first step that reaches so far along an axis, or else the last. Returns where it
// starts too.
pub inline fn Corners.find(self, axis: Axis, reach: Int) -> (Step, Step) {
  proved require @is_valid()

  claim is_found(@held(), axis, reach, result.0, result.1)

  size = @size()
  at = if reach <= size.along(axis) {
    @count_below(axis, max(reach, 0))
  } else {
    max(@count_below(:position, size.run), @count_below(:slope, size.rise))
  }

  proof found_in_lane(@ends(), axis, reach, at)
  start = @start_of(at)
  (start, @corner(at).minus(start))
}

// Cuts the staircase at an offset along one axis, and puts in a straight piece along the other. For
// a run, this returns where the staircase had its slope before.
//
// It returns none and changes nothing if there's no free lane, if the new size wouldn't fit in one,
// or if a rise's offset is past an end. For a run, the staircase is lengthened to reach it, unless
// it has no run yet.
pub inline fn Corners.try_insert(edit self, axis: Axis, offset: Int, length: Int) -> Stretch? {
  proved require @is_valid() and can_reach(@held(), axis, offset) and length > 0

  claim if result is some(shared) {
    @is_valid() and took_piece((old self).held(), @held(), axis, offset, length, shared)
  } else {
    identical(self, old self)
  }

  size = @size()
  if @is_full() or length > T.largest() - size.along(axis.other()) { return none }
  if 0 <= offset <= size.along(axis) { return @insert(axis, offset, length) }
  if axis == :position or not size.rise - T.largest() <= offset <= T.largest() { return none }
  if size.run == 0 { return none }

  if offset < 0 {
    (@runs, @rises) = (with_first(@runs, length), with_first(@rises, -offset))
    proof run_went_first((old self).ends(), @ends(), offset, length)
    (0, 0)
  } else {
    @append_run(offset, length)
    (size.run, size.run)
  }
}

// Does the same where it's known to be possible, and the offset is within the staircase.
pub inline fn Corners.insert(edit self, axis: Axis, offset: Int, length: Int) -> Stretch {
  proved require @is_valid() and 0 <= offset <= total(@held(), axis) and length > 0
  proved require not @is_full() or needs_no_lane(@held(), axis, offset)

  claim @is_valid() and took_piece((old self).held(), @held(), axis, offset, length, result)
  claim if needs_no_lane((old self).held(), axis, offset) { @is_full() == (old self).is_full() }

  if axis == :slope { return @insert_run(offset, length) }
  @insert_rise(offset, length)
  (0, 0)
}

inline fn Corners.insert_run(edit self, offset: Int, length: Int) -> Stretch {
  proved require @is_valid() and 0 <= offset <= @size().rise and length > 0
  proved require not @is_full() or offset == 0

  claim @is_valid() and took_piece((old self).held(), @held(), :slope, offset, length, result)
  claim if offset == 0 { @is_full() == (old self).is_full() }

  at = @count_below(:slope, offset)
  from = if offset == 0 { 0 } else { @runs[at].widened() }
  next = @corner(at + Int(offset > 0))
  is_shared = offset == 0 or (@rises[at].widened() == offset and next.run > from)

  (slope, growth) = (T.narrowed(offset), T.narrowed(length))
  var runs = @runs, rises = @rises
  levels = shifted(rises)
  if is_shared {
    for k in 0..max_steps {
      runs[k] = if levels[k] < slope { runs[k] } else { runs[k] + growth }
    }

    @runs = runs
    proof run_went_in((old self).ends(), @ends(), at, offset, length)
    return (from, next.run)
  }

  starts = shifted(runs)
  for k in 0..max_steps {
    runs[k] = if levels[k] < slope { runs[k] } else { starts[k] + growth }
  }

  for k in 0..max_steps { rises[k] = max(levels[k], min(rises[k], slope)) }
  (@runs, @rises) = (runs, rises)
  proof run_went_in((old self).ends(), @ends(), at, offset, length)
  (from, from)
}

// Raises the last step to a slope, and puts a run after it.
inline fn Corners.append_run(edit self, offset: Int, length: Int) {
  proved require @is_valid() and not @is_full() and length > 0
  proved require offset > @size().rise and @size().run > 0

  claim @is_valid() and is_insertion((old self).held(), @held(), :slope, offset, length)
  claim is_stretch(((old self).size().run, (old self).size().run), (old self).held(), offset)

  end = @runs[max_steps - 1]
  (slope, new_end) = (T.narrowed(offset), end + T.narrowed(length))
  var runs = @runs, rises = @rises
  starts = shifted(runs)
  for k in 0..max_steps {
    rises[k] = if runs[k] < end { rises[k] } else { slope }
  }

  for k in 0..max_steps {
    runs[k] = if starts[k] < end { runs[k] } else { new_end }
  }

  (@runs, @rises) = (runs, rises)
  proof last_run((old self).ends())
  proof run_went_last((old self).ends(), @ends(), offset, length)
}

inline fn Corners.insert_rise(edit self, offset: Int, length: Int) {
  proved require @is_valid() and 0 <= offset <= @size().run and length > 0
  proved require not @is_full() or offset == @size().run

  claim @is_valid() and is_insertion((old self).held(), @held(), :position, offset, length)
  claim if offset == (old self).size().run { @is_full() == (old self).is_full() }

  at = @count_below(:position, offset)
  is_shared = @runs[at].widened() == offset
  (position, growth) = (T.narrowed(offset), T.narrowed(length))
  var runs = @runs, rises = @rises
  if is_shared {
    for k in 0..max_steps {
      rises[k] = if runs[k] < position { rises[k] } else { rises[k] + growth }
    }
  } else {
    (starts, levels) = (shifted(runs), shifted(rises))
    for k in 0..max_steps {
      rises[k] = if runs[k] < position { rises[k] } else { levels[k] + growth }
    }

    for k in 0..max_steps { runs[k] = max(starts[k], min(runs[k], position)) }
  }

  (@runs, @rises) = (runs, rises)
  proof rise_went_in((old self).ends(), @ends(), at, offset, length)
}

// Removes everything before the latest point at an offset, and returns its span. The offset has to
// be less than the size.
pub inline fn Corners.trim_start(edit self, axis: Axis, offset: Int) -> Span {
  proved require @is_valid() and 0 <= offset < total(@held(), axis)

  claim @is_valid() and is_start_trim((old self).held(), @held(), axis, offset, result)

  spec was = @ends()
  proof packed_steps(was)
  at = @count_below(axis, offset + 1)
  cut = @point_on(at, axis, offset)
  var area: i128 = 0
  proof area_of_lane(was, 0, cut.run)
  for k in 0..max(at, usual_trim) {
    invariant area == area_of_lanes(was, k + 1, cut.run)

    proof area_on(was, k + 1, min(was[k].run, cut.run), min(was[k + 1].run, cut.run))

    area += product(
      min(@runs[k + 1].widened(), cut.run) - min(@runs[k].widened(), cut.run),
      @rises[k].widened(),
    )
  }

  var left = at
  while left > usual_trim {
    invariant 0 <= left <= at
    invariant every k in 0..max_steps { @corner(k) == was[min(k + at - left, max_steps - 1)] }

    (@runs, @rises) = (lowered<T, 4>(@runs), lowered<T, 4>(@rises))
    left -= 4
  }

  (@runs, @rises) = (without_first(@runs, left, cut.run), without_first(@rises, left, cut.rise))
  proof start_went(was, @ends(), at, axis, Span { run: cut.run, rise: cut.rise, area })
  Span { run: cut.run, rise: cut.rise, area }
}

// Removes everything after the earliest point at a distance from the end, and returns its span. The
// distance has to be less than the size.
pub inline fn Corners.trim_end(edit self, axis: Axis, distance: Int) -> Span {
  proved require @is_valid() and 0 <= distance < total(@held(), axis)

  claim @is_valid() and is_end_trim((old self).held(), @held(), axis, distance, result)

  spec was = @ends()

  size = @size()
  at = @count_below(axis, size.along(axis) - distance)
  cut = @point_on(at, axis, size.along(axis) - distance)
  var area: i128 = 0
  proof area_on(was, at, cut.run, was[at].run)
  for k in at..min(max(@count_below(:position, size.run), at + usual_trim), max_steps - 1) {
    invariant area + cut.rise * (was[k].run - cut.run)
      == area_until(@held(), :position, was[k].run) - area_until(@held(), :position, cut.run)

    proof area_on(was, k + 1, was[k].run, was[k + 1].run)

    area += product(@runs[k + 1].widened() - @runs[k].widened(), @rises[k].widened() - cut.rise)
  }

  (run, rise) = (T.narrowed(cut.run), T.narrowed(cut.rise))
  var runs = @runs, rises = @rises
  for k in 0..max_steps { runs[k] = min(runs[k], run) }
  for k in 0..max_steps { rises[k] = min(rises[k], rise) }
  (@runs, @rises) = (runs, rises)
  removed = Span { run: size.run - cut.run, rise: size.rise - cut.rise, area }
  proof end_went(was, @ends(), at, axis, cut, removed)
  removed
}

// Returns the point at an offset, given the step that it's on.
inline fn Corners.point_on(self, at: Int, axis: Axis, offset: Int) -> Step {
  if axis == :slope { return Step { run: @runs[at].widened(), rise: offset } }

  // It's often the first step and often not, so a product is quicker than a branch.
  Step { run: offset, rise: Int(at > 0) * @rises[max(at - 1, 0)].widened() }
}

inline fn Corners.corner(self, at: Int) -> Step {
  Step { run: @runs[at].widened(), rise: @rises[at].widened() }
}

inline fn Corners.start_of(self, at: Int) -> Step {
  if at == 0 { Step {} } else { @corner(at - 1) }
}

// Counts the steps that end short of a coordinate, which has to be within the staircase.
inline fn Corners.count_below(self, axis: Axis, reach: Int) -> Int {
  proved require @is_valid()

  claim first_at_least(@ends(), axis, reach, result)

  spec first = lane_past(@ends(), axis, reach - 1)

  limit = T.narrowed(reach)
  lanes = if axis == :position { @runs } else { @rises }
  prove every at in 0..max_steps { (lanes[at] < limit) == (at < first) } by {
    prove @ends()[at].along(axis) == lanes[at].widened()
  }

  count_lanes_below(lanes, limit, proof_only(first))
}

// Returns how much of each step's run comes before a position.
inline fn widths_to<T: Lane + Number>(runs: Row<T>, position: Int) -> Row<T> {
  claim every k in 0..max_steps {
    start = if k == 0 { 0 } else { runs[k - 1].widened() }
    result[k].widened() == max(min(runs[k].widened(), position), start) - start
  }

  (starts, limit) = (shifted(runs), T.narrowed(position))
  var widths = runs
  for k in 0..max_steps { widths[k] = max(min(runs[k], limit), starts[k]) - starts[k] }
  widths
}

// Returns where each step starts, given where each ends.
inline fn shifted<T: Lane + Number>(ends: Row<T>) -> Row<T> {
  claim every k in 0..max_steps {
    result[k].widened() == if k == 0 { 0 } else { ends[k - 1].widened() }
  }

  zero: T = 0
  var starts = ends
  for k in 0..max_steps {
    starts[k] = if k == 0 { zero } else { ends[k - 1] }
  }

  starts
}

// Puts a step of some length before the others in a row that has a free lane.
inline fn with_first<T: Lane + Number>(row: Row<T>, length: Int) -> Row<T> {
  claim every k in 0..max_steps {
    result[k].widened() == length + if k == 0 { 0 } else { row[k - 1].widened() }
  }

  growth = T.narrowed(length)
  var moved = shifted(row)
  for k in 0..max_steps { moved[k] += growth }
  moved
}

// Drops up to three lanes from the start of a row, and measures the rest from an origin.
inline fn without_first<T: Lane + Number>(row: Row<T>, count: Int, origin: Int) -> Row<T> {
  proved require 0 <= count <= usual_trim

  claim every k in 0..max_steps {
    result[k].widened() == row[min(k + count, max_steps - 1)].widened() - origin
  }

  var moved = either(count & 2 != 0, lowered<T, 2>(row), row)
  moved = either(count & 1 != 0, lowered<T, 1>(moved), moved)
  from = T.narrowed(origin)
  for k in 0..max_steps { moved[k] -= from }
  moved
}

// Moves a row down by some lanes, and repeats its last.
inline fn lowered<T: Lane + Number, by>(row: Row<T>) -> Row<T> {
  claim every k in 0..max_steps {
    result[k].widened() == row[min(k + by, max_steps - 1)].widened()
  }

  last = [row[max_steps - 1]; max_steps]
  var moved = row
  for k in 0..max_steps {
    moved[k] = if k + by < max_steps { row[k + by] } else { last[k + by - max_steps] }
  }

  moved
}

// Chooses a row by a mask, since an `if` would be a branch that's often mispredicted.
inline fn either<T: Lane + Number>(is_first: Bool, first: Row<T>, second: Row<T>) -> Row<T> {
  claim every k in 0..max_steps {
    result[k].widened() == (if is_first { first[k] } else { second[k] }).widened()
  }

  count = T.narrowed(Int(is_first) * max_steps)
  var chosen = second
  for k in 0..max_steps {
    chosen[k] = if T.narrowed(k) < count { first[k] } else { second[k] }
  }

  chosen
}
