// A caller's points in order, and the straight segments that join them. They may not make a curve:
// their slopes can fall, be fractions or be of any size.
import big { Integer }
import ./outline { is_within_limit }
import ./problem { Problem, checked_coordinate }

// A position and its cost.
pub data Knot { position: Int, cost: i128 }

// A straight line from one knot to a later one.
pub data Segment { from: Knot, to: Knot } where from.position < to.position

// The slope between the points at two neighboring positions isn't a whole number.
pub data FractionalSlope { from: Int, to: Int }

pub FractionalSlope is Shown {
  fn text(self) -> Text {
    "the slope from position {@from} to {@to} isn't a whole number"
  }
}

// An outer slope is none where the range ends.
pub type Polyline {
  pub readonly knots: List<Knot>,
  pub readonly slope_before: Int?,
  pub readonly slope_after: Int?,
}
  claim @knots.size > 0 and are_ascending(@knots)

// Sorts some points, and drops the repeats. Returns none if there aren't any, or if a position has
// two costs.
pub fn Polyline.through(points: [(Int, i128)], slope_before: Int?, slope_after: Int?) -> Polyline? {
  claim (result is none) == (points.is_empty() or has_two_costs(points))
  claim if result is some(line) {
    are_same_points(line.knots, points)
      and line.slope_before == slope_before
      and line.slope_after == slope_after
  }

  var knots = points.map(((position, cost)) => Knot { position, cost })
  prove are_same_points(knots, points)
  knots.sort_by_int(knot => knot.position)
  knots.dedup()
  prove are_same_points(knots, points)

  if knots.is_empty() { return none }
  for at in 1..knots.size {
    if knots[at - 1].position == knots[at].position { return none }
  }

  Polyline { knots, slope_before, slope_after }
}

// Returns the index of the first knot where the slope falls.
pub fn Polyline.first_fall(self) -> Int? {
  claim @is_convex_before(result else @knots.size)
  claim if result is some(at) { @falls_at(at) }

  for at in 0..@knots.size {
    invariant @is_convex_before(at)

    (some(before), some(after)) = (@segment(at), @segment(at + 1)) else continue
    if after.has_less_slope_than(before) { return at }
  }

  none
}

// Returns the slope before each knot, and then the one after the last.
pub fn Polyline.whole_slopes(self) -> List<Int?> fails Problem | FractionalSlope {
  claim if succeeds { @has_slopes(result) }
  claim if @is_whole_before(@knots.size) {
    succeeds or fails :overflow and @is_too_steep()
  } else {
    fails FractionalSlope { from, to } and @has_first_fraction(from, to)
  }

  for at in 1..@knots.size {
    invariant @is_whole_before(at)

    segment = Segment { from: @knots[at - 1], to: @knots[at] }
    if not segment.has_whole_slope() {
      fail FractionalSlope { from: segment.from.position, to: segment.to.position }
    }
  }

  var slopes = List<Int?>()
  for at in 0..@knots.size + 1 {
    invariant slopes.size == at and every k, slope in slopes { @has_slope(k, slope) }

    slopes.push(if @segment(at) is some(segment) { segment.checked_slope() } else { none })
  }

  slopes
}

// Returns the segment before the knot at an index, or after the last knot. An outer slope is given
// as one unit of a line that has it.
fn Polyline.segment(self, at: Int) -> Segment? {
  proved require 0 <= at <= @knots.size

  claim (result is not none) == @has_segment(at)
  claim if result is some(segment) {
    segment.gain() == @gain(at) and segment.width() == @width(at)
  }

  if 0 < at < @knots.size { return Segment { from: @knots[at - 1], to: @knots[at] } }

  slope = try if at == 0 { @slope_before } else { @slope_after }
  Segment { from: Knot { position: 0, cost: 0 }, to: Knot { position: 1, cost: slope } }
}

fn Segment.width(self) -> i128 { i128(@to.position) - @from.position }

// Compares two fractions exactly, by products that can take up to 192 bits.
fn Segment.has_less_slope_than(self, other: Segment) -> Bool {
  claim result == (@gain() * other.width() < other.gain() * @width())

  if (@gain_times(other.width()), other.gain_times(@width())) is (some(own), some(others)) {
    return own < others
  }

  @big_gain_times(other.width()).compare(other.big_gain_times(@width())) < 0
}

fn Segment.gain_times(self, factor: i128) -> i128? {
  (try @to.cost.checked_sub(@from.cost)).checked_mul(factor)
}

fn Segment.big_gain_times(self, factor: i128) -> Integer {
  Integer.from_i128(@to.cost).sub(Integer.from_i128(@from.cost)).mul(Integer.from_i128(factor))
}

// It doesn't subtract the costs, since their difference may not fit.
fn Segment.has_whole_slope(self) -> Bool {
  claim result == (@gain() % @width() == 0)

  @from.cost.floor_mod(@width()) == @to.cost.floor_mod(@width())
}

fn Segment.checked_slope(self) -> Int fails Problem {
  claim if is_within_limit(@gain() / @width()) {
    succeeds and result == @gain() / @width()
  } else {
    fails :overflow
  }

  gain = @to.cost.checked_sub(@from.cost) else fail :overflow
  checked_coordinate(Int.of(gain / @width()) else fail :overflow)
}

spec fn Segment.gain(self) -> Int { @to.cost - @from.cost }

pub spec fn has_two_costs(points: [(Int, i128)]) -> Bool {
  any a in points {
    any b in points { a.0 == b.0 and a.1 != b.1 }
  }
}

pub spec fn are_same_points(knots: [Knot], points: [(Int, i128)]) -> Bool {
  (every point in points {
    any knot in knots { knot.position == point.0 and knot.cost == point.1 }
  })
    and every knot in knots {
      any point in points { knot.position == point.0 and knot.cost == point.1 }
    }
}

spec fn are_ascending(knots: [Knot]) -> Bool {
  every later, knot in knots {
    every at in 0..later { knots[at].position < knot.position }
  }
}

// Segment 0 is before the first knot, and each knot is followed by another. The outer two are there
// only if they were given a slope.
pub spec fn Polyline.has_segment(self, at: Int) -> Bool {
  0 < at < @knots.size
    or at == 0 and @slope_before is not none
    or at == @knots.size and @slope_after is not none
}

// The step from x to `x + 1` is on a segment.
pub spec fn Polyline.has_unit_on(self, at: Int, x: Int) -> Bool {
  @has_segment(at)
    and (at == 0 or @knots[at - 1].position <= x)
    and (at == @knots.size or x < @knots[at].position)
}

// A segment's slope is its gain divided by its width.
pub spec fn Polyline.gain(self, at: Int) -> Int {
  if 0 < at < @knots.size { return @knots[at].cost - @knots[at - 1].cost }
  (if at == 0 { @slope_before } else { @slope_after }) else 0
}

pub spec fn Polyline.width(self, at: Int) -> Int {
  claim result > 0

  if 0 < at < @knots.size { @knots[at].position - @knots[at - 1].position } else { 1 }
}

// The slope after a knot is less than the slope before it.
pub spec fn Polyline.falls_at(self, at: Int) -> Bool {
  @has_segment(at)
    and @has_segment(at + 1)
    and @gain(at + 1) * @width(at) < @gain(at) * @width(at + 1)
}

pub spec fn Polyline.is_convex_before(self, end: Int) -> Bool {
  every at in 0..end { not @falls_at(at) }
}

pub spec fn Polyline.first_falls_at(self, position: Int) -> Bool {
  any at, knot in @knots {
    @is_convex_before(at) and @falls_at(at) and position == knot.position
  }
}

pub spec fn Polyline.positions_fit(self) -> Bool {
  every knot in @knots { is_within_limit(knot.position) }
}

pub spec fn Polyline.is_whole(self, at: Int) -> Bool { @gain(at) % @width(at) == 0 }

pub spec fn Polyline.is_whole_before(self, end: Int) -> Bool {
  every at in 1..end { @is_whole(at) }
}

// The first slope that isn't whole is between these two positions.
pub spec fn Polyline.has_first_fraction(self, from: Int, to: Int) -> Bool {
  any at in 1..@knots.size {
    @is_whole_before(at)
      and not @is_whole(at)
      and from == @knots[at - 1].position
      and to == @knots[at].position
  }
}

pub spec fn Polyline.is_too_steep(self) -> Bool {
  any at in 0..@knots.size + 1 {
    @has_segment(at) and not is_within_limit(@gain(at) / @width(at))
  }
}

// These are the slopes of all the segments, and they're within the limit.
pub spec fn Polyline.has_slopes(self, slopes: [Int?]) -> Bool {
  slopes.size == @knots.size + 1 and every at, slope in slopes { @has_slope(at, slope) }
}

pub spec fn Polyline.has_slope(self, at: Int, slope: Int?) -> Bool {
  whole = slope else return not @has_segment(at)
  @has_segment(at) and is_within_limit(whole) and whole * @width(at) == @gain(at)
}
