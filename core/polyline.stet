// A caller's points in order, and the straight segments that join them. They may not make a curve:
// their slopes can fall, be fractions or be of any size.
import big { Integer }
import ./problem { Problem, checked_coordinate }

// A position and its cost.
pub data Knot { position: Int, cost: i128 }

// A straight line from one knot to a later one.
pub data Segment { from: Knot, to: Knot } where from.position < to.position

// The slope between the points at two neighboring positions isn't a whole number.
pub data FractionalSlope { from: Int, to: Int }

pub FractionalSlope is Shown {
  fn text(self) -> Text {
    "the slope from position {@from} to {@to} isn't a whole number"
  }
}

// An outer slope is none where the range ends.
pub type Polyline {
  pub readonly knots: List<Knot>,
  pub readonly slope_before: Int?,
  pub readonly slope_after: Int?,
}

// Sorts some points, and drops the repeats. Returns none if there aren't any, or if a position has
// two costs.
pub fn Polyline.through(points: [(Int, i128)], slope_before: Int?, slope_after: Int?) -> Polyline? {
  var knots = points.map(((position, cost)) => Knot { position, cost })
  knots.sort_by_int(knot => knot.position)
  knots.dedup()

  if knots.is_empty() { return none }
  for at in 1..knots.size {
    if knots[at - 1].position == knots[at].position { return none }
  }

  Polyline { knots, slope_before, slope_after }
}

// Returns the index of the first knot where the slope falls.
pub fn Polyline.first_fall(self) -> Int? {
  for at in 0..@knots.size {
    (some(before), some(after)) = (@segment(at), @segment(at + 1)) else continue
    if after.has_less_slope_than(before) { return at }
  }

  none
}

// Returns the slope before each knot, and then the one after the last.
pub fn Polyline.whole_slopes(self) -> List<Int?> fails Problem | FractionalSlope {
  for at in 1..@knots.size {
    segment = Segment { from: @knots[at - 1], to: @knots[at] }
    if not segment.has_whole_slope() {
      fail FractionalSlope { from: segment.from.position, to: segment.to.position }
    }
  }

  var slopes = List<Int?>()
  for at in 0..@knots.size + 1 {
    slopes.push(if @segment(at) is some(segment) { segment.checked_slope() } else { none })
  }

  slopes
}

// Returns the segment before the knot at an index, or after the last knot. An outer slope is given
// as one unit of a line that has it.
fn Polyline.segment(self, at: Int) -> Segment? {
  if 0 < at < @knots.size { return Segment { from: @knots[at - 1], to: @knots[at] } }

  slope = try if at == 0 { @slope_before } else { @slope_after }
  Segment { from: Knot { position: 0, cost: 0 }, to: Knot { position: 1, cost: slope } }
}

fn Segment.width(self) -> i128 { i128(@to.position) - @from.position }

// Compares two fractions exactly, by products that can take up to 192 bits.
fn Segment.has_less_slope_than(self, other: Segment) -> Bool {
  if (@gain_times(other.width()), other.gain_times(@width())) is (some(own), some(others)) {
    return own < others
  }

  @big_gain_times(other.width()).compare(other.big_gain_times(@width())) < 0
}

fn Segment.gain_times(self, factor: i128) -> i128? {
  (try @to.cost.checked_sub(@from.cost)).checked_mul(factor)
}

fn Segment.big_gain_times(self, factor: i128) -> Integer {
  Integer.from_i128(@to.cost).sub(Integer.from_i128(@from.cost)).mul(Integer.from_i128(factor))
}

// It doesn't subtract the costs, since their difference may not fit.
fn Segment.has_whole_slope(self) -> Bool {
  @from.cost.floor_mod(@width()) == @to.cost.floor_mod(@width())
}

fn Segment.checked_slope(self) -> Int fails Problem {
  gain = @to.cost.checked_sub(@from.cost) else fail :overflow
  checked_coordinate(Int.of(gain / @width()) else fail :overflow)
}
