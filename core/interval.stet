// Runs of consecutive integers, which may have no end.
import ./problem { Problem, is_coordinate }

// The integers from `low` to `high`, including both. An end that's none is open. It's never empty.
pub data Interval { low: Int?, high: Int? } where in_order(low, high)

internal const everywhere = Interval { low: none, high: none }

pub Interval is Shown {
  fn text(self) -> Text {
    match (@low, @high) {
      (some(low), some(high)) => if low == high { "{low}" } else { "{low} to {high}" }
      (some(low), none) => "{low} and above"
      (none, some(high)) => "{high} and below"
      (none, none) => "everywhere"
    }
  }
}

pub fn Interval.has(self, value: Int) -> Bool { in_order(@low, value) and in_order(value, @high) }

// Returns the member that's closest to a value.
pub fn Interval.nearest(self, value: Int) -> Int {
  claim @has(result)
  claim every member: Int {
    if @has(member) { value <= result <= member or member <= result <= value }
  }

  if @low is some(low) and value < low { return low }
  if @high is some(high) and value > high { return high }
  value
}

internal fn Interval.intersection(self, other: Interval) -> Interval? {
  claim every value: Int {
    (result is some(both) and both.has(value)) == (@has(value) and other.has(value))
  }

  low = @low.map(low => max(low, other.low else low)) else other.low
  high = @high.map(high => min(high, other.high else high)) else other.high
  if in_order(low, high) { Interval { low, high } } else { none }
}

internal fn Interval.cut_to(self, other: Interval) -> Interval fails Problem {
  @intersection(other) else fail :infeasible
}

// Returns an interval that has every sum of two members. An end past the limit is left open.
internal fn Interval.plus(self, other: Interval) -> Interval {
  Interval { low: end_sum(@low, other.low), high: end_sum(@high, other.high) }
}

internal fn Interval.mirrored(self) -> Interval {
  Interval { low: @high.map(high => -high), high: @low.map(low => -low) }
}

fn end_sum(a: Int?, b: Int?) -> Int? {
  sum = try (try a).checked_add(try b)
  if is_coordinate(sum) { sum } else { none }
}

fn in_order(low: Int?, high: Int?) -> Bool {
  if low is some(from) and high is some(to) { from <= to } else { true }
}

expect "{Interval { low: 1, high: 3 }}, {Interval { low: 2, high: 2 }}" == "1 to 3, 2"
expect "{Interval { low: 1, high: none }}" == "1 and above"
expect "{Interval { low: none, high: 3 }}" == "3 and below"
expect "{Interval { low: none, high: none }}" == "everywhere"
