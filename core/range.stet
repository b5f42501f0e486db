// What it means for two curves to agree in part. None of this file is compiled.
import ./interval { Interval }
import ./outline { Amount, Outline, is_in_range }
import ./step { Axis }

// An interval whose ends may be of any size, and may cross.
pub spec data Range { low: Int? = none, high: Int? = none }

pub spec fn range_of(interval: Interval) -> Range {
  Range { low: interval.low, high: interval.high }
}

pub spec fn range_along(outline: Outline, axis: Axis) -> Range {
  Range {
    low: if outline.lead_in == axis { none } else { outline.first.along(axis) },
    high: if outline.lead_out == axis { none } else { outline.last.along(axis) },
  }
}

pub spec fn Range.has(self, value: Int) -> Bool { is_in_range(value, @low, @high) }

pub spec fn Range.includes(self, other: Range) -> Bool {
  (@low is none or @low is some(own) and other.low is some(low) and own <= low)
    and (@high is none or @high is some(end) and other.high is some(high) and high <= end)
}

pub spec fn Range.cut_to(self, other: Range) -> Range {
  Range {
    low: if @low is some(low) { max(low, other.low else low) } else { other.low },
    high: if @high is some(high) { min(high, other.high else high) } else { other.high },
  }
}

pub spec fn Range.plus(self, other: Range) -> Range {
  Range { low: sum_of(@low, other.low), high: sum_of(@high, other.high) }
}

spec fn sum_of(a: Int?, b: Int?) -> Int? { (try a) + (try b) }

pub spec fn Range.mirrored(self) -> Range { Range { low: negated(@high), high: negated(@low) } }

spec fn negated(end: Int?) -> Int? { -(try end) }

// A curve has lost the positions outside a range.
pub spec fn is_cut(now: Outline, was: Outline, kept: Range) -> Bool {
  opaque

  every x: Amount {
    now.allows(x.value) == (was.allows(x.value) and kept.has(x.value))
      and (not now.allows(x.value) or now.cost(x.value) == was.cost(x.value))
  }
}

// Within a range, a curve allows the same positions as it did, and each costs so much less.
pub spec fn agree_in(now: Outline, was: Outline, range: Range, drop: Int) -> Bool {
  opaque

  every x: Amount { not range.has(x.value) or is_lowered_at(now, was, x, drop) }
}

pub spec fn is_lowered_at(now: Outline, was: Outline, x: Amount, drop: Int) -> Bool {
  now.allows(x.value) == was.allows(x.value)
    and (not now.allows(x.value) or now.cost(x.value) == was.cost(x.value) - drop)
}

pub proof fn cut_at(now: Outline, was: Outline, kept: Range, x: Amount) {
  require is_cut(now, was, kept)
  claim now.allows(x.value) == (was.allows(x.value) and kept.has(x.value))
  claim if now.allows(x.value) { now.cost(x.value) == was.cost(x.value) }
}
