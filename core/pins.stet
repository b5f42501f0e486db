// A question's pins, arranged so that each place's can be found quickly.
import ./choices { is_end_pinned, is_narrowed, pinned_values, restriction_narrows }
import ./curve { Curve }
import ./interval { Interval, everywhere }
import ./place { Pin, Place }
import ./plan { Plan }
import ./problem { Problem }
import ./range { range_of }
import ./scope { Scope }
import ./step { Axis }

// A pinned place has a low bound and a high one. If its pins disagree then those cross, which a
// restriction refuses as infeasible.
pub type Pins { bounds: Map<Place, (Int, Int)>, given: ProofOnly<List<Pin>> }
  claim every place: Place { are_bounds(@bounds.get(place), values_at(@given, place)) }

pub spec fn Pins.all(self) -> [Pin] { @given }

pub spec fn Pins.values(self, place: Place) -> [Int] { values_at(@given, place) }

pub fn Pins.new(pins: [Pin]) -> Pins {
  claim result.all() == pins

  var bounds = Map<Place, (Int, Int)>()
  for at, pin in pins {
    invariant every place: Place { are_bounds(bounds.get(place), values_at(pins[..at], place)) }

    (low, high) = bounds.get(pin.place) else (pin.value, pin.value)
    bounds[pin.place] = (max(low, pin.value), min(high, pin.value))
  }

  Pins { bounds, given: proof_only(pins) }
}

pub fn Pins.is_empty(self) -> Bool { @bounds.is_empty() }

// Keeps only the position of a curve that a place is pinned at, if it's pinned.
pub fn Pins.narrow_curve(self, edit curve: Curve, place: Place) fails Problem {
  spec was = (old curve).outline()

  claim if succeeds { is_narrowed(curve.outline(), was, @values(place)) }

  (low, high) = @bounds.get(place) else return
  curve.restrict(low, high)
  proof restriction_narrows(curve.outline(), was, @values(place), low)
}

// The same, for where a plan ends.
pub fn Pins.narrow_plan(self, edit plan: Plan, place: Place) fails Problem {
  spec was = (old plan).costs.outline()

  claim if succeeds { is_narrowed(plan.costs.outline(), was, @values(place)) }
  claim if succeeds {
    is_end_pinned(plan.account().story, (old plan).account().story, @values(place))
  }

  (low, high) = @bounds.get(place) else return
  plan.restrict(low, high)
  proof restriction_narrows(plan.costs.outline(), was, @values(place), low)
}

// The same, for an extent along an axis. A single position has every slope.
pub fn Pins.narrowed(self, free: Interval, place: Place, axis: Axis) -> Interval fails Problem {
  claim if succeeds {
    range_of(result) == Scope { axis, range: range_of(free) }.pinned(@values(place)).range
  }

  (low, high) = @bounds.get(place) else return free
  if axis == :slope { everywhere } else { free.cut_to(Curve.between(low, high).range()) }
}

spec fn values_at(pins: [Pin], place: Place) -> [Int] {
  pinned_values(pins, place.kind, place.number, place.route)
}

spec fn are_bounds(bounds: (Int, Int)?, values: [Int]) -> Bool {
  (low, high) = bounds else return values.size == 0
  values.size > 0 and every value in values { high <= value <= low }
}
