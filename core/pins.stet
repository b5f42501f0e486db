// A question's pins, arranged so that each place's can be found quickly.
import ./curve { Curve }
import ./place { Pin, Place }
import ./plan { Plan }
import ./problem { Problem }

// A pinned place has a low bound and a high one. If its pins disagree then those cross, which a
// restriction refuses as infeasible.
pub type Pins { bounds: Map<Place, (Int, Int)> }

pub fn Pins.new(pins: [Pin]) -> Pins {
  var bounds = Map<Place, (Int, Int)>()
  for pin in pins {
    (low, high) = bounds.get(pin.place) else (pin.value, pin.value)
    bounds[pin.place] = (max(low, pin.value), min(high, pin.value))
  }

  Pins { bounds }
}

// Keeps only the position of a curve that a place is pinned at, if it's pinned.
pub fn Pins.narrow_curve(self, edit curve: Curve, place: Place) fails Problem {
  if @bounds.get(place) is some((low, high)) { curve.restrict(low, high) }
}

// The same, for where a plan ends.
pub fn Pins.narrow_plan(self, edit plan: Plan, place: Place) fails Problem {
  if @bounds.get(place) is some((low, high)) { plan.restrict(low, high) }
}
