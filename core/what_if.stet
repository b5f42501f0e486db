// A whole plan's lowest cost, for each value that one place could have.
//
// A plan's own costs cover all that's inside a stage: what came before it, and the branches that it
// has taken in. This goes back from the plan's end to the place, and gathers the cost of all that's
// outside. Each merge on the way has two sides, and only the one without the place is rebuilt, so
// no entry is rebuilt twice.
import ./curve { Curve }
import ./ledger { Ledger, Stage }
import ./pins { Pins }
import ./place { Place }
import ./problem { Problem }
import ./replay { replay }
import ./step { Axis }

// The ledger has to have the place.
pub fn costs_by_place(ledger: Ledger, place: Place, pins: Pins) -> Curve fails Problem {
  search_for(ledger, place, pins) catch :unbounded {
    // Part of the plan falls forever, but that only counts if all of the pins can be met.
    _ = replay(ledger, ledger.latest(), pins)
    fail :unbounded
  }
}

fn search_for(ledger: Ledger, place: Place, pins: Pins) -> Curve fails Problem {
  // For each position that the stage could have, `outside` has the lowest cost of all the rest.
  var stage = ledger.latest(), outside = Curve.flat()
  while place != ledger.stop(stage) {
    operation = ledger.entries[stage.at].operation
    :curve(axis, _) | :branch(axis) = operation else panic("the place comes after the start")

    pins.narrow_curve(edit outside, ledger.stop(stage))
    if axis == :slope and place == ledger.move(stage) {
      take_outside(edit outside, costs_of(ledger, ledger.earlier(stage), pins), axis)
      outside.add(merged_costs(ledger, stage, pins))
      return outside
    }

    if operation is :branch(_) and place.route >= ledger.branch(stage).route {
      take_outside(edit outside, costs_of(ledger, ledger.earlier(stage), pins), axis)
      if axis == :slope { pins.narrow_curve(edit outside, ledger.move(stage)) }
      stage = ledger.branch(stage)
    } else {
      take_outside(edit outside, merged_costs(ledger, stage, pins), axis)
      stage = ledger.earlier(stage)
    }
  }

  outside.add(costs_of(ledger, stage, pins))
  outside
}

// Given the costs outside a merge and those of one side, finds the costs outside the other side.
fn take_outside(edit outside: Curve, take side: Curve, axis: Axis) fails Problem {
  if axis == :position { outside.add(side) } else { outside.combine(side.mirrored()) }
}

fn costs_of(ledger: Ledger, stage: Stage, pins: Pins) -> Curve fails Problem {
  replay(ledger, stage, pins).costs
}

// Returns the costs that a merge took in, which are a penalty's, a price's or a branch's.
fn merged_costs(ledger: Ledger, stage: Stage, pins: Pins) -> Curve fails Problem {
  operation = ledger.entries[stage.at].operation
  var costs: Curve = if operation is :curve(_, curve) {
    copy curve.value
  } else {
    costs_of(ledger, ledger.branch(stage), pins)
  }

  if operation is :curve(:slope, _) | :branch(:slope) {
    pins.narrow_curve(edit costs, ledger.move(stage))
  }

  costs
}
