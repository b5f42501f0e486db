// The part of each curve that can matter to a question, so that a replay can leave out the rest.
//
// Along :position, a penalty only matters where the rest of the plan lets it be. Along :slope, a
// price only matters where it's no steeper than all that later penalties could save. Every cheapest
// route is kept, so ties come out the same.
import ./curve { Curve }
import ./extents { Extents }
import ./interval { Interval, everywhere }
import ./ledger { Ledger, Stage }
import ./pins { Pins }
import ./plan { Plan }
import ./problem { Problem }
import ./step { Axis }

// For each entry from `first` on, it has the part that matters of the side that's taken in.
pub type Focus { axis: Axis, first: Int, windows: List<Interval> }

// Leaves nothing out.
pub fn Focus.whole() -> Focus { Focus { axis: :position, first: 0, windows: [] } }

// Goes back from a stage whose costs are only `wanted` in an interval.
pub fn Focus.new(
  ledger: Ledger,
  last: Stage,
  pins: Pins,
  extents: Extents,
  wanted: Interval,
) -> Focus fails Problem {
  (axis, size) = (extents.axis, ledger.entries[last.at].size)
  first = last.at + 1 - size

  // `needs` has what matters of each entry's own stage.
  var needs = List.filled(size, wanted), windows = List.filled(size, everywhere)
  for at in reverse first..last.at + 1 {
    operation = ledger.entries[at].operation
    :curve(merge, _) | :branch(merge) = operation else continue

    stage = extents.stage(at)
    earlier = ledger.earlier(stage)
    var whole = needs[at - first]
    if merge == :slope { whole = pins.narrowed(whole, ledger.stop(stage), axis) }
    var window = extents.side(whole, extents.of(earlier), merge)
    if merge == :slope { window = pins.narrowed(window, ledger.move(stage), axis) }

    needs[earlier.at - first] = extents.side(whole, extents.taken(ledger, stage, pins), merge)
    if operation is :branch(_) { needs[at - 1 - first] = window }
    if merge == axis { windows[at - first] = window }
  }

  Focus { axis, first, windows }
}

// Cuts down the curve that a stage takes in.
pub fn Focus.narrow_curve(self, edit curve: Curve, stage: Stage) fails Problem {
  curve.keep(@kept(curve, stage))
}

// The same, for a branch.
pub fn Focus.narrow_plan(self, edit plan: Plan, stage: Stage) fails Problem {
  kept = @kept(plan.costs, stage)
  if kept != everywhere { plan.restrict(kept.low, kept.high) }
}

fn Focus.kept(self, costs: Curve, stage: Stage) -> Interval {
  if @windows.is_empty() { return everywhere }

  window = @windows[stage.at - @first]
  if @axis == :position { window } else { costs.positions_with_slopes(window) }
}
