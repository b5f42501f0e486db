// The part of each curve that can matter to a question, so that a replay can leave out the rest.
import ./curve { Curve }
import ./extents { Extents }
import ./interval { Interval, everywhere }
import ./ledger { Ledger, Stage }
import ./pins { Pins }
import ./plan { Plan }
import ./problem { Problem }

// For each entry from `first` on, it has the positions that matter of the side that's taken in.
pub type Focus { first: Int, windows: List<Interval> }

// Leaves nothing out.
pub fn Focus.whole() -> Focus { Focus { first: 0, windows: [] } }

// Goes back from a stage whose costs are only `wanted` in an interval.
pub fn Focus.new(
  ledger: Ledger,
  last: Stage,
  pins: Pins,
  extents: Extents,
  wanted: Interval,
) -> Focus fails Problem {
  size = ledger.entries[last.at].size
  first = last.at + 1 - size

  // `needs` has what matters of each entry's own stage.
  var needs = List.filled(size, wanted), windows = List.filled(size, everywhere)
  for at in reverse first..last.at + 1 {
    operation = ledger.entries[at].operation
    :curve(merge, _) | :branch(merge) = operation else continue

    stage = extents.stage(at)
    earlier = ledger.earlier(stage)
    var whole = needs[at - first]
    if merge == :slope { whole = pins.narrowed(whole, ledger.stop(stage)) }
    var window = extents.side(whole, extents.of(earlier), merge)
    if merge == :slope { window = pins.narrowed(window, ledger.move(stage)) }

    needs[earlier.at - first] = extents.side(whole, extents.taken(ledger, stage, pins), merge)
    if operation is :branch(_) { needs[at - 1 - first] = window }
    if merge == :position { windows[at - first] = window }
  }

  Focus { first, windows }
}

// Cuts down the curve that a stage takes in.
pub fn Focus.narrow_curve(self, edit curve: Curve, stage: Stage) fails Problem {
  curve.keep(@window(stage))
}

// The same, for a branch.
pub fn Focus.narrow_plan(self, edit plan: Plan, stage: Stage) fails Problem {
  kept = @window(stage)
  if kept != everywhere { plan.restrict(kept.low, kept.high) }
}

fn Focus.window(self, stage: Stage) -> Interval {
  if @windows.is_empty() { everywhere } else { @windows[stage.at - @first] }
}
