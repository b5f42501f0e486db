// The part of each curve that can matter to a question, so that a replay can leave out the rest.
//
// Along :position, a penalty only matters where the rest of the plan lets it be. Along :slope, a
// price only matters where it's no steeper than all that later penalties could save. Every cheapest
// route is kept, so ties come out the same.
import ./curve { Curve }
import ./extents { Extents }
import ./interval { Interval, everywhere }
import ./ledger { Ledger, Stage, entries_are_nested, entry_is_merge }
import ./pins { Pins }
import ./place { Pin }
import ./problem { Problem }
import ./range { Range, range_of }
import ./scope { Scope, extent_of }
import ./step { Axis }

part proofs/focus

// For each entry from `first` on, `needs` has the part of its stage that matters, and `windows` has
// the part to keep of the side that it takes in.
pub type Focus { axis: Axis, first: Int, needs: List<Interval>, windows: List<Interval> }

pub spec fn Focus.scope(self, at: Int) -> Scope {
  Scope { axis: @axis, range: range_of(@needs.get(at - @first) else everywhere) }
}

pub spec fn Focus.window(self, at: Int) -> Scope {
  Scope { axis: @axis, range: range_of(@windows.get(at - @first) else everywhere) }
}

// A merge gets all that it needs of its sides, and only one along the axis is cut.
pub spec fn Focus.fits_at(self, ledger: Ledger, at: Int, pins: [Pin]) -> Bool {
  opaque

  merge = ledger.merge_at(at, pins) else return true
  offered = merge.offered_scope(@scope(at)).range
  @scope(ledger.before(at)).range.includes(merge.own_scope(@scope(at)).range)
    and (ledger.entries[at].operation is not :branch(_) or @scope(at - 1).range.includes(offered))
    and @window(at).range.includes(if merge.axis == @axis { offered } else { Range {} })
}

pub spec fn Focus.fits(self, ledger: Ledger, last: Stage, pins: [Pin]) -> Bool {
  ledger.has_route_of(last)
    and every at in last.at + 1 - ledger.entries[last.at].size..last.at + 1 {
      @fits_at(ledger, at, pins)
    }
}

// Leaves nothing out.
pub fn Focus.whole() -> Focus { Focus { axis: :position, first: 0, needs: [], windows: [] } }

// Goes back from a stage whose costs are only `wanted` in an interval.
pub fn Focus.new(
  ledger: Ledger,
  last: Stage,
  pins: Pins,
  extents: Extents,
  wanted: Interval,
) -> Focus fails Problem {
  proved require extents.are_for(ledger, pins) and ledger.has_route_of(last)

  claim if succeeds { result.fits(ledger, last, pins.all()) }
  claim if succeeds {
    result.scope(last.at) == Scope { axis: extents.axis, range: range_of(wanted) }
  }

  size = ledger.entries[last.at].size
  first = last.at + 1 - size
  var focus = Focus {
    axis: extents.axis,
    first,
    needs: List.filled(size, wanted),
    windows: List.filled(size, everywhere),
  }

  for at in reverse first..last.at + 1 {
    // Each merge sets the needs of its own two sides, which no other merge shares.
    invariant every later in at..last.at + 1 { focus.fits_at(ledger, later, pins.all()) }

    spec was = focus
    focus.undo_merge(ledger, extents.stage(at), pins, extents)
    proof later_merges_fit(focus, was, ledger, at, last.at, pins.all())
  }

  focus
}

// Returns the positions to keep of the costs that a stage takes in.
pub fn Focus.kept(self, costs: Curve, stage: Stage) -> Interval {
  claim @window(stage.at).is_kept_by(range_of(result), costs.outline())

  if @windows.is_empty() { return everywhere }

  window = @windows[stage.at - @first]
  if @axis == :position { window } else { costs.positions_with_slopes(window) }
}

// Finds what matters of a merge's two sides, once that's known of the merge.
fn Focus.undo_merge(edit self, ledger: Ledger, stage: Stage, pins: Pins, extents: Extents)
    fails Problem {
  proved require extents.are_for(ledger, pins)
    and extents.axis == @axis
    and ledger.has_route_of(stage)

  claim if succeeds { @fits_at(ledger, stage.at, pins.all()) }
  claim if succeeds { differs_inside(self, old self, ledger, stage.at) }

  proof entry_is_merge(ledger, stage.at, pins.all())
  operation = ledger.entries[stage.at].operation
  :curve(merge, _) | :branch(merge) = operation else return

  (index, earlier) = (stage.at - @first, ledger.earlier(stage))
  var whole = @needs[index]
  if merge == :slope { whole = pins.narrowed(whole, ledger.stop(stage), @axis) }
  own = extents.side(whole, extents.taken(ledger, stage, pins), merge)
  var offered = extents.side(whole, extents.of(earlier), merge)
  if merge == :slope { offered = pins.narrowed(offered, ledger.move(stage), @axis) }
  proof if ledger.merge_at(stage.at, pins.all()) is some(told) {
    prove told.axis == merge
    prove range_of(whole).includes(@scope(stage.at).pinned(told.stop).range)
    prove range_of(extents.of(earlier)).includes(extent_of(told.own, @axis))
    prove range_of(own).includes(told.own_scope(@scope(stage.at)).range)
    prove range_of(offered).includes(told.offered_scope(@scope(stage.at)).range)
  }

  @needs[earlier.at - @first] = own
  if operation is :branch(_) { @needs[index - 1] = offered }
  @windows[index] = if merge == @axis { offered } else { everywhere }
}
