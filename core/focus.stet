// The part of each curve that can matter to a question, so that a replay can leave out the rest.
//
// Along :position, a penalty only matters where the rest of the plan lets it be. Along :slope, a
// price only matters where it's no steeper than all that later penalties could save. Every cheapest
// route is kept, so ties come out the same.
import ./curve { Curve }
import ./extents { Extents }
import ./interval { Interval, everywhere }
import ./ledger { Ledger, Stage, entries_are_nested, entry_is_merge }
import ./pins { Pins }
import ./place { Pin }
import ./problem { Problem }
import ./range { Range, range_of }
import ./scope { Scope, extent_of }
import ./step { Axis }

part proofs/focus

pub type Focus =
  | whole           // Leaves nothing out.
  | partial(Needs)  // Keeps only what's needed.

// For each entry from `first` on, `stages` has the part of its stage that matters, and `offers` has
// the part to keep of the side that it takes in.
pub type Needs { axis: Axis, first: Int, stages: List<Interval>, offers: List<Interval> }

pub spec fn Focus.scope(self, at: Int) -> Scope {
  if self is :partial(needs) { needs.scope_in(needs.stages, at) } else { Scope.whole() }
}

pub spec fn Focus.kept_scope(self, at: Int) -> Scope {
  if self is :partial(needs) { needs.scope_in(needs.offers, at) } else { Scope.whole() }
}

spec fn Needs.scope_in(self, intervals: [Interval], at: Int) -> Scope {
  Scope { axis: @axis, range: range_of(intervals.get(at - @first) else everywhere) }
}

spec fn Needs.focus(self) -> Focus { :partial(self) }

// A merge gets all that it needs of its sides, and only one along the axis is cut.
pub spec fn Focus.fits_at(self, ledger: Ledger, at: Int, pins: [Pin]) -> Bool {
  opaque

  merge = ledger.merge_at(at, pins) else return true
  offered = merge.offered_scope(@scope(at)).range
  @scope(ledger.before(at)).range.includes(merge.own_scope(@scope(at)).range)
    and (ledger.entries[at].operation is not :branch(_) or @scope(at - 1).range.includes(offered))
    and @kept_scope(at).range
      .includes(if merge.axis == @scope(at).axis { offered } else { Range {} })
}

pub spec fn Focus.fits(self, ledger: Ledger, last: Stage, pins: [Pin]) -> Bool {
  ledger.has_route_of(last)
    and every at in last.at + 1 - ledger.entries[last.at].size..last.at + 1 {
      @fits_at(ledger, at, pins)
    }
}

// Goes back from a stage whose costs are only `wanted` in an interval.
pub fn Focus.new(
  ledger: Ledger,
  last: Stage,
  pins: Pins,
  extents: Extents,
  wanted: Interval,
) -> Focus fails Problem {
  proved require extents.are_for(ledger, pins) and ledger.has_route_of(last)

  claim if succeeds { result.fits(ledger, last, pins.all()) }
  claim if succeeds {
    result.scope(last.at) == Scope { axis: extents.axis, range: range_of(wanted) }
  }

  size = ledger.entries[last.at].size
  first = last.at + 1 - size
  var needs = Needs {
    axis: extents.axis,
    first,
    stages: List.filled(size, wanted),
    offers: List.filled(size, everywhere),
  }

  for at in reverse first..last.at + 1 {
    // Each merge sets the needs of its own two sides, which no other merge shares.
    invariant every later in at..last.at + 1 { needs.focus().fits_at(ledger, later, pins.all()) }

    spec was = needs.focus()
    needs.undo_merge(ledger, extents.stage(at), pins, extents)
    proof later_merges_fit(needs.focus(), was, ledger, at, last.at, pins.all())
  }

  :partial(needs)
}

// Returns the positions to keep of the costs that a stage takes in.
pub fn Focus.kept(self, costs: Curve, stage: Stage) -> Interval {
  claim @kept_scope(stage.at).is_kept_by(range_of(result), costs.outline())

  :partial(needs) = self else return everywhere
  needed = needs.offers[stage.at - needs.first]
  if needs.axis == :position { needed } else { costs.positions_with_slopes(needed) }
}

// Finds what matters of a merge's two sides, once that's known of the merge.
fn Needs.undo_merge(edit self, ledger: Ledger, stage: Stage, pins: Pins, extents: Extents)
    fails Problem {
  proved require extents.are_for(ledger, pins)
    and extents.axis == @axis
    and ledger.has_route_of(stage)

  claim if succeeds { @focus().fits_at(ledger, stage.at, pins.all()) }
  claim if succeeds {
    differs_inside(@focus(), (old self).focus(), ledger, stage.at)
  }

  proof entry_is_merge(ledger, stage.at, pins.all())
  operation = ledger.entries[stage.at].operation
  :curve(merge_axis, _) | :branch(merge_axis) = operation else return

  (index, earlier) = (stage.at - @first, ledger.earlier(stage))
  var whole = @stages[index]
  if merge_axis == :slope { whole = pins.narrowed(whole, ledger.stop(stage), @axis) }
  own = extents.side(whole, extents.taken(ledger, stage, pins), merge_axis)
  var offered = extents.side(whole, extents.of(earlier), merge_axis)
  if merge_axis == :slope { offered = pins.narrowed(offered, ledger.move(stage), @axis) }

  spec scope = @focus().scope(stage.at)
  proof if ledger.merge_at(stage.at, pins.all()) is some(merge) {
    prove merge.axis == merge_axis
    prove range_of(whole).includes(scope.pinned(merge.stop).range)
    prove range_of(extents.of(earlier)).includes(extent_of(merge.own, @axis))
    prove range_of(own).includes(merge.own_scope(scope).range)
    prove range_of(offered).includes(merge.offered_scope(scope).range)
  }

  @stages[earlier.at - @first] = own
  if operation is :branch(_) { @stages[index - 1] = offered }
  @offers[index] = if merge_axis == @axis { offered } else { everywhere }
}
