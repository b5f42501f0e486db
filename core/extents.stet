// The positions, or the slopes, that each stage of a plan can have. The ends of its curves are
// enough to tell, so finding them doesn't go through any bends.
import ./interval { Interval }
import ./ledger { Ledger, Stage, entry_is_merge }
import ./pins { Pins }
import ./problem { Problem }
import ./range { range_of }
import ./scope { Scope, extent_of }
import ./step { Axis }

// An interval along the axis for each of a ledger's entries, given the limits and pins so far.
pub type Extents { pub readonly axis: Axis, routes: List<Int>, intervals: List<Interval> }

pub spec fn Extents.are_for(self, ledger: Ledger, pins: Pins) -> Bool {
  @routes.size == ledger.entries.size
    and @intervals.size <= ledger.entries.size
    and (every at, route in @routes { route == ledger.route_at(at) })
    and every at, interval in @intervals {
      range_of(interval).includes(extent_of(ledger.choices(at, pins.all()), @axis))
    }
}

// Fails if it finds that the pins can't all be met.
pub fn Extents.new(ledger: Ledger, pins: Pins, axis: Axis) -> Extents fails Problem {
  claim if succeeds { result.axis == axis and result.are_for(ledger, pins) }

  var extents = Extents { axis, routes: ledger.routes(), intervals: [] }
  extents.intervals.reserve_exact(ledger.entries.size)
  for at in 0..ledger.entries.size {
    invariant extents.axis == axis
      and extents.intervals.size == at
      and extents.are_for(ledger, pins)

    next = extents.next(ledger, extents.stage(at), pins)
    extents.intervals.push(next)
  }

  extents
}

pub fn Extents.stage(self, at: Int) -> Stage { Stage { at, route: @routes[at] } }

pub fn Extents.of(self, stage: Stage) -> Interval { @intervals[stage.at] }

// Returns the extent of the side that a merge took in.
pub fn Extents.taken(self, ledger: Ledger, stage: Stage, pins: Pins) -> Interval fails Problem {
  proved require @are_for(ledger, pins) and ledger.has_route_of(stage)

  claim if succeeds {
    ledger.merge_at(stage.at, pins.all()) is some(merge)
      and range_of(result).includes(extent_of(merge.taken(), @axis))
  }

  proof entry_is_merge(ledger, stage.at, pins.all())
  (merge_axis, offered) = match ledger.entries[stage.at].operation {
    :start(_, _) => panic("the entry is a merge")
    :curve(along, curve) => (along, curve.extent(@axis))
    :branch(along) => (along, @intervals[stage.at - 1])
  }

  if merge_axis == :slope { pins.narrowed(offered, ledger.move(stage), @axis) } else { offered }
}

// Returns where one side of a merge has to be, given where the whole and the other side are.
pub fn Extents.side(self, whole: Interval, other: Interval, merge_axis: Axis) -> Interval
    fails Problem {
  claim if succeeds {
    range_of(result).includes(
      Scope { axis: @axis, range: range_of(whole) }.side(range_of(other), merge_axis).range
    )
  }

  @merged(whole, if merge_axis == @axis { other } else { other.mirrored() }, merge_axis)
}

// A price's slopes aren't counted on as a limit, since one that a focus cuts off has every slope.
fn Extents.merged(self, own: Interval, taken: Interval, merge_axis: Axis) -> Interval
    fails Problem {
  claim if succeeds {
    range_of(result).includes(
      Scope { axis: @axis, range: range_of(own) }.merged(range_of(taken), merge_axis).range
    )
  }

  if merge_axis != @axis {
    own.plus(taken)
  } else if merge_axis == :position {
    own.cut_to(taken)
  } else {
    own
  }
}

fn Extents.next(self, ledger: Ledger, stage: Stage, pins: Pins) -> Interval fails Problem {
  proved require @are_for(ledger, pins) and ledger.has_route_of(stage)

  claim if succeeds {
    range_of(result).includes(extent_of(ledger.choices(stage.at, pins.all()), @axis))
  }

  proof entry_is_merge(ledger, stage.at, pins.all())
  merge_axis = match ledger.entries[stage.at].operation {
    :start(_, costs) => return pins.narrowed(costs.extent(@axis), ledger.stop(stage), @axis)
    :curve(along, _) | :branch(along) => along
  }

  whole = @merged(@of(ledger.earlier(stage)), @taken(ledger, stage, pins), merge_axis)
  if merge_axis == :slope { pins.narrowed(whole, ledger.stop(stage), @axis) } else { whole }
}
