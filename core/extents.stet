// The positions that each stage of a plan can get to, which its curves' ends are enough to tell.
import ./interval { Interval, everywhere }
import ./ledger { Ledger, Stage }
import ./pins { Pins }
import ./problem { Problem }
import ./step { Axis }

// An interval for each of a ledger's entries, which has every position that the limits and pins so
// far allow.
pub type Extents { routes: List<Int>, intervals: List<Interval> }

// Fails if it finds that the pins can't all be met.
pub fn Extents.new(ledger: Ledger, pins: Pins) -> Extents fails Problem {
  var extents = Extents { routes: ledger.routes(), intervals: [] }
  extents.intervals.reserve_exact(ledger.entries.size)
  for at in 0..ledger.entries.size {
    next = extents.next(ledger, extents.stage(at), pins)
    extents.intervals.push(next)
  }

  extents
}

pub fn Extents.stage(self, at: Int) -> Stage { Stage { at, route: @routes[at] } }

pub fn Extents.of(self, stage: Stage) -> Interval { @intervals[stage.at] }

// Returns the extent of the side that a merge took in.
pub fn Extents.taken(self, ledger: Ledger, stage: Stage, pins: Pins) -> Interval fails Problem {
  (merge, offered) = match ledger.entries[stage.at].operation {
    :start(_, _) => panic("the entry is a merge")
    :curve(along, curve) => (along, curve.range())
    :branch(along) => (along, @intervals[stage.at - 1])
  }

  if merge == :slope { pins.narrowed(offered, ledger.move(stage)) } else { offered }
}

// Returns where one side of a merge has to be, given where the whole and the other side are.
pub fn Extents.side(self, whole: Interval, other: Interval, merge: Axis) -> Interval fails Problem {
  if merge == :position { whole.cut_to(other) } else { whole.plus(other.mirrored()) }
}

fn Extents.next(self, ledger: Ledger, stage: Stage, pins: Pins) -> Interval fails Problem {
  merge = match ledger.entries[stage.at].operation {
    :start(_, costs) => return pins.narrowed(costs.range(), ledger.stop(stage))
    :curve(along, _) | :branch(along) => along
  }

  (own, taken) = (@of(ledger.earlier(stage)), @taken(ledger, stage, pins))
  whole = if merge == :position { own.cut_to(taken) } else { own.plus(taken) }
  if merge == :slope { pins.narrowed(whole, ledger.stop(stage)) } else { whole }
}
