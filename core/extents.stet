// The positions that each stage of a plan can get to, which its curves' ends are enough to tell.
import ./interval { Interval, everywhere }
import ./ledger { Ledger, Stage }
import ./pins { Pins }
import ./problem { Problem }

// An interval for each of a ledger's entries, which has every position that the limits and pins so
// far allow.
pub type Extents { intervals: List<Interval> }

// Fails if it finds that the pins can't all be met.
pub fn Extents.new(ledger: Ledger, pins: Pins) -> Extents fails Problem {
  var intervals = List<Interval>()
  intervals.reserve_exact(ledger.entries.size)
  for at, route in ledger.routes() {
    intervals.push(next_extent(intervals, ledger, Stage { at, route }, pins))
  }

  Extents { intervals }
}

// Rules nothing out.
pub fn Extents.unlimited(ledger: Ledger) -> Extents {
  Extents { intervals: List.filled(ledger.entries.size, everywhere) }
}

pub fn Extents.of(self, stage: Stage) -> Interval { @intervals[stage.at] }

fn next_extent(found: [Interval], ledger: Ledger, stage: Stage, pins: Pins) -> Interval
    fails Problem {
  (merge, offered) = match ledger.entries[stage.at].operation {
    :start(_, costs) => return pins.narrowed(costs.range(), ledger.stop(stage))
    :curve(along, curve) => (along, curve.range())
    :branch(along) => (along, found[stage.at - 1])
  }

  own = found[ledger.earlier(stage).at]
  if merge == :position { return own.cut_to(offered) }

  taken = pins.narrowed(offered, ledger.move(stage))
  pins.narrowed(own.plus(taken), ledger.stop(stage))
}
