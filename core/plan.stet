// A curve that remembers its moves, so that the best choices can be traced back.
import ./curve { Curve }
import ./history { History, Route }
import ./problem { Problem }
import ./split { Favored, Layout }

// The best cost of ending at each position, and how to get there. Its operations change `costs` as
// a Curve's do, and fail in the same ways.
pub type Plan { pub readonly costs: Curve, history: History }

// A cheapest sequence of choices. `positions` has the start, and then where each move ends.
//
// `branches` has a route for each plan that was merged in. They're in the order that they were
// merged, and each is followed by its own branches.
pub data Trace { cost: i128, positions: List<Int>, branches: List<Route> }

// Begins a plan, given the cost of starting at each position. If it's merged into another plan, the
// label tells its route from the others in a trace.
pub fn Plan.new(take costs: Curve, label: Int = 0) -> Plan {
  Plan { costs, history: History.new(label) }
}

// Charges a penalty for the current position.
pub inline fn Plan.add(edit self, take penalty: Curve) fails Problem {
  claim if fails { identical(self, old self) }

  @costs.add(penalty)
}

// Requires the current position to be from `low` to `high`. An end that's none is open.
pub inline fn Plan.restrict(edit self, low: Int?, high: Int?) fails Problem {
  claim if fails { identical(self, old self) }

  @costs.restrict(low, high)
}

// Makes a move by any amount that `price` allows, and charges that amount's cost.
pub fn Plan.combine(edit self, take price: Curve) fails Problem {
  claim if fails { identical(self, old self) }

  layout = if @costs.can_splice(price) {
    @history.splice(edit @costs, price, :part)
  } else {
    @merge(price, :part)
  }

  @history.record_move(layout)
}

// Makes a free move by any amount from `least` to `most`. A limit that's none is open.
pub fn Plan.allow_move(edit self, least: Int?, most: Int?) fails Problem {
  claim if fails { identical(self, old self) }

  if (least, most) is (some(from), some(to)) and @costs.try_move(from, to) is some((low, high)) {
    @history.record_free_move(from, to, low, high)
  } else {
    @combine_range(least, most)
  }
}

// Makes a move by exactly this amount.
pub inline fn Plan.shift(edit self, amount: Int) fails Problem {
  claim if fails { identical(self, old self) }

  @costs.shift(amount)
  @history.record_shift(amount)
}

// Takes in another plan, which has to end at this one's current position, and adds its cost.
pub fn Plan.add_plan(edit self, take branch: Plan) fails Problem {
  claim if fails { identical(self, old self) }

  Plan { costs, history } = take branch
  @costs.add(costs)
  @history.record_sum(history)
}

// Takes in another plan, makes a move by the position where that one ends, and adds its cost.
pub fn Plan.combine_plan(edit self, take branch: Plan) fails Problem {
  claim if fails { identical(self, old self) }

  var costs = take branch.costs
  side: Favored = if costs.has_more_steps_than(@costs) { :rest } else { :part }
  layout = if side == :part and @costs.can_splice(costs) {
    @history.splice(edit @costs, costs, side)
  } else if side == :rest and costs.can_splice(@costs) {
    spliced = @history.splice(edit costs, @costs, side)
    @costs = costs
    spliced
  } else {
    @merge(costs, side)
  }

  @history.record_sharing(take branch.history, side, layout)
}

// Returns choices that reach the lowest cost, and end as near to 0 as that allows. Fails with
// :unbounded if there's no lowest cost.
pub fn Plan.trace(self) -> Trace fails Problem { @trace_to(@costs.lowest().positions.nearest(0)) }

// Returns the cheapest choices that end at a position. Where there's a tie, it takes the shortest
// move, beginning with the last. Fails with :infeasible if the plan can't end there, and with
// :overflow if a position on the way is past max_coordinate.
pub fn Plan.trace_to(self, end: Int) -> Trace fails Problem {
  cost = @costs.cost_at(end) else fail :infeasible
  (positions, branches) = @history.routes_to(end)
  Trace { cost, positions, branches }
}

// It's apart from `allow_move` so that the usual call needn't make room for a curve.
fn Plan.combine_range(edit self, least: Int?, most: Int?) fails Problem {
  @combine(Curve.between(least, most))
}

// Combines the costs with another curve, and writes their split. The other curve is the side that's
// favored.
fn Plan.merge(edit self, take other: Curve, side: Favored) -> Layout fails Problem {
  spec (part, rest) = if side == :part {
    (other.outline(), @costs.outline())
  } else {
    (@costs.outline(), other.outline())
  }

  pairings = if side == :part { other.pairings_with(@costs) } else { @costs.pairings_with(other) }
  @costs.combine(other)
  @history.write_split(pairings, side, proof_only(part), proof_only(rest))
}
