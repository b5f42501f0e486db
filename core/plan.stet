// A curve that remembers its moves, so that the best choices can be traced back.
import ./curve { Curve, restriction_is_cut }
import ./history { History }
import ./interval { Interval, everywhere }
import ./outline {
  free_range, free_range_is_valid, is_merge, is_usable_range, is_within_limit, merge_is_symmetric,
}
import ./problem { Problem }
import ./promises {
  is_combined, is_range_reason, is_reason, is_restricted, is_shifted, is_sliding_minimum, is_sum,
  merge_is_combination, merge_is_restriction, merge_is_sliding_minimum,
}
import ./range { is_cut, range_of }
import ./record { Move }
import ./split { Favored, Layout, Split }
import ./story {
  Account, Story, charge_is_traced, move_is_traced, sharing_is_traced, sum_is_traced, traced_to,
}
import ./trace { Trace, paths_of }

// The best cost of ending at each position, and how to get there. Its operations change `costs` as
// a Curve's do, and fail in the same ways.
pub type Plan { pub readonly costs: Curve, history: History, story: ProofOnly<Story> }
  // The history gives a cheapest way through all that the plan has been told, to any end.
  claim @history.is_valid() and @story.is_traced_by(@history.record(), @costs.outline())

// Begins a plan, given the cost of starting at each position. If it's merged into another plan, the
// label tells its route from the others in a trace.
pub fn Plan.new(take costs: Curve, label: Int = 0) -> Plan {
  claim identical(result.costs, costs) and result.story == :start(label, costs.outline())

  spec outline = costs.outline()
  Plan { costs, history: History.new(label), story: proof_only(:start(label, outline)) }
}

// Charges a penalty for the current position.
pub inline fn Plan.add(edit self, take penalty: Curve) fails Problem {
  spec was = (old @costs).outline()
  spec price = (old penalty).outline()

  claim if fails { identical(self, old self) }
  claim if fails problem { is_reason(problem, was, price, :position) }
  claim if succeeds {
    is_sum(@costs.outline(), was, price) and @story == :charged(old @story, price)
  }

  @costs.add(penalty)
  proof charge_is_traced(@story, @history.record(), was, @costs.outline(), price)
  @story = proof_only(:charged(@story, price))
}

// Requires the current position to be from `low` to `high`. An end that's none is open.
pub inline fn Plan.restrict(edit self, low: Int?, high: Int?) fails Problem {
  spec was = (old @costs).outline()
  spec price = free_range(low, high)

  claim if fails { identical(self, old self) }
  claim if fails problem { is_range_reason(problem, was, low, high, :position) }
  claim if succeeds { is_usable_range(low, high) }
  claim if succeeds {
    is_restricted(@costs.outline(), was, low, high) and @story == :charged(old @story, price)
  }

  @costs.restrict(low, high)
  proof {
    merge_is_restriction(@costs.outline(), was, low, high)
    charge_is_traced(@story, @history.record(), was, @costs.outline(), price)
  }

  @story = proof_only(:charged(@story, price))
}

// The same, for an interval.
internal fn Plan.keep(edit self, kept: Interval) fails Problem {
  claim if succeeds {
    is_cut(@costs.outline(), (old @costs).outline(), range_of(kept))
  }

  claim if succeeds { @story.is_limited(old @story, kept.low, kept.high) }

  if kept == everywhere { return }
  @restrict(kept.low, kept.high)
  proof restriction_is_cut(@costs.outline(), (old @costs).outline(), range_of(kept))
}

// Makes a move by any amount that `price` allows, and charges that amount's cost.
pub fn Plan.combine(edit self, take price: Curve) fails Problem {
  spec was = (old @costs).outline()
  spec paid = (old price).outline()

  claim if fails { identical(self, old self) }
  claim if fails problem { is_reason(problem, was, paid, :slope) }
  claim if succeeds {
    is_merge(@costs.outline(), was, paid, :slope) and @story == :moved(old @story, paid)
  }

  claim if succeeds { is_combined(@costs.outline(), was, paid) } by {
    merge_is_combination(@costs.outline(), was, paid)
  }

  spec record = @history.record()
  side: Favored = if price.is_long_beside(@costs) { :rest } else { :part }
  layout = merge(edit @costs, price, side, edit @history)

  spec move = Move.priced(@history.split(layout), side)
  proof move_is_traced(@story, record, was, @costs.outline(), paid, move)
  @history.record_move(side, layout)
  @story = proof_only(:moved(@story, paid))
}

// Makes a free move by any amount from `least` to `most`. A limit that's none is open.
pub fn Plan.allow_move(edit self, least: Int?, most: Int?) fails Problem {
  spec was = (old @costs).outline()
  spec price = free_range(least, most)

  claim if fails { identical(self, old self) }
  claim if fails problem { is_range_reason(problem, was, least, most, :slope) }
  claim if succeeds { @story == :moved(old @story, price) }
  claim if succeeds { is_sliding_minimum(@costs.outline(), was, least, most) } by {
    merge_is_sliding_minimum(@costs.outline(), was, least, most)
  }

  if (least, most) is (some(from), some(to)) and @costs.try_move(from, to) is some((low, high)) {
    proof free_range_is_valid(least, most)
    proof move_is_traced(
      @story,
      @history.record(),
      was,
      @costs.outline(),
      price,
      :free(from, to, low, high),
    )
    @history.record_free_move(from, to, low, high)
    @story = proof_only(:moved(@story, price))
  } else {
    @combine_range(least, most)
  }
}

// Makes a move by exactly this amount.
pub inline fn Plan.shift(edit self, amount: Int) fails Problem {
  spec was = (old @costs).outline()
  spec price = free_range(amount, amount)

  claim if fails { identical(self, old self) }
  claim if fails problem { is_range_reason(problem, was, amount, amount, :slope) }
  claim if succeeds {
    is_shifted(@costs.outline(), was, amount) and @story == :moved(old @story, price)
  }

  @costs.shift(amount)
  spec split = Split { turns: [], least: amount }
  proof move_is_traced(
    @story,
    @history.record(),
    was,
    @costs.outline(),
    price,
    :priced(split, :part),
  )

  @history.record_shift(amount)
  @story = proof_only(:moved(@story, price))
}

// Takes in another plan, which has to end at this one's current position, and adds its cost.
pub fn Plan.add_plan(edit self, take branch: Plan) fails Problem {
  spec own = (old self).account()
  spec other = (old branch).account()

  claim if fails { identical(self, old self) }
  claim if fails problem { is_reason(problem, own.costs, other.costs, :position) }
  claim if succeeds {
    is_sum(@costs.outline(), own.costs, other.costs) and @story == :added(own.story, other.story)
  }

  Plan { costs, history, story: _ } = take branch
  @costs.add(costs)
  proof sum_is_traced(own, other, @costs.outline())
  @history.record_sum(history)
  @story = proof_only(:added(own.story, other.story))
}

// Takes in another plan, makes a move by the position where that one ends, and adds its cost.
pub fn Plan.combine_plan(edit self, take branch: Plan) fails Problem {
  spec own = (old self).account()
  spec other = (old branch).account()

  claim if fails { identical(self, old self) }
  claim if fails problem { is_reason(problem, own.costs, other.costs, :slope) }
  claim if succeeds { @story == :combined(own.story, other.story) }
  claim if succeeds { is_merge(@costs.outline(), own.costs, other.costs, :slope) }
  claim if succeeds { is_combined(@costs.outline(), own.costs, other.costs) } by {
    merge_is_combination(@costs.outline(), own.costs, other.costs)
  }

  side: Favored = if branch.costs.has_more_steps_than(@costs) { :rest } else { :part }
  layout = merge(edit @costs, take branch.costs, side, edit @history)

  proof sharing_is_traced(own, other, @costs.outline(), @history.split(layout), side)
  @history.record_sharing(take branch.history, side, layout)
  @story = proof_only(:combined(own.story, other.story))
}

// Returns choices that reach the lowest cost, and end as near to 0 as that allows. Fails with
// :unbounded if there's no lowest cost, and with :overflow as `trace_to` does.
pub fn Plan.trace(self) -> Trace fails Problem {
  spec costs = @costs.outline()

  claim if succeeds {
    @is_paid_by(result) and every x: Int { not costs.allows(x) or costs.cost(x) >= result.cost }
  }

  claim if succeeds {
    result.positions.last() is some(end)
      and is_within_limit(end)
      and costs.allows(end)
      and costs.cost(end) == result.cost
  }

  claim if succeeds {
    result.positions.last() is some(end) and every x: Int {
      not (costs.allows(x) and costs.cost(x) == result.cost) or max(end, -end) <= max(x, -x)
    }
  }

  claim if fails :unbounded {
    every x: Int { not costs.allows(x) or costs.has_cheaper_neighbor(x) }
  }

  claim if fails :overflow {
    any end: Int {
      costs.allows(end)
        and not @history.record().fits(end)
        and every x: Int { not costs.allows(x) or costs.cost(x) >= costs.cost(end) }
    }
  }

  claim never fails :infeasible | :not_convex(_)

  @trace_to(@costs.lowest().positions.nearest(0))
}

// Returns the cheapest choices that end at a position. Where there's a tie, it takes the shortest
// move, beginning with the last. Fails with :infeasible if the plan can't end there, and with
// :overflow if a position on the way is past max_coordinate.
pub fn Plan.trace_to(self, end: Int) -> Trace fails Problem {
  spec costs = @costs.outline()

  claim if succeeds {
    @is_paid_by(result) and result.positions.last() == end and result.cost == costs.cost(end)
  }

  claim if not costs.allows(end) {
    fails :infeasible
  } else if @history.record().fits(end) {
    succeeds
  } else {
    fails :overflow
  }

  cost = @costs.cost_at(end) else fail :infeasible
  (positions, branches) = @history.routes_to(end)

  // The walk finds the routes that the record says, and a Plan's claim is that those pay the cost.
  proof traced_to(@story, @history.record(), costs, end)
  Trace { cost, positions, branches }
}

// A trace obeys every limit that the plan was given, and what it pays adds up to its cost.
spec fn Plan.is_paid_by(self, traced: Trace) -> Bool {
  @story.paid(traced.positions, paths_of(traced.branches)) == traced.cost
}

internal spec fn Plan.account(self) -> Account {
  Account { story: @story, record: @history.record(), costs: @costs.outline() }
}

// It's apart from `allow_move` so that the usual call needn't make room for a curve.
fn Plan.combine_range(edit self, least: Int?, most: Int?) fails Problem {
  spec was = (old @costs).outline()
  spec price = free_range(least, most)

  claim if fails problem {
    identical(self, old self) and is_range_reason(problem, was, least, most, :slope)
  }

  claim if succeeds {
    is_usable_range(least, most)
      and is_merge(@costs.outline(), was, price, :slope)
      and @story == :moved(old @story, price)
  }

  @combine(Curve.between(least, most))
}

// Combines some costs with another curve, and writes their split. The other curve is the side
// that's favored. The work and the split follow the part, so that should be the smaller curve.
inline fn merge(
  edit costs: Curve,
  take other: Curve,
  side: Favored,
  edit history: History,
) -> Layout fails Problem {
  spec was = (old costs).outline()
  spec price = (old other).outline()
  spec part = if side == :part { price } else { was }
  spec rest = if side == :part { was } else { price }
  proved require history.is_valid()

  claim if fails problem {
    identical(costs, old costs)
      and identical(history, old history)
      and is_reason(problem, was, price, :slope)
  }

  claim if succeeds {
    is_merge(costs.outline(), was, price, :slope)
      and history.took_split(old history, result, part, rest)
  }

  if side == :part and costs.can_splice(other) { return history.splice(edit costs, other, side) }
  if side == :rest and other.can_splice(costs) {
    layout = history.splice(edit other, costs, side)
    costs = other

    // The curves went in the other way round, which gives the same costs.
    proof merge_is_symmetric(costs.outline(), was, price, :slope)
    return layout
  }

  pairings = if side == :part { other.pairings_with(costs) } else { costs.pairings_with(other) }
  costs.combine(other)
  history.write_split(pairings, side, proof_only(part), proof_only(rest))
}
