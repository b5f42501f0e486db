// A plan that keeps every curve that it's given, so that it can explain its choices.
// question.stet says how it answers.
import ./bill { ExplainedTrace, with_bill }
import ./choices { Choices, Goal, choices_of, is_what_if, meets }
import ./curve { Curve }
import ./ledger { Ledger }
import ./outline { Amount, free_range }
import ./place { NoSuchPlace, Pin, Place }
import ./problem { Problem }
import ./promises {
  is_combined, is_range_reason, is_reason, is_restricted, is_shifted, is_sliding_minimum, is_sum,
}
import ./question { Question }
import ./replay { best_route_is_lowest, replay_is_obeyed }
import ./story { Story }
import ./trace { paths_of }

// It takes the same operations as a Plan, and has the same costs, traces and refusals.
pub type ExplainedPlan { pub readonly costs: Curve, ledger: Ledger }

// Begins a plan, given the cost of starting at each position. If it's merged into another plan, a
// trace gives its route the label.
pub fn ExplainedPlan.new(take costs: Curve, label: Int = 0) -> ExplainedPlan {
  claim identical(result.costs, costs) and result.story() == :start(label, costs.outline())

  ExplainedPlan { costs, ledger: Ledger.new(costs, label) }
}

// Charges a penalty for the current position.
pub fn ExplainedPlan.add(edit self, take penalty: Curve) fails Problem {
  spec was = (old @costs).outline()
  spec price = (old penalty).outline()

  claim if fails problem {
    identical(self, old self) and is_reason(problem, was, price, :position)
  }

  claim if succeeds { is_sum(@costs.outline(), was, price) }
  claim if succeeds { @story() == :charged((old self).story(), price) }

  @costs.add(penalty)
  @ledger.record_curve(:position, penalty)
}

// Requires the current position to be from `low` to `high`. An end that's none is open.
pub fn ExplainedPlan.restrict(edit self, low: Int?, high: Int?) fails Problem {
  spec was = (old @costs).outline()

  claim if fails problem {
    identical(self, old self) and is_range_reason(problem, was, low, high, :position)
  }

  claim if succeeds { is_restricted(@costs.outline(), was, low, high) }
  claim if succeeds {
    @story() == :charged((old self).story(), free_range(low, high))
  }

  range = Curve.between(low, high)
  @costs.restrict(low, high)
  @ledger.record_curve(:position, range)
}

// Makes a move by any amount that `price` allows, and charges that amount's cost.
pub fn ExplainedPlan.combine(edit self, take price: Curve) fails Problem {
  spec was = (old @costs).outline()
  spec paid = (old price).outline()

  claim if fails problem {
    identical(self, old self) and is_reason(problem, was, paid, :slope)
  }

  claim if succeeds { is_combined(@costs.outline(), was, paid) }
  claim if succeeds { @story() == :moved((old self).story(), paid) }

  @costs.combine(price)
  @ledger.record_curve(:slope, price)
}

// Makes a free move by any amount from `least` to `most`. A limit that's none is open.
pub fn ExplainedPlan.allow_move(edit self, least: Int?, most: Int?) fails Problem {
  spec was = (old @costs).outline()

  claim if fails problem {
    identical(self, old self) and is_range_reason(problem, was, least, most, :slope)
  }

  claim if succeeds { is_sliding_minimum(@costs.outline(), was, least, most) }
  claim if succeeds {
    @story() == :moved((old self).story(), free_range(least, most))
  }

  price = Curve.between(least, most)
  @costs.allow_move(least, most)
  @ledger.record_curve(:slope, price)
}

// Makes a move by exactly this amount.
pub fn ExplainedPlan.shift(edit self, amount: Int) fails Problem {
  spec was = (old @costs).outline()

  claim if fails problem {
    identical(self, old self) and is_range_reason(problem, was, amount, amount, :slope)
  }

  claim if succeeds { is_shifted(@costs.outline(), was, amount) }
  claim if succeeds {
    @story() == :moved((old self).story(), free_range(amount, amount))
  }

  price = Curve.between(amount, amount)
  @costs.shift(amount)
  @ledger.record_curve(:slope, price)
}

// Takes in another plan, which has to end at this one's current position, and adds its cost.
pub fn ExplainedPlan.add_plan(edit self, take branch: ExplainedPlan) fails Problem {
  spec was = (old @costs).outline()
  spec taken = (old branch).costs.outline()

  claim if fails problem {
    identical(self, old self) and is_reason(problem, was, taken, :position)
  }

  claim if succeeds { is_sum(@costs.outline(), was, taken) }
  claim if succeeds { @story() == :added((old self).story(), (old branch).story()) }

  ExplainedPlan { costs, ledger } = take branch
  @costs.add(costs)
  @ledger.record_branch(:position, ledger)
}

// Takes in another plan, makes a move by the position where that one ends, and adds its cost.
pub fn ExplainedPlan.combine_plan(edit self, take branch: ExplainedPlan) fails Problem {
  spec was = (old @costs).outline()
  spec taken = (old branch).costs.outline()

  claim if fails problem {
    identical(self, old self) and is_reason(problem, was, taken, :slope)
  }

  claim if succeeds { is_combined(@costs.outline(), was, taken) }
  claim if succeeds {
    @story() == :combined((old self).story(), (old branch).story())
  }

  ExplainedPlan { costs, ledger } = take branch
  @costs.combine(costs)
  @ledger.record_branch(:slope, ledger)
}

// Returns the choices that `Plan.trace` would if each pinned place had allowed only its pin, along
// with their bill. Fails with :infeasible if the pins can't all be met.
pub fn ExplainedPlan.trace(self, pins: [Pin] = []) -> ExplainedTrace fails Problem | NoSuchPlace {
  claim if succeeds { @is_followed_by(result, pins) }
  claim if succeeds { @choices(pins).has_lowest_cost(result.cost) }

  plan = Question.new(@ledger, pins).plan_near_lowest()
  traced = plan.trace()
  spec end = Amount { value: traced.positions.last() else 0 }
  proof best_route_is_lowest(plan.account(), @story(), pins, end)
  proof replay_is_obeyed(
    plan.account(),
    @story(),
    pins,
    traced.positions,
    paths_of(traced.branches),
  )
  with_bill(@ledger, traced)
}

// The same, for the cheapest choices that end at a position.
pub fn ExplainedPlan.trace_to(self, end: Int, pins: [Pin] = []) -> ExplainedTrace
    fails Problem | NoSuchPlace {
  claim if succeeds { @is_followed_by(result, pins) }
  claim if succeeds {
    result.positions.last() == end and every goal: Goal {
      goal.value != end
        or @choices(pins).can_reach(goal.value, goal.budget) == (result.cost <= goal.budget)
    }
  }

  plan = Question.new(@ledger, pins).whole_plan()
  traced = plan.trace_to(end)
  proof replay_is_obeyed(
    plan.account(),
    @story(),
    pins,
    traced.positions,
    paths_of(traced.branches),
  )
  with_bill(@ledger, traced)
}

// Returns a curve whose cost at x is the whole plan's lowest, with the place also pinned at x.
// Fails with :infeasible if the pins can't all be met, and with :unbounded if the cost falls
// forever even with the place pinned.
pub fn ExplainedPlan.what_if(self, place: Place, pins: [Pin] = []) -> Curve
    fails Problem | NoSuchPlace {
  claim if succeeds { is_what_if(result.outline(), @story(), place, pins) }

  Question.new(@ledger, pins, places: [place]).what_if(place)
}

spec fn ExplainedPlan.story(self) -> Story { @ledger.story() }

// Every way through the plan that obeys its limits and some pins.
spec fn ExplainedPlan.choices(self, pins: [Pin]) -> Choices { choices_of(@story(), 0, pins) }

// A trace obeys every limit and pin, and what it pays is on its bill and adds up to its cost.
spec fn ExplainedPlan.is_followed_by(self, traced: ExplainedTrace, pins: [Pin]) -> Bool {
  branches = paths_of(traced.branches)
  @story().paid(traced.positions, branches) == traced.cost
    and traced.has_bill_of(@story())
    and every pin in pins { meets(pin, 0, traced.positions, branches) }
}
