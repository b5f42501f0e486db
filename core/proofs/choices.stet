// Each operation on curves finds the lowest costs of its choices.
part of choices

pub proof fn costs_at(choices: Choices, costs: Outline, goal: Goal) {
  require choices.has_costs(costs)
  claim choices.can_reach(goal.value, goal.budget) == costs.affords(goal.value, goal.budget)
}

pub proof fn restriction_narrows(now: Outline, was: Outline, pinned: [Int], value: Int) {
  require now.is_valid(), is_within_limit(value), is_restricted(now, was, value, value)
  require pinned.size > 0, obeys(value, pinned)
  claim is_narrowed(now, was, pinned)

  prove now.allows(now.first.position) and not now.allows(value - 1) and not now.allows(value + 1)
}

pub spec fn are_merged(now: Outline, a: Outline, b: Outline, axis: Axis) -> Bool {
  now.is_valid()
    and a.is_valid()
    and b.is_valid()
    and if axis == :position { is_sum(now, a, b) } else { is_merge(now, a, b, :slope) }
}

// Three curves are straight past the limit, so a sum holds even where no Int could go.
pub proof fn sum_at(now: Outline, a: Outline, b: Outline, x: Int) {
  require are_merged(now, a, b, :position)
  claim now.allows(x) == (a.allows(x) and b.allows(x))
  claim if now.allows(x) { now.cost(x) == a.cost(x) + b.cost(x) }

  spec near = min(max(x, -max_coordinate - 1), max_coordinate + 1)
  merge_at(now, a, b, :position, near)
  if x != near {
    straight_beyond(now, near, x)
    straight_beyond(a, near, x)
    straight_beyond(b, near, x)
  }
}

proof fn straight_beyond(outline: Outline, near: Int, x: Int) {
  require outline.is_valid(), x < near < -max_coordinate or max_coordinate < near < x
  claim outline.allows(x) == outline.allows(near),
    outline.allows(near + 1) or not outline.allows(near)
  claim outline.cost(x) == outline.cost(near) + outline.across(:position, near) * (x - near)

  outline_facts(outline, :position)
  across_bounds(outline, :position, near)
  height_outside(outline, :position, near)
}

// No share makes a merge cheaper than its curve says.
pub proof fn no_share_is_cheaper(
  now: Outline,
  a: Outline,
  b: Outline,
  axis: Axis,
  x: Int,
  share: Int,
) {
  require are_merged(now, a, b, axis)

  spec rest = rest_of(x, share, axis)
  claim if a.allows(rest) and b.allows(share) and (axis == :slope or share == x) {
    now.affords(x, a.cost(rest) + b.cost(share))
  }

  if axis == :position {
    sum_at(now, a, b, x)
  } else if a.allows(rest) and b.allows(share) {
    merge_is_cheapest(now, a, b, rest, share)
  }
}

pub spec fn best_share(now: Outline, a: Outline, b: Outline, axis: Axis, x: Int) -> Int {
  opaque

  if axis == :position { x } else { some_share(now, a, b, x) }
}

pub proof fn best_share_is_paid(now: Outline, a: Outline, b: Outline, axis: Axis, x: Int) {
  require are_merged(now, a, b, axis), now.allows(x)

  spec share = best_share(now, a, b, axis, x)
  spec rest = rest_of(x, share, axis)
  claim a.allows(rest), b.allows(share), axis == :slope or share == x
  claim now.cost(x) == a.cost(rest) + b.cost(share)

  if axis == :position { sum_at(now, a, b, x) } else { merge_is_reached(now, a, b, x) }
}

// A merge reaches a goal if its two sides can share it like this.
pub spec fn can_share(axis: Axis, own: Choices, taken: Choices, goal: Goal, share: Goal) -> Bool {
  taken.can_reach(share.value, share.budget)
    and (axis == :slope or share.value == goal.value)
    and own.can_reach(rest_of(goal.value, share.value, axis), goal.budget - share.budget)
}

pub spec fn Goal.without(self, share: Goal, axis: Axis) -> Goal {
  Goal { value: rest_of(@value, share.value, axis), budget: @budget - share.budget }
}

pub proof fn reached_by(axis: Axis, own: Choices, taken: Choices, goal: Goal, share: Goal) {
  require can_share(axis, own, taken, goal, share)

  spec (merged, rest) = (Choices.merged(axis, own, taken), goal.without(share, axis))
  claim merged.can_reach(goal.value, goal.budget)

  prove every own_way: Way, taken_way: Way {
    if is_at_most(own.paid(rest.value, own_way), rest.budget)
        and is_at_most(taken.paid(share.value, taken_way), share.budget) {
      merged.can_reach(goal.value, goal.budget)
    }
  } by {
    prove is_at_most(merged.paid(goal.value, :shared(share.value, own_way, taken_way)), goal.budget)
  }
}

pub proof fn not_reached(axis: Axis, own: Choices, taken: Choices, goal: Goal) {
  require every share: Goal { not can_share(axis, own, taken, goal, share) }

  spec merged = Choices.merged(axis, own, taken)
  claim not merged.can_reach(goal.value, goal.budget)

  prove every way: Way { not is_at_most(merged.paid(goal.value, way), goal.budget) } by {
    if is_at_most(merged.paid(goal.value, way), goal.budget)
        and way is :shared(value, _, taken_way) {
      prove can_share(axis, own, taken, goal, Goal {
        value,
        budget: taken.paid(value, taken_way) else 0,
      })
    }
  }
}

pub proof fn pinned_reach(free: Choices, pinned: [Int], value: Int, budget: Int) {
  claim Choices.pinned(free, pinned).can_reach(value, budget)
    == (obeys(value, pinned) and free.can_reach(value, budget))
}

pub proof fn priced_costs(costs: Outline) {
  spec choices = Choices.priced(costs)
  claim choices.has_costs(costs)
}

pub proof fn lowest_of_costs(choices: Choices, costs: Outline, best: Int) {
  require choices.has_costs(costs), costs.is_valid(), is_within_limit(best), costs.allows(best)
  require not costs.has_cheaper_neighbor(best)
  claim choices.has_lowest_cost(costs.cost(best))

  outline_facts(costs, :position)
  height_grows(costs, :position, best)
  height_grows(costs, :position, best - 1)
  prove every budget: Amount {
    choices.can_finish(budget.value) == (costs.cost(best) <= budget.value)
  } by {
    if costs.cost(best) <= budget.value {
      costs_at(choices, costs, Goal { value: best, budget: budget.value })
      finished_at(choices, Amount { value: best }, budget.value)
    } else {
      prove every end: Amount { not choices.can_reach(end.value, budget.value) } by {
        costs_at(choices, costs, Goal { value: end.value, budget: budget.value })
        if costs.allows(end.value) { stays_above(costs, :position, best, 0, end.value) }
      }
    }
  }
}

pub proof fn finished_at(choices: Choices, end: Amount, budget: Int) {
  require choices.can_reach(end.value, budget)
  claim choices.can_finish(budget)
}
