// Each operation on curves is right in a scope, if its arguments are right in theirs.
part of scope

pub proof fn priced_in(costs: Outline, scope: Scope) {
  require costs.is_valid()

  spec choices = Choices.priced(costs)
  claim stands_for(choices, costs, scope)

  priced_costs(costs)
  prove every tangent: Tangent, goal: Goal { not is_undercut(choices, costs, tangent, goal) } by {
    if tangent.touches(costs) and costs.allows(goal.value) {
      stays_above(costs, :position, tangent.position, tangent.slope, goal.value)
    }
  }

  prove every tangent: Tangent {
    not tangent.touches(costs) or range_along(costs, :slope).has(tangent.slope)
  } by {
    touching_is_passing(costs, tangent)
  }
}

pub proof fn scope_shrinks(choices: Choices, costs: Outline, wide: Scope, narrow: Scope) {
  require has_costs_in(choices, costs, wide),
    wide.axis == narrow.axis,
    wide.range.includes(narrow.range)
  claim has_costs_in(choices, costs, narrow)
}

proof fn way_is_in_extent(choices: Choices, value: Int, way: Way) {
  claim choices.paid(value, way) is none or extent_of(choices, :position).has(value)

  match choices {
    :priced(_) => {}
    :pinned(free, _) => way_is_in_extent(free, value, way)
    :merged(axis, own, taken) => if way is :shared(share, own_way, taken_way) {
      way_is_in_extent(own, rest_of(value, share, axis), own_way)
      way_is_in_extent(taken, share, taken_way)
    }
  }
}

pub proof fn goal_is_in_extent(choices: Choices, goal: Goal) {
  claim if choices.can_reach(goal.value, goal.budget) {
    extent_of(choices, :position).has(goal.value)
  }

  prove every way: Way {
    choices.paid(goal.value, way) is none or extent_of(choices, :position).has(goal.value)
  } by {
    way_is_in_extent(choices, goal.value, way)
  }
}

pub proof fn paid_at(choices: Choices, costs: Outline, goal: Goal) {
  require can_pay(choices, costs)
  claim if costs.affords(goal.value, goal.budget) { choices.can_reach(goal.value, goal.budget) }
}

proof fn lowest_along(
  choices: Choices,
  costs: Outline,
  slopes: Range,
  tangent: Tangent,
  goal: Goal,
) {
  require is_lowest_along(choices, costs, slopes), slopes.has(tangent.slope)
  claim not is_undercut(choices, costs, tangent, goal)
}

spec fn tangent_at(costs: Outline, position: Int) -> Tangent {
  Tangent { position, slope: costs.across(:position, position) }
}

proof fn has_tangent(costs: Outline, position: Int) {
  require costs.is_valid(), costs.allows(position)
  claim tangent_at(costs, position).touches(costs)

  across_bounds(costs, :position, position)
}

pub proof fn cut_in(
  choices: Choices,
  now: Outline,
  was: Outline,
  kept: Range,
  scope: Scope,
  window: Scope,
) {
  require has_costs_in(choices, was, scope), is_cut(now, was, kept), window.is_kept_by(kept, was)
  require window.axis == scope.axis, window.range.includes(scope.range)
  claim has_costs_in(choices, now, scope)
}

pub proof fn pinned_in(free: Choices, values: [Int], now: Outline, was: Outline, scope: Scope) {
  require has_costs_in(free, was, scope.pinned(values)),
    is_narrowed(now, was, values),
    was.is_valid()

  spec choices = Choices.pinned(free, values)
  claim has_costs_in(choices, now, scope)
  claim if stands_for(free, was, scope.pinned(values)) { stands_for(choices, now, scope) }

  prove every goal: Goal {
    not now.affords(goal.value, goal.budget) or choices.can_reach(goal.value, goal.budget)
  } by {
    pinned_reach(free, values, goal.value, goal.budget)
  }

  if scope.axis == :slope {
    prove every tangent: Tangent {
      if values.size == 0 { tangent.touches(now) == tangent.touches(was) }
    }

    prove every tangent: Tangent, goal: Goal {
      not (scope.range.has(tangent.slope) and is_undercut(choices, now, tangent, goal))
    } by {
      if scope.range.has(tangent.slope) and tangent.touches(now) {
        has_tangent(was, tangent.position)
        spec before = if values.size == 0 { tangent } else { tangent_at(was, tangent.position) }
        lowest_along(free, was, scope.pinned(values).range, before, goal)
      }
    }
  }
}

pub proof fn merged_in(
  axis: Axis,
  own: Choices,
  taken: Choices,
  a: Outline,
  b: Outline,
  now: Outline,
  scope: Scope,
) {
  spec own_scope = scope.side(extent_of(taken, scope.axis), axis)
  spec taken_scope = scope.side(extent_of(own, scope.axis), axis)

  require are_merged(now, a, b, axis),
    stands_for(own, a, own_scope),
    has_costs_in(taken, b, taken_scope)
  require axis == scope.axis or stands_for(taken, b, taken_scope)

  claim stands_for(:merged(axis, own, taken), now, scope)

  merge_is_paid(axis, own, taken, a, b, now)
  if scope.axis == :position {
    merge_is_lowest_at(axis, own, taken, a, b, now, scope)
  } else if axis == :position {
    sum_is_lowest_along(own, taken, a, b, now, scope.range)
  } else {
    move_is_lowest_along(own, taken, a, b, now, scope.range)
  }
}

proof fn merge_is_paid(
  axis: Axis,
  own: Choices,
  taken: Choices,
  a: Outline,
  b: Outline,
  now: Outline,
) {
  require are_merged(now, a, b, axis), can_pay(own, a), can_pay(taken, b)

  spec choices = Choices.merged(axis, own, taken)
  claim can_pay(choices, now)

  prove every goal: Goal {
    if now.affords(goal.value, goal.budget) { choices.can_reach(goal.value, goal.budget) }
  } by {
    spec value = best_share(now, a, b, axis, goal.value)
    spec best = Goal { value, budget: b.cost(value) }
    best_share_is_paid(now, a, b, axis, goal.value)
    reached_by(axis, own, taken, goal, best)
  }
}

proof fn merge_is_lowest_at(
  axis: Axis,
  own: Choices,
  taken: Choices,
  a: Outline,
  b: Outline,
  now: Outline,
  scope: Scope,
) {
  spec own_range = scope.side(extent_of(taken, :position), axis).range
  spec taken_range = scope.side(extent_of(own, :position), axis).range

  require scope.axis == :position, are_merged(now, a, b, axis)
  require is_lowest_at(own, a, own_range), is_lowest_at(taken, b, taken_range)

  spec choices = Choices.merged(axis, own, taken)
  claim is_lowest_at(choices, now, scope.range)

  prove every goal: Goal {
    if scope.range.has(goal.value) and not now.affords(goal.value, goal.budget) {
      not choices.can_reach(goal.value, goal.budget)
    }
  } by {
    prove every share: Goal { not can_share(axis, own, taken, goal, share) } by {
      goal_is_in_extent(taken, share)
      goal_is_in_extent(own, goal.without(share, axis))
      no_share_is_cheaper(now, a, b, axis, goal.value, share.value)
    }

    not_reached(axis, own, taken, goal)
  }
}

// A line that touches a combined curve touches each side at its best share.
proof fn move_is_touched(now: Outline, a: Outline, b: Outline, tangent: Tangent) {
  require are_merged(now, a, b, :slope), tangent.touches(now)

  spec (x, share) = (tangent.position, best_share(now, a, b, :slope, tangent.position))
  claim Tangent { ..tangent, position: x - share }.touches(a)
  claim Tangent { ..tangent, position: share }.touches(b)
  claim now.cost(x) == a.cost(x - share) + b.cost(share)

  best_share_is_paid(now, a, b, :slope, x)
  no_share_is_cheaper(now, a, b, :slope, x - 1, share)
  no_share_is_cheaper(now, a, b, :slope, x + 1, share)
  no_share_is_cheaper(now, a, b, :slope, x - 1, share - 1)
  no_share_is_cheaper(now, a, b, :slope, x + 1, share + 1)
}

proof fn move_is_lowest_along(
  own: Choices,
  taken: Choices,
  a: Outline,
  b: Outline,
  now: Outline,
  slopes: Range,
) {
  spec own_slopes = extent_of(own, :slope)

  require are_merged(now, a, b, :slope), has_slopes_in(a, own_slopes)
  require is_lowest_along(own, a, slopes), is_lowest_along(taken, b, slopes)

  spec choices = Choices.merged(:slope, own, taken)
  claim is_lowest_along(choices, now, slopes), has_slopes_in(now, own_slopes)

  prove every tangent: Tangent, goal: Goal {
    if slopes.has(tangent.slope) and tangent.touches(now) {
      not is_undercut(choices, now, tangent, goal)
    }
  } by {
    move_is_touched(now, a, b, tangent)
    if is_undercut(choices, now, tangent, goal) { not_reached(:slope, own, taken, goal) }
  }

  prove every tangent: Tangent {
    if tangent.touches(now) { own_slopes.has(tangent.slope) }
  } by {
    move_is_touched(now, a, b, tangent)
  }
}

// The part of a sum's tangent that touches its first curve, so that the rest touches the second.
spec fn first_slope(a: Outline, b: Outline, tangent: Tangent) -> Int {
  opaque

  x = tangent.position
  var slope = 0
  if b.allows(x - 1) {
    slope = min(slope, tangent.slope - (b.cost(x) - b.cost(x - 1)))
  }

  if b.allows(x + 1) {
    slope = max(slope, tangent.slope - (b.cost(x + 1) - b.cost(x)))
  }

  if a.allows(x - 1) { slope = max(slope, a.cost(x) - a.cost(x - 1)) }
  if a.allows(x + 1) { slope = min(slope, a.cost(x + 1) - a.cost(x)) }
  slope
}

proof fn sum_is_touched(now: Outline, a: Outline, b: Outline, tangent: Tangent) {
  require are_merged(now, a, b, :position), tangent.touches(now)

  spec (x, slope) = (tangent.position, first_slope(a, b, tangent))
  claim Tangent { ..tangent, slope }.touches(a)
  claim Tangent { ..tangent, slope: tangent.slope - slope }.touches(b)
  claim now.cost(x) == a.cost(x) + b.cost(x)

  sum_at(now, a, b, x - 1)
  sum_at(now, a, b, x)
  sum_at(now, a, b, x + 1)
  has_tangent(a, x)
}

proof fn sum_is_lowest_along(
  own: Choices,
  taken: Choices,
  a: Outline,
  b: Outline,
  now: Outline,
  slopes: Range,
) {
  spec (own_slopes, taken_slopes) = (extent_of(own, :slope), extent_of(taken, :slope))
  spec (own_range, taken_range) =
    (slopes.plus(taken_slopes.mirrored()), slopes.plus(own_slopes.mirrored()))

  require are_merged(now, a, b, :position),
    has_slopes_in(a, own_slopes),
    has_slopes_in(b, taken_slopes)
  require is_lowest_along(own, a, own_range), is_lowest_along(taken, b, taken_range)

  spec choices = Choices.merged(:position, own, taken)
  claim is_lowest_along(choices, now, slopes), has_slopes_in(now, own_slopes.plus(taken_slopes))

  prove every tangent: Tangent {
    if tangent.touches(now) {
      own_slopes.has(first_slope(a, b, tangent))
        and taken_slopes.has(tangent.slope - first_slope(a, b, tangent))
    }
  } by {
    sum_is_touched(now, a, b, tangent)
  }

  prove every tangent: Tangent, goal: Goal {
    if slopes.has(tangent.slope) and tangent.touches(now) {
      not is_undercut(choices, now, tangent, goal)
    }
  } by {
    spec slope = first_slope(a, b, tangent)
    sum_is_touched(now, a, b, tangent)
    if is_undercut(choices, now, tangent, goal) {
      prove every share: Goal { not can_share(:position, own, taken, goal, share) } by {
        // Neither side is below its own part of the line.
        spec (mine, rest) =
          (Tangent { ..tangent, slope }, Tangent { ..tangent, slope: tangent.slope - slope })
        lowest_along(own, a, own_range, mine, goal.without(share, :position))
        lowest_along(taken, b, taken_range, rest, share)
      }

      not_reached(:position, own, taken, goal)
    }
  }
}

// A level line touches a curve where it's lowest.
pub proof fn lowest_of_slopes(choices: Choices, costs: Outline, slopes: Range, best: Int) {
  require can_pay(choices, costs), is_lowest_along(choices, costs, slopes), slopes.has(0)
  require costs.allows(best), not costs.has_cheaper_neighbor(best)
  claim choices.has_lowest_cost(costs.cost(best))

  prove every budget: Amount {
    choices.can_finish(budget.value) == (costs.cost(best) <= budget.value)
  } by {
    if costs.cost(best) <= budget.value {
      paid_at(choices, costs, Goal { value: best, budget: budget.value })
      finished_at(choices, Amount { value: best }, budget.value)
    } else {
      prove every end: Amount { not choices.can_reach(end.value, budget.value) } by {
        spec goal = Goal { value: end.value, budget: budget.value }
        lowest_along(choices, costs, slopes, Tangent { position: best, slope: 0 }, goal)
      }
    }
  }
}
