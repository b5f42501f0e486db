// Each way to take one side of a merge into the costs outside it finds that side's cheapest share.
part of outside

// The merge's position, given the kept side's and the taken side's.
pub spec fn whole_of(kept: Amount, share: Amount, axis: Axis) -> Int {
  if axis == :position { kept.value } else { kept.value + share.value }
}

// What the outside and the taken side charge for such positions, or none if they aren't allowed.
pub spec fn cost_by(
  outside: Raised,
  side: Outline,
  axis: Axis,
  kept: Amount,
  share: Amount,
) -> Int? {
  opaque

  whole = whole_of(kept, share, axis)
  if axis == :position and share != kept { return none }
  if not outside.allows(whole) or not side.allows(share.value) { return none }
  outside.cost(whole) + side.cost(share.value)
}

spec fn is_no_dearer(
  now: Raised,
  was: Raised,
  side: Outline,
  axis: Axis,
  x: Amount,
  share: Amount,
) -> Bool {
  cost = cost_by(was, side, axis, x, share) else return true
  now.allows(x.value) and now.cost(x.value) <= cost
}

spec fn has_share(now: Raised, was: Raised, side: Outline, axis: Axis, x: Amount) -> Bool {
  opaque

  not now.allows(x.value)
    or any share: Amount { cost_by(was, side, axis, x, share) == now.cost(x.value) }
}

// At each position within reach, no share is cheaper than the new cost, and one is as cheap.
pub spec fn took_costs(now: Raised, was: Raised, side: Outline, axis: Axis, reach: Range) -> Bool {
  opaque

  (every x: Amount, share: Amount {
    not reach.has(x.value) or is_no_dearer(now, was, side, axis, x, share)
  }) and every x: Amount { not reach.has(x.value) or has_share(now, was, side, axis, x) }
}

spec fn took_curve(now: Outline, was: Outline, side: Outline, axis: Axis, reach: Range) -> Bool {
  took_costs(Raised { costs: now }, Raised { costs: was }, side, axis, reach)
}

pub proof fn taken_at(
  now: Raised,
  was: Raised,
  side: Outline,
  axis: Axis,
  reach: Range,
  x: Amount,
  share: Amount,
) {
  require took_costs(now, was, side, axis, reach)
  claim if reach.has(x.value) {
    is_no_dearer(now, was, side, axis, x, share) and has_share(now, was, side, axis, x)
  }
}

proof fn sum_is_taken(sum: Outline, outer: Outline, side: Outline, reach: Range) {
  require are_merged(sum, outer, side, :position)
  claim took_curve(sum, outer, side, :position, reach)

  spec (now, was) = (Raised { costs: sum }, Raised { costs: outer })
  prove every x: Amount, share: Amount { is_no_dearer(now, was, side, :position, x, share) } by {
    sum_at(sum, outer, side, x.value)
  }

  prove every x: Amount { has_share(now, was, side, :position, x) }
}

proof fn move_is_taken(
  merged: Outline,
  outer: Outline,
  side: Outline,
  turned: Outline,
  reach: Range,
) {
  require is_mirrored(turned, side), are_merged(merged, outer, turned, :slope)
  claim took_curve(merged, outer, side, :slope, reach)

  spec (now, was) = (Raised { costs: merged }, Raised { costs: outer })
  prove every x: Amount, share: Amount { is_no_dearer(now, was, side, :slope, x, share) } by {
    no_share_is_cheaper(merged, outer, turned, :slope, x.value, -share.value)
  }

  prove every x: Amount { has_share(now, was, side, :slope, x) } by {
    if merged.allows(x.value) {
      spec best = best_share(merged, outer, turned, :slope, x.value)
      best_share_is_paid(merged, outer, turned, :slope, x.value)
      prove cost_by(was, side, :slope, x, Amount { value: -best }) == now.cost(x.value)
    }
  }
}

proof fn mirrored_move_is_taken(
  back: Outline,
  outer: Outline,
  side: Outline,
  turned: Outline,
  merged: Outline,
  cut: Outline,
  reach: Range,
) {
  require is_mirrored(turned, outer), are_merged(merged, side, turned, :slope)
  require is_cut(cut, merged, reach.mirrored()), is_mirrored(back, cut)
  claim took_curve(back, outer, side, :slope, reach)

  spec (now, was) = (Raised { costs: back }, Raised { costs: outer })
  prove every x: Amount, share: Amount {
    if reach.has(x.value) { is_no_dearer(now, was, side, :slope, x, share) }
  } by {
    cut_at(cut, merged, reach.mirrored(), Amount { value: -x.value })
    no_share_is_cheaper(merged, side, turned, :slope, -x.value, -x.value - share.value)
  }

  prove every x: Amount {
    if reach.has(x.value) { has_share(now, was, side, :slope, x) }
  } by {
    if back.allows(x.value) {
      spec best = best_share(merged, side, turned, :slope, -x.value)
      best_share_is_paid(merged, side, turned, :slope, -x.value)
      prove cost_by(was, side, :slope, x, Amount { value: -x.value - best }) == now.cost(x.value)
    }
  }
}

// A side's costs only count at the shares that could join the reach to the outside.
proof fn straight_side_is_taken(
  merged: Outline,
  outer: Outline,
  straight: Outline,
  side: Outline,
  reach: Range,
  wanted: Range,
) {
  require took_curve(merged, outer, straight, :slope, reach), agree_in(straight, side, wanted, 0)
  require wanted.includes(range_along(outer, :position).plus(reach.mirrored()))
  claim took_curve(merged, outer, side, :slope, reach)

  spec (now, was) = (Raised { costs: merged }, Raised { costs: outer })
  prove every x: Amount, share: Amount {
    if reach.has(x.value) {
      cost_by(was, side, :slope, x, share) == cost_by(was, straight, :slope, x, share)
    }
  }
}

// What's taken off the curves has gone into the base.
proof fn drops_are_restored(
  now: Raised,
  merged: Outline,
  was: Raised,
  lowered: Outline,
  side: Outline,
  drop: Int,
  axis: Axis,
  reach: Range,
) {
  spec last_drop = now.base - was.base - drop

  require took_curve(merged, was.costs, lowered, axis, reach)
  require agree_in(lowered, side, Range {}, drop), agree_in(now.costs, merged, Range {}, last_drop)

  claim took_costs(now, was, side, axis, reach)

  prove every x: Amount {
    if reach.has(x.value) { has_share(now, was, side, axis, x) }
  }
}

pub spec fn is_total(total: Outline, outside: Raised, inside: Outline) -> Bool {
  opaque

  every x: Amount { is_total_at(total, outside, inside, x) }
}

spec fn is_total_at(total: Outline, outside: Raised, inside: Outline, x: Amount) -> Bool {
  total.allows(x.value) == (outside.allows(x.value) and inside.allows(x.value))
    and (not total.allows(x.value)
      or total.cost(x.value) == outside.cost(x.value) + inside.cost(x.value))
}
