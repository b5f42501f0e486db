// Lemmas about dropping parts of a curve.
part of curve

internal proof fn restriction_is_cut(now: Outline, was: Outline, kept: Range) {
  require now.is_valid(), was.is_valid(), is_usable_range(kept.low, kept.high)
  require is_restricted(now, was, kept.low, kept.high)
  claim is_cut(now, was, kept)

  spec range = free_range(kept.low, kept.high)
  free_range_is_valid(kept.low, kept.high)
  merge_is_restriction(now, was, kept.low, kept.high)
  prove every x: Amount {
    now.allows(x.value) == (was.allows(x.value) and kept.has(x.value))
      and (not now.allows(x.value) or now.cost(x.value) == was.cost(x.value))
  } by {
    sum_at(now, was, range, x.value)
  }
}

// A ray from 0 that covers all of a curve's slopes is never worth moving along.
proof fn ray_is_unused(now: Outline, was: Outline, ray: Outline) {
  require now.is_valid(), was.is_valid(), ray.is_valid(), is_merge(now, was, ray, :slope)
  require ray.first == ray.last, ray.first.position == 0, ray.first.cost == 0
  require ray.covers(:slope, was.first.slope), ray.covers(:slope, was.last.slope)
  claim agree_in(now, was, range_along(was, :position), 0)

  prove every x: Amount {
    if was.allows(x.value) { is_lowered_at(now, was, x, 0) }
  } by {
    spec slope = was.across(:position, x.value)
    facts_at(was, :position, x.value)
    facts_at(ray, :slope, slope)
    passes_both_ways(was, :position, x.value, slope)
    same_slope_is_cheapest(now, was, ray, slope, x.value, 0)
  }
}

proof fn flat_is_added(now: Outline, was: Outline, flat: Outline, amount: Int) {
  require now.is_valid(), was.is_valid(), flat.is_valid(), is_sum(now, was, flat)
  require flat.is_straight(:position), flat.first.slope == 0, flat.first.cost == amount
  claim agree_in(now, was, Range {}, -amount)

  prove every x: Amount { is_lowered_at(now, was, x, -amount) } by {
    sum_at(now, was, flat, x.value)
    height_outside(flat, :position, x.value)
  }
}

internal proof fn touching_is_passing(costs: Outline, tangent: Tangent) {
  require costs.is_valid()
  claim tangent.touches(costs) == costs.passes(:position, tangent.position, tangent.slope)
  claim tangent.touches(costs) == costs.passes(:slope, tangent.slope, tangent.position)

  spec (x, slope) = (tangent.position, tangent.slope)
  height_grows(costs, :position, x - 1)
  if costs.passes(:position, x, slope) { passes_both_ways(costs, :position, x, slope) }
  if costs.passes(:slope, slope, x) { passes_both_ways(costs, :slope, slope, x) }
}

proof fn stretch_is_touched(costs: Outline, slope: Int) {
  require costs.is_valid()
  claim if costs.covers(:slope, slope) and costs.least_with(slope) is some(position) {
    Tangent { position, slope }.touches(costs)
  }

  claim if costs.covers(:slope, slope) and costs.most_with(slope) is some(position) {
    Tangent { position, slope }.touches(costs)
  }

  facts_at(costs, :slope, slope)
  touching_is_passing(costs, Tangent { position: costs.across(:slope, slope - 1), slope })
  touching_is_passing(costs, Tangent { position: costs.across(:slope, slope), slope })
}
