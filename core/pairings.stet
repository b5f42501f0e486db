// Finding where two curves have the same slopes, which a plan needs to write a move's split.
part of curve

// Returns where this curve and another have each of this one's slopes, from the least up.
internal fn Curve.pairings_with(self, rest: Curve) -> List<Pairing> fails Problem {
  spec part = @outline()
  spec other = rest.outline()

  claim if succeeds { are_pairings(result, part, other) }
  claim if fails { fails :unbounded and not overlap(part, other, :slope) }

  common = @common_extent(rest, :slope)
  var pairings = List<Pairing>(), slope = @first.slope
  proof no_runs_outside(part, other)
  proof outline_facts(part, :slope)
  if @lead_in == :position { @pair_at(slope, rest, edit pairings) }
  @stairs.each_step((at, step) => {
    invariant 0 <= at <= part.steps.size and slope == @first.slope + total(part.steps[..at], :slope)
    invariant are_pairings_until(pairings, part, other, slope + Int(is_listed(part, at)))

    proof no_runs_on_rise(part, other, at)

    if step.run > 0 { @pair_at(slope, rest, edit pairings) }
    slope += step.rise
  })

  if @lead_out == :position and not @is_straight_along(:position) {
    @pair_at(slope, rest, edit pairings)
  }

  prove are_pairings_until(pairings, part, other, max_coordinate + 1)

  // If the rest has none of this curve's slopes, this one's share is the same for every total.
  if pairings.is_empty() { @pair_at(common.nearest(0), rest, edit pairings) }
  proof pairings_are_complete(pairings, part, other)
  pairings
}

// Adds the pairing for one of this curve's slopes, if the rest has it too.
fn Curve.pair_at(self, slope: Int, rest: Curve, edit pairings: List<Pairing>) {
  spec part = @outline()
  spec other = rest.outline()
  proved require is_within_limit(slope) and are_pairings_until(pairings, part, other, slope)

  claim are_pairings_until(pairings, part, other, slope + 1)
  claim if other.covers(:slope, slope) { slope_past(pairings) == slope + 1 }

  if not rest.extent(:slope).has(slope) { return }
  pairings.push(Pairing {
    part: @positions_with_slope(slope),
    rest: rest.positions_with_slope(slope),
    slope: proof_only(slope),
  })
}
