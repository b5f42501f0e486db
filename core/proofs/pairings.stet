// The pairings of two curves leave out no slope that a split needs.
part of curve

// Both curves have a slope, and the part has it between two positions.
spec fn is_shared_run(part: Outline, rest: Outline, slope: Int) -> Bool {
  part.covers(:slope, slope)
    and rest.covers(:slope, slope)
    and (part.least_with(slope) is none or part.least_with(slope) != part.most_with(slope))
}

spec fn has_no_runs(part: Outline, rest: Outline, from: Int, to: Int) -> Bool {
  every slope in from..to { not is_shared_run(part, rest, slope) }
}

// The pairings are in order, and leave out no shared run whose slope is less than `end`.
spec fn are_pairings_until(pairings: [Pairing], part: Outline, rest: Outline, end: Int) -> Bool {
  (every at, pairing in pairings {
    from = slope_past(pairings[..at])
    pairing.is_of(part, rest)
      and from <= pairing.slope
      and has_no_runs(part, rest, from, pairing.slope)
  })
    and slope_past(pairings) <= end
    and has_no_runs(part, rest, slope_past(pairings), end)
}

spec fn slope_past(pairings: [Pairing]) -> Int {
  if pairings.size == 0 { -max_coordinate } else { pairings[pairings.size - 1].slope + 1 }
}

// There's no run at the slopes that a lead or a step rises through.
proof fn no_runs_outside(part: Outline, rest: Outline) {
  require part.is_valid()
  claim has_no_runs(part, rest, -max_coordinate, part.first.slope)
  claim has_no_runs(part, rest, part.last.slope + 1, max_coordinate + 1)
  claim if part.is_straight(:slope) { not is_shared_run(part, rest, part.first.slope) }

  prove every slope in -max_coordinate..max_coordinate + 1 {
    part.first.slope <= slope <= part.last.slope or not is_shared_run(part, rest, slope)
  }
}

proof fn no_runs_on_rise(part: Outline, rest: Outline, at: Int) {
  require part.is_valid(), 0 <= at < part.steps.size

  spec (steps, step) = (part.steps, part.steps[at])
  spec slope = part.first.slope + total(steps[..at], :slope)
  claim has_no_runs(part, rest, slope + 1, slope + step.rise)
  claim part.first.slope <= slope and slope + step.rise <= part.last.slope
  claim total(steps[..at + 1], :slope) == total(steps[..at], :slope) + step.rise
  claim (step.run == 0) == (at == 0 and part.lead_in == :position)
  claim step.rise >= 0, (step.rise == 0) == (at == steps.size - 1 and part.lead_out == :slope)

  outline_facts(part, :slope)
  proper_size(steps[at + 1..])
  prove every inside in slope + 1..slope + step.rise { not is_shared_run(part, rest, inside) } by {
    stretch_at_step(steps, at, inside - part.first.slope)
  }
}

// The unit after a position is on a run.
proof fn unit_is_on_run(part: Outline, rest: Outline, position: Int) {
  require part.is_valid(), part.allows(position), part.allows(position + 1)

  spec slope = part.across(:position, position)
  claim part.passes(:slope, slope, position),
    part.passes(:slope, slope, position + 1),
    is_within_limit(slope)
  claim is_shared_run(part, rest, slope) == rest.covers(:slope, slope)

  facts_at(part, :position, position)
  facts_at(part, :position, position + 1)
  passes_both_ways(part, :position, position, slope)
  passes_both_ways(part, :position, position + 1, slope)
}

proof fn pairings_are_complete(pairings: [Pairing], part: Outline, rest: Outline) {
  require part.is_valid(), rest.is_valid(), pairings.size > 0
  require are_pairings_until(pairings, part, rest, max_coordinate + 1)
  claim are_pairings(pairings, part, rest)

  spec (first, last) = (pairings[0], pairings[pairings.size - 1])
  prove first.is_first(part, rest) by {
    facts_at(part, :slope, first.slope)
    if first.part.low is some(low) and part.allows(low - 1) {
      unit_is_on_run(part, rest, low - 1)
      across_grows(part, :slope, first.slope - 1, part.across(:position, low - 1) - 1)
    }
  }

  prove last.is_last(part, rest) by {
    facts_at(part, :slope, last.slope)
    if last.part.high is some(high) and part.allows(high + 1) {
      unit_is_on_run(part, rest, high)
      across_grows(part, :slope, part.across(:position, high), last.slope)
    }
  }

  prove every at in 1..pairings.size { pairings[at].follows(pairings[at - 1]) } by {
    spec (earlier, later) = (pairings[at - 1].slope, pairings[at].slope)
    facts_at(part, :slope, earlier)
    facts_at(part, :slope, later)
    across_grows(part, :slope, earlier, later - 1)
    spec high = part.across(:slope, earlier)
    if high < part.across(:slope, later - 1) {
      unit_is_on_run(part, rest, high)
      across_grows(part, :slope, part.across(:position, high), earlier)
      across_grows(part, :slope, later - 1, part.across(:position, high) - 1)
    }
  }
}

// The slope where a step starts has had its turn already, as a lead's or as the last run's.
spec fn is_listed(part: Outline, at: Int) -> Bool {
  if at == 0 {
    part.lead_in == :position
  } else {
    at == part.steps.size and part.lead_out == :slope
  }
}
