// Finding the positions that cost no more than a budget.
part of curve

// Returns the positions that cost at most the budget, or none if there aren't any. An end is open
// if the curve stays within the budget forever that way. Fails with :overflow if an end is past
// max_coordinate.
pub fn Curve.within_budget(self, budget: i128) -> Interval? fails Problem {
  spec outline = @outline()

  // It has every position within the budget, however far out, and no other.
  claim if succeeds {
    every x: Amount {
      outline.affords(x.value, budget)
        == (result is some(found) and is_in_range(x.value, found.low, found.high))
    }
  }

  claim if succeeds {
    result is none or result is some(found) and is_usable_range(found.low, found.high)
  }

  claim if fails { fails :overflow and outline.has_far_end(budget) }

  inside = try @affordable_position(budget)
  Interval {
    low: @budget_end(budget, inside, :earliest),
    high: @budget_end(budget, inside, :latest),
  }
}

// Returns some position that's within a budget. Fails if they're all past the limit.
fn Curve.affordable_position(self, budget: i128) -> Int? fails Problem {
  spec outline = @outline()

  claim if fails {
    fails :overflow and outline.has_far_end(budget)
  } else if result is some(position) {
    is_within_limit(position) and outline.affords(position, budget)
  } else {
    every x: Amount { not outline.affords(x.value, budget) }
  }

  if @extent(:slope).has(0) {
    cheapest = @positions_with_slope(0).nearest(0)
    proof cheapest_decides(outline, cheapest, budget)
    return if @affords(cheapest, budget) { cheapest } else { none }
  }

  // The cost falls forever, so it gets within any budget somewhere.
  furthest = if @last.slope < 0 { max_coordinate } else { -max_coordinate }
  if not @affords(furthest, budget) {
    proof falls_to_budget(outline, furthest, budget)
    fail :overflow
  }

  furthest
}

// Returns one end of the positions within a budget, given any one of them. It's found by halving,
// which reads at most 64 costs.
fn Curve.budget_end(self, budget: i128, start: Int, end: End) -> Int? fails Problem {
  spec outline = @outline()
  proved require is_within_limit(start) and outline.affords(start, budget)

  claim if fails {
    fails :overflow and outline.has_far_end(budget)
  } else {
    is_budget_end(outline, budget, start, end, result)
  }

  if @never_rises_toward(end) {
    proof open_end_is_right(outline, budget, start, end)
    return none
  }

  var inside = start
  var outside = if end == :latest { max_coordinate + 1 } else { -max_coordinate - 1 }
  if @affords(outside, budget) {
    proof rises_past_budget(outline, outside, budget, end)
    fail :overflow
  }

  while (outside - inside).abs() > 1 {
    invariant outline.affords(inside, budget) and not outline.affords(outside, budget)
    invariant if end == :latest {
      start <= inside < outside <= max_coordinate + 1
    } else {
      -max_coordinate - 1 <= outside < inside <= start
    }

    middle = inside + (outside - inside) / 2
    if @affords(middle, budget) { inside = middle } else { outside = middle }
  }

  proof closed_end_is_right(outline, budget, start, end, inside)
  inside
}

fn Curve.affords(self, position: Int, budget: i128) -> Bool {
  claim result == @outline().affords(position, budget)

  @cost_at(position) is some(cost) and cost <= budget
}

// Says whether the range goes on forever in one direction, without the cost ever rising.
fn Curve.never_rises_toward(self, end: End) -> Bool {
  match end {
    :earliest => @lead_in == :position and @first.slope >= 0
    :latest => @lead_out == :position and @last.slope <= 0
  }
}
