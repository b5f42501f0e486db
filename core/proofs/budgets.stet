// Lemmas about the positions that are within a budget.
part of curve

spec fn toward(end: End, position: Int) -> Int {
  if end == :latest { position + 1 } else { position - 1 }
}

spec fn is_toward(end: End, from: Int, position: Int) -> Bool {
  if end == :latest { from <= position } else { position <= from }
}

spec fn never_rises(outline: Outline, end: End) -> Bool {
  match end {
    :earliest => outline.lead_in == :position and outline.first.slope >= 0
    :latest => outline.lead_out == :position and outline.last.slope <= 0
  }
}

// On one side of `start`, the positions within the budget are just those as far as `edge`.
spec fn is_budget_end(outline: Outline, budget: Int, start: Int, end: End, edge: Int?) -> Bool {
  is_within_limit(edge else 0) and is_toward(end, start, edge else start) and every x: Amount {
    not is_toward(end, start, x.value)
      or outline.affords(x.value, budget) == is_toward(end, x.value, edge else x.value)
  }
}

proof fn affords_between(outline: Outline, budget: Int, a: Int, x: Int, b: Int) {
  require outline.is_valid(), a <= x <= b or b <= x <= a
  claim if outline.affords(a, budget) and outline.affords(b, budget) { outline.affords(x, budget) }

  facts_at(outline, :position, x)
  height_between(outline, :position, min(a, b), x)
  height_between(outline, :position, x, max(a, b))
}

proof fn cheapest_decides(outline: Outline, cheapest: Int, budget: Int) {
  require outline.is_valid(), outline.passes(:slope, 0, cheapest)
  claim is_within_limit(outline.across(:slope, -1)), is_within_limit(outline.across(:slope, 0))
  claim every x: Amount {
    not outline.affords(x.value, budget) or outline.affords(cheapest, budget)
  } by {
    lowest_is_flat(outline, cheapest, x.value)
  }

  facts_at(outline, :slope, 0)
}

proof fn closed_end_is_right(outline: Outline, budget: Int, start: Int, end: End, edge: Int) {
  require outline.is_valid(), is_within_limit(edge), is_toward(end, start, edge)
  require outline.affords(start, budget), outline.affords(edge, budget)
  require not outline.affords(toward(end, edge), budget)
  claim is_budget_end(outline, budget, start, end, edge)

  prove every x: Amount {
    not is_toward(end, start, x.value)
      or outline.affords(x.value, budget) == is_toward(end, x.value, edge)
  } by {
    if not is_toward(end, x.value, edge) {
      affords_between(outline, budget, start, toward(end, edge), x.value)
    } else if is_toward(end, start, x.value) {
      // A convex curve is within the budget between any two positions that are.
      affords_between(outline, budget, start, x.value, edge)
    }
  }
}

proof fn open_end_is_right(outline: Outline, budget: Int, start: Int, end: End) {
  require outline.is_valid(), outline.affords(start, budget), never_rises(outline, end)
  claim is_budget_end(outline, budget, start, end, none)

  prove every x: Amount {
    not is_toward(end, start, x.value) or outline.affords(x.value, budget)
  } by {
    facts_at(outline, :position, x.value)
    height_between(outline, :position, min(start, x.value), max(start, x.value))
  }
}

proof fn rises_past_budget(outline: Outline, x: Int, budget: Int, end: End) {
  require outline.is_valid(), outline.affords(x, budget), not never_rises(outline, end)
  require not is_within_limit(x), is_toward(end, 0, x)
  decreases budget - outline.cost(x)
  claim outline.has_far_end(budget)

  spec next = toward(end, x)
  facts_at(outline, :position, x)
  if outline.affords(next, budget) { rises_past_budget(outline, next, budget, end) }
}

proof fn falls_to_budget(outline: Outline, x: Int, budget: Int) {
  require outline.is_valid(), not outline.covers(:slope, 0), not outline.affords(x, budget)
  require if outline.last.slope < 0 { x >= max_coordinate } else { x <= -max_coordinate }
  decreases max(outline.cost(x) - budget, 0)
  claim outline.has_far_end(budget)

  spec next = if outline.last.slope < 0 { x + 1 } else { x - 1 }
  facts_at(outline, :position, x)
  if not outline.affords(next, budget) { falls_to_budget(outline, next, budget) }
}
