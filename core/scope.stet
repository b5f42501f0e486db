// What it means for a curve to have some choices' costs only at certain positions, or at certain
// slopes. None of this file is compiled.
import ./choices {
  Choices, Goal, Way, are_merged, best_share, best_share_is_paid, can_share, finished_at,
  is_narrowed, no_share_is_cheaper, not_reached, pinned_reach, priced_costs, reached_by, rest_of,
  sum_at,
}
import ./curve { touching_is_passing }
import ./outline { Amount, Outline, across_bounds, stays_above }
import ./range { Range, is_cut, range_along }
import ./step { Axis }
import ./tangent { Tangent, is_steep_outside }

part proofs/scope

// The positions, or the slopes, that matter.
pub spec data Scope { axis: Axis, range: Range }

pub spec fn Scope.whole() -> Scope { Scope { axis: :position, range: Range {} } }

pub spec fn Scope.pinned(self, values: [Int]) -> Scope {
  value = values.first() else return self
  only = Range { low: value, high: value }
  Scope { ..self, range: if @axis == :slope { Range {} } else { @range.cut_to(only) } }
}

pub spec fn Scope.merged(self, taken: Range, merge_axis: Axis) -> Scope {
  if merge_axis != @axis { return Scope { ..self, range: @range.plus(taken) } }
  if merge_axis == :position { Scope { ..self, range: @range.cut_to(taken) } } else { self }
}

// What matters of one side of a merge, given the other side's extent.
pub spec fn Scope.side(self, other: Range, merge_axis: Axis) -> Scope {
  @merged(if merge_axis == @axis { other } else { other.mirrored() }, merge_axis)
}

// A range that has every position, or every slope, that some choices' costs have.
pub spec fn extent_of(choices: Choices, axis: Axis) -> Range {
  opaque

  match choices {
    :priced(costs) => range_along(costs, axis)
    :pinned(free, values) => Scope { axis, range: extent_of(free, axis) }.pinned(values).range
    :merged(merge_axis, own, taken) =>
      Scope { axis, range: extent_of(own, axis) }.merged(extent_of(taken, axis), merge_axis).range
  }
}

// A curve's costs can all be had, and within a scope nothing beats them.
pub spec fn has_costs_in(choices: Choices, costs: Outline, scope: Scope) -> Bool {
  can_pay(choices, costs) and match scope.axis {
    :position => is_lowest_at(choices, costs, scope.range)
    :slope => is_lowest_along(choices, costs, scope.range)
  }
}

pub spec fn can_pay(choices: Choices, costs: Outline) -> Bool {
  opaque

  every goal: Goal {
    not costs.affords(goal.value, goal.budget) or choices.can_reach(goal.value, goal.budget)
  }
}

pub spec fn is_lowest_at(choices: Choices, costs: Outline, positions: Range) -> Bool {
  opaque

  every goal: Goal {
    not (positions.has(goal.value) and choices.can_reach(goal.value, goal.budget))
      or costs.affords(goal.value, goal.budget)
  }
}

// No choice is below a line that touches the curve at one of some slopes.
pub spec fn is_lowest_along(choices: Choices, costs: Outline, slopes: Range) -> Bool {
  opaque

  every tangent: Tangent, goal: Goal {
    not (slopes.has(tangent.slope) and is_undercut(choices, costs, tangent, goal))
  }
}

spec fn is_undercut(choices: Choices, costs: Outline, tangent: Tangent, goal: Goal) -> Bool {
  tangent.touches(costs)
    and choices.can_reach(goal.value, goal.budget)
    and goal.budget < costs.cost(tangent.position) + tangent.slope * (goal.value - tangent.position)
}

pub spec fn has_slopes_in(costs: Outline, slopes: Range) -> Bool {
  opaque

  every tangent: Tangent { not tangent.touches(costs) or slopes.has(tangent.slope) }
}

// A curve has some choices' costs in a scope, and no slope that a focus didn't allow for.
pub spec fn stands_for(choices: Choices, costs: Outline, scope: Scope) -> Bool {
  has_costs_in(choices, costs, scope)
    and (scope.axis == :position or has_slopes_in(costs, extent_of(choices, :slope)))
}

// Cutting a curve down to some positions loses nothing in a scope.
pub spec fn Scope.is_kept_by(self, kept: Range, costs: Outline) -> Bool {
  if @axis == :position { kept.includes(@range) } else { is_steep_outside(costs, kept, @range) }
}

// The parts of a merge. Only a move has pins of its own, on its amount and on where it stops.
pub spec data Merge { axis: Axis, own: Choices, offered: Choices, move: [Int], stop: [Int] }

pub spec fn Merge.taken(self) -> Choices {
  if @axis == :slope { :pinned(@offered, @move) } else { @offered }
}

pub spec fn Merge.choices(self) -> Choices {
  merged = Choices.merged(@axis, @own, @taken())
  if @axis == :slope { :pinned(merged, @stop) } else { merged }
}

pub spec fn Merge.own_scope(self, whole: Scope) -> Scope {
  whole.pinned(@stop).side(extent_of(@taken(), whole.axis), @axis)
}

pub spec fn Merge.offered_scope(self, whole: Scope) -> Scope {
  whole.pinned(@stop).side(extent_of(@own, whole.axis), @axis).pinned(@move)
}
