// The costs outside a stage stand for the whole of the rest of the plan, wherever the place is
// pinned.
part of what_if

spec data WhatIf { story: Story, place: Place, pins: [Pin] }

spec fn Search.asked(self) -> WhatIf {
  WhatIf { story: @ledger.story(), place: @place, pins: @pins.all() }
}

spec fn Search.has_come_to(self, stage: Stage, outside: Outside) -> Bool {
  @ledger.has_route_of(stage)
    and surrounds(outside.raised(), @ledger.story_at(stage), stage.route, @asked())
}

// The place is on this side of a stage's merge.
spec fn Search.is_on(self, side: Side, stage: Stage) -> Bool {
  require @ledger.has_stage(stage)

  story = @ledger.story_at(stage)
  story is not :start(_, _)
    and not is_latest(@place, :stop, story, stage.route)
    and (side == :taken) == is_taken_in(@place, story, stage.route)
}

spec fn Search.is_answered_by(self, costs: Curve) -> Bool {
  is_what_if(costs.outline(), @ledger.story(), @place, @pins.all())
}

spec fn at_positions(range: Range) -> Scope { Scope { axis: :position, range } }

// Some value of the choices is within the budget, once the costs outside are paid too.
spec fn can_total(choices: Choices, outside: Raised, budget: Int) -> Bool {
  opaque

  any end: Amount { totals_at(choices, outside, budget, end) }
}

spec fn totals_at(choices: Choices, outside: Raised, budget: Int, end: Amount) -> Bool {
  outside.allows(end.value) and choices.can_reach(end.value, budget - outside.cost(end.value))
}

spec fn surrounds(outside: Raised, story: Story, route: Int, asked: WhatIf) -> Bool {
  opaque

  every extra: Pin, budget: Amount { agrees(outside, story, route, asked, extra, budget.value) }
}

spec fn agrees(
  outside: Raised,
  story: Story,
  route: Int,
  asked: WhatIf,
  extra: Pin,
  budget: Int,
) -> Bool {
  extra.place != asked.place
    or choices_of(asked.story, 0, asked.pins + [extra]).can_finish(budget)
      == can_total(choices_of(story, route, asked.pins + [extra]), outside, budget)
}

// The costs outside have taken in one side of a merge, for any other side that's within reach.
spec fn took_side(now: Raised, was: Raised, side: Choices, axis: Axis, reach: Range) -> Bool {
  opaque

  every kept: Choices, budget: Amount {
    not reach.includes(extent_of(kept, :position))
      or can_total(:merged(axis, kept, side), was, budget.value)
        == can_total(kept, now, budget.value)
  }
}

proof fn side_is_taken(
  now: Raised,
  was: Raised,
  side: Choices,
  costs: Outline,
  axis: Axis,
  reach: Range,
  wanted: Range,
) {
  require has_costs_in(side, costs, at_positions(wanted)), took_costs(now, was, costs, axis, reach)
  require wanted.includes(at_positions(range_along(was.costs, :position)).side(reach, axis).range)
  claim took_side(now, was, side, axis, reach)

  prove every kept: Choices, budget: Amount {
    if reach.includes(extent_of(kept, :position)) {
      can_total(:merged(axis, kept, side), was, budget.value) == can_total(kept, now, budget.value)
    }
  } by {
    spec merged = Choices.merged(axis, kept, side)
    prove every end: Amount {
      if totals_at(kept, now, budget.value, end) { can_total(merged, was, budget.value) }
    } by {
      goal_is_in_extent(kept, Goal { value: end.value, budget: budget.value - now.cost(end.value) })
      prove every share: Amount {
        if cost_by(was, costs, axis, end, share) == now.cost(end.value) {
          can_total(merged, was, budget.value)
        }
      } by {
        spec whole = whole_of(end, share, axis)
        spec goal = Goal { value: whole, budget: budget.value - was.cost(whole) }
        spec paid = Goal { value: share.value, budget: costs.cost(share.value) }
        reached_by(axis, kept, side, goal, paid)
      }
    }

    if not can_total(kept, now, budget.value) {
      prove every end: Amount { not totals_at(merged, was, budget.value, end) } by {
        spec goal = Goal { value: end.value, budget: budget.value - was.cost(end.value) }
        if was.allows(end.value) {
          prove every share: Goal { not can_share(axis, kept, side, goal, share) } by {
            spec rest = Amount { value: rest_of(end.value, share.value, axis) }
            taken_at(now, was, costs, axis, reach, rest, Amount { value: share.value })
          }

          not_reached(axis, kept, side, goal)
        }
      }
    }
  }
}

// It makes no difference which side of a merge is which.
proof fn sides_swap(axis: Axis, a: Choices, b: Choices, goal: Goal) {
  claim if Choices.merged(axis, a, b).can_reach(goal.value, goal.budget) {
    Choices.merged(axis, b, a).can_reach(goal.value, goal.budget)
  }

  if not Choices.merged(axis, b, a).can_reach(goal.value, goal.budget) {
    prove every share: Goal { not can_share(axis, a, b, goal, share) } by {
      if can_share(axis, a, b, goal, share) {
        reached_by(axis, b, a, goal, goal.without(share, axis))
      }
    }

    not_reached(axis, a, b, goal)
  }
}

proof fn merged_total(
  now: Raised,
  was: Raised,
  side: Choices,
  kept: Choices,
  axis: Axis,
  reach: Range,
  budget: Amount,
) {
  require took_side(now, was, side, axis, reach), reach.includes(extent_of(kept, :position))

  spec (first, second) = (Choices.merged(axis, kept, side), Choices.merged(axis, side, kept))
  claim can_total(first, was, budget.value) == can_total(kept, now, budget.value)
  claim can_total(second, was, budget.value) == can_total(first, was, budget.value)

  prove every end: Amount {
    totals_at(first, was, budget.value, end) == totals_at(second, was, budget.value, end)
  } by {
    spec goal = Goal { value: end.value, budget: budget.value - was.cost(end.value) }
    sides_swap(axis, kept, side, goal)
    sides_swap(axis, side, kept, goal)
  }
}

proof fn pinned_total(now: Raised, was: Raised, free: Choices, pinned: [Int], budget: Int) {
  require now.is_narrowed(was, pinned)
  claim can_total(:pinned(free, pinned), was, budget) == can_total(free, now, budget)
}

// Some choices are those of `free` that have one value.
spec fn are_fixed(fixed: Choices, free: Choices, value: Int, goal: Goal) -> Bool {
  fixed.can_reach(goal.value, goal.budget)
    == (goal.value == value and free.can_reach(goal.value, goal.budget))
}

// A curve adds the costs outside to those of some choices.
spec fn is_answer(now: Outline, outside: Raised, inside: Outline, free: Choices) -> Bool {
  is_total(now, outside, inside)
    and has_costs_in(free, inside, at_positions(range_along(outside.costs, :position)))
}

proof fn fixed_total(
  now: Outline,
  outside: Raised,
  inside: Outline,
  fixed: Choices,
  free: Choices,
  value: Int,
  budget: Int,
) {
  require is_answer(now, outside, inside, free)
  require every goal: Goal { are_fixed(fixed, free, value, goal) }
  claim can_total(fixed, outside, budget) == now.affords(value, budget)
}

proof fn pin_is_elsewhere(story: Story, route: Int, pins: [Pin], extra: Pin) {
  require not route <= extra.place.route <= route + story.branch_count()
    or extra.place.route == route and extra.place.number > story.move_count()
  claim choices_of(story, route, pins + [extra]) == choices_of(story, route, pins)

  match story {
    :start(_, _) => {}
    :charged(earlier, _) | :moved(earlier, _) => pin_is_elsewhere(earlier, route, pins, extra)
    :added(earlier, branch) | :combined(earlier, branch) => {
      pin_is_elsewhere(earlier, route, pins, extra)
      pin_is_elsewhere(branch, route + earlier.branch_count() + 1, pins, extra)
    }
  }
}

spec fn is_latest(place: Place, kind: PlaceKind, story: Story, route: Int) -> Bool {
  place.kind == kind and place.number == story.move_count() and place.route == route
}

proof fn pin_fixes_end(story: Story, route: Int, pins: [Pin], extra: Pin, value: Int, way: Way) {
  require is_latest(extra.place, :stop, story, route)
  claim choices_of(story, route, pins + [extra]).paid(value, way)
    == if value == extra.value { choices_of(story, route, pins).paid(value, way) } else { none }

  if story is :added(earlier, branch) {
    pin_is_elsewhere(branch, route + earlier.branch_count() + 1, pins, extra)
  }

  if story is :charged(earlier, _) | :added(earlier, _) and way is :shared(_, own_way, _) {
    pin_fixes_end(earlier, route, pins, extra, value, own_way)
  }
}

spec fn earlier_of(story: Story) -> Story {
  match story {
    :start(_, _) => story
    :charged(earlier, _) | :moved(earlier, _) | :added(earlier, _) | :combined(earlier, _) =>
      earlier
  }
}

// The route of the branch that a story's last merge took in.
spec fn taken_route(story: Story, route: Int) -> Int {
  route + earlier_of(story).branch_count() + 1
}

spec fn is_last_move(place: Place, story: Story, route: Int) -> Bool {
  story is :moved(_, _) | :combined(_, _) and is_latest(place, :move, story, route)
}

spec fn is_in_branch(place: Place, story: Story, route: Int) -> Bool {
  story is :added(_, _) | :combined(_, _) and place.route >= taken_route(story, route)
}

spec fn is_taken_in(place: Place, story: Story, route: Int) -> Bool {
  is_last_move(place, story, route) or is_in_branch(place, story, route)
}

// The side that a story's last merge took in.
spec fn taken_by(story: Story, route: Int, pins: [Pin]) -> Choices {
  move = pinned_values(pins, :move, story.move_count(), route)
  next = taken_route(story, route)
  match story {
    :start(_, costs) | :charged(_, costs) => :priced(costs)
    :moved(_, price) => :pinned(:priced(price), move)
    :added(_, branch) => choices_of(branch, next, pins)
    :combined(_, branch) => :pinned(choices_of(branch, next, pins), move)
  }
}

spec fn surrounds_side(
  outside: Raised,
  side: Side,
  story: Story,
  route: Int,
  asked: WhatIf,
) -> Bool {
  match side {
    :own => surrounds(outside, earlier_of(story), route, asked)
    :taken => surrounds_taken(outside, story, route, asked)
  }
}

// It's as `surrounds`, for the side that a story's last merge took in.
spec fn surrounds_taken(outside: Raised, story: Story, route: Int, asked: WhatIf) -> Bool {
  opaque

  every extra: Pin, budget: Amount {
    agrees_on_taken(outside, story, route, asked, extra, budget.value)
  }
}

spec fn agrees_on_taken(
  outside: Raised,
  story: Story,
  route: Int,
  asked: WhatIf,
  extra: Pin,
  budget: Int,
) -> Bool {
  extra.place != asked.place
    or choices_of(asked.story, 0, asked.pins + [extra]).can_finish(budget)
      == can_total(taken_by(story, route, asked.pins + [extra]), outside, budget)
}

proof fn taken_side_agrees(
  outside: Raised,
  story: Story,
  route: Int,
  asked: WhatIf,
  extra: Pin,
  budget: Amount,
) {
  require surrounds_taken(outside, story, route, asked)
  claim agrees_on_taken(outside, story, route, asked, extra, budget.value)
}

// The search has come to a merge. `outside` was outside its stage, and `opened` has the stop's pins
// too, if the merge is a move.
spec data Visit { story: Story, route: Int, axis: Axis, outside: Raised, opened: Raised }

spec fn Visit.is_for(self, asked: WhatIf) -> Bool {
  surrounds(@outside, @story, @route, asked)
    and not is_latest(asked.place, :stop, @story, @route)
    and if @axis == :position {
      @story is :charged(_, _) | :added(_, _) and @opened == @outside
    } else {
      @story is :moved(_, _) | :combined(_, _)
        and @opened.is_narrowed(
          @outside,
          pinned_values(asked.pins, :stop, @story.move_count(), @route),
        )
    }
}

spec fn Visit.own(self, pins: [Pin]) -> Choices { choices_of(earlier_of(@story), @route, pins) }

spec fn Visit.taken(self, pins: [Pin]) -> Choices { taken_by(@story, @route, pins) }

spec fn Visit.other_than(self, side: Side, pins: [Pin]) -> Choices {
  if side == :own { @taken(pins) } else { @own(pins) }
}

proof fn merge_is_opened(visit: Visit, asked: WhatIf, extra: Pin, budget: Amount) {
  require visit.is_for(asked), extra.place == asked.place

  spec pins = asked.pins + [extra]
  spec merged = Choices.merged(visit.axis, visit.own(pins), visit.taken(pins))
  claim choices_of(asked.story, 0, pins).can_finish(budget.value)
    == can_total(merged, visit.opened, budget.value)

  spec stop = pinned_values(asked.pins, :stop, visit.story.move_count(), visit.route)
  if visit.axis == :slope {
    pinned_total(visit.opened, visit.outside, merged, stop, budget.value)
  }
}

proof fn search_begins(flat: Raised, asked: WhatIf) {
  require flat == Raised { costs: free_range(none, none) }
  claim surrounds(flat, asked.story, 0, asked)
}

// Another pin never lets a story get further.
proof fn pin_narrows(story: Story, route: Int, pins: [Pin], extra: Pin) {
  spec more = pins + [extra]
  claim extent_of(taken_by(story, route, pins), :position)
    .includes(extent_of(taken_by(story, route, more), :position))
  claim extent_of(choices_of(story, route, pins), :position)
    .includes(extent_of(choices_of(story, route, more), :position))

  match story {
    :start(_, _) => {}
    :charged(earlier, _) | :moved(earlier, _) => pin_narrows(earlier, route, pins, extra)
    :added(earlier, branch) | :combined(earlier, branch) => {
      pin_narrows(earlier, route, pins, extra)
      pin_narrows(branch, route + earlier.branch_count() + 1, pins, extra)
    }
  }
}

// The sides that the code finds for an entry are those of its story.
proof fn merge_has_sides(ledger: Ledger, stage: Stage, pins: [Pin]) {
  require ledger.has_route_of(stage)

  spec (entry, story) = (ledger.entries[stage.at], ledger.story_at(stage))
  claim entry.moves == story.move_count()
  claim (ledger.merge_at(stage.at, pins) is none) == (story is :start(_, _))
  claim (story is :moved(_, _) | :combined(_, _))
    == (entry.operation is :curve(:slope, _) | :branch(:slope))
  claim (story is :added(_, _) | :combined(_, _)) == (entry.operation is :branch(_))
  claim if ledger.merge_at(stage.at, pins) is some(merge) {
    merge.taken() == taken_by(story, stage.route, pins)
      and 0 < stage.at
      and 0 <= ledger.before(stage.at) < stage.at
      and ledger.entries[ledger.before(stage.at)].story == earlier_of(story)
      and ledger.entries[ledger.before(stage.at)].branches == earlier_of(story).branch_count()
      and ledger.route_at(ledger.before(stage.at)) == stage.route
  }

  claim if story is :added(_, branch) | :combined(_, branch) {
    0 < stage.at
      and ledger.entries[stage.at - 1].story == branch
      and ledger.route_at(stage.at - 1) == taken_route(story, stage.route)
  }

  entry_is_sound(ledger, stage.at)
  if stage.at > 0 { entry_is_sound(ledger, ledger.before(stage.at)) }
}

proof fn search_trims(
  now: Raised,
  was: Raised,
  reach: Range,
  story: Story,
  route: Int,
  asked: WhatIf,
) {
  require surrounds(was, story, route, asked),
    now.base == was.base,
    agree_in(now.costs, was.costs, reach, 0)
  require reach.includes(extent_of(choices_of(story, route, asked.pins), :position))
  claim surrounds(now, story, route, asked)

  prove every extra: Pin, budget: Amount {
    agrees(now, story, route, asked, extra, budget.value)
  } by {
    spec choices = choices_of(story, route, asked.pins + [extra])
    pin_narrows(story, route, asked.pins, extra)
    prove every end: Amount {
      totals_at(choices, now, budget.value, end) == totals_at(choices, was, budget.value, end)
    } by {
      goal_is_in_extent(choices, Goal {
        value: end.value,
        budget: budget.value - now.cost(end.value),
      })
    }
  }
}

proof fn search_goes_back(now: Raised, reach: Range, visit: Visit, asked: WhatIf) {
  require visit.is_for(asked),
    took_side(now, visit.opened, visit.taken(asked.pins), visit.axis, reach)
  require not is_taken_in(asked.place, visit.story, visit.route)
  require reach.includes(extent_of(visit.own(asked.pins), :position))
  claim surrounds(now, earlier_of(visit.story), visit.route, asked)

  prove every extra: Pin, budget: Amount {
    agrees(now, earlier_of(visit.story), visit.route, asked, extra, budget.value)
  } by {
    if extra.place == asked.place {
      merge_is_opened(visit, asked, extra, budget)
      if visit.story is :added(_, branch) | :combined(_, branch) {
        pin_is_elsewhere(branch, taken_route(visit.story, visit.route), asked.pins, extra)
      }

      // The extra pin isn't on the side that was taken in, so that side's costs can go outside.
      spec own = visit.own(asked.pins + [extra])
      pin_narrows(earlier_of(visit.story), visit.route, asked.pins, extra)
      merged_total(now, visit.opened, visit.taken(asked.pins), own, visit.axis, reach, budget)
    }
  }
}

proof fn search_goes_aside(now: Raised, reach: Range, visit: Visit, asked: WhatIf) {
  require visit.is_for(asked), is_taken_in(asked.place, visit.story, visit.route)
  require took_side(now, visit.opened, visit.own(asked.pins), visit.axis, reach)
  require reach.includes(extent_of(visit.taken(asked.pins), :position))
  claim surrounds_taken(now, visit.story, visit.route, asked)

  prove every extra: Pin, budget: Amount {
    agrees_on_taken(now, visit.story, visit.route, asked, extra, budget.value)
  } by {
    if extra.place == asked.place {
      spec taken = visit.taken(asked.pins + [extra])
      merge_is_opened(visit, asked, extra, budget)

      // The extra pin isn't on the route's own side, so that side's costs can go outside.
      pin_is_elsewhere(earlier_of(visit.story), visit.route, asked.pins, extra)
      pin_narrows(visit.story, visit.route, asked.pins, extra)
      merged_total(now, visit.opened, visit.own(asked.pins), taken, visit.axis, reach, budget)
    }
  }
}

proof fn search_enters(
  now: Raised,
  shared: Raised,
  story: Story,
  branch: Story,
  route: Int,
  asked: WhatIf,
) {
  spec move = pinned_values(asked.pins, :move, story.move_count(), route)
  spec next = taken_route(story, route)

  require surrounds_taken(shared, story, route, asked), is_in_branch(asked.place, story, route)
  require story == :added(earlier_of(story), branch) and now == shared
    or story == :combined(earlier_of(story), branch) and now.is_narrowed(shared, move)

  claim surrounds(now, branch, next, asked)

  prove every extra: Pin, budget: Amount {
    agrees(now, branch, next, asked, extra, budget.value)
  } by {
    if extra.place == asked.place and story is :combined(_, _) {
      pinned_total(now, shared, choices_of(branch, next, asked.pins + [extra]), move, budget.value)
    }
  }
}

spec fn answers(costs: Outline, asked: WhatIf, extra: Pin, budget: Int) -> Bool {
  extra.place != asked.place
    or choices_of(asked.story, 0, asked.pins + [extra]).can_finish(budget)
      == costs.affords(extra.value, budget)
}

proof fn search_finds_move(
  now: Outline,
  outside: Raised,
  inside: Outline,
  story: Story,
  route: Int,
  asked: WhatIf,
) {
  spec free = taken_by(story, route, asked.pins)

  require surrounds_taken(outside, story, route, asked), is_last_move(asked.place, story, route)
  require is_answer(now, outside, inside, free)

  claim is_what_if(now, asked.story, asked.place, asked.pins)

  prove every extra: Pin, budget: Amount { answers(now, asked, extra, budget.value) } by {
    if extra.place == asked.place {
      spec fixed = taken_by(story, route, asked.pins + [extra])
      taken_side_agrees(outside, story, route, asked, extra, budget)
      if story is :combined(_, branch) {
        pin_is_elsewhere(branch, taken_route(story, route), asked.pins, extra)
      }

      // The extra pin is on this move, so it only fixes the amount.
      prove every goal: Goal { are_fixed(fixed, free, extra.value, goal) } by {
        if free is :pinned(offered, values) {
          pinned_reach(offered, values, goal.value, goal.budget)
          pinned_reach(offered, values + [extra.value], goal.value, goal.budget)
        }
      }

      fixed_total(now, outside, inside, fixed, free, extra.value, budget.value)
    }
  }
}

proof fn search_finds_stop(
  now: Outline,
  outside: Raised,
  inside: Outline,
  story: Story,
  route: Int,
  asked: WhatIf,
) {
  spec free = choices_of(story, route, asked.pins)

  require surrounds(outside, story, route, asked), is_latest(asked.place, :stop, story, route)
  require is_answer(now, outside, inside, free)

  claim is_what_if(now, asked.story, asked.place, asked.pins)

  prove every extra: Pin, budget: Amount { answers(now, asked, extra, budget.value) } by {
    if extra.place == asked.place {
      spec fixed = choices_of(story, route, asked.pins + [extra])
      prove every goal: Goal { are_fixed(fixed, free, extra.value, goal) } by {
        prove every way: Way {
          fixed.paid(goal.value, way)
            == if goal.value == extra.value { free.paid(goal.value, way) } else { none }
        } by {
          pin_fixes_end(story, route, asked.pins, extra, goal.value, way)
        }
      }

      fixed_total(now, outside, inside, fixed, free, extra.value, budget.value)
    }
  }
}
