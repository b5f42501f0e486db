// The costs outside a stage stand for the whole of the rest of the plan, wherever the place is
// pinned.
part of what_if

spec data Question { story: Story, place: Place, pins: [Pin] }

// Some value of the choices is within the budget, once the costs outside are paid too.
spec fn can_total(choices: Choices, outside: Outline, budget: Int) -> Bool {
  opaque

  any end: Amount { totals_at(choices, outside, budget, end) }
}

spec fn totals_at(choices: Choices, outside: Outline, budget: Int, end: Amount) -> Bool {
  outside.allows(end.value) and choices.can_reach(end.value, budget - outside.cost(end.value))
}

spec fn surrounds(outside: Outline, story: Story, route: Int, asked: Question) -> Bool {
  opaque

  every extra: Pin, budget: Amount { agrees(outside, story, route, asked, extra, budget.value) }
}

spec fn agrees(
  outside: Outline,
  story: Story,
  route: Int,
  asked: Question,
  extra: Pin,
  budget: Int,
) -> Bool {
  extra.place != asked.place
    or choices_of(asked.story, 0, asked.pins + [extra]).can_finish(budget)
      == can_total(choices_of(story, route, asked.pins + [extra]), outside, budget)
}

// The costs outside have taken in one side of a merge.
spec fn took_side(now: Outline, was: Outline, side: Choices, axis: Axis) -> Bool {
  opaque

  every kept: Choices, budget: Amount {
    can_total(:merged(axis, kept, side), was, budget.value) == can_total(kept, now, budget.value)
  }
}

proof fn side_is_taken(
  now: Outline,
  was: Outline,
  side: Choices,
  costs: Outline,
  turned: Outline,
  axis: Axis,
) {
  require side.has_costs(costs), are_merged(now, was, turned, axis)
  require if axis == :position { turned == costs } else { is_mirrored(turned, costs) }
  claim took_side(now, was, side, axis)

  spec sign = if axis == :position { 1 } else { -1 }
  prove every kept: Choices, budget: Amount {
    can_total(:merged(axis, kept, side), was, budget.value) == can_total(kept, now, budget.value)
  } by {
    spec merged = Choices.merged(axis, kept, side)
    prove every end: Amount {
      if totals_at(kept, now, budget.value, end) { can_total(merged, was, budget.value) }
    } by {
      spec best = best_share(now, was, turned, axis, end.value)
      spec whole = rest_of(end.value, best, axis)
      best_share_is_paid(now, was, turned, axis, end.value)
      spec share = Goal { value: sign * best, budget: turned.cost(best) }
      reached_by(
        axis,
        kept,
        side,
        Goal { value: whole, budget: budget.value - was.cost(whole) },
        share,
      )
    }

    if not can_total(kept, now, budget.value) {
      prove every end: Amount { not totals_at(merged, was, budget.value, end) } by {
        spec goal = Goal { value: end.value, budget: budget.value - was.cost(end.value) }
        if was.allows(end.value) {
          prove every share: Goal { not can_share(axis, kept, side, goal, share) } by {
            spec rest = rest_of(end.value, share.value, axis)
            no_share_is_cheaper(now, was, turned, axis, rest, sign * share.value)
          }

          not_reached(axis, kept, side, goal)
        }
      }
    }
  }
}

// It makes no difference which side of a merge is which.
proof fn sides_swap(axis: Axis, a: Choices, b: Choices, goal: Goal) {
  claim if Choices.merged(axis, a, b).can_reach(goal.value, goal.budget) {
    Choices.merged(axis, b, a).can_reach(goal.value, goal.budget)
  }

  if not Choices.merged(axis, b, a).can_reach(goal.value, goal.budget) {
    prove every share: Goal { not can_share(axis, a, b, goal, share) } by {
      if can_share(axis, a, b, goal, share) {
        reached_by(axis, b, a, goal, goal.without(share, axis))
      }
    }

    not_reached(axis, a, b, goal)
  }
}

proof fn merged_total(
  now: Outline,
  was: Outline,
  side: Choices,
  kept: Choices,
  axis: Axis,
  budget: Amount,
) {
  require took_side(now, was, side, axis)

  spec (first, second) = (Choices.merged(axis, kept, side), Choices.merged(axis, side, kept))
  claim can_total(first, was, budget.value) == can_total(kept, now, budget.value)
  claim can_total(second, was, budget.value) == can_total(first, was, budget.value)

  prove every end: Amount {
    totals_at(first, was, budget.value, end) == totals_at(second, was, budget.value, end)
  } by {
    spec goal = Goal { value: end.value, budget: budget.value - was.cost(end.value) }
    sides_swap(axis, kept, side, goal)
    sides_swap(axis, side, kept, goal)
  }
}

proof fn pinned_total(now: Outline, was: Outline, free: Choices, pinned: [Int], budget: Int) {
  require is_narrowed(now, was, pinned)
  claim can_total(:pinned(free, pinned), was, budget) == can_total(free, now, budget)
}

// Some choices are those of `free` that have one value.
spec fn are_fixed(fixed: Choices, free: Choices, value: Int, goal: Goal) -> Bool {
  fixed.can_reach(goal.value, goal.budget)
    == (goal.value == value and free.can_reach(goal.value, goal.budget))
}

proof fn fixed_total(
  now: Outline,
  outside: Outline,
  inside: Outline,
  fixed: Choices,
  free: Choices,
  value: Int,
  budget: Int,
) {
  require free.has_costs(inside), are_merged(now, outside, inside, :position)
  require every goal: Goal { are_fixed(fixed, free, value, goal) }
  claim can_total(fixed, outside, budget) == now.affords(value, budget)

  prove every end: Amount {
    totals_at(fixed, outside, budget, end) == (end.value == value and now.affords(value, budget))
  } by {
    sum_at(now, outside, inside, end.value)
  }
}

proof fn pin_is_elsewhere(story: Story, route: Int, pins: [Pin], extra: Pin) {
  require not route <= extra.place.route <= route + story.branch_count()
    or extra.place.route == route and extra.place.number > story.move_count()
  claim choices_of(story, route, pins + [extra]) == choices_of(story, route, pins)

  match story {
    :start(_, _) => {}
    :charged(earlier, _) | :moved(earlier, _) => pin_is_elsewhere(earlier, route, pins, extra)
    :added(earlier, branch) | :combined(earlier, branch) => {
      pin_is_elsewhere(earlier, route, pins, extra)
      pin_is_elsewhere(branch, route + earlier.branch_count() + 1, pins, extra)
    }
  }
}

spec fn is_latest(place: Place, kind: PlaceKind, story: Story, route: Int) -> Bool {
  place.kind == kind and place.number == story.move_count() and place.route == route
}

proof fn pin_fixes_end(story: Story, route: Int, pins: [Pin], extra: Pin, value: Int, way: Way) {
  require is_latest(extra.place, :stop, story, route)
  claim choices_of(story, route, pins + [extra]).paid(value, way)
    == if value == extra.value { choices_of(story, route, pins).paid(value, way) } else { none }

  if story is :added(earlier, branch) {
    pin_is_elsewhere(branch, route + earlier.branch_count() + 1, pins, extra)
  }

  if story is :charged(earlier, _) | :added(earlier, _) and way is :shared(_, own_way, _) {
    pin_fixes_end(earlier, route, pins, extra, value, own_way)
  }
}

spec fn earlier_of(story: Story) -> Story {
  match story {
    :start(_, _) => story
    :charged(earlier, _) | :moved(earlier, _) | :added(earlier, _) | :combined(earlier, _) =>
      earlier
  }
}

// The side that a story's last merge took in.
spec fn taken_by(story: Story, route: Int, pins: [Pin]) -> Choices {
  move = pinned_values(pins, :move, story.move_count(), route)
  next = route + earlier_of(story).branch_count() + 1
  match story {
    :start(_, costs) | :charged(_, costs) => :priced(costs)
    :moved(_, price) => :pinned(:priced(price), move)
    :added(_, branch) => choices_of(branch, next, pins)
    :combined(_, branch) => :pinned(choices_of(branch, next, pins), move)
  }
}

// The search has come to a merge. `outside` was outside its stage, and `opened` has the stop's pins
// too, if the merge is a move.
spec data Visit { story: Story, route: Int, axis: Axis, outside: Outline, opened: Outline }

spec fn Visit.is_for(self, asked: Question) -> Bool {
  surrounds(@outside, @story, @route, asked)
    and not is_latest(asked.place, :stop, @story, @route)
    and if @axis == :position {
      @story is :charged(_, _) | :added(_, _) and @opened == @outside
    } else {
      @story is :moved(_, _) | :combined(_, _)
        and is_narrowed(
          @opened,
          @outside,
          pinned_values(asked.pins, :stop, @story.move_count(), @route),
        )
    }
}

spec fn Visit.own(self, pins: [Pin]) -> Choices { choices_of(earlier_of(@story), @route, pins) }

spec fn Visit.taken(self, pins: [Pin]) -> Choices { taken_by(@story, @route, pins) }

spec fn Visit.next_route(self) -> Int { @route + earlier_of(@story).branch_count() + 1 }

proof fn merge_is_opened(visit: Visit, asked: Question, extra: Pin, budget: Amount) {
  require visit.is_for(asked), extra.place == asked.place

  spec pins = asked.pins + [extra]
  spec merged = Choices.merged(visit.axis, visit.own(pins), visit.taken(pins))
  claim choices_of(asked.story, 0, pins).can_finish(budget.value)
    == can_total(merged, visit.opened, budget.value)

  spec stop = pinned_values(asked.pins, :stop, visit.story.move_count(), visit.route)
  if visit.axis == :slope {
    pinned_total(visit.opened, visit.outside, merged, stop, budget.value)
  }
}

proof fn search_begins(flat: Outline, asked: Question) {
  require flat == free_range(none, none)
  claim surrounds(flat, asked.story, 0, asked)
}

proof fn search_goes_back(now: Outline, visit: Visit, asked: Question) {
  require visit.is_for(asked), took_side(now, visit.opened, visit.taken(asked.pins), visit.axis)
  require visit.axis == :position or not is_latest(asked.place, :move, visit.story, visit.route)
  require visit.story is :charged(_, _) | :moved(_, _) or asked.place.route < visit.next_route()
  claim surrounds(now, earlier_of(visit.story), visit.route, asked)

  prove every extra: Pin, budget: Amount {
    agrees(now, earlier_of(visit.story), visit.route, asked, extra, budget.value)
  } by {
    if extra.place == asked.place {
      merge_is_opened(visit, asked, extra, budget)
      if visit.story is :added(_, branch) | :combined(_, branch) {
        pin_is_elsewhere(branch, visit.next_route(), asked.pins, extra)
      }

      // The extra pin isn't on the side that was taken in, so that side's costs can go outside.
      spec own = visit.own(asked.pins + [extra])
      merged_total(now, visit.opened, visit.taken(asked.pins), own, visit.axis, budget)
    }
  }
}

proof fn search_enters(
  now: Outline,
  shared: Outline,
  branch: Story,
  visit: Visit,
  asked: Question,
) {
  spec move = pinned_values(asked.pins, :move, visit.story.move_count(), visit.route)

  require visit.is_for(asked), took_side(shared, visit.opened, visit.own(asked.pins), visit.axis)
  require visit.story == earlier_of(visit.story).with_branch(visit.axis, branch)
  require asked.place.route >= visit.next_route()
  require if visit.axis == :position { now == shared } else { is_narrowed(now, shared, move) }

  claim surrounds(now, branch, visit.next_route(), asked)

  prove every extra: Pin, budget: Amount {
    agrees(now, branch, visit.next_route(), asked, extra, budget.value)
  } by {
    if extra.place == asked.place {
      spec pins = asked.pins + [extra]
      merge_is_opened(visit, asked, extra, budget)
      pin_is_elsewhere(earlier_of(visit.story), visit.route, asked.pins, extra)
      merged_total(
        shared,
        visit.opened,
        visit.own(asked.pins),
        visit.taken(pins),
        visit.axis,
        budget,
      )
      if visit.axis == :slope {
        pinned_total(now, shared, choices_of(branch, visit.next_route(), pins), move, budget.value)
      }
    }
  }
}

spec fn answers(costs: Outline, asked: Question, extra: Pin, budget: Int) -> Bool {
  extra.place != asked.place
    or choices_of(asked.story, 0, asked.pins + [extra]).can_finish(budget)
      == costs.affords(extra.value, budget)
}

proof fn search_finds_move(
  now: Outline,
  outside: Outline,
  inside: Outline,
  visit: Visit,
  asked: Question,
) {
  require visit.is_for(asked),
    visit.axis == :slope,
    is_latest(asked.place, :move, visit.story, visit.route)
  require took_side(outside, visit.opened, visit.own(asked.pins), :slope)
  require visit.taken(asked.pins).has_costs(inside), are_merged(now, outside, inside, :position)
  claim is_what_if(now, asked.story, asked.place, asked.pins)

  prove every extra: Pin, budget: Amount { answers(now, asked, extra, budget.value) } by {
    if extra.place == asked.place {
      spec (fixed, free) = (visit.taken(asked.pins + [extra]), visit.taken(asked.pins))
      merge_is_opened(visit, asked, extra, budget)
      pin_is_elsewhere(earlier_of(visit.story), visit.route, asked.pins, extra)
      merged_total(outside, visit.opened, visit.own(asked.pins), fixed, :slope, budget)
      prove every goal: Goal { are_fixed(fixed, free, extra.value, goal) } by {
        if free is :pinned(offered, values) {
          pinned_reach(offered, values, goal.value, goal.budget)
          pinned_reach(offered, values + [extra.value], goal.value, goal.budget)
        }
      }

      fixed_total(now, outside, inside, fixed, free, extra.value, budget.value)
    }
  }
}

proof fn search_finds_stop(
  now: Outline,
  outside: Outline,
  inside: Outline,
  story: Story,
  route: Int,
  asked: Question,
) {
  spec free = choices_of(story, route, asked.pins)

  require surrounds(outside, story, route, asked), is_latest(asked.place, :stop, story, route)
  require free.has_costs(inside), are_merged(now, outside, inside, :position)

  claim is_what_if(now, asked.story, asked.place, asked.pins)

  prove every extra: Pin, budget: Amount { answers(now, asked, extra, budget.value) } by {
    if extra.place == asked.place {
      spec fixed = choices_of(story, route, asked.pins + [extra])
      prove every goal: Goal { are_fixed(fixed, free, extra.value, goal) } by {
        prove every way: Way {
          fixed.paid(goal.value, way)
            == if goal.value == extra.value { free.paid(goal.value, way) } else { none }
        } by {
          pin_fixes_end(story, route, asked.pins, extra, goal.value, way)
        }
      }

      fixed_total(now, outside, inside, fixed, free, extra.value, budget.value)
    }
  }
}
