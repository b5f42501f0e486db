// Each entry that's replayed keeps a plan true to its story and its pins.
part of replay

spec fn is_pinned(now: Account, was: Account, pinned: [Int]) -> Bool {
  is_narrowed(now.costs, was.costs, pinned) and is_end_pinned(now.story, was.story, pinned)
}

proof fn start_is_replayed(start: Account, now: Account, label: Int, route: Int, pins: [Pin]) {
  spec stop = pinned_values(pins, :stop, 0, route)

  require start.story == :start(label, start.costs), is_pinned(now, start, stop)

  claim retells(now, start.story, route, pins)

  start_is_retold(now.story, start.story, route, pins)
  priced_costs(start.costs)
}

proof fn charge_is_replayed(
  own: Account,
  now: Account,
  told: Story,
  penalty: Outline,
  route: Int,
  pins: [Pin],
) {
  require retells(own, told, route, pins)
  require are_merged(now.costs, own.costs, penalty, :position),
    now.story == :charged(own.story, penalty)
  claim retells(now, :charged(told, penalty), route, pins)

  priced_costs(penalty)
  merged_costs(
    :position,
    choices_of(told, route, pins),
    :priced(penalty),
    own.costs,
    penalty,
    now.costs,
  )
}

proof fn move_is_replayed(
  own: Account,
  moved: Account,
  now: Account,
  told: Story,
  price: Outline,
  narrowed: Outline,
  route: Int,
  pins: [Pin],
) {
  spec move = pinned_values(pins, :move, told.move_count() + 1, route)
  spec stop = pinned_values(pins, :stop, told.move_count() + 1, route)

  require retells(own, told, route, pins), is_narrowed(narrowed, price, move)
  require are_merged(moved.costs, own.costs, narrowed, :slope)
  require moved.story == :moved(own.story, narrowed), is_pinned(now, moved, stop)

  claim retells(now, :moved(told, price), route, pins)

  spec (earlier, amounts) = (choices_of(told, route, pins), Choices.pinned(:priced(price), move))
  move_is_retold(own.story, now.story, told, price, narrowed, route, pins)
  priced_costs(price)
  pinned_costs(:priced(price), move, price, narrowed)
  merged_costs(:slope, earlier, amounts, own.costs, narrowed, moved.costs)
}

proof fn sum_is_replayed(
  own: Account,
  taken: Account,
  now: Account,
  told: (Story, Story),
  route: Int,
  pins: [Pin],
) {
  spec next = route + told.0.branch_count() + 1

  require retells(own, told.0, route, pins), retells(taken, told.1, next, pins)
  require are_merged(now.costs, own.costs, taken.costs, :position)
  require now.story == :added(own.story, taken.story)

  claim retells(now, :added(told.0, told.1), route, pins)

  spec (earlier, ends) = (choices_of(told.0, route, pins), choices_of(told.1, next, pins))
  branch_is_retold(own.story, taken.story, taken.story, now.story, told, :position, route, pins)
  merged_costs(:position, earlier, ends, own.costs, taken.costs, now.costs)
}

proof fn sharing_is_replayed(
  own: Account,
  taken: Account,
  narrowed: Account,
  moved: Account,
  now: Account,
  told: (Story, Story),
  route: Int,
  pins: [Pin],
) {
  spec next = route + told.0.branch_count() + 1
  spec move = pinned_values(pins, :move, told.0.move_count() + 1, route)
  spec stop = pinned_values(pins, :stop, told.0.move_count() + 1, route)

  require retells(own, told.0, route, pins), retells(taken, told.1, next, pins)
  require is_pinned(narrowed, taken, move),
    are_merged(moved.costs, own.costs, narrowed.costs, :slope)
  require moved.story == :combined(own.story, narrowed.story), is_pinned(now, moved, stop)

  claim retells(now, :combined(told.0, told.1), route, pins)

  spec (earlier, ends) = (choices_of(told.0, route, pins), choices_of(told.1, next, pins))
  branch_is_retold(own.story, taken.story, narrowed.story, now.story, told, :slope, route, pins)
  pinned_costs(ends, move, taken.costs, narrowed.costs)
  merged_costs(:slope, earlier, :pinned(ends, move), own.costs, narrowed.costs, moved.costs)
}

// A curve's lowest cost is also the lowest of the choices that it stands for.
pub proof fn replay_is_lowest(plan: Account, story: Story, pins: [Pin], end: Int) {
  require retells(plan, story, 0, pins), plan.costs.is_valid()
  claim choices_of(story, 0, pins).has_costs(plan.costs)
  claim if is_within_limit(end)
      and plan.costs.allows(end)
      and not plan.costs.has_cheaper_neighbor(end) {
    choices_of(story, 0, pins).has_lowest_cost(plan.costs.cost(end))
  } by {
    lowest_of_costs(choices_of(story, 0, pins), plan.costs, end)
  }
}
