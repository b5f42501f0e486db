// Each entry that's replayed keeps a plan true to its story and its pins.
part of replay

spec fn is_pinned(now: Account, was: Account, pinned: [Int]) -> Bool {
  is_narrowed(now.costs, was.costs, pinned) and is_end_pinned(now.story, was.story, pinned)
}

proof fn start_is_replayed(
  start: Account,
  now: Account,
  label: Int,
  route: Int,
  pins: [Pin],
  scope: Scope,
) {
  spec stop = pinned_values(pins, :stop, 0, route)

  require start.story == :start(label, start.costs),
    start.costs.is_valid(),
    is_pinned(now, start, stop)

  claim retells(now, start.story, route, pins, scope)

  start_is_retold(now.story, start.story, route, pins)
  priced_in(start.costs, scope.pinned(stop))
  pinned_in(:priced(start.costs), stop, now.costs, start.costs, scope)
}

// What an offer holds, for claims to use.
spec type Terms = curve(Outline) | branch(Account)

spec fn Offer.terms(self) -> Terms {
  match self {
    :curve(curve) => :curve(curve.outline())
    :branch(plan) => :branch(plan.account())
  }
}

spec fn Terms.costs(self) -> Outline {
  match self {
    :curve(costs) => costs
    :branch(plan) => plan.costs
  }
}

spec fn Terms.are_cut(self, was: Terms, kept: Range) -> Bool {
  is_cut(@costs(), was.costs(), kept) and match self {
    :curve(_) => was is :curve(_)
    :branch(plan) =>
      was is :branch(whole) and plan.story.is_limited(whole.story, kept.low, kept.high)
  }
}

spec fn Terms.are_narrowed(self, was: Terms, pinned: [Int]) -> Bool {
  is_narrowed(@costs(), was.costs(), pinned) and match self {
    :curve(_) => was is :curve(_)
    :branch(plan) => was is :branch(free) and is_end_pinned(plan.story, free.story, pinned)
  }
}

spec fn took_terms(now: Account, was: Account, terms: Terms, axis: Axis) -> Bool {
  are_merged(now.costs, was.costs, terms.costs(), axis) and match terms {
    :curve(costs) => now.story == was.story.with_curve(axis, costs)
    :branch(plan) => now.story == was.story.with_branch(axis, plan.story)
  }
}

// They're an entry's own curve, or else a replay of the branch that it takes in.
spec fn is_offered(terms: Terms, ledger: Ledger, at: Int, pins: [Pin], focus: Focus) -> Bool {
  0 < at < ledger.entries.size and match terms {
    :curve(costs) => ledger.entries[at].operation is :curve(_, curve) and curve.outline() == costs
    :branch(plan) => ledger.entries[at].operation is :branch(_)
      and retells_entry(plan, ledger, at - 1, pins, focus)
  }
}

// The terms that are `offered` to a plan are `cut` by the focus, and then narrowed by the move's
// pins before they're `taken`. The `merged` plan is narrowed by the stop's pins.
spec data Merging {
  own: Account,
  offered: Terms,
  kept: Range,
  cut: Terms,
  taken: Terms,
  merged: Account,
  now: Account,
}

spec fn Merging.makes(self, merge: Merge, kept_scope: Scope) -> Bool {
  @offered.costs().is_valid()
    and @cut.costs().is_valid()
    and @cut.are_cut(@offered, @kept)
    and kept_scope.is_kept_by(@kept, @offered.costs())
    and took_terms(@merged, @own, @taken, merge.axis)
    and if merge.axis == :position {
      merge.move.size == 0 and merge.stop.size == 0 and @taken == @cut and @now == @merged
    } else {
      @taken.are_narrowed(@cut, merge.move) and is_pinned(@now, @merged, merge.stop)
    }
}

proof fn merge_has_costs(steps: Merging, merge: Merge, scope: Scope, kept_scope: Scope) {
  spec needed = merge.offered_scope(scope)

  require steps.makes(merge, kept_scope), kept_scope.axis == scope.axis
  require kept_scope.range.includes(if merge.axis == scope.axis { needed.range } else { Range {} })
  require stands_for(merge.own, steps.own.costs, merge.own_scope(scope))
  require stands_for(merge.offered, steps.offered.costs(), needed)

  claim stands_for(merge.choices(), steps.now.costs, scope)

  spec whole = scope.pinned(merge.stop)
  cut_in(merge.offered, steps.cut.costs(), steps.offered.costs(), steps.kept, needed, kept_scope)

  if merge.axis == :slope {
    pinned_in(
      merge.offered,
      merge.move,
      steps.taken.costs(),
      steps.cut.costs(),
      whole.side(extent_of(merge.own, scope.axis), :slope),
    )
  }

  merged_in(
    merge.axis,
    merge.own,
    merge.taken(),
    steps.own.costs,
    steps.taken.costs(),
    steps.merged.costs,
    whole,
  )
  if merge.axis == :slope {
    pinned_in(
      :merged(:slope, merge.own, merge.taken()),
      merge.stop,
      steps.now.costs,
      steps.merged.costs,
      scope,
    )
  }
}

spec fn retells_entry(plan: Account, ledger: Ledger, at: Int, pins: [Pin], focus: Focus) -> Bool {
  entry = ledger.entries.get(at) else return false
  retells(plan, entry.story, ledger.route_at(at), pins, focus.scope(at))
}

proof fn curve_is_replayed(steps: Merging, ledger: Ledger, at: Int, pins: [Pin], focus: Focus) {
  require steps.offered is :curve(_), is_offered(steps.offered, ledger, at, pins, focus)
  require focus.fits_at(ledger, at, pins)
  require ledger.merge_at(at, pins) is some(made) and steps.makes(made, focus.kept_scope(at))
  require retells_entry(steps.own, ledger, at - 1, pins, focus)
  claim retells_entry(steps.now, ledger, at, pins, focus)

  entry_is_sound(ledger, at)
  entry_is_merge(ledger, at, pins)
  spec (told, route, scope) = (ledger.entries[at - 1].story, ledger.route_at(at), focus.scope(at))
  if ledger.merge_at(at, pins) is some(merge) {
    scope_shrinks(merge.own, steps.own.costs, focus.scope(at - 1), merge.own_scope(scope))
    priced_in(steps.offered.costs(), merge.offered_scope(scope))
    merge_has_costs(steps, merge, scope, focus.kept_scope(at))
    if merge.axis == :slope {
      move_is_retold(steps, told, route, pins)
    } else {
      charge_is_retold(steps, told, route, pins)
    }
  }
}

proof fn branch_is_replayed(steps: Merging, ledger: Ledger, at: Int, pins: [Pin], focus: Focus) {
  require steps.offered is :branch(_), is_offered(steps.offered, ledger, at, pins, focus)
  require focus.fits_at(ledger, at, pins)
  require ledger.merge_at(at, pins) is some(made) and steps.makes(made, focus.kept_scope(at))
  require retells_entry(steps.own, ledger, ledger.before(at), pins, focus)
  claim retells_entry(steps.now, ledger, at, pins, focus)

  spec (before, route, scope) = (ledger.before(at), ledger.route_at(at), focus.scope(at))
  entry_is_sound(ledger, at)
  entry_is_sound(ledger, before)
  entry_is_merge(ledger, at, pins)
  spec told: (Story, Story) = (ledger.entries[before].story, ledger.entries[at - 1].story)
  if ledger.merge_at(at, pins) is some(merge) {
    scope_shrinks(merge.own, steps.own.costs, focus.scope(before), merge.own_scope(scope))
    merge_has_costs(steps, merge, scope, focus.kept_scope(at))
    if (steps.offered, steps.cut, steps.taken) is (:branch(offered), :branch(cut), :branch(taken)) {
      spec (own, now) = (steps.own.story, steps.now.story)
      limit_is_retold(cut.story, offered.story, steps.kept, told.1, ledger.route_at(at - 1), pins)
      branch_is_retold(own, cut.story, taken.story, now, told, merge.axis, route, pins)
    }
  }
}

// A curve's lowest cost is also the lowest of the choices that it stands for.
pub proof fn replay_is_lowest(plan: Account, story: Story, pins: [Pin], scope: Scope) {
  require retells(plan, story, 0, pins, scope), plan.costs.is_valid()
  require if scope.axis == :position { scope.range == Range {} } else { scope.range.has(0) }

  spec choices = choices_of(story, 0, pins)
  claim if scope.axis == :position { choices.has_costs(plan.costs) }
  claim has_best_routes_of(plan, story, pins)

  prove every end: Amount {
    if is_lowest(plan.costs, end.value) { choices.has_lowest_cost(plan.costs.cost(end.value)) }
  } by {
    if scope.axis == :position {
      lowest_of_costs(choices, plan.costs, end.value)
    } else {
      lowest_of_slopes(choices, plan.costs, scope.range, end.value)
    }
  }
}

pub proof fn best_route_is_lowest(plan: Account, story: Story, pins: [Pin], end: Amount) {
  require has_best_routes_of(plan, story, pins), is_lowest(plan.costs, end.value)
  claim choices_of(story, 0, pins).has_lowest_cost(plan.costs.cost(end.value))
}
