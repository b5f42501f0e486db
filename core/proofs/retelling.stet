// A route through a replayed plan is also one through its story, for the same cost, and meets the
// pins.
part of replay

spec data Routes { positions: [Int], branches: [Path] }

spec fn has_routes_of(replayed: Story, story: Story, route: Int, pins: [Pin]) -> Bool {
  opaque

  replayed.label() == story.label()
    and replayed.branch_count() == story.branch_count()
    and every routes: Routes, pin: Pin { passes_on(replayed, story, route, pins, routes, pin) }
}

spec fn passes_on(
  replayed: Story,
  story: Story,
  route: Int,
  pins: [Pin],
  routes: Routes,
  pin: Pin,
) -> Bool {
  cost = replayed.paid(routes.positions, routes.branches) else return true
  story.paid(routes.positions, routes.branches) == cost
    and (not pins.has(pin) or meets(pin, route, routes.positions, routes.branches))
}

proof fn routes_pass_on(
  replayed: Story,
  story: Story,
  route: Int,
  pins: [Pin],
  routes: Routes,
  pin: Pin,
) {
  require has_routes_of(replayed, story, route, pins)
  claim passes_on(replayed, story, route, pins, routes, pin)
  claim replayed.label() == story.label(), replayed.branch_count() == story.branch_count()
  claim story.paid(routes.positions, routes.branches) is none
    or routes.positions.size == story.move_count() + 1
      and routes.branches.size == story.branch_count()

  paid_sizes(story, routes.positions, routes.branches)
}

proof fn pin_is_listed(pins: [Pin], pin: Pin) {
  decreases pins.size
  claim if pins.has(pin) {
    pinned_values(pins, pin.place.kind, pin.place.number, pin.place.route).has(pin.value)
  }

  if pins.size > 0 { pin_is_listed(pins[..pins.size - 1], pin) }
}

proof fn pinned_routes(now: Story, was: Story, pinned: [Int], routes: Routes) {
  require is_end_pinned(now, was, pinned)
  claim now.label() == was.label(), now.branch_count() == was.branch_count()
  claim if now.paid(routes.positions, routes.branches) is some(cost) {
    was.paid(routes.positions, routes.branches) == cost
      and routes.positions.last() is some(end)
      and obeys(end, pinned)
  }
}

proof fn start_is_retold(now: Story, start: Story, route: Int, pins: [Pin]) {
  spec stop = pinned_values(pins, :stop, 0, route)

  require start is :start(_, _), is_end_pinned(now, start, stop)

  claim has_routes_of(now, start, route, pins)
}

proof fn limit_is_retold(
  now: Story,
  was: Story,
  kept: Range,
  told: Story,
  route: Int,
  pins: [Pin],
) {
  require has_routes_of(was, told, route, pins), now.is_limited(was, kept.low, kept.high)
  claim has_routes_of(now, told, route, pins)
}

proof fn charge_is_retold(steps: Merging, told: Story, route: Int, pins: [Pin]) {
  require has_routes_of(steps.own.story, told, route, pins),
    is_cut(steps.cut.costs(), steps.offered.costs(), steps.kept)

  spec (now, story) =
    (Story.charged(steps.own.story, steps.cut.costs()), Story.charged(told, steps.offered.costs()))
  claim has_routes_of(now, story, route, pins)
}

proof fn move_is_retold(steps: Merging, told: Story, route: Int, pins: [Pin]) {
  spec (own, now, price) = (steps.own.story, steps.now.story, steps.offered.costs())
  spec move = pinned_values(pins, :move, told.move_count() + 1, route)
  spec stop = pinned_values(pins, :stop, told.move_count() + 1, route)

  require has_routes_of(own, told, route, pins), is_cut(steps.cut.costs(), price, steps.kept)
  require is_narrowed(steps.taken.costs(), steps.cut.costs(), move),
    is_end_pinned(now, :moved(own, steps.taken.costs()), stop)

  spec story = Story.moved(told, price)
  claim has_routes_of(now, story, route, pins)

  prove every routes: Routes, pin: Pin { passes_on(now, story, route, pins, routes, pin) } by {
    spec positions = routes.positions
    pin_is_listed(pins, pin)
    if positions.size > 1 {
      spec before = positions[..positions.size - 1]
      routes_pass_on(own, told, route, pins, Routes { ..routes, positions: before }, pin)
    }
  }
}

proof fn branch_is_retold(
  own: Story,
  taken: Story,
  narrowed: Story,
  now: Story,
  told: (Story, Story),
  axis: Axis,
  route: Int,
  pins: [Pin],
) {
  spec count = told.0.branch_count()
  spec number = told.0.move_count() + 1
  spec move = if axis == :slope { pinned_values(pins, :move, number, route) } else { [] }
  spec stop = if axis == :slope { pinned_values(pins, :stop, number, route) } else { [] }

  require has_routes_of(own, told.0, route, pins),
    has_routes_of(taken, told.1, route + count + 1, pins)
  require is_end_pinned(narrowed, taken, move),
    is_end_pinned(now, own.with_branch(axis, narrowed), stop)

  spec story = told.0.with_branch(axis, told.1)
  claim has_routes_of(now, story, route, pins)

  prove every routes: Routes, pin: Pin { passes_on(now, story, route, pins, routes, pin) } by {
    spec (positions, branches) = (routes.positions, routes.branches)
    pin_is_listed(pins, pin)
    if positions.size > 0 and branches.size > count {
      spec before = if axis == :slope { positions[..positions.size - 1] } else { positions }
      spec outer = Routes { positions: before, branches: branches[..count] }
      spec inner = Routes { positions: branches[count].positions, branches: branches[count + 1..] }
      routes_pass_on(own, told.0, route, pins, outer, pin)
      pinned_routes(narrowed, taken, move, inner)

      // The branch meets the pins on its own routes.
      routes_pass_on(taken, told.1, route + count + 1, pins, inner, pin)
    }
  }
}

pub proof fn replay_is_obeyed(
  plan: Account,
  story: Story,
  pins: [Pin],
  positions: [Int],
  branches: [Path],
) {
  require has_best_routes_of(plan, story, pins), plan.story.paid(positions, branches) is not none
  claim story.paid(positions, branches) == plan.story.paid(positions, branches)
  claim every pin in pins { meets(pin, 0, positions, branches) }
}
