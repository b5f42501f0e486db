// Asks generated explained plans their questions, and compares the answers with a script's.
import convex {
  Bend, Curve, ExplainedPlan, ExplainedTrace, Interval, NoSuchPlace, Pin, Place, Problem,
  max_coordinate,
}
import random
import ./support/draws { Draws }
import ./support/outcomes { Outcome, outcome, refusal }
import ./support/script { Numbered, Script, draw_script, exact_sum }

// Half of the plans have numbers that often tie, and the others may have numbers near the limits.
fn each_draws(seed: Int) -> Draws { each(small_draws(seed), Draws.new(seed, spread: 6)) }

fn small_draws(seed: Int) -> Draws {
  Draws { rng: random.new(seed), spread: 4, wide: 1, steep: 1, has_huge_costs: false }
}

fn long_draws(seed: Int) -> Draws { Draws { ..small_draws(seed), has_long_prices: true } }

fn value_at(traced: ExplainedTrace, place: Place) -> Int {
  stops = if place.route == 0 {
    traced.positions
  } else {
    traced.branches[place.route - 1].positions
  }

  stops[place.number] - if place.kind == :move { stops[place.number - 1] } else { 0 }
}

// Most pins are at or near what some trace chooses, so that they can often be met.
fn draw_pins(edit draws: Draws, script: Script, explained: ExplainedPlan) -> List<Pin> {
  places = script.places()
  traced = outcome(
    () => script.billed(script.plan().trace_to(explained.costs.range().nearest(draws.position())))
  )
  List.filled_by(draws.rng.below(5), _ => {
    place = places[draws.rng.below(places.size)]
    near = if traced is :answer(found) { value_at(found, place) } else { draws.position() }
    place.pinned_at(near + if draws.rng.below(3) == 0 { draws.rng.between(-2, 2) } else { 0 })
  })
}

// Asks a question whose places all exist.
fn ask<T: Owned>(question: fn() -> T fails Problem | NoSuchPlace) -> Outcome<T> {
  outcome(() => question() catch NoSuchPlace(missing) { panic("{missing}") })
}

test "an explained plan has an ordinary plan's costs, traces and refusals" (seed: Int) {
  var draws = each_draws(seed)
  (script, explained) = draw_script(edit draws, depth: 2)
  (plan, end) = (script.plan(), draws.position())
  expect ask(() => explained.trace()) == outcome(() => script.billed(plan.trace()))
  expect ask(() => explained.trace_to(end)) == outcome(() => script.billed(plan.trace_to(end)))
}

test "a bill adds up to its trace's cost" (seed: Int) {
  var draws = each_draws(seed)
  (_, explained) = draw_script(edit draws, depth: 2)
  end = explained.costs.range().nearest(draws.position())
  traced = explained.trace_to(end) catch :overflow { return }
  amounts = traced.bill.flat_map(route => route.flat_map(stop => [stop.price, stop.penalties]))
  expect exact_sum(amounts) == traced.cost
}

test "a pinned trace is that of a plan whose places allow only their pins" (seed: Int) {
  var draws = if each(true, false) { each_draws(seed) } else { long_draws(seed) }
  (script, explained) = draw_script(edit draws, depth: 2)
  (pins, end) = (draw_pins(edit draws, script, explained), draws.position())
  best = ask(() => explained.trace(pins))
  expect best == outcome(() => script.billed(script.plan(pins).trace()))
  expect best == ask(() => explained.trace(pins.reversed()))
  expect ask(() => explained.trace_to(end, pins))
    == outcome(() => script.billed(script.plan(pins).trace_to(end)))
  if best is :answer(traced) {
    expect pins.all(pin => value_at(traced, pin.place) == pin.value)
  }
}

test "a plan has just the places that its accepted operations made" (seed: Int) {
  var draws = each_draws(seed)
  (script, explained) = draw_script(edit draws, depth: 2)
  places = script.places()
  for place in places {
    (number, route) =
      (place.number + draws.rng.between(-1, 1), place.route + draws.rng.between(-1, 1))
    near = Place { ..place, number, route }
    if places.has(near) {
      _ = ask(() => explained.trace([near.pinned_at(0)]))
    } else {
      expect explained.trace([near.pinned_at(0)]) fails NoSuchPlace { .. }
      expect explained.what_if(near) fails NoSuchPlace { .. }
    }
  }
}

test "each place's what-if costs are those of plans that have it pinned too" (seed: Int) {
  var draws = each_draws(seed)
  (script, explained) = draw_script(edit draws, depth: 2)
  pins = draw_pins(edit draws, script, explained)
  for place in script.places() {
    compare_what_if(script, explained, place, pins) catch problem {
      // The two work in different orders, so near the limits either may overflow without the other.
      expect problem == :overflow and draws.has_huge_costs
    }
  }
}

test "with long prices, what-if costs are those of plans that pin the place too" (seed: Int) {
  var draws = long_draws(seed)
  (script, explained) = draw_script(edit draws, depth: 1)
  (pins, places) = (draw_pins(edit draws, script, explained), script.places())
  compare_what_if(script, explained, places[draws.rng.below(places.size)], pins)
}

fn compare_what_if(script: Script, explained: ExplainedPlan, place: Place, pins: [Pin])
    fails Problem {
  asked = unless_overflow(ask(() => explained.what_if(place, pins)))
  pinned = script.plan(pins) catch :infeasible {
    expect asked is :refusal(:infeasible)
    return
  }

  possible = value_at(script.billed(pinned.trace_to(pinned.costs.range().nearest(0))), place)
  :answer(curve) = asked else {
    expect asked is :refusal(:unbounded)
    lowest = lowest_with(script, pins, place.pinned_at(possible))
    expect lowest == :refusal(:unbounded)
    return
  }

  for near in [possible] + curve.bends().map(bend => bend.position) {
    for x in near - 1..=near + 1 {
      expected = lowest_with(script, pins, place.pinned_at(x))
      expect outcome(() => curve.cost_at(x) else fail :infeasible) == expected
    }
  }
}

fn lowest_with(script: Script, pins: [Pin], extra: Pin) -> Outcome<i128> fails Problem {
  unless_overflow(outcome(() => script.plan(pins + [extra]).trace().cost))
}

fn unless_overflow<T: Owned>(take found: Outcome<T>) -> Outcome<T> fails Problem {
  if found is :refusal(:overflow) { fail :overflow }
  found
}

const huge_weight = max_coordinate / 4 * 3

// Builds a script's plan, and after each operation charges for each position that it doesn't allow,
// and for each that's outside the stop's interval in `visited`.
fn fenced(
  script: Script,
  visited: Map<Place, Interval>,
  weight: Int,
  route: Int = 0,
) -> ExplainedPlan fails Problem {
  var plan = ExplainedPlan.new(script.start)
  for Numbered { operation, stop, branch_route } in script.numbered(route) {
    match operation {
      :add(penalty) => plan.add(penalty)
      :restrict(low, high) => plan.restrict(low, high)
      :combine(price) => plan.combine(price)
      :allow_move(least, most) => plan.allow_move(least, most)
      :shift(amount) => plan.shift(amount)
      :add_plan(branch) => plan.add_plan(fenced(branch, visited, weight, branch_route))
      :combine_plan(branch) => plan.combine_plan(fenced(branch, visited, weight, branch_route))
    }

    fence(edit plan, plan.costs.range(), weight)
    if visited.get(Place.stop(stop, route)) is some(free) { fence(edit plan, free, weight) }
  }

  plan
}

fn fence(edit plan: ExplainedPlan, free: Interval, weight: Int) {
  if free.low is some(low) { _ = refusal(() => plan.add(Curve.shortfall(low, weight))) }
  if free.high is some(high) { _ = refusal(() => plan.add(Curve.excess(high, weight))) }
}

fn described(curve: Curve) -> (List<Bend>, i128?, i128?) {
  (curve.bends(), curve.cost_at(0), curve.cost_at(1))
}

fn expect_same_curves(plain: ExplainedPlan, charged: ExplainedPlan, places: [Place], pins: [Pin]) {
  for place in places {
    expect ask(() => described(charged.what_if(place, pins)))
      == ask(() => described(plain.what_if(place, pins)))
  }
}

test "penalties where a plan can't get to change no what-if curve or refusal" (seed: Int) {
  var draws = each_draws(seed)
  (script, explained) = draw_script(edit draws, depth: 2)
  pins = draw_pins(edit draws, script, explained)
  (free, charged) = (fenced(script, Map(), weight: 0), fenced(script, Map(), huge_weight))
  expect_same_curves(free, charged, script.places(), pins)
}

test "penalties that only a pin or a later limit avoids change no what-if answer" (seed: Int) {
  var draws = small_draws(seed)
  (script, explained) = draw_script(edit draws, depth: 2)
  pins = draw_pins(edit draws, script, explained)
  var visited = Map<Place, Interval>()
  for place in script.places() {
    if ask(() => explained.what_if(place, pins)) is :answer(curve) {
      visited[place] = curve.range()
    }
  }

  // Building knows nothing of pins or of what comes later, so it may overflow.
  charged = fenced(script, visited, huge_weight) catch :overflow { return }
  expect_same_curves(explained, charged, script.places(), pins)
}
