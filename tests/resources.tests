// What a curve or a plan costs to keep and to change. Bytes stand in for time as well, since they
// can be counted exactly, and walking through a curve allocates for each of its leaves.
import convex { Curve, ExplainedPlan, Place, Plan, max_coordinate }
import random
import sim

const radius = 50_000

// It's enough for a few leaves, and is less than one byte for each of a large curve's bends.
const few_bytes = 40_000

// Returns a curve with a bend at every position within the radius. Its range may or may not end.
fn each_large() -> Curve {
  var curve = Curve.from_table(-radius, List.filled_by(2 * radius + 1, at => (at - radius).pow(2)))
  if each(false, true) { curve.combine(Curve.distance(0, 2 * radius)) }
  curve
}

// These keep all of a large curve's bends. Some can be spliced in, or take a splice, and some
// can't.
fn each_small() -> Curve {
  each(
    Curve.between(-radius, radius),
    Curve.between(-radius, none),
    Curve.distance(3, 4 * radius),
    Curve.only_at(7),
  )
}

// Returns the two in either order, in a list from which they can be taken without a copy.
fn each_order<T: Owned>(take a: T, take b: T) -> List<T> {
  if each(true, false) { [a, b] } else { [b, a] }
}

// Returns the bytes that a copy of a value takes.
fn size_of<T: Owned + Copy>(value: T) -> Int {
  var copies = List<T>()
  copies.reserve(1)
  sim.bytes_allocated(() => copies.push(value))
}

fn history_size(plan: Plan) -> Int { size_of(plan) - size_of(plan.costs) }

test "merging two curves works on the smaller, whichever is merged into which" {
  var curves = each_order(each_large(), each_small()), curve = curves.remove(0)
  is_sum = each(true, false)
  bytes = sim.bytes_allocated(() => {
    if is_sum { curve.add(curves.remove(0)) } else { curve.combine(curves.remove(0)) }
  })

  expect bytes < few_bytes
}

test "each merge into a plan works on the smaller curve, and records only that" {
  var curves = each_order(each_large(), each_small()), plan = Plan.new(curves.remove(0))
  kind = each(0..4)
  bytes = sim.bytes_allocated(() => match kind {
    0 => plan.add(curves.remove(0))
    1 => plan.combine(curves.remove(0))
    2 => plan.add_plan(Plan.new(curves.remove(0)))
    else => plan.combine_plan(Plan.new(curves.remove(0)))
  })

  expect bytes < few_bytes and history_size(plan) < 200
}

test "merging two plans moves only the shorter history" {
  var long = Plan.new(Curve.flat())
  for at in 0..radius { long.shift(at) }

  var plans = each_order(long, Plan.new(Curve.flat())), plan = plans.remove(0)
  is_sum = each(true, false)
  bytes = sim.bytes_allocated(() => {
    if is_sum { plan.add_plan(plans.remove(0)) } else { plan.combine_plan(plans.remove(0)) }
  })

  expect bytes < few_bytes
}

test "merging two explained plans moves only the shorter ledger" {
  var long = ExplainedPlan.new(Curve.flat())
  for at in 0..radius { long.shift(at) }

  var plans = each_order(long, ExplainedPlan.new(Curve.flat())), plan = plans.remove(0)
  is_sum = each(true, false)
  bytes = sim.bytes_allocated(() => {
    if is_sum { plan.add_plan(plans.remove(0)) } else { plan.combine_plan(plans.remove(0)) }
  })

  expect bytes < few_bytes
}

test "a free move of a large curve works on its limits, and records only those" {
  var plan = Plan.new(each_large())
  kind = each(0..3)
  bytes = sim.bytes_allocated(() => match kind {
    0 => plan.shift(5)
    1 => plan.allow_move(-5, 5)
    else => plan.allow_move(-5, none)
  })

  expect bytes < few_bytes and history_size(plan) < 200
}

test "a plan with a small warehouse doesn't record a whole price table for each day" {
  (prices, days) = (each_large(), 30)
  var plan = Plan.new(Curve.only_at(0))
  for _ in 0..days {
    plan.combine(prices)
    plan.shift(-radius / 2)
    plan.restrict(0, 10)
  }

  expect history_size(plan) < 500 * days
}

test "reading a large curve allocates nothing" {
  curve = each_large()
  bytes = sim.bytes_allocated(() => {
    _ = curve.lowest()
    _ = curve.within_budget(1_000_000)
    for x in -radius..=radius by 997 { _ = curve.cost_at(x) }
  })

  expect bytes == 0
}

test "a table's memory depends on its bends, and not on its length" {
  sizes = [1, 1000].map(width => {
    var costs: List<Int> = [0]
    for at in 0..200 * width { costs.push(costs[at] + at / width) }
    size_of(Curve.from_table(0, costs))
  })

  // Wider steps need lanes of twice as many bits.
  expect sizes[1] <= 2 * sizes[0]
}

test "a restriction frees the bends that it removes" {
  var curve = each_large()
  low = each(-radius, -1, radius - 2)
  curve.restrict(low, low + 2)
  expect size_of(curve) < few_bytes
}

test "a plan's memory depends on its bends and moves, and not on the width of its range" {
  (wide, readings) = (each(1, 1_000_000, max_coordinate / 1_000_000), 5000)
  var rng = random.new(1), plan = Plan.new(Curve.flat())
  for _ in 0..readings {
    plan.add(Curve.distance(rng.below(100_000) * wide))
    plan.allow_move(-wide, wide)
  }

  // A bend and a free move each take two words, and a leaf may be half empty.
  expect size_of(plan.costs) < 40 * plan.costs.bends().size
  expect history_size(plan) < 17 * readings
}

test "a question about nested branches does no more work than building them a few times" {
  depth = 5000
  var plan = ExplainedPlan.new(Curve.distance(0))
  building = sim.bytes_allocated(
    () => for level in 0..depth {
      plan.allow_move(-1, 1)
      branch = replace(edit plan, ExplainedPlan.new(Curve.distance(level)))
      plan.add_plan(branch)
    }
  )

  place = Place.stop(0, route: each(0, depth / 2, depth))
  expect sim.bytes_allocated(() => _ = plan.what_if(place)) < 3 * building
  expect sim.bytes_allocated(() => _ = plan.trace([place.pinned_at(7)])) < 3 * building
  expect building < 2000 * depth
}

// Uses a large table as penalties and prices, but never has many positions to choose from.
fn narrow_plan(edit rng: random.Rng, large: Curve, depth: Int) -> ExplainedPlan {
  var plan = ExplainedPlan.new(Curve.only_at(0))
  for _ in 0..4 {
    plan.allow_move(-1, 1)
    match rng.below(if depth > 0 { 4 } else { 2 }) {
      0 => plan.add(large)
      1 => {
        plan.combine(large)
        plan.restrict(-rng.below(20), rng.below(20))
      }
      2 => plan.add_plan(narrow_plan(edit rng, large, depth - 1))
      else => plan.combine_plan(narrow_plan(edit rng, large, depth - 1))
    }
  }

  plan
}

test "no what-if curve of a narrow plan takes more work than building it" {
  large = each_large()
  var rng = random.new(each(0..6)), plan = ExplainedPlan.new(Curve.flat())
  building = sim.bytes_allocated(() => plan = narrow_plan(edit rng, large, depth: 1))
  for place in places_of(plan) {
    expect sim.bytes_allocated(() => _ = plan.what_if(place)) < building
  }
}

fn places_of(plan: ExplainedPlan) -> List<Place> {
  var places = List<Place>()
  for route, stops in plan.trace().bill {
    for number in 0..stops.size { places.push(Place.stop(number, route)) }
    for number in 1..stops.size { places.push(Place.move(number, route)) }
  }

  places
}

// Smooths some readings at a large table's prices. Either may be in a branch, as may the past.
fn drawn_signal(edit rng: random.Rng, price: Curve) -> ExplainedPlan {
  var plan = ExplainedPlan.new(Curve.flat())
  for _ in 0..6 {
    if rng.below(3) > 0 { plan.combine(price) } else { plan.combine_plan(ExplainedPlan.new(price)) }
    reading = Curve.distance(rng.below(100), weight: rng.below(10))
    match rng.below(4) {
      0 => plan.add_plan(ExplainedPlan.new(reading))
      1 => {
        past = replace(edit plan, ExplainedPlan.new(reading))
        plan.add_plan(past)
      }
      else => plan.add(reading)
    }
  }

  plan
}

test "no one pin makes a signal's trace take more work than building it" {
  large = each_large()
  var rng = random.new(each(0..6)), plan = ExplainedPlan.new(Curve.flat())
  building = sim.bytes_allocated(() => plan = drawn_signal(edit rng, large))
  for place in places_of(plan) {
    pin = place.pinned_at(rng.between(-1000, 1000))
    expect sim.bytes_allocated(() => _ = plan.trace([pin])) < building
  }
}
