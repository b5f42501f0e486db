// Follows each trace forward, and pays for it by the plain formulas of the shapes.
import convex { Curve, Plan, Trace, max_coordinate }
import ./support/examples { quintillion }
import ./support/recipes { Operations, Recipe }
import ./support/samples { Shape, Small, each_shape }

fn expect_sound_traces(take recipe: Recipe) {
  plan = recipe.build()
  for end in -15..=15 {
    if plan.costs.cost_at(end) is some(cost) {
      traced = plan.trace_to(end)
      expect traced.cost == cost and traced.positions.last() == end
      expect recipe.price(traced.positions) == Int(cost)
    } else {
      expect plan.trace_to(end) fails :infeasible
    }
  }

  lowest = plan.costs.lowest() catch _ {
    expect plan.trace() fails :unbounded
    return
  }

  expect plan.trace().cost == lowest.cost
  expect recipe.price(plan.trace().positions) == Int(lowest.cost)
}

test "a trace obeys every limit, and adds up to its cost" (recipe: Recipe) {
  expect_sound_traces(recipe)
}

test "a trace of two moves obeys every limit and adds up, for every three shapes" {
  operations: Operations = [:combine(each_shape()), :combine(each_shape())]
  expect_sound_traces(Recipe { start: each_shape(), operations })
}

test "a tie ends nearest to 0, and makes no needless move" {
  var plan = Plan.new(Curve.between(3, 20))
  plan.allow_move(-5, 5)
  plan.allow_move(2, none)
  plan.restrict(10, 12)
  expect plan.trace() == Trace { cost: 0, positions: [8, 8, 10], branches: [] }
}

// The plain version finds its moves much as a plan does, so this tries each shorter move instead.
test "no move of a trace could be shorter and cost as little" (generated: Recipe, end: Small) {
  var recipe = copy generated
  plan = recipe.build()
  var positions = plan.trace_to(plan.costs.range().nearest(end)).positions
  while recipe.operations.pop() is some(operation) {
    if operation is :add(_) | :restrict(_) { continue }

    here = positions.pop() else panic("each move has an end")
    move = here - positions[positions.size - 1]
    price = match operation {
      :combine(shape) => shape
      :allow_move(bounds) => Shape.between(bounds)
      else => continue
    }

    before = recipe.build().costs
    paid = cost_by_move(before, price, here, move) else panic("a limit was broken")
    for shorter in 1 - move.abs()..move.abs() {
      if cost_by_move(before, price, here, shorter) is some(cost) { expect cost > paid }
    }
  }
}

fn cost_by_move(before: Curve, price: Shape, end: Int, move: Int) -> i128? {
  (try before.cost_at(end - move)) + (try price.cost_at(move))
}

test "a trace through a position past the limit is refused" {
  var plan = Plan.new(Curve.flat())
  plan.shift(max_coordinate)
  expect plan.trace().positions == [-max_coordinate, 0]
  expect plan.trace_to(each(-1, -max_coordinate, Int.min_value())) fails :overflow
}

test "a move can cross the whole range" {
  var plan = Plan.new(Curve.only_at(-max_coordinate))
  plan.combine(Curve.linear(3))
  traced = plan.trace_to(max_coordinate)
  expect traced.positions == [-max_coordinate, max_coordinate]
  expect traced.cost == 24_000_000_000_000_000_000
}

test "a tie isn't searched for a route that's within the limit" {
  far = 3 * quintillion
  var plan = Plan.new(Curve.flat())
  for _ in 0..2 { plan.shift(far) }
  expect plan.trace() fails :overflow
  expect plan.trace_to(far) == Trace { cost: 0, positions: [-far, 0, far], branches: [] }
}
