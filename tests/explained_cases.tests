// Explained plans whose answers were worked out beforehand.
import convex { Curve, ExplainedPlan, ExplainedTrace, max_coordinate, max_cost }

fn stock_plan() -> ExplainedPlan {
  var production = Curve.linear(5)
  production.add(Curve.excess(40, weight: 4))
  production.restrict(0, 70)

  var plan = ExplainedPlan.new(Curve.only_at(0))
  for demand in [20, 30, 90, 100, 10] {
    plan.combine(production)
    plan.shift(-demand)
    plan.restrict(0, 50)
    plan.add(Curve.linear(1))
  }

  plan
}

fn prices(traced: ExplainedTrace, route: Int = 0) -> List<i128> {
  traced.bill[route].map(charges => charges.price)
}

fn penalties(traced: ExplainedTrace, route: Int = 0) -> List<i128> {
  traced.bill[route].map(charges => charges.penalties)
}

test "a stock plan's bill has what each week makes and stores" {
  traced = stock_plan().trace()
  expect traced.cost == 1670 and traced.bill.size == 1
  expect traced.positions == [0, 40, 20, 80, 50, 120, 30, 100, 0, 10, 0]
  expect prices(traced) == [0, 200, 0, 380, 0, 470, 0, 470, 0, 50, 0]
  expect penalties(traced) == [0, 0, 20, 0, 50, 0, 30, 0, 0, 0, 0]
}

test "a move across the whole range is billed" {
  var plan = ExplainedPlan.new(Curve.only_at(-max_coordinate))
  plan.combine(Curve.linear(3))
  expect prices(plan.trace_to(max_coordinate)) == [0, 24_000_000_000_000_000_000]
}

test "a stop's penalties overflow only if their whole sum is too large for an i128" {
  huge = each(-max_cost, max_cost)
  var plan = ExplainedPlan.new(Curve.flat(-huge))
  for _ in 0..2 { plan.add(Curve.flat(huge)) }
  expect plan.trace() fails :overflow

  plan.add(Curve.flat(-huge / 2))
  expect penalties(plan.trace()) == [huge + huge / 2]
}
