// What each stop of an explained plan's trace costs, in cases that were worked out beforehand.
import convex { Curve, ExplainedPlan, Place, max_coordinate }
import ./support/examples { shared_order, stock_plan }
import ./support/views { costs_at, penalties, prices, routes }

test "a stock plan's bill has what each week makes and stores" {
  traced = stock_plan().trace()
  expect traced.cost == 1670 and traced.bill.size == 1
  expect traced.positions == [0, 40, 20, 80, 50, 120, 30, 100, 0, 10, 0]
  expect prices(traced) == [0, 200, 0, 380, 0, 470, 0, 470, 0, 50, 0]
  expect penalties(traced) == [0, 0, 20, 0, 50, 0, 30, 0, 0, 0, 0]
}

test "a move across the whole range is billed" {
  var plan = ExplainedPlan.new(Curve.only_at(-max_coordinate))
  plan.combine(Curve.linear(3))
  expect prices(plan.trace_to(max_coordinate)) == [0, 24_000_000_000_000_000_000]
}

test "a merged plan's costs are billed only in its own route" {
  traced = shared_order().trace([Place.stop(3).pinned_at(6)])
  expect traced.cost == 18
  expect prices(traced) == [0, 0, 0, 0] and penalties(traced) == [0, 0, 0, 0]
  for at, price in [5, 12, 1] {
    expect prices(traced, at + 1) == [price] and penalties(traced, at + 1) == [0]
  }
}

test "a plan that's combined with a copy of itself bills and questions the copy as a branch" {
  var plan = ExplainedPlan.new(Curve.from_table(0, [0, 2, 5, 11]), label: 4)
  plan.combine_plan(copy plan)

  traced = plan.trace_to(3)
  expect traced.cost == 7 and routes(traced) == [[2, 3], [1]] and traced.branches[0].label == 4
  expect prices(traced) == [5, 0] and prices(traced, 1) == [2]

  by_start = plan.what_if(Place.stop(0, route: 1), [Place.stop(1).pinned_at(3)])
  expect "{by_start.range()}" == "0 to 3" and costs_at(by_start, [0, 1, 2, 3]) == [11, 7, 7, 11]
}
