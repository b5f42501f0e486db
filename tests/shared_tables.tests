// An explained plan keeps a long curve once, and mustn't confuse it with one that's nearly the
// same.
import convex { Curve, ExplainedPlan }
import ./support/views { penalties, prices }

test "tables that are nearly alike each charge what they held when they were given" {
  var costs = List.filled_by(1_000_001, x => x * x), squares = Curve.from_table(0, costs)
  var plan = ExplainedPlan.new(Curve.only_at(0))
  plan.combine(squares)
  costs[1_000_000] += 1
  plan.combine(Curve.from_table(0, costs))
  squares.add(Curve.flat(7))
  plan.combine(squares)

  trillion: i128 = 1_000_000_000_000
  expect prices(plan.trace_to(3_000_000)) == [0, trillion, trillion + 1, trillion + 7]
}

test "tables that differ in any one entry each charge their own costs, in any route" {
  at = each(0..200)
  var costs = List.filled_by(200, x => 2 * x * x), plan = ExplainedPlan.new(Curve.only_at(at))
  first = Curve.from_table(0, costs)
  costs[at] += 1
  second = Curve.from_table(0, costs)
  for given in [first, second] {
    plan.add_plan(ExplainedPlan.new(given))
    plan.shift(0)
    plan.add(given)
  }

  (traced, cost) = (plan.trace(), i128(2 * at * at))
  expect penalties(traced) == [0, cost, cost + 1]
  expect prices(traced, 1) == [cost] and prices(traced, 2) == [cost + 1]
}
