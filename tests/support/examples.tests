// The plans and numbers that several files use in their worked cases.
import convex { Curve, ExplainedPlan }

pub const quintillion = 1_000_000_000_000_000_000

pub fn stock_plan() -> ExplainedPlan {
  var production = Curve.linear(5)
  production.add(Curve.excess(40, weight: 4))
  production.restrict(0, 70)

  var plan = ExplainedPlan.new(Curve.only_at(0))
  for demand in [20, 30, 90, 100, 10] {
    plan.combine(production)
    plan.shift(-demand)
    plan.restrict(0, 50)
    plan.add(Curve.linear(1))
  }

  plan
}

pub fn short_signal() -> ExplainedPlan {
  var plan = ExplainedPlan.new(Curve.flat())
  for at, reading in [10, 11, 40, 12, 13, 2] {
    if at > 0 { plan.allow_move(-2, 2) }
    plan.add(Curve.distance(reading))
  }

  plan
}

pub fn shared_order() -> ExplainedPlan {
  workshops: List<List<Int>> = [[0, 2, 5, 11, 20], [0, 4, 8, 12], [0, 1, 10]]
  var plan = ExplainedPlan.new(Curve.only_at(0))
  for costs in workshops {
    plan.combine_plan(ExplainedPlan.new(Curve.from_table(0, costs), label: 7))
  }

  plan
}

pub fn nested() -> ExplainedPlan {
  var inner = ExplainedPlan.new(Curve.distance(10, weight: 3))
  inner.allow_move(-1, 1)

  var middle = ExplainedPlan.new(Curve.distance(5))
  middle.add_plan(inner)
  middle.allow_move(-1, 1)

  var plan = ExplainedPlan.new(Curve.distance(0))
  plan.add_plan(middle)
  plan
}

pub fn without_minimum() -> ExplainedPlan {
  var plan = ExplainedPlan.new(Curve.between(0, 5))
  plan.allow_move(0, none)
  plan.add(Curve.linear(-1))
  plan
}
