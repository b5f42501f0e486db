// Times an explained plan's questions at full size, and checks their answers against each other.
import convex { Curve, ExplainedPlan, Place }
import random
import ./harness { check, timed }

fn smoothed_signal(readings: Int, noise: Int) -> ExplainedPlan {
  var rng = random.new(2), plan = ExplainedPlan.new(Curve.flat()), level = 0
  for at in 0..readings {
    level += rng.between(-40, 40)
    if at > 0 { plan.allow_move(-50, 50) }
    plan.add(Curve.distance(level + rng.between(-noise, noise), weight: rng.between(1, 10)))
  }

  plan
}

fn shared_order(suppliers: Int, prices: Int) -> ExplainedPlan {
  var rng = random.new(3), plan = ExplainedPlan.new(Curve.only_at(0))
  for _ in 0..suppliers {
    var costs: List<Int> = [0], price = 1000 + rng.below(2000)
    for at in 0..prices {
      price += rng.between(1, 200)
      costs.push(costs[at] + price)
    }

    plan.combine_plan(ExplainedPlan.new(Curve.from_table(0, costs)))
  }

  plan.restrict(suppliers * prices / 2, none)
  plan
}

fn nested_branches(depth: Int) -> ExplainedPlan {
  var rng = random.new(4), plan = ExplainedPlan.new(Curve.distance(0))
  for level in 0..depth {
    plan.allow_move(-1, 1)
    target = rng.between(-1000, 1000)
    is_sum = level % 2 == 0
    var parent =
      ExplainedPlan.new(if is_sum { Curve.distance(target) } else { Curve.between(-1, 1) })
    if is_sum { parent.add_plan(plan) } else { parent.combine_plan(plan) }
    plan = parent
  }

  plan
}

// Pins each place as far up as a budget allows, which has to cost what its what-if curve says.
fn ask_about(plan: ExplainedPlan, places: [Place]) {
  lowest = plan.costs.lowest().cost
  for place in places {
    curve = timed("  the curve for {place}", () => plan.what_if(place)).answer
    value = curve.within_budget(lowest + 1000)?.high else panic("the cost rises or the range ends")
    traced = timed("  a trace with that pinned", () => plan.trace([place.pinned_at(value)])).answer

    var billed: i128 = 0
    for route in traced.bill {
      for charges in route { billed += charges.price + charges.penalties }
    }

    check(curve.lowest().cost == lowest, "the curve to have the plan's lowest cost")
    check(curve.cost_at(value) == traced.cost, "the curve to have the pinned trace's cost")
    check(billed == traced.cost, "the bill to add up")
  }
}

fn main() {
  for noise in [1000, 100_000_000] {
    signal = timed("a signal with noise of {noise}", () => smoothed_signal(1_000_000, noise)).answer
    ask_about(signal, [
      Place.stop(0),
      Place.stop(500_000),
      Place.move(500_000),
      Place.move(999_999),
    ])
  }

  order = timed("a shared order", () => shared_order(suppliers: 2000, prices: 500)).answer
  ask_about(order, [Place.move(1), Place.stop(1000), Place.stop(0, route: 2000)])

  nested = timed("nested branches", () => nested_branches(100_000)).answer
  ask_about(nested, [Place.stop(0), Place.move(1, route: 50_000), Place.stop(0, route: 100_000)])
}
