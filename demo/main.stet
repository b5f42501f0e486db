// Three programs that use the package: a stock plan, a smoothed signal and a shared order.
import convex { Curve, ExplainedPlan, Place, Plan }

// The position is the stock on hand. The leeway is how much more than the lowest cost we could pay.
fn plan_stock(demands: [Int], leeway: Int) {
  // The first 40 units in a week cost 5 each, and up to 30 more cost 9 each in overtime.
  production = Curve.from_points([(0, 0), (40, 200), (70, 470)])

  var plan = ExplainedPlan.new(Curve.only_at(0))
  for demand in demands {
    plan.combine(production)
    plan.shift(-demand)
    plan.restrict(0, 50)       // Demand has to be met, and the warehouse holds 50.
    plan.add(Curve.linear(1))  // Storing a unit costs 1 a week.
  }

  best = plan.trace()
  Console.print("The cheapest stock plan costs {best.cost}.")
  for week, demand in demands {
    // Each week makes two moves: production, and then sales.
    stock = best.positions[2 * week..]
    Console.print("  week {week + 1}: make {stock[1] - stock[0]}, sell {demand}, store {stock[2]}")

    charges = best.bill[0][2 * week..]
    Console.print("    pay {charges[1].price} to make and {charges[2].penalties} to store")

    by_amount = plan.what_if(Place.move(2 * week + 1))
    amounts = by_amount.within_budget(best.cost + leeway) else panic("the best plan is within it")
    Console.print("    could make {amounts} for at most {leeway} more in all")
  }
}

// The position is the signal's value, which may change by at most `max_change` at a time.
fn smooth(readings: [Int], max_change: Int) {
  var plan = Plan.new(Curve.flat())
  for at, reading in readings {
    if at > 0 { plan.allow_move(-max_change, max_change) }
    plan.add(Curve.distance(reading))
  }

  best = plan.trace()
  Console.print("{readings} smooths to {best.positions}, with a total error of {best.cost}.")
}

// The position is the number of batches made. Each workshop has a table of what 0, 1, 2... cost.
fn share_order(batches: Int, workshops: [List<Int>]) {
  var plan = Plan.new(Curve.only_at(0))
  for at, costs in workshops {
    plan.combine_plan(Plan.new(Curve.from_table(0, costs), label: at + 1))
  }

  best = plan.trace_to(batches)
  Console.print("{batches} batches cost {best.cost}.")
  for route in best.branches {
    Console.print("  workshop {route.label} makes {route.positions[0]}")
  }
}

fn main() {
  plan_stock([20, 30, 90, 100, 10], leeway: 10)
  smooth([10, 11, 40, 12, 13, 2], max_change: 2)
  share_order(6, [[0, 2, 5, 11, 20], [0, 4, 8, 12], [0, 1, 10]])
}
