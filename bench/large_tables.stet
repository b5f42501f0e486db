// Questions explained plans that use large tables again and again. It panics if an answer is wrong,
// or if it takes too much time or memory.
import convex { Curve, ExplainedPlan }
import unix { Process }

const max_bytes = 200_000_000

// Costs `weight` times the square of each position from `low` to `high`.
fn squares(low: Int, high: Int, weight: Int = 1) -> Curve {
  Curve.from_table(low, List.filled_by(high - low + 1, at => weight * (low + at).pow(2)))
}

// The moves take the prices in turn.
fn signal(readings: Int, prices: [Curve]) -> ExplainedPlan {
  var plan = ExplainedPlan.new(Curve.flat())
  for at in 0..readings {
    if at > 0 { plan.combine(prices[(at - 1) % prices.size]) }
    plan.add(Curve.distance(at % 100))
  }

  plan
}

fn check(holds: Bool, what: Str) {
  if holds { return }
  Console.print("expected {what}")
  panic("a check failed")
}

fn wide_tables() {
  prices = [1000, 2000].map(weight => squares(-500_000, 500_000, weight))
  for count in 1..=2 {
    traced = signal(365, prices[..count]).trace()
    check(traced.cost == 8785 and traced.positions.all(x => x == 45), "8,785 for staying at 45")
  }
}

fn main() {
  wide_tables()

  :ok(_, _, peak) = Process.resource_usage() else panic("the system reports memory")
  Console.print("the whole run needed {peak / 1_000_000} MB")
  check(peak <= max_bytes, "at most 200 MB")
}
