// Questions explained plans that use large tables again and again. It panics if an answer is wrong,
// or if it takes too much time or memory.
import convex { Curve, ExplainedPlan }
import random
import unix { Process }

const max_bytes = 200_000_000

// Costs `weight` times the square of each position from `low` to `high`.
fn squares(low: Int, high: Int, weight: Int = 1) -> Curve {
  Curve.from_table(low, List.filled_by(high - low + 1, at => weight * (low + at).pow(2)))
}

// The moves take the prices in turn.
fn signal(readings: Int, prices: [Curve]) -> ExplainedPlan {
  var plan = ExplainedPlan.new(Curve.flat())
  for at in 0..readings {
    if at > 0 { plan.combine(prices[(at - 1) % prices.size]) }
    plan.add(Curve.distance(at % 100))
  }

  plan
}

fn check(holds: Bool, what: Str) {
  if holds { return }
  Console.print("expected {what}")
  panic("a check failed")
}

fn wide_tables() {
  prices = [1000, 2000].map(weight => squares(-500_000, 500_000, weight))
  for count in 1..=2 {
    traced = signal(365, prices[..count]).trace()
    check(traced.cost == 8785 and traced.positions.all(x => x == 45), "8,785 for staying at 45")
  }
}

// Gives a plan the same few tables in every way that it takes a curve, and in any order.
fn drawn_plan(edit rng: random.Rng, tables: [Curve], depth: Int) -> ExplainedPlan {
  var plan = ExplainedPlan.new(tables[rng.below(tables.size)])
  for _ in 0..if depth == 2 { 400 } else { rng.below(4) } {
    plan.restrict(0, 20)
    given = tables[rng.below(tables.size)]
    match rng.below(if depth > 0 { 4 } else { 2 }) {
      0 => plan.add(given)
      1 => plan.combine(given)
      kind => {
        var branch = drawn_plan(edit rng, tables, depth - 1)
        if rng.below(2) == 0 { swap(edit plan, edit branch) }
        if kind == 2 { plan.add_plan(branch) } else { plan.combine_plan(branch) }
      }
    }
  }

  plan.restrict(0, 20)
  plan
}

fn drawn_uses() {
  var rng = random.new(1)
  plan = drawn_plan(edit rng, [1, 2, 3].map(weight => squares(0, 500_000, weight)), depth: 2)
  check(plan.trace().cost == 0, "nothing to pay for staying at 0")
}

fn main() {
  wide_tables()
  drawn_uses()

  :ok(_, _, peak) = Process.resource_usage() else panic("the system reports memory")
  Console.print("the whole run needed {peak / 1_000_000} MB")
  check(peak <= max_bytes, "at most 200 MB")
}
