// Questions explained plans that use large tables again and again. It panics if an answer is wrong,
// or if it takes too much time or memory.
import convex { Curve, ExplainedPlan, Place }
import random
import ./harness { Timed, check, timed, usage }

const max_bytes = 200_000_000

// Costs `weight` times the square of each position from `low` to `high`.
fn squares(low: Int, high: Int, weight: Int = 1) -> Curve {
  Curve.from_table(low, List.filled_by(high - low + 1, at => weight * (low + at).pow(2)))
}

fn narrow_plan() -> ExplainedPlan {
  penalty = squares(0, 1_000_000)
  var plan = ExplainedPlan.new(Curve.only_at(0))
  for _ in 0..365 {
    plan.allow_move(-1, 1)
    plan.add(penalty)
  }

  plan
}

fn stock_plan() -> ExplainedPlan {
  price = squares(0, 1_000_000)
  var plan = ExplainedPlan.new(Curve.only_at(0))
  for _ in 0..365 {
    plan.combine(price)
    plan.shift(-20)
    plan.restrict(0, 50)
  }

  plan
}

// The moves take the prices in turn. With a radius, every stop has to be within that of 0.
fn signal(readings: Int, prices: [Curve], radius: Int? = none) -> ExplainedPlan {
  var plan = ExplainedPlan.new(Curve.flat())
  for at in 0..readings {
    if at > 0 { plan.combine(prices[(at - 1) % prices.size]) }
    plan.add(Curve.distance(at % 100))
    if radius is some(most) { plan.restrict(-most, most) }
  }

  plan
}

fn asked<T: Owned, E>(name: Str, building: Duration, question: fn() -> T fails E) -> T fails E {
  Timed { answer, time } = timed("  {name}", question)
  check(time <= 3 * building + 500ms, "it to take a few builds at most")
  answer
}

fn has_costs(curve: Curve, range: Str, costs: [(Int, i128)]) -> Bool {
  "{curve.range()}" == range and costs.all(((x, cost)) => curve.cost_at(x) == cost)
}

fn narrow_curves() {
  Timed { answer: plan, time: building } = timed("the narrow plan", narrow_plan)
  by_move = asked("move 1", building, () => plan.what_if(Place.move(1)))
  check(has_costs(by_move, "0 to 1", [(0, 0), (1, 1)]), "0 and 1")
  by_stop = asked("stop 182", building, () => plan.what_if(Place.stop(182)))
  check(has_costs(by_stop, "0 to 182", [(3, 19), (182, 4_019_106)]), "19 and 4,019,106")
}

fn stock_curves() {
  Timed { answer: plan, time: building } = timed("the stock plan", stock_plan)
  check(asked("a trace", building, () => plan.trace()).cost == 146_000, "146,000")
  by_move = asked("move 1", building, () => plan.what_if(Place.move(1)))
  costs: List<(Int, i128)> = [(20, 146_000), (21, 146_002), (70, 148_550)]
  check(has_costs(by_move, "20 to 70", costs), "146,000 to 148,550")
}

fn pinned_signal() {
  price = squares(-50_000, 50_000, weight: 1000)
  Timed { answer: plan, time: building } = timed("the signal plan", () => signal(2000, [price]))
  check(asked("a trace", building, () => plan.trace()).cost == 50_000, "50,000")
  for (stop, value, cost, end) in [
    (0, 49, 50_000, 49),
    (0, 0, 86_675, 25),
    (0, 1_000_000, 1_999_401_500, 999_000),
    (500, 200, 253_103, 86),
  ] {
    pin = Place.stop(stop).pinned_at(value)
    traced = asked("stop {stop} pinned at {value}", building, () => plan.trace([pin]))
    check(traced.cost == cost and traced.positions.last() == end, "{cost}, ending at {end}")
  }
}

// This is README.md's remedy for a trace that's slow because it's pinned at two distant stops.
fn restricted_signal() {
  price = squares(-50_000, 50_000, weight: 1000)
  Timed { answer: plan, time: building } =
    timed("the restricted signal", () => signal(2000, [price], radius: 1000))
  pins = [Place.stop(0).pinned_at(0), Place.stop(1999).pinned_at(200)]
  check(asked("both ends pinned", building, () => plan.trace(pins)).cost == 255_150, "255,150")
}

fn wide_tables() {
  prices = [1000, 2000].map(weight => squares(-500_000, 500_000, weight))
  for count in 1..=2 {
    plan = signal(365, prices[..count])
    traced = plan.trace()
    check(traced.cost == 8785 and traced.positions.all(x => x == 45), "8,785 for staying at 45")
    check(plan.trace([Place.stop(0).pinned_at(45)]) == traced, "the same with that pinned")
    check(plan.what_if(Place.stop(0)).cost_at(45) == 8785, "the same cost on a what-if curve")
  }
}

// Gives a plan the same few tables in every way that it takes a curve, and in any order.
fn drawn_plan(edit rng: random.Rng, tables: [Curve], depth: Int) -> ExplainedPlan {
  var plan = ExplainedPlan.new(tables[rng.below(tables.size)])
  for _ in 0..if depth == 2 { 400 } else { rng.below(4) } {
    plan.restrict(0, 20)
    given = tables[rng.below(tables.size)]
    match rng.below(if depth > 0 { 4 } else { 2 }) {
      0 => plan.add(given)
      1 => plan.combine(given)
      kind => {
        // allow(may-not-terminate): A plan with no depth left draws no branches.
        var branch = drawn_plan(edit rng, tables, depth - 1)
        if rng.below(2) == 0 { swap(edit plan, edit branch) }
        if kind == 2 { plan.add_plan(branch) } else { plan.combine_plan(branch) }
      }
    }
  }

  plan.restrict(0, 20)
  plan
}

fn drawn_uses() {
  var rng = random.new(1)
  plan = drawn_plan(edit rng, [1, 2, 3].map(weight => squares(0, 500_000, weight)), depth: 2)
  check(plan.trace().cost == 0, "nothing to pay for staying at 0")
}

fn main() {
  narrow_curves()
  stock_curves()
  pinned_signal()
  restricted_signal()
  wide_tables()
  drawn_uses()

  peak = usage().peak_bytes
  Console.print("the whole run needed {peak / 1_000_000} MB")
  check(peak <= max_bytes, "at most 200 MB")
}
