// Times each operation on curves with many bends. Its argument is how many, a million by default.
import convex { Curve, Plan }
import random
import ./harness { timed }

const spread = 1_000_000_000_000

fn report<E>(name: Str, job: fn() -> i128 fails E) fails E {
  Console.print("{name}: {timed(name, job).answer}")
}

// Merges single penalties in pairs, then those in pairs, and so on, which is the slowest order.
fn balanced_plan(edit rng: random.Rng, size: Int) -> Plan {
  require size > 0

  claim terminates

  if size == 1 { return Plan.new(Curve.distance(rng.below(spread))) }

  // allow(deep-input): the size halves at each level.
  var plan = balanced_plan(edit rng, size / 2)
  plan.add_plan(balanced_plan(edit rng, size - size / 2))
  plan.allow_move(-1000, 1000)
  plan
}

fn time_smoothing(size: Int) {
  var rng = random.new(1), plan = Plan.new(Curve.flat())
  report("a penalty and a move, each time", () => {
    for _ in 0..size {
      plan.add(Curve.distance(rng.below(spread), 1 + rng.below(1000)))
      plan.allow_move(-1000, 1000)
    }

    plan.costs.lowest().cost
  })

  report("trace them", () => plan.trace().cost)
  report("read costs", () => {
    var total: i128 = 0
    for _ in 0..size {
      total += plan.costs.cost_at(rng.below(spread)) else panic("it has no ends")
    }

    total
  })

  var curve = copy plan.costs
  report("shift", () => {
    for _ in 0..size { curve.shift(1) }
    curve.lowest().cost
  })

  report("restrict a little more each time", () => {
    for at in 0..size { curve.restrict(spread / size * at, none) }
    curve.lowest().cost
  })
}

fn time_merging(size: Int) {
  var rng = random.new(2)
  report("import a table, combine with itself", () => {
    var curve = Curve.from_table(0, List.filled_by(size, x => x * x))
    curve.combine(copy curve)
    curve.bends().size
  })

  report("merge and trace a balanced tree", () => balanced_plan(edit rng, size).trace().cost)
  report("merge and trace a chain", () => {
    var plan = Plan.new(Curve.flat())
    for _ in 0..size {
      var parent = Plan.new(Curve.between(-1000, 1000))
      parent.combine_plan(plan)
      parent.add(Curve.distance(rng.below(spread)))
      plan = parent
    }

    plan.trace().cost
  })
}

fn main() -> u8 {
  requested = if Env.args() is [text] { text.to_int() } else { 1_000_000 }
  if requested is some(size) and size > 0 {
    time_smoothing(size)
    time_merging(size)
    return 0
  }

  Log.line("the number of bends has to be a positive integer")
  2
}
