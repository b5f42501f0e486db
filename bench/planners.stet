// Times three planners' jobs. Its arguments name the jobs to run, and with none it runs all three.
//
// Each job prints a checksum of all its answers, so that two builds can be compared.
import convex { Curve, Plan, Trace }
import random
import ./harness { timed }

type Checksum { value: u64 = 0 }

fn Checksum.add(edit self, number: i128) { @value = @value *% 31 +% u64.wrap(number) }

fn Checksum.add_trace(edit self, traced: Trace) {
  @add(traced.cost)
  for position in traced.positions { @add(position) }
  for route in traced.branches {
    @add(route.label)
    for position in route.positions { @add(position) }
  }
}

// Up to 900,000 units, at a price that rises twice.
fn draw_production(edit rng: random.Rng) -> Curve {
  var production = Curve.linear(500 + rng.below(500))
  production.add(Curve.excess(200_000 + rng.below(200_000), weight: 1 + rng.below(300)))
  production.add(Curve.excess(500_000 + rng.below(200_000), weight: 1 + rng.below(300)))
  production.restrict(0, 900_000)
  production
}

fn plan_stock(edit checksum: Checksum, plans: Int, warehouse: Int) {
  var rng = random.new(1)
  for _ in 0..plans {
    var plan = Plan.new(Curve.only_at(0))
    holding_cost = 1 + rng.below(10)
    safety_stock = 200_000 + rng.below(800_000)
    for _ in 0..365 {
      plan.combine(draw_production(edit rng))
      plan.shift(-rng.below(800_000))
      plan.restrict(0, warehouse)
      plan.add(Curve.linear(holding_cost))
      plan.add(Curve.shortfall(safety_stock, weight: 40))
    }

    checksum.add_trace(plan.trace())
  }
}

fn smooth_signal(edit checksum: Checksum, readings: Int, noise: Int) {
  max_move = 50
  var rng = random.new(2), plan = Plan.new(Curve.flat()), level = 0
  for at in 0..readings {
    level += rng.below(81) - 40
    if at > 0 { plan.allow_move(-max_move, max_move) }
    plan.add(Curve.distance(level + rng.below(2 * noise + 1) - noise, weight: 1 + rng.below(10)))
  }

  checksum.add_trace(plan.trace())

  // The bends spread out by one move for each reading, and the reads cover them all.
  reach = readings * max_move
  for _ in 0..readings / 2 {
    checksum.add(plan.costs.cost_at(rng.below(2 * reach) - reach) else panic("it has no ends"))
  }
}

fn share_order(edit checksum: Checksum, suppliers: Int, max_price_rise: Int) {
  var rng = random.new(3), plan = Plan.new(Curve.only_at(0))
  for supplier in 1..=suppliers {
    var costs: List<Int> = [0], price = 1000 + rng.below(10 * max_price_rise)
    for at in 0..500 {
      price += 1 + rng.below(max_price_rise)
      costs.push(costs[at] + price)
    }

    plan.combine_plan(Plan.new(Curve.from_table(0, costs), label: supplier))
  }

  for _ in 0..100 {
    checksum.add_trace(plan.trace_to(rng.below(suppliers * 500 + 1)))
  }
}

// The first three are the load that the package is tuned for. The rest vary it.
type Job =
  | stock
  | signal
  | order
  | huge_warehouse
  | wild_signal
  | close_prices
  | scattered_prices
  | tiny

fn Job.run(self) -> Checksum {
  var checksum = Checksum {}
  match self {
    :stock => plan_stock(edit checksum, plans: 5000, warehouse: 10_000_000)
    :signal => smooth_signal(edit checksum, readings: 2_000_000, noise: 1000)
    :order => share_order(edit checksum, suppliers: 2000, max_price_rise: 200)
    :huge_warehouse => plan_stock(edit checksum, plans: 5000, warehouse: 1_000_000_000)
    :wild_signal => smooth_signal(edit checksum, readings: 2_000_000, noise: 100_000_000)
    :close_prices => share_order(edit checksum, suppliers: 2000, max_price_rise: 5)
    :scattered_prices => share_order(edit checksum, suppliers: 2000, max_price_rise: 1_000_000)
    :tiny => for _ in 0..200_000 { smooth_signal(edit checksum, readings: 6, noise: 1000) }
  }

  checksum
}

fn main() -> u8 {
  var jobs = List<Job>()
  for name in Env.args() {
    job = Job.from_name(name.utf8_lossy()) else {
      Log.line("the jobs are {Job.all}")
      return 2
    }

    jobs.push(job)
  }

  if jobs.is_empty() { jobs = [:stock, :signal, :order] }
  for job in jobs {
    checksum = timed(job.name, () => job.run()).answer
    Console.print("{job.name} {checksum.value}")
  }

  0
}
