// Asks generated explained plans their questions, and compares the answers with a script's.
import convex { ExplainedPlan }
import random
import ./against_plain { Draws, outcome }
import ./script { Script, draw_script, exact_sum }

// Half of the plans have numbers that often tie, and the others may have numbers near the limits.
fn each_draws(seed: Int) -> Draws {
  each(Draws { rng: random.new(seed), spread: 4, wide: 1, steep: 1 }, Draws.new(seed, spread: 6))
}

test "an explained plan has an ordinary plan's costs, traces and refusals" (seed: Int) {
  var draws = each_draws(seed)
  (script, explained) = draw_script(edit draws, depth: 2)
  (plan, end) = (script.plan(), draws.position())
  expect outcome(() => explained.trace()) == outcome(() => script.billed(plan.trace()))
  expect outcome(() => explained.trace_to(end)) == outcome(() => script.billed(plan.trace_to(end)))
}

test "a bill adds up to its trace's cost" (seed: Int) {
  var draws = each_draws(seed)
  (_, explained) = draw_script(edit draws, depth: 2)
  end = explained.costs.range().nearest(draws.position())
  traced = explained.trace_to(end) catch :overflow { return }
  amounts = traced.bill.flat_map(route => route.flat_map(stop => [stop.price, stop.penalties]))
  expect exact_sum(amounts) == traced.cost
}
