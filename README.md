# convex

This Stet package finds the cheapest way through a sequence of choices, such as how much stock to
make each week or how to smooth a noisy signal. It keeps the best cost of ending at every integer
*position*, which might be a stock level, a time or a signal's value. You add penalties, moves and
limits, and then trace back the choices that cost least.

The costs have to be convex, which means that they form a bowl. The package stores only the bowl's
*bends*, where its slope changes, so the range can be far too wide for a table. Every cost is an
exact integer.

## A first program

This program finds the signal that's closest to six readings, and changes by at most 2 at a time.
Start in an empty folder, and run these commands with this package's folder in place of
`PATH/TO/CONVEX`.

```sh
stet new . tool empty
stet add PATH/TO/CONVEX local/convex
```

Replace src/main.stet with this.

```stet
import local/convex { Curve, Plan }

fn main() {
  var plan = Plan.new(Curve.flat())  // The signal may start anywhere, for nothing.
  for at, reading in [10, 11, 40, 12, 13, 2] {
    if at > 0 { plan.allow_move(-2, 2) }
    plan.add(Curve.distance(reading))  // Each unit away from the reading costs 1.
  }

  best = plan.trace()
  Console.print("{best.positions} costs {best.cost}")
}
```

Then run `stet run`, which prints this.

```text
[10, 11, 13, 12, 10, 8] costs 36
```

[demo/main.stet](demo/main.stet) is a longer example, which plans stock levels and shares an order
between workshops. Run it from this package's folder with `stet run demo/main.stet`.

## Curves

A `Curve` has a cost for each position in its range. Every range includes its ends, and an end
that's `none` is open.

| To make a `Curve` | Its cost at x |
|-|-|
| `flat(cost = 0)` | `cost` |
| `linear(slope, cost_at_zero = 0)` | `cost_at_zero + slope * x` |
| `distance(target, weight = 1)` | `weight` for each unit from the target |
| `excess(target, weight = 1)`, `shortfall(…)` | The same, but only above the target, or only below |
| `only_at(position, cost = 0)` | `cost` there, and nothing else is allowed |
| `between(low, high)` | 0 in that range, and nothing else is allowed |
| `from_table(start, costs)` | `costs[x - start]`, and nothing else is allowed |
| `from_points(points, slope_before = none, slope_after = none)` | On the straight line between the points on each side of x |

| To change a curve f | Its new cost at x |
|-|-|
| `add(g)` | `f(x) + g(x)`, where both allow x |
| `restrict(low, high)` | `f(x)` in that range, and nothing else is allowed |
| `shift(amount)` | `f(x - amount)` |
| `allow_move(least, most)` | The least `f(x - d)` for d in that range: a sliding minimum |
| `combine(g)` | The least `f(x - d) + g(d)`: a move by d at a price, or a total shared by two |

| To read one | It returns |
|-|-|
| `cost_at(x)` | The cost, as an i128, or none if x isn't allowed |
| `lowest()` | The lowest `cost`, and the interval of `positions` that have it |
| `within_budget(budget)` | The interval of positions that cost at most that, or none if there aren't any |
| `range()` | The interval of positions that are allowed |
| `bends()` | Each bend and each end of the range, with its cost and the slopes beside it |

Each point is a `(position, cost)`, as in `from_points([(0, 0), (40, 200), (70, 470)])`, and its
cost is an i128. Points may be in any order, and may repeat. The range ends at the outermost ones,
unless you give a slope to go on at. The slope between neighbors has to be a whole number, so a cost
of 10 for 3 units is refused, and never rounded.

## Plans

A `Plan` has the same five ways to change, and remembers its moves, which are its calls of `shift`,
`allow_move`, `combine` and `combine_plan`. Its curve is `plan.costs`.

| Call | What it does |
|-|-|
| `Plan.new(costs, label = 0)` | Begins a plan, given the cost of starting at each position |
| `add_plan(branch)` | Takes in another plan, which has to end at this one's current position |
| `combine_plan(branch)` | Takes in another plan, and moves by the position where that one ends |
| `trace()` | Returns choices that reach the lowest cost |
| `trace_to(end)` | Returns the cheapest choices that end at a position |

A trace has its `cost` and its `positions`, which are the start and then where each move ends. Its
`branches` have the `label` and `positions` of each plan that was taken in. They're listed in the
order that they were merged, each followed by its own, and their labels needn't be different.

In a tie, a trace ends nearest to 0, and makes each move as short as it can, beginning with the
last. If that route goes past the limit on positions, the trace is refused, even if another that's
as cheap doesn't.

## Explained plans

An `ExplainedPlan` takes every call that a `Plan` does, with the same costs, traces and refusals,
and merges with other explained plans. It keeps every curve that it's given, so it can also say what
each stop costs, and what other choices would. Asking never changes it.

Route 0 is the plan's own, and its branches are routes 1, 2 and so on, as a trace lists them. In a
route, stop 0 is the start, and move k ends at stop k. A refused operation leaves no stop or charge.

This example makes the first program's signal go through 20 at stop 2. It then asks where stop 4
could be, without that pin, for a total cost of at most 36. Run it as you did the first.

```stet
import local/convex { Curve, ExplainedPlan, Place }

fn main() {
  var plan = ExplainedPlan.new(Curve.flat())
  for at, reading in [10, 11, 40, 12, 13, 2] {
    if at > 0 { plan.allow_move(-2, 2) }
    plan.add(Curve.distance(reading))
  }

  pinned = plan.trace([Place.stop(2).pinned_at(20)])
  Console.print("{pinned.cost} by {pinned.positions}")
  Console.print("{pinned.bill[0].map(stop => stop.penalties)}")

  by_position = plan.what_if(Place.stop(4))
  if by_position.within_budget(36) is some(positions) { Console.print("{positions}") }
}
```

```text
54 by [16, 18, 20, 18, 16, 14]
[6, 7, 20, 6, 3, 12]
10 to 13
```

| Call | It returns |
|-|-|
| `Place.stop(k, route = 0)`, `Place.move(…)` | A place |
| `place.pinned_at(value)` | A `Pin`, which fixes a stop's position or a move's amount |
| `trace(pins = [])`, `trace_to(end, pins = [])` | What a plan would if those places had allowed only those values, ties included, and a `bill` |
| `what_if(place, pins = [])` | A `Curve` whose cost at x is the whole plan's lowest, with that place also pinned at x |

`bill[route][stop]` has the `price` of getting to a stop, or of starting there, and the sum of the
`penalties` charged there. A merged plan's costs are only in its own route.

## Refusals and limits

A call that's refused fails with a `Problem`, and changes nothing. A question about a place that
doesn't exist fails with `NoSuchPlace` instead, which has that `place`. Points whose slope isn't a
whole number fail with `FractionalSlope`, which has the two positions as `from` and `to`.

| Problem | Why |
|-|-|
| `:infeasible` | No position would be allowed, points give a position two costs, a plan can't end where it's traced to, or its pins can't all be met |
| `:unbounded` | The cost falls forever, so there's no minimum. For `what_if`, it does even with the place pinned |
| `:not_convex(position)` | The slope of a table or of some points first falls there, or a penalty's weight is negative |
| `:overflow` | A number is past one of the limits below |

There are two limits.
- `max_coordinate` is 4 × 10^18. No slope, bend, bound, pin, point's position, traced position or
  end of a budget's interval may be further than that from 0.
- `max_cost` is 10^38. The cost at a curve's first or last bend may be no further than that from 0.

A pinned trace or a what-if curve may also overflow if a number on the way to it is past those
limits. But a what-if curve is never refused for what a penalty would charge at a position that the
plan could never have reached, so a huge weight can stand for "never go there".

An amount on a bill may be past `max_cost`, but an explained plan's trace overflows if one stop's
penalties add up to more than an i128 holds. Without pins, that's the only case where it's refused
and an ordinary plan's isn't.

## Speed and memory

With n bends, a penalty, a free move, a restriction or a read takes O(log n) time, besides freeing
the bends that it removes. A merge takes O(m log n), where m counts the smaller curve's bends. On
one core with AVX-512, smoothing and tracing 2 million readings takes about 0.2 s and 40 MB. A curve
that you pass in and use again is copied first, which takes a few milliseconds for a million bends.

An explained plan also keeps about 250 bytes for each small curve that it's given. It keeps a curve
of more than about 64 bends just once, however often it's given unchanged, though separate plans
each keep their own until they're merged. Most questions take about as long as building the plan.

### Slow questions

A question is slow if a long stretch of moves has large tables for prices and a wide range, and is
held at both of its ends. It then keeps every bend of every price there. Each of these holds an end:
- a pinned stop, or the end that's given to `trace_to`
- the stop or the move that `what_if` is asked about
- a restriction, or a penalty that has ends or is steeper than most of the price

For example, take 2,000 readings with a table of 100,001 prices for each move. A trace with one pin
takes about 0.2 s, but one with two distant pins takes about 100 s and 3 GB. A pinned trace whose
numbers pass the limits may be as slow, since it's tried again in full.

**To speed such a question up,** `restrict` every stop to the positions that are plausible, or cut
the price down to the moves that are. With each stop kept within ±1,000, that trace takes 0.2 s.

## What's proved

These hold for curves of any size and plans of any length, unless a call panics or hangs.
- **Costs are exact.** Each way to make or change a curve, or a plan's `costs`, gives just the range
  and the costs that the tables above say. `cost_at`, `range` and `bends` read them exactly.
- **Intervals are complete.** `lowest` finds the lowest cost and just the positions that have it,
  and `within_budget` finds just those within the budget.
- **A trace obeys every limit and pin,** in its branches too, and what it pays adds up to its cost.
  An ordinary plan's has the cost that `costs` gives for its end, which for `trace` is the lowest.
  For an explained plan's, no choices that obey the same limits, pins and chosen end cost less.
- **A bill has just what was charged** at every stop of every route, and adds up to the cost.
- **A what-if curve is exact.** It allows x just when every limit and pin can be met with the place
  at x, and has the lowest cost of all such choices.
- **Tables and points are refused only for their faults,** and as not convex where the slope first
  falls. A curve that has any bends can always be made again from them and its outer slopes.
- **A refused operation changes nothing.** Making, changing or reading a curve is refused only for a
  reason listed above. An ordinary plan's trace is infeasible only if the plan can't end there, and
  unbounded only if there's no minimum.

## What's only tested

- **No call panics or hangs,** even with numbers at the limits. Arithmetic and indexes that aren't
  proved are checked as the program runs, so a number never wraps.
- **You get a trace when you should.** One that you get is proved right, but it's only tested that a
  trace overflows just when the route that it chose goes past the limit.
- **Each move is the shortest in a tie.**
- **An explained plan breaks ties and refuses questions as an ordinary plan would** if it were
  rebuilt with the pins, though it may answer where that one would overflow.
- **A place that doesn't exist is refused,** and a pin on it isn't just ignored. A plan has just the
  places that its accepted operations made, and the proofs above are only about those.
- **Penalties that a plan can't reach never make a what-if curve overflow.**
- **Time and memory follow the bends,** and not the width of the range. Merging works on the smaller
  curve, reading allocates nothing, and a large curve that's given again is kept once. A narrow
  plan's what-if curves, and a signal's trace with one pin, take no more work than building it.

The tests also compare costs, bends, lowest intervals and traces with a full table that tries every
choice, or with a plain version of the package. That would show a mistake in what the claims say.

## Working on the package

Check a change with `stet prove --thorough`, and then `stet test --thorough --scripts`.
[NOTES.md](NOTES.md) has the rules that a change has to keep.

- [convex.stet](convex.stet) lists what a program can import, and core/ has the code and its claims.
  Begin with [curve.stet](core/curve.stet) and [plan.stet](core/plan.stet), and read
  [question.stet](core/question.stet) for how an explained plan answers a question.
- The claims' terms are in [promises.stet](core/promises.stet) for costs,
  [story.stet](core/story.stet) for traces and [choices.stet](core/choices.stet) for pins. Their
  lemmas are in core/proofs/, and `stet prove` saves its long searches in proofs/.
- tests/ has the tests in Stet, with their shared helpers and plain models in tests/support/.
- test/ has shell scripts, which only run with `--scripts`. They check this page's examples, and the
  benchmarks' answers at full size.
- bench/ has the benchmarks. Run one with a command such as `bench/run.sh planners`.
