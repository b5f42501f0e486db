# convex

A Stet package that keeps a convex cost for every integer position, stored only by its *bends*, the
points where its slope changes. Use it to track the best cost of ending at each stock level, time or
signal value over a range too large to tabulate, and to recover the choices that reach that cost.

Add it to a program with `stet add PATH/TO/THIS/FOLDER local/convex`.

```stet
import local/convex { Curve, Plan }

// Finds the closest signal to some readings that changes by at most 2 at a time.
fn main() {
  var plan = Plan.new(Curve.flat())
  for at, reading in [10, 11, 40, 12, 13, 2] {
    if at > 0 { plan.allow_move(-2, 2) }
    plan.add(Curve.distance(reading))
  }

  lowest = plan.costs.lowest()
  Console.print("{lowest.cost} at {lowest.positions}")  // 36 at 8 to 11
  Console.print("{plan.trace().positions}")  // [10, 11, 13, 12, 10, 8]
  if plan.costs.cost_at(1_000_000) is some(cost) { Console.print("{cost}") }  // 5999882
}
```

[demo/main.stet](demo/main.stet) also plans and explains stock levels, and shares an order between
workshops. Build it with `stet build demo/main.stet -o tmp/demo`.

## Curves

Every range includes its ends, and an end that's `none` is open.

| To make a `Curve` | Its cost at x |
|-|-|
| `flat(cost = 0)` | `cost` |
| `linear(slope, cost_at_zero = 0)` | `cost_at_zero + slope * x` |
| `distance(target, weight = 1)` | `weight` for each unit from the target |
| `excess(target, weight = 1)`, `shortfall(…)` | The same, but only above the target, or only below |
| `only_at(position, cost = 0)` | `cost` there, and nothing else is allowed |
| `between(low, high)` | 0 in that range, and nothing else is allowed |
| `from_table(start, costs)` | `costs[x - start]`, and nothing else is allowed |
| `from_points(points, slope_before = none, slope_after = none)` | On the straight line between the points on each side of x |

| To change a curve f | Its new cost at x |
|-|-|
| `add(g)` | `f(x) + g(x)`, where both allow x |
| `restrict(low, high)` | `f(x)` in that range, and nothing else is allowed |
| `shift(amount)` | `f(x - amount)` |
| `allow_move(least, most)` | The least `f(x - d)` for d in that range: a sliding minimum |
| `combine(g)` | The least `f(x - d) + g(d)`: a move by d at a price, or a total shared by two |

| To read one | It returns |
|-|-|
| `cost_at(x)` | The cost, as an i128, or none if x isn't allowed |
| `lowest()` | The lowest `cost`, and the interval of `positions` that have it |
| `within_budget(budget)` | The interval of positions that cost at most that, or none if there aren't any |
| `range()` | The interval of positions that are allowed |
| `bends()` | Each bend and each end of the range, with its cost and the slopes beside it |

### From points

Each point is a `(position, cost)`, whose cost is an i128. Points may be in any order, and may
repeat. The range ends at the outermost ones, unless you give a slope to go on at. Costs are exact
integers, so the slope between neighbors has to be a whole number: 10 for 3 units is refused.

```stet
import local/convex { Curve }

fn main() {
  quote = Curve.from_points([(0, 0), (40, 200), (70, 470)], slope_after: 12)
  if quote.cost_at(60) is some(cost) { Console.print("{cost}") }  // 380

  // A curve that has any bends can be read back from them.
  bends = quote.bends()
  points = bends.map(bend => (bend.position, bend.cost))
  same = Curve.from_points(points, bends[0].slope_before, bends[bends.size - 1].slope_after)
  Console.print("{same.range()}")  // 0 and above
}
```

## Plans

A `Plan` has the same five ways to change, and remembers its moves, which are its calls of `shift`,
`allow_move`, `combine` and `combine_plan`. Its curve is `plan.costs`.

| Call | What it does |
|-|-|
| `Plan.new(costs, label = 0)` | Begins a plan, given the cost of starting at each position |
| `add_plan(branch)` | Takes in another plan, which has to end at this one's current position |
| `combine_plan(branch)` | Takes in another plan, and moves by the position where that one ends |
| `trace()` | Returns choices that reach the lowest cost |
| `trace_to(end)` | Returns the cheapest choices that end at a position |

A trace has its `cost` and its `positions`, which are the start and then where each move ends. Its
`branches` have the `label` and `positions` of each plan that was taken in. In a tie, a trace ends
nearest to 0, and makes each move as short as it can, beginning with the last. If that route goes
past the limit on positions, the trace is refused, even if another that's as cheap doesn't.

## Explained plans

An `ExplainedPlan` takes every call that a `Plan` does, with the same costs, traces and refusals,
and merges with other explained plans. It keeps every curve that it's given, so it can also say what
each stop costs, and what other choices would. Asking never changes it.

```stet
import local/convex { Curve, ExplainedPlan, Place }

fn main() {
  var plan = ExplainedPlan.new(Curve.flat())
  for at, reading in [10, 11, 40, 12, 13, 2] {
    if at > 0 { plan.allow_move(-2, 2) }
    plan.add(Curve.distance(reading))
  }

  pinned = plan.trace([Place.stop(2).pinned_at(20)])
  Console.print("{pinned.cost} by {pinned.positions}")  // 54 by [16, 18, 20, 18, 16, 14]
  Console.print("{pinned.bill[0].map(stop => stop.penalties)}")  // [6, 7, 20, 6, 3, 12]

  by_position = plan.what_if(Place.stop(4))
  if by_position.within_budget(36) is some(positions) { Console.print("{positions}") }  // 10 to 13
}
```

Route 0 is the plan's own, and its branches are routes 1, 2 and so on, as a trace lists them. In a
route, stop 0 is the start, and move k ends at stop k. A refused operation leaves no stop or charge.

| Call | It returns |
|-|-|
| `Place.stop(k, route = 0)`, `Place.move(…)` | A place |
| `place.pinned_at(value)` | A `Pin`, which fixes a stop's position or a move's amount |
| `trace(pins = [])`, `trace_to(end, pins = [])` | What a plan would if those places had allowed only those values, ties included, and a `bill` |
| `what_if(place, pins = [])` | A `Curve` whose cost at x is the whole plan's lowest, with that place also pinned at x |

`bill[route][stop]` has the `price` of getting to a stop, or of starting there, and the sum of the
`penalties` charged there. A merged plan's costs are only in its own route.

## Refusals

A call that's refused fails with a `Problem`, and changes nothing. A question about a place that
doesn't exist fails with `NoSuchPlace` instead, which has that `place`. Points whose slope isn't a
whole number fail with `FractionalSlope`, which has the two positions as `from` and `to`.

| Problem | Why |
|-|-|
| `:infeasible` | No position would be allowed, points give a position two costs, a plan can't end where it's traced to, or its pins can't all be met |
| `:unbounded` | The cost falls forever, so there's no minimum. For `what_if`, it does even with the place pinned |
| `:not_convex(position)` | The slope of a table or of some points first falls there, or a penalty's weight is negative |
| `:overflow` | A slope, a bend, a bound, a point's position, a traced position or an end of a budget's interval is past ±4 × 10^18 (`max_coordinate`), or the cost at the first or last bend is past ±10^38 (`max_cost`) |

A pinned trace or a what-if curve may also overflow if a number on the way to it is past those
limits. But a what-if curve is never refused for what a penalty would charge at a position that the
plan could never have reached, so a huge weight can stand for "never go there".

An explained plan's trace overflows if one stop's penalties add up to more than an i128 holds.
Without pins, that's the only case where it's refused and an ordinary plan's isn't.

## Speed

With n bends, a penalty, a free move, a restriction, `cost_at` and `lowest` take O(log n) time,
besides freeing the bends that they remove. A curve's `shift` takes O(1). Merging takes O(m log n),
where m counts the smaller curve's bends. A plan keeps a record of O(m) words for each move, and a
trace searches each record once. An argument that you use again is copied first, however little of
it is needed, which takes about 1 ms for a million bends. `within_budget` reads at most 130 costs.

[bench/planners.stet](bench/planners.stet) times three planners' jobs, and some variations on them.
Build it with `stet build bench/planners.stet -o tmp/planners`. These times are for one core with
AVX-512. With only AVX2, the first job takes about half as long again, and the others change less.

| Job | Time | Memory |
|-|-|-|
| 5,000 stock plans of 365 days, each traced | 0.21 to 0.26 s | 1 MB |
| 2 million readings smoothed and traced, and a million costs read | 0.16 to 0.22 s | 40 MB |
| An order shared among 2,000 tables of 500 prices, and traced 100 times | 0.05 to 0.06 s | 5 MB |

[bench/main.stet](bench/main.stet) times harder cases, whose bends fall at random over a huge range.
A million penalties and moves took 0.4 s, tracing them 0.005 s, and a million reads 0.1 s. Merging a
million plans into one took 0.9 s. The whole run needed 210 MB.

An explained plan keeps each curve that it's given, which takes about 250 bytes for a small one. A
curve of more than about 64 bends is kept just once, however often it's given unchanged. Separate
plans each keep their own until they're merged. Each use still copies and compares the curve, which
takes 2 to 4 ms for a million bends.

Each question goes through those curves again, so most take about as long as building the plan did.
[bench/questions.stet](bench/questions.stet) times that, and needs 550 MB.

| Explained plan | Building it | One question |
|-|-|-|
| A million readings | 0.4 to 0.8 s | 0.3 to 0.9 s |
| 2,000 merged tables of 500 prices | 0.05 s | 0.05 to 0.08 s |
| Branches nested 100,000 deep | 0.04 s | 0.03 to 0.06 s |

[bench/large_tables.stet](bench/large_tables.stet) times plans that use one large table every day.
The whole run needs 55 MB.

| Explained plan | Building it | One question |
|-|-|-|
| 365 days in a narrow range, with a penalty or a price of a million entries | 0.7 s | 0.2 to 0.3 s |
| A signal of 2,000 readings, with 100,001 prices for each move | 0.4 s | 0.1 to 0.3 s |

**Some questions can take much longer than building the plan.** That happens if a long stretch of
moves has large prices and a wide range, and is held at both of its ends. The question then keeps
every bend of every price in that stretch, which for that signal takes about 100 s and 3 GB. Each of
these holds an end:
- a pinned stop, or the end that's given to `trace_to`
- the stop or the move that `what_if` is asked about, whose curve may itself have millions of bends
- a restriction, or a penalty that has ends or is steeper than most of the price

So in that signal, a trace is quick with any one pin, or with several that are close together, and a
what-if curve is quick unless a distant stop is pinned. A trace that's fixed at two distant stops is
slow. To speed such a question up, `restrict` every stop to the positions that are plausible, or cut
the price down to the moves that are. With each stop kept within ±1,000, that trace takes 0.2 s.

A pinned trace whose numbers pass the limits may be as slow, since it's tried again in full.

`from_points` sorts a copy of its points. In [bench/points.stet](bench/points.stet), a million of
them take 0.05 to 0.3 s, and the whole run needs about 100 MB.

A curve keeps the steps of its slope in one of three forms ([core/stairs.stet](core/stairs.stet)):
- Up to 4 steps are in the curve itself, so a penalty or a tiered price allocates nothing.
- Up to 64 are in vector lanes of 16, 32 or 64 bits, whichever is the narrowest that holds them.
- Past that, the steps near the latest changes are in a gap buffer, and the rest are in two B-trees
  with such lanes for leaves. So changes are quickest when each is near the one before.

## What's proved

These hold for curves of any size and plans of any length. The next section has the gaps.
- **Costs.** Each way to make or change a curve gives it exactly the range and the costs that the
  tables above say, and the same goes for a plan's `costs`. `cost_at` and `range` read them exactly.
  So every cost that you read is what a full table would hold.
- **The lowest cost.** No position is cheaper, and the interval has every position that's as cheap,
  and no other.
- **Budgets.** The interval has every position within the budget, however far out, and no other.
  It's refused only as an overflow, and just when one of its ends is past the limit.
- **Bends.** `bends` lists each change of slope and each end of the range, and nothing else, in
  order and with the right costs and slopes. A curve stores at most one entry for each bend.
- **Traces.** A trace obeys every restriction and move limit, and what it pays along the way adds up
  to its `cost`. That goes for its branches too, which meet it where they should, and are listed in
  order with their labels. An ordinary plan's `trace` has its lowest cost, and ends as near to 0 as
  that allows. Its `trace_to` has its cost at the end that you asked for.
- **Explained traces.** They obey every limit and pin, and no choices that do cost less. For
  `trace_to`, that's among those with the same end. The bill has every stop of every route, with
  just what was charged there, and adds up to the trace's cost.
- **What-if curves.** A what-if curve allows x just when every limit and pin can be met with the
  place at x. Its cost there is the lowest of all such choices, so a trace with that extra pin has
  the same cost.
- **Tables.** `from_table` refuses a table that isn't convex at the position where its slope first
  falls, if that position fits in an Int. It refuses a convex table only if it's empty, as
  infeasible, or has a position or a slope past the limit, as an overflow.
- **Points.** A curve from `from_points` has exactly the given cost at each point, runs straight
  between them, and ends or goes on as its outer slopes say. Points are refused only for the first
  of these that applies: there are none or a position has two costs, the slope falls, a position is
  past the limit, a slope isn't a whole number, or the curve would be past the other limits.
- **Reading back.** If a curve has any bends, then they and its outer slopes are never refused, and
  make a curve with the same range and the same cost everywhere.
- **Refusals.** A refused operation leaves its curve or plan as it was. Making a curve, changing
  one or calling `lowest` is refused only for a reason listed under [Refusals](#refusals). A change
  overflows only if a bound or an amount that you gave is past the limit, or if the new curve would
  be. An ordinary plan's trace is infeasible only if the plan can't end there, and unbounded only if
  there's no minimum.

To see what the claims say, read those on the public functions, along with
[core/promises.stet](core/promises.stet) for costs, `Story.paid` in
[core/story.stet](core/story.stet) for traces, [core/choices.stet](core/choices.stet) for pins,
`charged_at` in [core/bill.stet](core/bill.stet) for bills and `runs_along` in
[core/points.stet](core/points.stet) for points. The proofs go all the way down, through the vector
lanes, the gap buffer, the trees and a plan's packed history, and their lemmas are in
[core/proofs/](core/proofs/). None of that is compiled into a program.

## Where the proofs stop

- It isn't proved that a call never panics or hangs, and the rules above say nothing of one that
  does. Indexes and arithmetic that aren't proved are checked at run time, so a number never wraps.
- A trace that you get is proved right, but it isn't proved that you get one. It's only tested that
  a trace overflows just when the route that it chose goes past the limit.
- Likewise, it isn't proved that an explained plan answers a question, or why it refuses one.
- The rules on pins and what-if curves are proved for places that the plan has. It's only tested
  that any other place is refused, and that a pin on it isn't just ignored.
- Nothing is proved about time, or about bytes of memory.

## What's only tested

- No call panics, after generated operations and with numbers at the limits.
- Each move is the shortest in a tie. The moves equal those of a plain version, as does every other
  answer, for small numbers, numbers at the limits and curves with thousands of bends.
- An explained plan's choices in a tie, and its refusals of questions, are those of an ordinary plan
  that's rebuilt with the pins, though it may answer where that one would overflow. It has just the
  places that its accepted operations made.
- Penalties at positions that a plan can't reach never make a what-if curve overflow.
- A large curve that's given again is kept once. A narrow plan's what-if curves, and a signal's
  trace with one pin, take no more work than building the plan.
- The trees stay balanced, and their leaves stay half full.
- Merging works on the smaller curve and the shorter history, a plan's record of a move doesn't grow
  with the larger curve, reading allocates nothing, and memory follows the bends and not the width
  of the range. [tests/resources.tests](tests/resources.tests) checks those by counting bytes.
- An explained plan's traces, bills and what-if curves agree with each other at full size.
- The benchmark's jobs give the same answers at full size as they did before they were tuned.

The tests also compare costs, bends, lowest intervals and traces with a full table that tries every
choice, which would show a mistake in what the claims say.
