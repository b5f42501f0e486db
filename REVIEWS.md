# Reviews

## 2027-01-08, at d1eeac2

One bug was found, and it's about time. No wrong answer and no panic was found.

### Bug: a what-if question can take 70 times as long as building the plan

```stet
penalty = Curve.from_table(0, List.filled_by(1_000_001, x => x * x))
var plan = ExplainedPlan.new(Curve.only_at(0))
for _ in 0..365 {
  plan.allow_move(-1, 1)
  plan.add(penalty)
}

by_move = plan.what_if(Place.move(1))
```

**What should happen.** The answer should come in a few seconds. README.md says that a question
"takes about as long as building the plan did", and the ticket for explained plans (7bb1a14) allows
"several times over". The plan never has more than 366 positions, and the answer allows only 0 and
1, at costs of 0 and 1. Two pinned traces give those same costs in 0.9 s.

**What happened.** The answer was right, but took 93 s, where building took 1.3 s. Other sizes, with
`stet build`:

| Days | Table up to | Building | `trace()` | `what_if(Place.move(1))` |
|-|-|-|-|-|
| 365 | 100,000 | 0.16 s | 0.06 s | 8.4 s |
| 1,000 | 300,000 | 1.8 s | 0.5 s | 62 s |
| 365 | 1,000,000 | 1.3 s | 0.4 s | 93 s |

Asking about the last stop is as quick as a trace. A stock plan has a milder gap. With such a table
as each day's price and a warehouse of 50, a question about move 1 takes 6 to 9 times as long as
building: 12 s against 2 s, for 365 days and a million prices.

### For the owner to decide

Each of these is a gap that README.md or NOTES.md names. Each was tried, and could hurt a user.
1. **Most real quotes may be refused.** Change the ticket's quote to (0, 0), (40, 199) and
   (70, 470), and it fails with `FractionalSlope`. No call rounds. This is NOTES.md's open question.
2. **A what-if curve can overflow when every cost in the plan is 0.** Start at `only_at(0)`, and
   five times `shift(1)` and add `excess(10, 10^18)`, a huge weight that stands for "never". The
   trace costs 0, also with stop 0 pinned at 0, but `what_if(Place.stop(0))` is refused.
3. **A large curve that's used again is copied each time.** An ordinary plan with a warehouse of 50
   took 9.6 s for 10,000 days at one table of a million prices, and 0.03 s at a table of 1,000.

Two more named gaps do as the documents say, and need numbers at the limits: a trace is refused
though a tied route fits, and a bill is refused if one stop's penalties don't fit an i128.

### What was tried

All of it was through callers that added the package with `stet add`, and that aren't committed.
- About 3,900 random histories, or 1.5 million calls, were compared with a separate model that uses
  integers of any size. They covered points, every change, both kinds of plan, nested merges, ties,
  bills, pins, what-if curves, budgets, reading bends back and the reason for each refusal. Numbers
  were tiny, at the edges of the lanes' widths, and at and past the limits, and curves had up to a
  few thousand bends. All agreed. Near the limits, a pinned trace or a what-if was let overflow.
- Times were compared as one argument changed: a million penalties in random, alternating and
  sliding order, branches nested 400,000 deep or merged as a balanced tree, a million pins, a
  million shuffled points with extreme costs, and large prices and penalties in a narrow plan.
- Places that don't exist, and pins and tables at the ends of an Int, were refused as documented.
- README.md's three examples print what they say, and the demo gives the tickets' numbers.

## 2027-01-08, at e676a10

A second review, of what the first didn't try. One more bug was found, and it's also about time. No
wrong answer and no panic was found.

### Bug: one pin can make a trace take 300 times as long as building the plan

This smooths a signal, with a price on the square of each move.

```stet
price = Curve.from_table(-50_000, List.filled_by(100_001, i => 1000 * (i - 50_000).pow(2)))
var plan = ExplainedPlan.new(Curve.flat())
for at in 0..2000 {
  if at > 0 { plan.combine(price) }
  plan.add(Curve.distance(at % 100))
}

best = plan.trace()
pinned = plan.trace([Place.stop(0).pinned_at(49)])
```

**What should happen.** The pinned trace should come in a second or two. README.md says that a
question "takes about as long as building the plan did", and the ticket for explained plans
(7bb1a14) allows "several times over". The best trace already starts at 49, so the pin changes
nothing, and both cost 50,000.

**What happened.** The answer was right, but took 92 s, where building took 0.27 s. With
`stet build`:

| Readings | Building | `trace()` | Last stop pinned | Stop 0 pinned | Peak memory, without and with pins |
|-|-|-|-|-|-|
| 1,000 | 0.14 s | 0.12 s | 0.11 s | 41 s | 0.9 GB and 2.2 GB |
| 2,000 | 0.27 s | 0.30 s | 0.29 s | 92 s | not measured, and 4.6 GB |

It isn't the first review's case: that was `what_if` with large penalties, and its pinned traces
were quick. Without the factor of 1000 in the price, pinning the best start of 2,000 readings takes
3.2 s. An ordinary plan of 1,000 readings at the price above takes 0.04 s from `flat()` and 41 s
from `only_at(49)`, which is within README.md's bound for merging.

### For the owner to decide

These are two more gaps that README.md names. Each was tried, and could hurt a user.
1. **An explained plan keeps a whole copy of a curve each time that it's used.** The plan above, with
   365 readings and one table of a million prices, needed 3.2 GB with no pins. An ordinary plan
   needed 18 MB. At that rate, ten years of days would need over 30 GB.
2. **A generous move limit overflows in a long plan, though every reading is small.** In README.md's
   first example, use the readings `at % 100` and a limit of ±86,400,000,000,000, which is a day in
   nanoseconds. Move 46,297 is refused as an overflow.

### What was tried

All of it was through callers that added the package with `stet add`, and that aren't committed.
- **Large curves and long plans.** About 21,000 random histories of merges, restrictions, sweeps of
  penalties and long runs of free moves went through both kinds of plan. In 300 of them, a curve
  could be drawn with up to a million points, and the largest result had 2.9 million bends. Costs
  after merges, restrictions and penalties were sampled against a direct sum or search. Ties, bills,
  pins, what-if curves and budgets were checked against each other. All agreed.
- **Other builds.** 100 such histories gave the same results with `--dev`, `--min`, `--no-avx512`,
  `--js` and `--target wasm32-wasip1`. JavaScript was about 35 times slower than native code. The
  Wasm build ran under a small hand-written host, since Node crashed with its built-in WASI.
- **Shipping.** `stet release` passes for the demo as a separate project, which then prints the
  tickets' numbers.
- **A value as its own argument.** A curve was added to and combined with itself, and an explained
  plan was merged with itself until it had 131,071 branches. The costs and the bill's sum were right.
