# Reviews

## 2027-01-08, at d1eeac2

One bug was found, and it's about time. No wrong answer and no panic was found.

### Bug: a what-if question can take 70 times as long as building the plan

```stet
penalty = Curve.from_table(0, List.filled_by(1_000_001, x => x * x))
var plan = ExplainedPlan.new(Curve.only_at(0))
for _ in 0..365 {
  plan.allow_move(-1, 1)
  plan.add(penalty)
}

by_move = plan.what_if(Place.move(1))
```

**What should happen.** The answer should come in a few seconds. README.md says that a question
"takes about as long as building the plan did", and the ticket for explained plans (7bb1a14) allows
"several times over". The plan never has more than 366 positions, and the answer allows only 0 and
1, at costs of 0 and 1. Two pinned traces give those same costs in 0.9 s.

**What happened.** The answer was right, but took 93 s, where building took 1.3 s. Other sizes, with
`stet build`:

| Days | Table up to | Building | `trace()` | `what_if(Place.move(1))` |
|-|-|-|-|-|
| 365 | 100,000 | 0.16 s | 0.06 s | 8.4 s |
| 1,000 | 300,000 | 1.8 s | 0.5 s | 62 s |
| 365 | 1,000,000 | 1.3 s | 0.4 s | 93 s |

Asking about the last stop is as quick as a trace. A stock plan has a milder gap. With such a table
as each day's price and a warehouse of 50, a question about move 1 takes 6 to 9 times as long as
building: 12 s against 2 s, for 365 days and a million prices.

### For the owner to decide

Each of these is a gap that README.md or NOTES.md names. Each was tried, and could hurt a user.
1. **Most real quotes may be refused.** Change the ticket's quote to (0, 0), (40, 199) and
   (70, 470), and it fails with `FractionalSlope`. No call rounds. This is NOTES.md's open question.
2. **A what-if curve can overflow when every cost in the plan is 0.** Start at `only_at(0)`, and
   five times `shift(1)` and add `excess(10, 10^18)`, a huge weight that stands for "never". The
   trace costs 0, also with stop 0 pinned at 0, but `what_if(Place.stop(0))` is refused.
3. **A large curve that's used again is copied each time.** An ordinary plan with a warehouse of 50
   took 9.6 s for 10,000 days at one table of a million prices, and 0.03 s at a table of 1,000.

Two more named gaps do as the documents say, and need numbers at the limits: a trace is refused
though a tied route fits, and a bill is refused if one stop's penalties don't fit an i128.

### What was tried

All of it was through callers that added the package with `stet add`, and that aren't committed.
- About 3,900 random histories, or 1.5 million calls, were compared with a separate model that uses
  integers of any size. They covered points, every change, both kinds of plan, nested merges, ties,
  bills, pins, what-if curves, budgets, reading bends back and the reason for each refusal. Numbers
  were tiny, at the edges of the lanes' widths, and at and past the limits, and curves had up to a
  few thousand bends. All agreed. Near the limits, a pinned trace or a what-if was let overflow.
- Times were compared as one argument changed: a million penalties in random, alternating and
  sliding order, branches nested 400,000 deep or merged as a balanced tree, a million pins, a
  million shuffled points with extreme costs, and large prices and penalties in a narrow plan.
- Places that don't exist, and pins and tables at the ends of an Int, were refused as documented.
- README.md's three examples print what they say, and the demo gives the tickets' numbers.
