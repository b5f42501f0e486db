# Notes

## Open questions about the spec
- **What does it mean to merge tables?** It could be adding their costs at each position, or
  sharing a total between them in the cheapest way. Both keep the bowl shape, so both are offered,
  as `add` and `combine`. Taking the lower of two costs doesn't keep it, and isn't offered.
- **How large is an exact integer?** Positions and slopes go to ±4 × 10^18 and costs to ±10^38, so
  that they fit in 64 and 128 bits. An operation that would go past that is refused. Integers of any
  size would lift the limit, but would slow every call.
- **Should a trace look for a tied route that stays within the limit?** It doesn't. From a flat
  start, `shift(max_coordinate)` and `shift(1)` make `trace()` overflow on the way to 0, though
  `trace_to(1)` is as cheap and succeeds. Looking would mean keeping, for each move, the positions
  that can be reached within the limit, and would make the choice in a tie depend on that limit.

## Rules that must always hold
1. Every cost that I read is exactly what a full table would hold after the same operations.
2. The lowest interval has every position with the lowest cost, and no other.
3. A traced sequence of choices obeys every move limit and every restriction.
4. What I pay along a traced sequence adds up to the reported minimum.
5. A table that isn't convex is refused where its slope first falls, and a convex one isn't.
6. An operation that's refused leaves my costs and my plan as they were.
7. I pay, in time and memory, for the points where the slope changes, and never for the width of
   the range.

## Other rules
- A table's slope "falls at" the entry whose next step is smaller than the step before it. A table
  that's both past a limit and not convex is refused as not convex, unless the position where it
  falls is too large even for an Int.
- A range or a move whose low end is above its high end is refused as infeasible.
- A bound past the limit is refused even if it would cut nothing off. An open end is `none`.
- A penalty of weight 0 is flat, so its target may be past the limit.
- A straight line with no ends has no bends, so the limit on costs applies to its cost at 0.
- A trace lists branches in the order that they were merged, each followed by its own. Labels
  needn't be different.
