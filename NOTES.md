# Notes

## Rules that must always hold
1. Every cost that I read is exactly what a full table would hold after the same operations.
2. The lowest interval has every position with the lowest cost, and no other.
3. A traced sequence of choices obeys every move limit and every restriction.
4. What I pay along a traced sequence adds up to the reported minimum.
5. A table that isn't convex is refused where its slope first falls, and a convex one isn't.
6. An operation that's refused leaves my costs and my plan as they were.
7. I pay, in time and memory, for the points where the slope changes, and never for the width of
   the range.
8. A what-if cost is exactly what the trace with that extra pin costs, and no choices that obey
   every limit and pin cost less.
9. A bill's amounts are what was charged at those stops, and add up to the trace's cost.
10. A budget's interval has every position within the budget, and no other.
11. Asking a question never changes my plan.
12. A curve made from points has exactly the given cost at each of them.
13. If a curve has any bends, then making a curve from them and its outer slopes gives the same
    range, and the same cost everywhere.
14. An explained plan charges what each curve held when I gave it, whatever I do with that curve
    afterwards.
15. A what-if curve is never refused for what a penalty would charge at a position that the plan
    could never have reached.

## Other rules
- A table's slope "falls at" the entry whose next step is smaller than the step before it. A table
  that's both past a limit and not convex is refused as not convex, unless the position where it
  falls is too large even for an Int.
- A range or a move whose low end is above its high end is refused as infeasible.
- A bound past the limit is refused even if it would cut nothing off. An open end is `none`.
- A penalty of weight 0 is flat, so its target may be past the limit.
- A straight line with no ends has no bends, so the limit on costs applies to its cost at 0.
- A trace lists branches in the order that they were merged, each followed by its own. Labels
  needn't be different.
- A place that doesn't exist is refused before any pin is tried, and pins that can't all be met are
  refused as infeasible even if some cost would also fall forever.
- A place may be pinned twice at the same value. A pin is a bound, so one past the limit is an
  overflow.
- A plan "could never have reached" a position if no choices that obey every limit and the
  question's pins go through it, whether what rules it out comes before that stop or after.
- An amount on a bill may be past the limit on costs. If the penalties at one stop add up to more
  than an i128 holds, an explained plan's trace is refused as an overflow, though a plan's isn't.
- Points whose slope isn't a whole number are refused, and never rounded.
- Points with several faults are refused for the first of these: no points or two costs for one
  position, a slope that falls, a position past the limit, a slope that isn't whole, and a slope or
  a cost past the limit. Slopes are compared exactly, so a fall from 1/2 to 1/3 is a fall.
- The limit on costs applies to the first and last bends that points make, and not to the first and
  last points. The limit on positions applies to every point, even one that isn't a bend.
