# Notes

## Rules that must always hold
1. Every cost that I read is exactly what a full table would hold after the same operations.
2. The lowest interval has every position with the lowest cost, and a budget's interval has every
   position within the budget. Neither has any other.
3. A traced sequence of choices obeys every move limit and every restriction, and what I pay along
   it adds up to the reported minimum.
4. A bill's amounts are what was charged at those stops, and add up to the trace's cost.
5. A what-if cost is exactly what the trace with that extra pin costs, and no choices that obey
   every limit and pin cost less.
6. A what-if curve is never refused for what a penalty would charge at a position that the plan
   could never have reached. That's one where no choices that obey every limit and the question's
   pins go, whether what rules it out comes before that stop or after.
7. A table that isn't convex is refused where its slope first falls, and a convex one isn't.
8. A curve made from points has exactly the given cost at each of them.
9. If a curve has any bends, then making a curve from them and its outer slopes gives the same
   range, and the same cost everywhere.
10. Neither a refused operation nor a question ever changes my costs or my plan.
11. An explained plan charges what each curve held when I gave it, whatever I do with that curve
    afterwards.
12. I pay, in time and memory, for the points where the slope changes, and never for the width of
    the range.

## Other rules
- A table's slope "falls at" the entry whose next step is smaller than the step before it. A table
  that's both past a limit and not convex is refused as not convex, unless the position where it
  falls is too large even for an Int.
- Points with several faults are refused for the first of these: no points or two costs for one
  position, a slope that falls, a position past the limit, a slope that isn't whole, and a slope or
  a cost past the limit. Slopes are compared exactly, so a fall from 1/2 to 1/3 is a fall.
- A range or a move whose low end is above its high end is refused as infeasible.
- A bound past the limit is an overflow even if it would cut nothing off. A pin counts as a bound.
- A penalty of weight 0 is flat, so its target may be past the limit.
- The limit on costs applies at the first and last bends, which needn't be the first and last points
  that made the curve. A straight line with no ends has no bends, so there it applies at 0.
- A place that doesn't exist is refused before any pin is tried, and pins that can't all be met are
  refused as infeasible even if some cost would also fall forever.
- A place may be pinned twice at the same value.
