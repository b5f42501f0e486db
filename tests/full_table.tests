// The spec's full table, which holds a cost for each position and works everything out by trying
// each choice. It calls nothing of the package's.

// Holds the costs from -radius to radius. Every bend is strictly inside that, so the two outermost
// entries on each side say how the costs go on forever.
pub data FullTable { radius: Int, costs: List<Int?> }

pub fn FullTable.new(radius: Int, cost_at: fn(Int) -> Int?) -> FullTable {
  FullTable { radius, costs: List.filled_by(2 * radius + 1, at => cost_at(at - radius)) }
}

pub fn FullTable.at(self, x: Int) -> Int? {
  if -@radius <= x <= @radius { return @costs[x + @radius] }

  edge = try @costs[@radius + x.sign() * @radius]
  inner = try @costs[@radius + x.sign() * (@radius - 1)]
  edge + (edge - inner) * (x.abs() - @radius)
}

// Returns none if no position is left.
pub fn FullTable.plus(self, other: FullTable) -> FullTable? {
  sum = FullTable.new(max(@radius, other.radius), x => (try @at(x)) + (try other.at(x)))
  if sum.costs.any(cost => cost is not none) { sum } else { none }
}

// Returns none if the cost falls forever.
pub fn FullTable.minimum(self) -> Int? {
  least = try @costs.filter_map(cost => cost).min()
  falls_on = [-@radius - 1, @radius + 1].any(x => @at(x) is some(cost) and cost < least)
  if falls_on { none } else { least }
}
