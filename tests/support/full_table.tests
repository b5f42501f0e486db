// The spec's full table, which holds a cost for each position and works everything out by trying
// each choice. It calls nothing of the package's.

// Holds the costs from -radius to radius. Every bend is strictly inside that, so the two outermost
// entries on each side say how the costs go on forever.
pub data FullTable { radius: Int, costs: List<Int?> }

pub fn FullTable.new(radius: Int, cost_at: fn(Int) -> Int?) -> FullTable {
  FullTable { radius, costs: List.filled_by(2 * radius + 1, at => cost_at(at - radius)) }
}

pub fn FullTable.at(self, x: Int) -> Int? {
  if -@radius <= x <= @radius { return @costs[x + @radius] }

  edge = try @costs[@radius + x.sign() * @radius]
  inner = try @costs[@radius + x.sign() * (@radius - 1)]
  edge + (edge - inner) * (x.abs() - @radius)
}

// Returns none if no position is left.
pub fn FullTable.plus(self, other: FullTable) -> FullTable? {
  sum = FullTable.new(max(@radius, other.radius), x => (try @at(x)) + (try other.at(x)))
  if sum.costs.any(cost => cost is not none) { sum } else { none }
}

// Returns none if a longer move is always cheaper.
pub fn FullTable.after_move(self, price: FullTable) -> FullTable? {
  // A move of more than `reach` is past every bend of both tables.
  radius = @radius + price.radius
  reach = radius + @radius
  if @best_arrival(price, 0, reach + 1) != @best_arrival(price, 0, reach) { return none }
  FullTable.new(radius, x => @best_arrival(price, x, reach))
}

fn FullTable.best_arrival(self, price: FullTable, x: Int, reach: Int) -> Int? {
  var best: Int? = none
  for move in -reach..=reach {
    paid = price.at(move) else continue
    total = paid + (@at(x - move) else continue)
    best = min(total, best else total)
  }

  best
}

// Returns none if the cost falls forever.
pub fn FullTable.minimum(self) -> Int? {
  least = try @costs.filter_map(cost => cost).min()
  falls_on = [-@radius - 1, @radius + 1].any(x => @at(x) is some(cost) and cost < least)
  if falls_on { none } else { least }
}
