// Small costs for generated tests, each as a curve and as a full table, and operations on them.
import convex { Bend, Curve }
import ./full_table { FullTable }

// The ranges are narrow, so that bends, ends and slopes often coincide.
pub type Small = Int where -3 <= it <= 3
pub type Weight = Int where 0 <= it <= 3
pub type Slopes = List<Small> where it.size <= 5
pub data Bounds { a: Small?, b: Small? }

pub type Shape =
  | linear(Small, Small)
  | only_at(Small, Small)
  | between(Bounds)
  | distance(Small, Weight)
  | excess(Small, Weight)
  | shortfall(Small, Weight)
  | imported(Small, Slopes)

pub type Operation =
  | add(Shape)
  | restrict(Bounds)
  | combine(Shape)
  | allow_move(Bounds)
  | shift(Small)

// One or two of each kind, whose ends and slopes meet, miss and overlap.
pub fn each_shape() -> Shape {
  each(
    :linear(0, 1),
    :linear(1, 2),
    :only_at(1, 2),
    :between(Bounds { a: -2, b: 1 }),
    :between(Bounds { a: 1, b: none }),
    :between(Bounds { a: none, b: -3 }),
    :distance(1, 1),
    :excess(-2, 2),
    :shortfall(3, 1),
    :imported(-2, [-2, 0, 1, 1, 3]),
  )
}

pub fn Bounds.in_order(self) -> (Int?, Int?) {
  if @a is some(a) and @b is some(b) and a > b { (@b, @a) } else { (@a, @b) }
}

pub fn Shape.curve(self) -> Curve {
  match self {
    :linear(slope, cost) => Curve.linear(slope, cost)
    :only_at(position, cost) => Curve.only_at(position, cost)
    :between(bounds) => Curve.between(bounds.in_order().0, bounds.in_order().1)
    :distance(target, weight) => Curve.distance(target, weight)
    :excess(target, weight) => Curve.excess(target, weight)
    :shortfall(target, weight) => Curve.shortfall(target, weight)
    :imported(start, slopes) => Curve.from_table(start, bowl(slopes))
  }
}

pub fn Shape.full_table(self) -> FullTable { FullTable.new(9, x => @cost_at(x)) }

pub fn Shape.cost_at(self, x: Int) -> Int? {
  match self {
    :linear(slope, cost) => cost + slope * x
    :only_at(position, cost) => if x == position { cost } else { none }
    :between(bounds) => {
      (low, high) = bounds.in_order()
      if (low else x) <= x <= (high else x) { 0 } else { none }
    }
    :distance(target, weight) => weight * (x - target).abs()
    :excess(target, weight) => weight * max(x - target, 0)
    :shortfall(target, weight) => weight * max(target - x, 0)
    :imported(start, slopes) => bowl(slopes).get(x - start)
  }
}

fn bowl(slopes: [Small]) -> List<Int> {
  var costs: List<Int> = [0]
  for at, slope in slopes.sorted() { costs.push(costs[at] + slope) }
  costs
}

// Expects a curve to have a table's costs, bends and lowest interval.
pub fn expect_same(curve: Curve, full: FullTable) {
  minimum = full.minimum()
  if minimum is none { expect curve.lowest() fails :unbounded }

  var bends = List<Bend>()
  for x in -full.radius - 2..=full.radius + 2 {
    expect curve.cost_at(x) == full.at(x).map(cost => i128(cost))
    if minimum is some(least) {
      lowest = curve.lowest()
      expect lowest.cost == least and lowest.positions.has(x) == (full.at(x) == least)
    }

    cost = full.at(x) else continue
    slope_before = full.at(x - 1).map(before => cost - before)
    slope_after = full.at(x + 1).map(after => after - cost)
    if slope_before != slope_after or slope_before is none {
      bends.push(Bend { position: x, cost, slope_before, slope_after })
    }
  }

  expect curve.bends() == bends
}
