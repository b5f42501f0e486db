// Random curves and bounds, from tiny ones to those at the limits.
import convex { Curve, max_coordinate, max_cost }
import random { Rng }
import ./outcomes { refusal }

// From about this cost on, the shortcuts leave their work to the general merge.
const shortcut_cost = i128(1 << 62) * (1 << 62)

// Draws positions that are multiples of `wide`, and slopes that are multiples of `steep`. Each is
// at most `spread` of those from 0.
pub data Draws {
  rng: Rng,
  spread: Int,
  wide: Int,
  steep: Int,
  has_huge_costs: Bool = true,
  has_long_prices: Bool = false,
}

// The numbers may be so small that they often tie, or so large that they often pass the limits.
pub fn Draws.new(seed: Int, spread: Int) -> Draws {
  var rng = random.new(seed)
  units = [1, 1, 300, 1_000_000, 10_000_000_000, max_coordinate / spread]
  (wide, steep) = (units[rng.below(units.size)], units[rng.below(units.size)])
  Draws { rng, spread, wide, steep }
}

pub fn Draws.position(edit self) -> Int { @rng.between(-@spread, @spread) * @wide }

fn Draws.slope(edit self) -> Int { @rng.between(-@spread, @spread) * @steep }

fn Draws.cost(edit self) -> i128 {
  if not @has_huge_costs { return @slope() }
  match @rng.below(30) {
    0 | 1 => max_cost / 2 * @rng.between(-2, 2)
    2 => (shortcut_cost - @rng.below(2)) * @rng.between(-1, 1)
    else => @slope()
  }
}

pub fn Draws.bounds(edit self) -> (Int?, Int?) {
  (a, b) = (@position(), @position())
  low: Int? = if @rng.below(6) == 0 { none } else { min(a, b) }
  (low, if @rng.below(6) == 0 { none } else { max(a, b) })
}

pub fn Draws.table(edit self, size: Int) -> Curve {
  steep = min(@steep, max_coordinate / @spread / (size + 1))
  slopes = List.filled_by(size, _ => @rng.between(-@spread, @spread) * steep).sorted()
  var costs: List<Int> = [@slope()]
  for at, slope in slopes { costs.push(costs[at] + slope) }
  start = if @rng.below(2) == 0 { -@rng.below(size + 1) } else { @position() }
  Curve.from_table(min(start, max_coordinate - size), costs)
}

fn Draws.simple_shape(edit self) -> Curve {
  match @rng.below(8) {
    0 => Curve.linear(@slope(), @cost())
    1 => Curve.only_at(@position(), @cost())
    2 => {
      (low, high) = @bounds()
      Curve.between(low, high)
    }
    3 => Curve.excess(@position(), @slope().abs())
    4 => Curve.shortfall(@position(), @slope().abs())
    5 => @table(@rng.below(12))
    else => Curve.distance(@position(), @slope().abs())
  }
}

pub fn Draws.shape(edit self) -> Curve {
  var shape = @simple_shape()
  while @rng.below(3) == 0 {
    other = @simple_shape()
    _ = refusal(() => if @rng.below(3) == 0 { shape.combine(other) } else { shape.add(other) })
  }

  shape
}

// A table that's too long for one leaf. It may go on forever at either end.
pub fn Draws.long_price(edit self) -> Curve {
  var points: List<(Int, i128)> = [(-@rng.below(140), 0)], slope = -@rng.between(40, 100)
  for at in 0..70 {
    run = @rng.between(1, 3)
    slope += @rng.between(1, 3)
    points.push((points[at].0 + run, points[at].1 + slope * run))
  }

  before: Int? = if @rng.below(3) == 0 { -100 } else { none }
  Curve.from_points(points, before, if @rng.below(3) == 0 { slope } else { none })
}
