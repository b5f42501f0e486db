// Curves made from generated points, against a full table and against the curves that gave them.
import convex { Curve, FractionalSlope, max_coordinate, max_cost }
import random
import ./support/draws { Draws }
import ./support/full_table { FullTable }
import ./support/outcomes { refusal }
import ./support/samples { Small, expect_same }
import ./support/views { read_back }

// Every distance between two small positions divides this, so costs times it are whole.
const scale = 60

data Quote { points: List<(Small, Small)>, before: Small?, after: Small? }

fn Quote.curve(self) -> Curve {
  Curve.from_points(@points.map(((x, cost)) => (Int(x), i128(cost))), @before, @after)
}

// Interpolates between the nearest point on each side.
fn Quote.scaled_cost(self, x: Int) -> Int? {
  left = @points.filter(point => point.0 <= x).max_by(point => point.0)
  right = @points.filter(point => point.0 >= x).min_by(point => point.0)
  match (left, right) {
    (some((a, at_a)), some((b, at_b))) => {
      scale * at_a + if a == b { 0 } else { scale * (at_b - at_a) * (x - a) / (b - a) }
    }
    (some((a, at_a)), none) => @after.map(slope => scale * (at_a + slope * (x - a)))
    (none, some((b, at_b))) => @before.map(slope => scale * (at_b + slope * (x - b)))
    (none, none) => none
  }
}

fn Quote.expect_as_table(self) {
  if @points.is_empty() or @points.any(a => @points.any(b => a.0 == b.0 and a.1 != b.1)) {
    expect @curve() fails :infeasible
    return
  }

  for x in -3..=3 {
    near = (@scaled_cost(x - 1), @scaled_cost(x), @scaled_cost(x + 1))
    if near is (some(before), some(here), some(after)) and after - here < here - before {
      expect @curve() fails :not_convex(position) and position == x
      return
    }
  }

  for x in -3..=3 {
    if @scaled_cost(x) is some(cost) and cost % scale != 0 {
      next = @points.map(point => point.0).filter(position => position > x).min()
      expect @curve() fails FractionalSlope { from, to } and from == x - 1 and to == next
      return
    }
  }

  expect_same(@curve(), FullTable.new(9, x => @scaled_cost(x).map(cost => cost / scale)))
}

test "small points agree with a full table, or are refused for its reason" (quote: Quote) {
  quote.expect_as_table()
}

test "any two small points and a third agree with a full table, or are refused for its reason" {
  (before, after): (Small?, Small?) = (each(none, -1, 0), each(none, 0, 1))
  for a in -3..=3 {
    for b in -3..=a {
      for at_a in -2..=2 {
        for at_b in -2..=2 {
          Quote { points: [(a, at_a), (1, 0), (b, at_b)], before, after }.expect_as_table()
        }
      }
    }
  }
}

test "a curve is read back from its bends, even shuffled among other points on it" (seed: Int) {
  var draws = Draws.new(seed, spread: each(3, 1000)), curve = draws.shape()
  for _ in 0..each(0, 6, 300) {
    _ = refusal(() => curve.add(Curve.distance(draws.position())))
  }

  bends = curve.bends()
  if bends.is_empty() { return }

  var points = bends.map(bend => (bend.position, bend.cost))
  for _ in 0..20 {
    position = draws.position()
    if curve.cost_at(position) is some(cost) { points.push((position, cost)) }
  }

  draws.rng.shuffle(edit points)
  padded = Curve.from_points(points, bends[0].slope_before, bends[bends.size - 1].slope_after)
  for made in [read_back(curve), padded] {
    expect made.range() == curve.range() and made.bends() == bends
    for x in points.map(point => point.0 + 1) + [Int.min_value(), Int.max_value()] {
      expect made.cost_at(x) == curve.cost_at(x)
    }
  }
}

test "extreme points are refused, or have exactly their costs" {
  sizes = [0, 1, 2, max_coordinate, max_coordinate + 1, Int.max_value()]
  numbers = sizes.list() + sizes.map(size => -size) + [Int.min_value()]
  amounts: List<i128> = [0, 2, max_coordinate, max_cost, max_cost + 2, i128.max_value()]
  costs = amounts + amounts.map(amount => -amount) + [i128.min_value()]

  var rng = random.new(1), accepted = 0
  for _ in 0..20_000 {
    points = List.filled_by(rng.between(1, 3), _ => {
      (numbers[rng.below(numbers.size)], costs[rng.below(costs.size)])
    })

    // Half of these are past the list's end, and so are none.
    before = numbers.get(rng.below(2 * numbers.size))
    after = numbers.get(rng.below(2 * numbers.size))
    curve = Curve.from_points(points, before, after) catch _ { continue }
    expect points.all(((position, cost)) => curve.cost_at(position) == cost)
    accepted += 1
  }

  expect accepted > 1000
}
