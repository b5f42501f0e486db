// Curves made from points, whose answers were worked out beforehand.
import convex { Curve, ExplainedPlan, FractionalSlope, Place, Plan, max_coordinate, max_cost }
import ./support/examples { quintillion, stock_plan }
import ./support/views { read_back, shown_within }

fn quote() -> Curve { Curve.from_points([(0, 0), (40, 200), (70, 470)]) }

fn bend_positions(curve: Curve) -> List<Int> { curve.bends().map(bend => bend.position) }

test "a quote runs straight between its points" {
  curve = quote()
  expect "{curve.range()}" == "0 to 70"
  expect curve.cost_at(1) == 5 and curve.cost_at(41) == 209 and curve.cost_at(60) == 380
}

test "a quote is a price in either kind of plan" {
  var plan = Plan.new(Curve.only_at(0)), explained = ExplainedPlan.new(Curve.only_at(0))
  for demand in [20, 30, 90, 100, 10] {
    plan.combine(quote())
    plan.shift(-demand)
    plan.restrict(0, 50)
    plan.add(Curve.linear(1))

    explained.combine(quote())
    explained.shift(-demand)
    explained.restrict(0, 50)
    explained.add(Curve.linear(1))
  }

  positions = [0, 40, 20, 80, 50, 120, 30, 100, 0, 10, 0]
  expect plan.trace().cost == 1670 and plan.trace().positions == positions
  expect explained.trace().cost == 1670 and explained.trace().positions == positions
}

test "a quote may be wide, with costs that an Int can't hold" {
  huge = i128(quintillion) * 100
  curve = Curve.from_points([(0, 0), (quintillion, 5 * huge), (3 * quintillion, 23 * huge)])
  expect curve.bends().size == 3
  expect curve.cost_at(1) == 500 and curve.cost_at(2 * quintillion + 1) == 14 * huge + 900
}

test "points may be in any order, repeat, or be on a straight stretch" {
  curve = Curve.from_points([(6, 4), (0, 10), (2, 4), (4, 4), (2, 4)])
  expect bend_positions(curve) == [0, 2, 6] and curve.cost_at(1) == 7
  expect curve.lowest().cost == 4 and "{curve.lowest().positions}" == "2 to 6"
}

test "an outer slope goes on forever" {
  expect "{Curve.from_points([(10, 7)]).range()}" == "10"

  ray = Curve.from_points([(10, 7)], slope_after: 2)
  expect "{ray.range()}" == "10 and above" and ray.cost_at(20) == 27

  bowl = Curve.from_points([(10, 7)], slope_before: -3, slope_after: 2)
  expect "{bowl.range()}" == "everywhere" and bowl.cost_at(0) == 37

  line = Curve.from_points([(10, 7)], slope_before: 2, slope_after: 2)
  expect line.bends().is_empty() and line.cost_at(0) == -13
  expect line.lowest() fails :unbounded
}

test "points are refused where the slope first falls" {
  expect Curve.from_points([(30, 90), (20, 80), (10, 50), (0, 0)]) fails :not_convex(10)
  expect Curve.from_points([(0, 0), (10, 50)], slope_before: 6) fails :not_convex(0)
  expect Curve.from_points([(0, 0), (10, 50)], slope_after: 4) fails :not_convex(10)
  expect Curve.from_points([(3, 0)], slope_before: 1, slope_after: 0) fails :not_convex(3)
}

test "points are refused where the slope falls, even if they go past a limit" {
  far = Int.max_value()
  expect Curve.from_points([(0, 0), (far, 0)], slope_after: -1) fails :not_convex(at) and at == far
  expect Curve.from_points([
    (0, i128.min_value()),
    (1, i128.max_value()),
    (2, 0),
  ]) fails :not_convex(1)
}

test "no points, or two costs for one position, are infeasible" {
  expect Curve.from_points([]) fails :infeasible
  expect Curve.from_points([], slope_before: each(1, 3), slope_after: 2) fails :infeasible
  expect Curve.from_points([(3, 1), (3, 2)]) fails :infeasible
  expect Curve.from_points([(0, 0), (1, 5), (2, 6), (3, 1), (3, 2)]) fails :infeasible
}

test "a slope that isn't a whole number is refused, and not rounded" {
  expect Curve.from_points([(3, 10), (0, 0)]) fails FractionalSlope { from: 0, to: 3 }
  expect Curve.from_points([(0, 0), (2, 1), (5, 2)]) fails :not_convex(2)
  expect Curve.from_points([(0, 0), (5 * quintillion, 1)]) fails :overflow
}

test "points may have a slope or a position at the limit, but not past it" {
  expect Curve.from_points([(0, 0), (1, 5 * quintillion)]) fails :overflow
  expect Curve.from_points([(0, 0), (5 * quintillion, 0)]) fails :overflow
  expect Curve.from_points([(0, i128.min_value()), (1, i128.max_value())]) fails :overflow

  limit = each(-max_coordinate, max_coordinate)
  past = limit + limit.sign()
  expect Curve.from_points([(0, 0), (1, limit)]) succeeds
  expect Curve.from_points([(0, 0), (1, past)]) fails :overflow
  expect Curve.from_points([(-limit, 0), (limit, 0)], -max_coordinate, max_coordinate) succeeds
  expect Curve.from_points([(0, 0)], slope_before: past) fails :overflow
  expect Curve.from_points([(0, 0)], slope_after: past) fails :overflow

  // This point isn't a bend.
  expect Curve.from_points([(past, 0)], slope_before: 0, slope_after: 0) fails :overflow
}

test "the limit on costs applies only to the first and last bends" {
  deep = Curve.from_points([(-1, -max_cost), (0, -max_cost - 5), (1, -max_cost)])
  expect deep.lowest().cost == -max_cost - 5

  high: List<(Int, i128)> = [(-1, max_cost + 5), (0, max_cost), (1, max_cost + 5)]
  expect bend_positions(Curve.from_points(high, -5, 5)) == [0]
  expect Curve.from_points(high, slope_before: -5) fails :overflow
  expect Curve.from_points(high, slope_before: -6, slope_after: 5) fails :overflow
}

test "for a line with no ends, the limit on costs applies at 0" {
  expect Curve.from_points([(5, max_cost + 5)], 1, 1).cost_at(0) == max_cost
  expect Curve.from_points([(-1, each(max_cost, i128.max_value()))], 1, 1) fails :overflow
}

test "a what-if curve can be read back from its bends" {
  saved = stock_plan().what_if(Place.move(1))
  points = saved.bends().map(bend => (bend.position, bend.cost))
  expect points == [(30, 1700), (40, 1670), (60, 1690), (70, 1740)]

  curve = read_back(saved)
  expect "{curve.range()}" == "30 to 70" and curve.cost_at(32) == 1694
  expect shown_within(curve, 1680) == "37 to 50"
}
