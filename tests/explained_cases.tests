// Explained plans whose answers were worked out beforehand.
import convex { Curve, ExplainedPlan, ExplainedTrace, NoSuchPlace, Place, max_coordinate, max_cost }
import ./budgets { shown }

pub fn stock_plan() -> ExplainedPlan {
  var production = Curve.linear(5)
  production.add(Curve.excess(40, weight: 4))
  production.restrict(0, 70)

  var plan = ExplainedPlan.new(Curve.only_at(0))
  for demand in [20, 30, 90, 100, 10] {
    plan.combine(production)
    plan.shift(-demand)
    plan.restrict(0, 50)
    plan.add(Curve.linear(1))
  }

  plan
}

fn signal() -> ExplainedPlan {
  var plan = ExplainedPlan.new(Curve.flat())
  for at, reading in [10, 11, 40, 12, 13, 2] {
    if at > 0 { plan.allow_move(-2, 2) }
    plan.add(Curve.distance(reading))
  }

  plan
}

fn shared_order() -> ExplainedPlan {
  workshops: List<List<Int>> = [[0, 2, 5, 11, 20], [0, 4, 8, 12], [0, 1, 10]]
  var plan = ExplainedPlan.new(Curve.only_at(0))
  for costs in workshops {
    plan.combine_plan(ExplainedPlan.new(Curve.from_table(0, costs), label: 7))
  }

  plan
}

fn nested() -> ExplainedPlan {
  var inner = ExplainedPlan.new(Curve.distance(10, weight: 3))
  inner.allow_move(-1, 1)

  var middle = ExplainedPlan.new(Curve.distance(5))
  middle.add_plan(inner)
  middle.allow_move(-1, 1)

  var plan = ExplainedPlan.new(Curve.distance(0))
  plan.add_plan(middle)
  plan
}

fn without_minimum() -> ExplainedPlan {
  var plan = ExplainedPlan.new(Curve.between(0, 5))
  plan.allow_move(0, none)
  plan.add(Curve.linear(-1))
  plan
}

fn costs_at(curve: Curve, positions: [Int]) -> List<i128> {
  positions.filter_map(position => curve.cost_at(position))
}

fn routes(traced: ExplainedTrace) -> List<List<Int>> {
  [traced.positions] + traced.branches.map(route => route.positions)
}

fn prices(traced: ExplainedTrace, route: Int = 0) -> List<i128> {
  traced.bill[route].map(charges => charges.price)
}

fn penalties(traced: ExplainedTrace, route: Int = 0) -> List<i128> {
  traced.bill[route].map(charges => charges.penalties)
}

test "a stock plan's bill has what each week makes and stores" {
  traced = stock_plan().trace()
  expect traced.cost == 1670 and traced.bill.size == 1
  expect traced.positions == [0, 40, 20, 80, 50, 120, 30, 100, 0, 10, 0]
  expect prices(traced) == [0, 200, 0, 380, 0, 470, 0, 470, 0, 50, 0]
  expect penalties(traced) == [0, 0, 20, 0, 50, 0, 30, 0, 0, 0, 0]
}

test "a move across the whole range is billed" {
  var plan = ExplainedPlan.new(Curve.only_at(-max_coordinate))
  plan.combine(Curve.linear(3))
  expect prices(plan.trace_to(max_coordinate)) == [0, 24_000_000_000_000_000_000]
}

test "a stop's penalties overflow only if their whole sum is too large for an i128" {
  huge = each(-max_cost, max_cost)
  var plan = ExplainedPlan.new(Curve.flat(-huge))
  for _ in 0..2 { plan.add(Curve.flat(huge)) }
  expect plan.trace() fails :overflow

  plan.add(Curve.flat(-huge / 2))
  expect penalties(plan.trace()) == [huge + huge / 2]
}

test "a stock plan makes up for a pinned week, if it can" {
  plan = stock_plan()
  (before, first_week) = (plan.trace(), Place.move(1).pinned_at(32))
  traced = plan.trace([first_week])
  expect traced.cost == 1694 and traced.positions == [0, 32, 12, 80, 50, 120, 30, 100, 0, 10, 0]
  expect plan.trace([first_week, Place.move(3).pinned_at(60)]) fails :infeasible
  expect plan.trace([Place.move(1).pinned_at(29)]) fails :infeasible
  expect plan.trace() == before
}

test "a place may be pinned twice, but only at one value" {
  (plan, week) = (stock_plan(), Place.move(1))
  expect plan.trace([week.pinned_at(32), week.pinned_at(32)]).cost == 1694
  expect plan.trace([week.pinned_at(32), week.pinned_at(each(31, 33))]) fails :infeasible
}

test "a place that doesn't exist is refused, even beside a pin that can't be met" {
  far = each(-1, Int.min_value(), Int.max_value())
  place = each(
    Place.stop(11),
    Place.move(0),
    Place.stop(0, route: 1),
    Place.move(far),
    Place.stop(0, far),
  )
  pins = [Place.move(1).pinned_at(29), place.pinned_at(0)]
  expect stock_plan().trace(pins) fails NoSuchPlace { .. }
  expect stock_plan().trace_to(0, pins) fails NoSuchPlace { .. }
  expect stock_plan().what_if(Place.stop(0), pins) fails NoSuchPlace { .. }
  expect stock_plan().what_if(place, pins[..1]) fails NoSuchPlace { .. }
}

test "a pin past the limit is an overflow" {
  far = each(max_coordinate + 1, Int.min_value(), Int.max_value())
  expect signal().trace([Place.stop(2).pinned_at(far)]) fails :overflow
}

test "a signal goes through a pinned stop" {
  traced = signal().trace([Place.stop(2).pinned_at(20)])
  expect traced.cost == 54 and traced.positions == [16, 18, 20, 18, 16, 14]
  expect prices(traced) == [0, 0, 0, 0, 0, 0] and penalties(traced) == [6, 7, 20, 6, 3, 12]
}

test "a merged plan's costs are billed only in its own route" {
  traced = shared_order().trace([Place.stop(3).pinned_at(6)])
  expect traced.cost == 18
  expect prices(traced) == [0, 0, 0, 0] and penalties(traced) == [0, 0, 0, 0]
  for at, price in [5, 12, 1] {
    expect prices(traced, at + 1) == [price] and penalties(traced, at + 1) == [0]
  }
}

test "a pin in a nested branch moves the plans that took it in" {
  expect nested().trace().cost == 12 and routes(nested().trace()) == [[8], [9, 8], [10, 9]]

  traced = nested().trace([Place.stop(0, route: 2).pinned_at(0)])
  expect routes(traced) == [[0], [1, 0], [0, 1]]
  expect traced.bill.map(route => route[0].price) == [0, 4, 30]
}

test "a pin can give a plan a minimum" {
  expect without_minimum().trace() fails :unbounded

  traced = without_minimum().trace([Place.move(1).pinned_at(3)])
  expect traced.cost == -8 and traced.positions == [5, 8]
  expect prices(traced) == [0, 0] and penalties(traced) == [0, -8]
}

test "a stock plan says what any other first week would cost" {
  first_week = stock_plan().what_if(Place.move(1))
  expect "{first_week.range()}" == "30 to 70"
  expect first_week.bends().map(bend => bend.position) == [30, 40, 60, 70]
  expect first_week.bends().map(bend => bend.cost) == [1700, 1670, 1690, 1740]
  expect shown(first_week, 1680) == "37 to 50" and shown(first_week, 1669) == "none"

  stored = stock_plan().what_if(Place.stop(4))
  expect "{stored.range()}" == "50" and stored.cost_at(50) == 1670
}

test "a budget shows how far each stop of a signal could stray" {
  found = List.filled_by(6, stop => shown(signal().what_if(Place.stop(stop)), 36))
  expect found == ["10", "11 to 12", "13 to 14", "12", "10 to 13", "8 to 11"]
}

test "a workshop's what-if curve counts the other workshops" {
  place = each(Place.stop(0, route: 2), Place.move(2))
  pinned = shared_order().what_if(place, [Place.stop(3).pinned_at(6)])
  expect "{pinned.range()}" == "0 to 3" and costs_at(pinned, [0, 1, 2, 3]) == [30, 25, 20, 18]
  expect costs_at(shared_order().what_if(place), [0, 1, 2, 3]) == [0, 4, 8, 12]
}

test "a nested branch's what-if curve counts the plans that took it in" {
  expect costs_at(nested().what_if(Place.stop(0, route: 2)), [0, 6, 10, 11]) == [34, 16, 12, 17]
}

test "a what-if curve is unbounded only if the cost falls forever with its place pinned" {
  expect without_minimum().what_if(Place.stop(0)) fails :unbounded

  moves = without_minimum().what_if(Place.move(1))
  expect "{moves.range()}" == "0 and above" and moves.bends().size == 1
  expect costs_at(moves, [0, 1, 1000]) == [-5, -6, -1005]
}

test "pins that can't be met are infeasible, even where a later cost falls forever" {
  var plan = ExplainedPlan.new(Curve.between(0, 5))
  plan.shift(1)
  plan.allow_move(0, none)
  plan.add(Curve.linear(-1))
  expect plan.what_if(Place.stop(1), [Place.stop(0).pinned_at(6)]) fails :infeasible
}

test "tables that are nearly alike each charge what they held when they were given" {
  var costs = List.filled_by(1_000_001, x => x * x), squares = Curve.from_table(0, costs)
  var plan = ExplainedPlan.new(Curve.only_at(0))
  plan.combine(squares)
  costs[1_000_000] += 1
  plan.combine(Curve.from_table(0, costs))
  squares.add(Curve.flat(7))
  plan.combine(squares)

  trillion: i128 = 1_000_000_000_000
  expect prices(plan.trace_to(3_000_000)) == [0, trillion, trillion + 1, trillion + 7]
}

test "so do tables that differ in any one entry, whichever route they're given to" {
  at = each(0..200)
  var costs = List.filled_by(200, x => 2 * x * x), plan = ExplainedPlan.new(Curve.only_at(at))
  first = Curve.from_table(0, costs)
  costs[at] += 1
  second = Curve.from_table(0, costs)
  for given in [first, second] {
    plan.add_plan(ExplainedPlan.new(given))
    plan.shift(0)
    plan.add(given)
  }

  (traced, cost) = (plan.trace(), i128(2 * at * at))
  expect penalties(traced) == [0, cost, cost + 1]
  expect prices(traced, 1) == [cost] and prices(traced, 2) == [cost + 1]
}

const forbidding = 1_000_000_000_000_000_000

test "a what-if curve isn't refused for penalties that the plan can't get near" {
  var shifted = ExplainedPlan.new(Curve.only_at(0)), moved = ExplainedPlan.new(Curve.only_at(0))
  for _ in 0..5 {
    shifted.shift(1)
    shifted.add(Curve.excess(10, forbidding))
  }

  for _ in 0..8 {
    moved.allow_move(0, 1)
    moved.add(Curve.excess(10, forbidding))
  }

  (by_start, by_move) = (shifted.what_if(Place.stop(0)), moved.what_if(Place.move(1)))
  expect "{by_start.range()}" == "0" and by_start.cost_at(0) == 0
  expect "{by_move.range()}" == "0 to 1" and costs_at(by_move, [0, 1]) == [0, 0]
}

test "a what-if curve that's itself past the limits is refused" {
  var plan = ExplainedPlan.new(Curve.between(0, 1))
  plan.add(Curve.linear(3 * forbidding))
  plan.allow_move(0, none)
  plan.add(Curve.linear(3 * forbidding))
  expect plan.trace().cost == 0 and plan.trace([Place.stop(0).pinned_at(1)]).cost == 6 * forbidding
  expect plan.what_if(Place.stop(0)) fails :overflow
}

test "a what-if curve isn't refused for a range whose ends a move would take past the limit" {
  var plan = ExplainedPlan.new(Curve.only_at(0))
  plan.allow_move(-3 * forbidding, 3 * forbidding)
  for _ in 0..5 { plan.add(Curve.excess(3 * forbidding, forbidding)) }
  expect plan.what_if(Place.stop(0)).cost_at(0) == 0
}

test "a what-if curve isn't refused for a cost that's only past the limit once it's cut off" {
  var plan = ExplainedPlan.new(Curve.flat(-max_cost))
  plan.restrict(0, 1)
  plan.shift(0)
  plan.add(Curve.linear(1, max_cost))
  for _ in 0..each(0, 5) { plan.add(Curve.excess(10, forbidding)) }
  expect costs_at(plan.what_if(Place.stop(0)), [0, 1]) == [0, 1]
}

test "a what-if curve isn't refused for a huge move that has to go as far as it can" {
  far = 3 * forbidding
  var plan = ExplainedPlan.new(Curve.only_at(0))
  plan.combine(Curve.from_points([(-far, -far), (far, far)]))
  plan.add(Curve.linear(-2))
  plan.restrict(far, none)
  expect plan.what_if(Place.stop(0)).cost_at(0) == -far
}

test "a what-if curve isn't refused for penalties that pins pile up past a later limit" {
  var plan = ExplainedPlan.new(Curve.flat())
  for _ in 0..6 {
    plan.add(Curve.excess(10, forbidding))
    plan.allow_move(none, none)
  }

  plan.restrict(0, 5)
  pins = List.filled_by(6, at => Place.move(at + 1).pinned_at(0))
  by_stop = plan.what_if(Place.stop(each(0..7)), pins)
  expect "{by_stop.range()}" == "0 to 5" and costs_at(by_stop, [0, 5]) == [0, 0]
}

test "a pinned trace isn't refused for a cost that's only past the limit between a price's ends" {
  var plan = ExplainedPlan.new(Curve.only_at(0, -max_cost))
  plan.combine(Curve.from_table(0, List.filled_by(201, x => x * (x - 200))))
  expect plan.trace([Place.stop(0).pinned_at(0)]).cost == -max_cost - 10_000
}

test "a trace meets a pin and a chosen end together, if it can" {
  pins = [Place.stop(0).pinned_at(10)]
  traced = signal().trace_to(18, pins)
  expect traced.cost == 48 and traced.positions == [10, 12, 14, 14, 16, 18]
  expect penalties(traced) == [0, 1, 26, 2, 3, 16]
  expect signal().trace_to(21, pins) fails :infeasible
}

test "a pinned stop's what-if curve allows only its pin, and the next move's starts from there" {
  pins = [Place.stop(2).pinned_at(20)]
  by_stop = signal().what_if(Place.stop(2), pins)
  expect "{by_stop.range()}" == "20" and by_stop.cost_at(20) == 54

  by_move = signal().what_if(Place.move(3), pins)
  expect "{by_move.range()}" == "-2 to 2"
  expect costs_at(by_move, [-2, -1, 0, 1, 2]) == [54, 57, 60, 63, 66]
}

test "a plan that's combined with a copy of itself bills and questions the copy as a branch" {
  var plan = ExplainedPlan.new(Curve.from_table(0, [0, 2, 5, 11]), label: 4)
  plan.combine_plan(copy plan)

  traced = plan.trace_to(3)
  expect traced.cost == 7 and routes(traced) == [[2, 3], [1]] and traced.branches[0].label == 4
  expect prices(traced) == [5, 0] and prices(traced, 1) == [2]

  by_start = plan.what_if(Place.stop(0, route: 1), [Place.stop(1).pinned_at(3)])
  expect "{by_start.range()}" == "0 to 3" and costs_at(by_start, [0, 1, 2, 3]) == [11, 7, 7, 11]
}

test "bounds that are refused leave no place in a plan" {
  var plan = ExplainedPlan.new(Curve.between(0, 5))
  expect plan.restrict(3, 2) fails :infeasible
  expect plan.allow_move(1, 0) fails :infeasible
  expect plan.restrict(0, 5 * forbidding) fails :overflow

  expect plan.what_if(Place.move(1)) fails NoSuchPlace { place } and place == Place.move(1)
  expect plan.trace().positions == [0] and plan.trace().cost == 0
}
