// When an explained plan's numbers are past the limits, and when they only come near them.
import convex { Curve, ExplainedPlan, Place, max_coordinate, max_cost }
import ./support/examples { quintillion, short_signal }
import ./support/views { costs_at, penalties }

test "a stop's penalties overflow only if their whole sum is too large for an i128" {
  huge = each(-max_cost, max_cost)
  var plan = ExplainedPlan.new(Curve.flat(-huge))
  for _ in 0..2 { plan.add(Curve.flat(huge)) }
  expect plan.trace() fails :overflow

  plan.add(Curve.flat(-huge / 2))
  expect penalties(plan.trace()) == [huge + huge / 2]
}

test "a pin past the limit is an overflow" {
  far = each(max_coordinate + 1, Int.min_value(), Int.max_value())
  expect short_signal().trace([Place.stop(2).pinned_at(far)]) fails :overflow
}

test "a what-if curve isn't refused for penalties that the plan can't get near" {
  var shifted = ExplainedPlan.new(Curve.only_at(0)), moved = ExplainedPlan.new(Curve.only_at(0))
  for _ in 0..5 {
    shifted.shift(1)
    shifted.add(Curve.excess(10, quintillion))
  }

  for _ in 0..8 {
    moved.allow_move(0, 1)
    moved.add(Curve.excess(10, quintillion))
  }

  (by_start, by_move) = (shifted.what_if(Place.stop(0)), moved.what_if(Place.move(1)))
  expect "{by_start.range()}" == "0" and by_start.cost_at(0) == 0
  expect "{by_move.range()}" == "0 to 1" and costs_at(by_move, [0, 1]) == [0, 0]
}

test "a what-if curve that's itself past the limits is refused" {
  var plan = ExplainedPlan.new(Curve.between(0, 1))
  plan.add(Curve.linear(3 * quintillion))
  plan.allow_move(0, none)
  plan.add(Curve.linear(3 * quintillion))
  expect plan.trace().cost == 0 and plan.trace([Place.stop(0).pinned_at(1)]).cost == 6 * quintillion
  expect plan.what_if(Place.stop(0)) fails :overflow
}

test "a what-if curve isn't refused for a range whose ends a move would take past the limit" {
  var plan = ExplainedPlan.new(Curve.only_at(0))
  plan.allow_move(-3 * quintillion, 3 * quintillion)
  for _ in 0..5 { plan.add(Curve.excess(3 * quintillion, quintillion)) }
  expect plan.what_if(Place.stop(0)).cost_at(0) == 0
}

test "a what-if curve isn't refused for a cost that's only past the limit once it's cut off" {
  var plan = ExplainedPlan.new(Curve.flat(-max_cost))
  plan.restrict(0, 1)
  plan.shift(0)
  plan.add(Curve.linear(1, max_cost))
  for _ in 0..each(0, 5) { plan.add(Curve.excess(10, quintillion)) }
  expect costs_at(plan.what_if(Place.stop(0)), [0, 1]) == [0, 1]
}

test "a what-if curve isn't refused for a huge move that has to go as far as it can" {
  far = 3 * quintillion
  var plan = ExplainedPlan.new(Curve.only_at(0))
  plan.combine(Curve.from_points([(-far, -far), (far, far)]))
  plan.add(Curve.linear(-2))
  plan.restrict(far, none)
  expect plan.what_if(Place.stop(0)).cost_at(0) == -far
}

test "a what-if curve isn't refused for penalties that pins pile up past a later limit" {
  var plan = ExplainedPlan.new(Curve.flat())
  for _ in 0..6 {
    plan.add(Curve.excess(10, quintillion))
    plan.allow_move(none, none)
  }

  plan.restrict(0, 5)
  pins = List.filled_by(6, at => Place.move(at + 1).pinned_at(0))
  by_stop = plan.what_if(Place.stop(each(0..7)), pins)
  expect "{by_stop.range()}" == "0 to 5" and costs_at(by_stop, [0, 5]) == [0, 0]
}

test "a pinned trace isn't refused for a cost that's only past the limit between a price's ends" {
  var plan = ExplainedPlan.new(Curve.only_at(0, -max_cost))
  plan.combine(Curve.from_table(0, List.filled_by(201, x => x * (x - 200))))
  expect plan.trace([Place.stop(0).pinned_at(0)]).cost == -max_cost - 10_000
}
