// Pinned traces and the places that they name, in cases that were worked out beforehand.
import convex { Curve, ExplainedPlan, NoSuchPlace, Place }
import ./support/examples { nested, quintillion, short_signal, stock_plan, without_minimum }
import ./support/views { penalties, prices, routes }

test "a stock plan makes up for a pinned week, if it can" {
  plan = stock_plan()
  (before, first_week) = (plan.trace(), Place.move(1).pinned_at(32))
  traced = plan.trace([first_week])
  expect traced.cost == 1694 and traced.positions == [0, 32, 12, 80, 50, 120, 30, 100, 0, 10, 0]
  expect plan.trace([first_week, Place.move(3).pinned_at(60)]) fails :infeasible
  expect plan.trace([Place.move(1).pinned_at(29)]) fails :infeasible
  expect plan.trace() == before
}

test "a place may be pinned twice, but only at one value" {
  (plan, week) = (stock_plan(), Place.move(1))
  expect plan.trace([week.pinned_at(32), week.pinned_at(32)]).cost == 1694
  expect plan.trace([week.pinned_at(32), week.pinned_at(each(31, 33))]) fails :infeasible
}

test "a place that doesn't exist is refused, even beside a pin that can't be met" {
  far = each(-1, Int.min_value(), Int.max_value())
  place = each(
    Place.stop(11),
    Place.move(0),
    Place.stop(0, route: 1),
    Place.move(far),
    Place.stop(0, far),
  )
  pins = [Place.move(1).pinned_at(29), place.pinned_at(0)]
  expect stock_plan().trace(pins) fails NoSuchPlace { .. }
  expect stock_plan().trace_to(0, pins) fails NoSuchPlace { .. }
  expect stock_plan().what_if(Place.stop(0), pins) fails NoSuchPlace { .. }
  expect stock_plan().what_if(place, pins[..1]) fails NoSuchPlace { .. }
}

test "a signal goes through a pinned stop" {
  traced = short_signal().trace([Place.stop(2).pinned_at(20)])
  expect traced.cost == 54 and traced.positions == [16, 18, 20, 18, 16, 14]
  expect prices(traced) == [0, 0, 0, 0, 0, 0] and penalties(traced) == [6, 7, 20, 6, 3, 12]
}

test "a pin in a nested branch moves the plans that took it in" {
  expect nested().trace().cost == 12 and routes(nested().trace()) == [[8], [9, 8], [10, 9]]

  traced = nested().trace([Place.stop(0, route: 2).pinned_at(0)])
  expect routes(traced) == [[0], [1, 0], [0, 1]]
  expect traced.bill.map(route => route[0].price) == [0, 4, 30]
}

test "a pin can give a plan a minimum" {
  expect without_minimum().trace() fails :unbounded

  traced = without_minimum().trace([Place.move(1).pinned_at(3)])
  expect traced.cost == -8 and traced.positions == [5, 8]
  expect prices(traced) == [0, 0] and penalties(traced) == [0, -8]
}

test "a trace meets a pin and a chosen end together, if it can" {
  pins = [Place.stop(0).pinned_at(10)]
  traced = short_signal().trace_to(18, pins)
  expect traced.cost == 48 and traced.positions == [10, 12, 14, 14, 16, 18]
  expect penalties(traced) == [0, 1, 26, 2, 3, 16]
  expect short_signal().trace_to(21, pins) fails :infeasible
}

test "bounds that are refused leave no place in a plan" {
  var plan = ExplainedPlan.new(Curve.between(0, 5))
  expect plan.restrict(3, 2) fails :infeasible
  expect plan.allow_move(1, 0) fails :infeasible
  expect plan.restrict(0, 5 * quintillion) fails :overflow

  expect plan.what_if(Place.move(1)) fails NoSuchPlace { place } and place == Place.move(1)
  expect plan.trace().positions == [0] and plan.trace().cost == 0
}
