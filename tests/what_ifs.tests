// What-if curves, in cases that were worked out beforehand.
import convex { Curve, ExplainedPlan, Place }
import ./support/examples { nested, shared_order, short_signal, stock_plan, without_minimum }
import ./support/views { costs_at, shown_within }

test "a stock plan says what any other first week would cost" {
  first_week = stock_plan().what_if(Place.move(1))
  expect "{first_week.range()}" == "30 to 70"
  expect first_week.bends().map(bend => bend.position) == [30, 40, 60, 70]
  expect first_week.bends().map(bend => bend.cost) == [1700, 1670, 1690, 1740]
  expect shown_within(first_week, 1680) == "37 to 50" and shown_within(first_week, 1669) == "none"

  stored = stock_plan().what_if(Place.stop(4))
  expect "{stored.range()}" == "50" and stored.cost_at(50) == 1670
}

test "a budget shows how far each stop of a signal could stray" {
  found = List.filled_by(6, stop => shown_within(short_signal().what_if(Place.stop(stop)), 36))
  expect found == ["10", "11 to 12", "13 to 14", "12", "10 to 13", "8 to 11"]
}

test "a workshop's what-if curve counts the other workshops" {
  place = each(Place.stop(0, route: 2), Place.move(2))
  pinned = shared_order().what_if(place, [Place.stop(3).pinned_at(6)])
  expect "{pinned.range()}" == "0 to 3" and costs_at(pinned, [0, 1, 2, 3]) == [30, 25, 20, 18]
  expect costs_at(shared_order().what_if(place), [0, 1, 2, 3]) == [0, 4, 8, 12]
}

test "a nested branch's what-if curve counts the plans that took it in" {
  expect costs_at(nested().what_if(Place.stop(0, route: 2)), [0, 6, 10, 11]) == [34, 16, 12, 17]
}

test "a what-if curve is unbounded only if the cost falls forever with its place pinned" {
  expect without_minimum().what_if(Place.stop(0)) fails :unbounded

  moves = without_minimum().what_if(Place.move(1))
  expect "{moves.range()}" == "0 and above" and moves.bends().size == 1
  expect costs_at(moves, [0, 1, 1000]) == [-5, -6, -1005]
}

test "pins that can't be met are infeasible, even where a later cost falls forever" {
  var plan = ExplainedPlan.new(Curve.between(0, 5))
  plan.shift(1)
  plan.allow_move(0, none)
  plan.add(Curve.linear(-1))
  expect plan.what_if(Place.stop(1), [Place.stop(0).pinned_at(6)]) fails :infeasible
}

test "a pinned stop's what-if curve allows only its pin, and the next move's starts from there" {
  pins = [Place.stop(2).pinned_at(20)]
  by_stop = short_signal().what_if(Place.stop(2), pins)
  expect "{by_stop.range()}" == "20" and by_stop.cost_at(20) == 54

  by_move = short_signal().what_if(Place.move(3), pins)
  expect "{by_move.range()}" == "-2 to 2"
  expect costs_at(by_move, [-2, -1, 0, 1, 2]) == [54, 57, 60, 63, 66]
}
