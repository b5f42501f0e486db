// Every way through a plan that obeys its limits and some pins. None of this file is compiled.
import ./outline {
  Amount, Outline, free_range, height_grows, stays_above, height_outside, is_merge, is_within_limit,
  merge_at, merge_is_cheapest, merge_is_reached, outline_facts, across_bounds, some_share,
}
import ./place { Pin, Place, PlaceKind }
import ./problem { max_coordinate }
import ./promises { is_restricted, is_sum }
import ./record { Path }
import ./step { Axis }
import ./story { Story, price_at }

part proofs/choices

// The ways to choose a number, which is a position or a move's amount.
pub spec type Choices =
  | priced(Outline)                 // Any that a curve allows, at its cost there.
  | pinned(Choices, [Int])          // Only one that equals all of these values.
  | merged(Axis, Choices, Choices)  // One from each side, which agree or which add up.

// For a merge, this has the share of the side that's taken in, and then a way for each side.
pub spec type Way = direct | shared(Int, Way, Way)

// A number that's chosen, and the most that it may cost. Either may be of any size.
pub spec data Goal { value: Int, budget: Int }

// The ways to end a story, if its own route has this number.
pub spec fn choices_of(story: Story, route: Int, pins: [Pin]) -> Choices {
  opaque

  (axis, earlier, taken) = match story {
    :start(_, costs) => return :pinned(:priced(costs), pinned_values(pins, :stop, 0, route))
    :charged(before, penalty) => (Axis.position, before, Choices.priced(penalty))
    :moved(before, price) => (Axis.slope, before, Choices.priced(price))
    :added(before, branch) =>
      (Axis.position, before, choices_of(branch, route + before.branch_count() + 1, pins))
    :combined(before, branch) =>
      (Axis.slope, before, choices_of(branch, route + before.branch_count() + 1, pins))
  }

  own = choices_of(earlier, route, pins)
  if axis == :position { return :merged(axis, own, taken) }

  move = Choices.pinned(taken, pinned_values(pins, :move, story.move_count(), route))
  :pinned(:merged(axis, own, move), pinned_values(pins, :stop, story.move_count(), route))
}

pub spec fn pinned_values(pins: [Pin], kind: PlaceKind, number: Int, route: Int) -> [Int] {
  opaque

  pin = pins.last() else return []
  is_here = pin.place.kind == kind and pin.place.number == number and pin.place.route == route
  pinned_values(pins[..pins.size - 1], kind, number, route) + if is_here { [pin.value] } else { [] }
}

pub spec fn obeys(value: Int, pinned: [Int]) -> Bool {
  every each in pinned { each == value }
}

// Returns what it costs to choose a value in some way, or none if that breaks a limit or a pin.
pub spec fn Choices.paid(self, value: Int, way: Way) -> Int? {
  opaque

  match self {
    :priced(costs) => price_at(costs, value)
    :pinned(free, values) => if obeys(value, values) { free.paid(value, way) } else { none }
    :merged(axis, own, taken) => {
      :shared(share, own_way, taken_way) = way else return none
      if axis == :position and share != value { return none }
      (try own.paid(rest_of(value, share, axis), own_way)) + (try taken.paid(share, taken_way))
    }
  }
}

// What one side of a merge has to choose, given the whole and the other side's share.
pub spec fn rest_of(whole: Int, share: Int, axis: Axis) -> Int {
  if axis == :position { whole } else { whole - share }
}

// There's a way to choose this value that costs no more than the budget.
pub spec fn Choices.can_reach(self, value: Int, budget: Int) -> Bool {
  opaque

  any way: Way { is_at_most(@paid(value, way), budget) }
}

pub spec fn is_at_most(cost: Int?, budget: Int) -> Bool { cost is some(paid) and paid <= budget }

// There's a way through, to any end, that costs no more than the budget.
pub spec fn Choices.can_finish(self, budget: Int) -> Bool {
  opaque

  any end: Amount { @can_reach(end.value, budget) }
}

// Some way through has this cost, and none has less. If the cost is none, there's no way through.
pub spec fn Choices.has_lowest_cost(self, cost: Int?) -> Bool {
  every budget: Amount { @can_finish(budget.value) == is_at_most(cost, budget.value) }
}

// A curve allows just the values that can be chosen, at the lowest cost of each.
pub spec fn Choices.has_costs(self, costs: Outline) -> Bool {
  opaque

  every goal: Goal {
    @can_reach(goal.value, goal.budget) == costs.affords(goal.value, goal.budget)
  }
}

// At each value that a place could also be pinned at, a curve has the whole story's lowest cost.
pub spec fn is_what_if(costs: Outline, story: Story, place: Place, pins: [Pin]) -> Bool {
  opaque

  every extra: Pin {
    extra.place != place
      or choices_of(story, 0, pins + [extra]).has_lowest_cost(price_at(costs, extra.value))
  }
}

// A curve has lost the positions that disobey some pins.
pub spec fn is_narrowed(now: Outline, was: Outline, pinned: [Int]) -> Bool {
  opaque

  every x: Amount {
    now.allows(x.value) == (was.allows(x.value) and obeys(x.value, pinned))
      and (not now.allows(x.value) or now.cost(x.value) == was.cost(x.value))
  }
}

// A story has been restricted to the one value that some pins agree on, if there are any.
pub spec fn is_end_pinned(now: Story, was: Story, pinned: [Int]) -> Bool {
  value = pinned.first() else return now == was
  is_within_limit(value) and obeys(value, pinned) and now == :charged(was, free_range(value, value))
}

// A route with this number and its branches have a pin's value at its place, if they have that
// place.
pub spec fn meets(pin: Pin, route: Int, positions: [Int], branches: [Path]) -> Bool {
  opaque

  if pin.place.route == route { return is_met_by(pin, positions) }
  branch = branches.get(pin.place.route - route - 1) else return true
  is_met_by(pin, branch.positions)
}

spec fn is_met_by(pin: Pin, stops: [Int]) -> Bool {
  here = stops.get(pin.place.number) else return true
  if pin.place.kind == :stop { return here == pin.value }
  before = stops.get(pin.place.number - 1) else return true
  here - before == pin.value
}
