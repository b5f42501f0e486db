// The plain version of an explained plan. It's a tree of operations, which are given to an ordinary
// plan again for each question.
import big
import convex { Charges, Curve, ExplainedPlan, ExplainedTrace, Pin, Place, Plan, Problem, Trace }
import ./draws { Draws }
import ./outcomes { refusal }

pub data Script { start: Curve, label: Int, operations: List<Operation> }

pub type Operation =
  | add(Curve)
  | restrict(Int?, Int?)
  | combine(Curve)
  | allow_move(Int?, Int?)
  | shift(Int)
  | add_plan(Script)
  | combine_plan(Script)

// An operation, the stop that it leaves its route at, and the route of any branch that it takes in.
pub data Numbered { operation: read Operation, stop: Int, branch_route: Int }

// Draws a plan with up to `depth` levels of branches. Each operation has to go as it does on an
// ordinary plan, and the script leaves out those that are refused.
pub fn draw_script(edit draws: Draws, depth: Int) -> (Script, ExplainedPlan) {
  var script = Script { start: draws.shape(), label: draws.position(), operations: [] }
  var plan = script.plan(), explained = ExplainedPlan.new(script.start, script.label)
  for _ in 0..draws.rng.below(9) {
    (curve, amount) = (draws.shape(), draws.position())
    (low, high) = draws.bounds()
    (operation, problem) = match draws.rng.below(if depth > 0 { 10 } else { 7 }) {
      0 => (Operation.restrict(low, high), refusal(() => explained.restrict(low, high)))
      1 => (Operation.shift(amount), refusal(() => explained.shift(amount)))
      2 => (Operation.allow_move(low, high), refusal(() => explained.allow_move(low, high)))
      3 | 4 => {
        price = if draws.has_long_prices { draws.long_price() } else { curve }
        (Operation.combine(price), refusal(() => explained.combine(price)))
      }
      5 | 6 => (Operation.add(curve), refusal(() => explained.add(curve)))
      else => {
        (told, branch) = draw_script(edit draws, depth - 1)
        if draws.rng.below(2) == 0 {
          (Operation.add_plan(told), refusal(() => explained.add_plan(branch)))
        } else {
          (Operation.combine_plan(told), refusal(() => explained.combine_plan(branch)))
        }
      }
    }

    expect refusal(() => apply(edit plan, operation)) == problem
    expect explained.costs.bends() == plan.costs.bends()
    expect explained.costs.cost_at(amount) == plan.costs.cost_at(amount)
    if problem is none { script.operations.push(operation) }
  }

  (script, explained)
}

// Numbers a script's operations, given the number of its own route.
pub fn Script.numbered(self, route: Int) -> List<Numbered> {
  var numbered = List<Numbered>(), stop = 0, branch_route = route + 1
  for operation in @operations {
    if operation.is_move() { stop += 1 }
    numbered.push(Numbered { operation, stop, branch_route })
    if operation is :add_plan(branch) | :combine_plan(branch) {
      branch_route += branch.routes().size
    }
  }

  numbered
}

// Builds an ordinary plan in which each pinned place allows only its pin.
pub fn Script.plan(self, pins: [Pin] = [], route: Int = 0) -> Plan fails Problem {
  var plan = Plan.new(@start, @label)
  plan.add(allowed(pins, Place.stop(0, route)))
  for Numbered { operation, stop, branch_route } in @numbered(route) {
    move = Place.move(stop, route)
    match operation {
      :add(_) | :restrict(_, _) => apply(edit plan, operation)
      :combine(price) => plan.combine(sum(price, allowed(pins, move)))
      :allow_move(least, most) => plan.combine(sum(Curve.between(least, most), allowed(pins, move)))
      :shift(amount) => plan.combine(sum(Curve.only_at(amount), allowed(pins, move)))
      :add_plan(branch) => plan.add_plan(branch.plan(pins, branch_route))
      :combine_plan(branch) => {
        var taken = branch.plan(pins, branch_route)
        taken.add(allowed(pins, move))
        plan.combine_plan(taken)
      }
    }

    plan.add(allowed(pins, Place.stop(stop, route)))
  }

  plan
}

fn Operation.is_move(self) -> Bool { self is not :add(_) | :restrict(_, _) | :add_plan(_) }

fn allowed(pins: [Pin], place: Place) -> Curve fails Problem {
  values = pins.filter(pin => pin.place == place).map(pin => pin.value)
  first = values.first() else return Curve.flat()
  if values.any(value => value != first) { fail :infeasible }
  Curve.only_at(first)
}

fn sum(take curve: Curve, other: Curve) -> Curve fails Problem {
  curve.add(other)
  curve
}

pub fn Script.places(self) -> List<Place> {
  var places = List<Place>()
  for route, script in @routes() {
    places.push(Place.stop(0, route))
    for number in 1..=script.operations.count(operation => operation.is_move()) {
      places.extend([Place.move(number, route), Place.stop(number, route)])
    }
  }

  places
}

fn apply(edit plan: Plan, operation: Operation) fails Problem {
  match operation {
    :add(penalty) => plan.add(penalty)
    :restrict(low, high) => plan.restrict(low, high)
    :combine(price) => plan.combine(price)
    :allow_move(least, most) => plan.allow_move(least, most)
    :shift(amount) => plan.shift(amount)
    :add_plan(branch) => plan.add_plan(branch.plan())
    :combine_plan(branch) => plan.combine_plan(branch.plan())
  }
}

// Lists this script and then its branches, each before its own.
fn Script.routes(self) -> List<Script> {
  var routes: List<Script> = [self]
  for operation in @operations {
    if operation is :add_plan(branch) | :combine_plan(branch) { routes.append(branch.routes()) }
  }

  routes
}

pub fn Script.billed(self, traced: Trace) -> ExplainedTrace fails Problem {
  Trace { cost, positions, branches } = traced
  var bill: List<List<Charges>> = [@own_bill(positions)]
  for at, branch in @routes()[1..] { bill.push(branch.own_bill(branches[at].positions)) }
  ExplainedTrace { cost, positions, branches, bill }
}

fn Script.own_bill(self, positions: [Int]) -> List<Charges> fails Problem {
  // Each stop has its price, and then its penalties.
  var stops: List<List<i128>> = [[cost_of(@start, positions[0])]]
  for operation in @operations {
    at = stops.size - 1
    match operation {
      :add(penalty) => stops[at].push(cost_of(penalty, positions[at]))
      :combine(price) => stops.push([cost_of(price, positions[at + 1] - positions[at])])
      :allow_move(_, _) | :shift(_) | :combine_plan(_) => stops.push([0])
      :restrict(_, _) | :add_plan(_) => {}
    }
  }

  stops.map(paid => Charges { price: paid[0], penalties: exact_sum(paid[1..]) })
}

fn cost_of(curve: Curve, position: Int) -> i128 {
  curve.cost_at(position) else panic("a limit was broken")
}

pub fn exact_sum(amounts: [i128]) -> i128 fails Problem {
  var total = big.Integer.from_int(0)
  for amount in amounts { total = total.add(big.Integer.from_i128(amount)) }
  total.to_i128() else fail :overflow
}
