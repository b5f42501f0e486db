// A generated plan, which can price a route by the plain formulas of its shapes.
import convex { Plan }
import ./samples { Operation, Shape }

pub type Operations = List<Operation> where it.size <= 12
pub data Recipe { start: Shape, operations: Operations }

// Builds the plan, and drops the operations that it refuses from the recipe.
pub fn Recipe.build(edit self, label: Int = 0) -> Plan {
  var plan = Plan.new(@start.curve(), label), accepted = List<Operation>()
  for operation in @operations {
    apply(edit plan, operation) catch _ { continue }
    accepted.push(operation)
  }

  @operations = accepted
  plan
}

fn apply(edit plan: Plan, operation: Operation) {
  match operation {
    :add(shape) => plan.add(shape.curve())
    :restrict(bounds) => plan.restrict(bounds.in_order().0, bounds.in_order().1)
    :combine(shape) => plan.combine(shape.curve())
    :allow_move(bounds) => plan.allow_move(bounds.in_order().0, bounds.in_order().1)
    :shift(amount) => plan.shift(amount)
  }
}

// Returns what some positions cost, or none if they break a limit or are the wrong number.
pub fn Recipe.price(self, positions: [Int]) -> Int? {
  var at = 0, total = try @start.cost_at(try positions.first())
  for operation in @operations {
    here = positions[at]
    if operation is not :add(_) | :restrict(_) { at += 1 }
    move = (try positions.get(at)) - here
    paid = match operation {
      :add(shape) => shape.cost_at(here)
      :restrict(bounds) => Shape.between(bounds).cost_at(here)
      :combine(shape) => shape.cost_at(move)
      :allow_move(bounds) => Shape.between(bounds).cost_at(move)
      :shift(amount) => Shape.only_at(amount, 0).cost_at(move)
    }

    total += try paid
  }

  if at == positions.size - 1 { total } else { none }
}
