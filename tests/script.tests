// The plain version of an explained plan. It's a tree of operations, which are given to an ordinary
// plan again for each question.
import convex { Curve, ExplainedPlan, Plan, Problem }
import ./against_plain { Draws, refusal }

pub data Script { start: Curve, label: Int, operations: List<Operation> }

pub type Operation =
  | add(Curve)
  | restrict(Int?, Int?)
  | combine(Curve)
  | allow_move(Int?, Int?)
  | shift(Int)
  | add_plan(Script)
  | combine_plan(Script)

// Draws a plan with up to `depth` levels of branches. Each operation has to go as it does on an
// ordinary plan, and the script leaves out those that are refused.
pub fn draw_script(edit draws: Draws, depth: Int) -> (Script, ExplainedPlan) {
  var script = Script { start: draws.shape(), label: draws.position(), operations: [] }
  var plan = script.plan(), explained = ExplainedPlan.new(script.start, script.label)
  for _ in 0..draws.rng.below(9) {
    (curve, amount) = (draws.shape(), draws.position())
    (low, high) = draws.bounds()
    (operation, problem) = match draws.rng.below(if depth > 0 { 10 } else { 7 }) {
      0 => (Operation.restrict(low, high), refusal(() => explained.restrict(low, high)))
      1 => (Operation.shift(amount), refusal(() => explained.shift(amount)))
      2 => (Operation.allow_move(low, high), refusal(() => explained.allow_move(low, high)))
      3 | 4 => (Operation.combine(curve), refusal(() => explained.combine(curve)))
      5 | 6 => (Operation.add(curve), refusal(() => explained.add(curve)))
      else => {
        (told, branch) = draw_script(edit draws, depth - 1)
        if draws.rng.below(2) == 0 {
          (Operation.add_plan(told), refusal(() => explained.add_plan(branch)))
        } else {
          (Operation.combine_plan(told), refusal(() => explained.combine_plan(branch)))
        }
      }
    }

    expect refusal(() => apply(edit plan, operation)) == problem
    expect explained.costs.bends() == plan.costs.bends()
    expect explained.costs.cost_at(amount) == plan.costs.cost_at(amount)
    if problem is none { script.operations.push(operation) }
  }

  (script, explained)
}

pub fn Script.plan(self) -> Plan fails Problem {
  var plan = Plan.new(@start, @label)
  for operation in @operations { apply(edit plan, operation) }
  plan
}

fn apply(edit plan: Plan, operation: Operation) fails Problem {
  match operation {
    :add(penalty) => plan.add(penalty)
    :restrict(low, high) => plan.restrict(low, high)
    :combine(price) => plan.combine(price)
    :allow_move(least, most) => plan.allow_move(least, most)
    :shift(amount) => plan.shift(amount)
    :add_plan(branch) => plan.add_plan(branch.plan())
    :combine_plan(branch) => plan.combine_plan(branch.plan())
  }
}
