// Building an ordinary plan from a ledger.
import ./ledger { Ledger, Stage }
import ./plan { Plan }
import ./problem { Problem }

// Returns the plan that a route had at some stage.
pub fn replay(ledger: Ledger, stage: Stage) -> Plan fails Problem {
  first = stage.at + 1 - ledger.entries[stage.at].size
  var plan = begin(ledger, first), waiting = List<Plan>()
  for at in first + 1..stage.at + 1 {
    match ledger.entries[at].operation {
      :start(_, _) => waiting.push(replace(edit plan, begin(ledger, at)))
      :curve(:position, penalty) => plan.add(penalty.value)
      :curve(:slope, price) => plan.combine(price.value)
      :branch(axis) => {
        branch = replace(edit plan, waiting.pop() else panic("a branch follows its parent"))
        if axis == :position { plan.add_plan(branch) } else { plan.combine_plan(branch) }
      }
    }
  }

  plan
}

fn begin(ledger: Ledger, at: Int) -> Plan {
  :start(label, costs) = ledger.entries[at].operation else panic("a route begins with a start")
  Plan.new(costs.value, label)
}
