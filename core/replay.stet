// Building an ordinary plan from a ledger, as if each pinned place had allowed only its pin.
import ./curve { Curve }
import ./ledger { Ledger, Stage }
import ./pins { Pins }
import ./plan { Plan }
import ./problem { Problem }

// One route's plan, as far as it has been rebuilt.
type Draft { plan: Plan, stage: Stage }

// Returns the plan that a route had at some stage.
pub fn replay(ledger: Ledger, stage: Stage, pins: Pins) -> Plan fails Problem {
  first = stage.at + 1 - ledger.entries[stage.at].size
  var draft = Draft.new(ledger, Stage { ..stage, at: first }, pins), waiting = List<Draft>()
  while draft.stage != stage {
    at = draft.stage.at + 1
    match ledger.entries[at].operation {
      :start(_, _) => {
        route = draft.stage.route + ledger.entries[at - 1].branches + 1
        waiting.push(replace(edit draft, Draft.new(ledger, Stage { at, route }, pins)))
      }
      :curve(_, _) => draft.merge_curve(ledger, pins)
      :branch(_) => {
        branch = replace(edit draft, waiting.pop() else panic("a branch follows its parent"))
        draft.merge_branch(ledger, branch, pins)
      }
    }
  }

  draft.plan
}

fn Draft.new(ledger: Ledger, stage: Stage, pins: Pins) -> Draft fails Problem {
  :start(label, costs) = ledger.entries[stage.at].operation else panic("the entry is a start")
  var plan = Plan.new(costs.value, label)
  pins.narrow_plan(edit plan, ledger.stop(stage))
  Draft { plan, stage }
}

fn Draft.merge_curve(edit self, ledger: Ledger, pins: Pins) fails Problem {
  @stage.at += 1
  :curve(axis, curve) = ledger.entries[@stage.at].operation else panic("the entry has a curve")
  if axis == :position { return @plan.add(curve.value) }

  var price: Curve = copy curve.value
  pins.narrow_curve(edit price, ledger.move(@stage))
  @plan.combine(price)
  pins.narrow_plan(edit @plan, ledger.stop(@stage))
}

fn Draft.merge_branch(edit self, ledger: Ledger, take branch: Draft, pins: Pins) fails Problem {
  @stage.at = branch.stage.at + 1
  :branch(axis) = ledger.entries[@stage.at].operation else panic("the entry takes a branch in")
  if axis == :position { return @plan.add_plan(branch.plan) }

  pins.narrow_plan(edit branch.plan, ledger.move(@stage))
  @plan.combine_plan(branch.plan)
  pins.narrow_plan(edit @plan, ledger.stop(@stage))
}
