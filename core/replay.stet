// Building an ordinary plan from a ledger, as if each pinned place had allowed only its pin.
import ./choices {
  Choices, are_merged, choices_of, is_end_pinned, is_narrowed, meets, obeys, lowest_of_costs,
  pinned_values, merged_costs, pinned_costs, priced_costs,
}
import ./curve { Curve }
import ./focus { Focus }
import ./ledger { Ledger, Stage, entry_is_sound }
import ./outline { Outline, is_within_limit }
import ./pins { Pins }
import ./place { Pin }
import ./plan { Plan }
import ./problem { Problem }
import ./record { Path }
import ./step { Axis }
import ./story { Account, Story, paid_sizes }

part proofs/replay, proofs/retelling

// One route's plan, as far as it has been rebuilt.
type Draft { plan: Plan, stage: Stage }

// Returns the plan that a route had at some stage, less the choices that are out of focus.
pub fn replay(ledger: Ledger, stage: Stage, pins: Pins, focus: Focus) -> Plan fails Problem {
  claim if succeeds { is_replay(result, ledger, stage, pins) }

  first = stage.at + 1 - ledger.entries[stage.at].size
  var draft = Draft.new(ledger, Stage { ..stage, at: first }, pins), waiting = List<Draft>()
  while draft.stage != stage {
    invariant is_replay(draft.plan, ledger, draft.stage, pins)
    invariant every parent in waiting { is_replay(parent.plan, ledger, parent.stage, pins) }
    invariant every k in 1..waiting.size { follows(waiting[k].stage, waiting[k - 1].stage, ledger) }
    invariant waiting.is_empty() or follows(draft.stage, waiting[waiting.size - 1].stage, ledger)

    at = draft.stage.at + 1
    proof entry_is_sound(ledger, at)
    match ledger.entries[at].operation {
      :start(_, _) => {
        route = draft.stage.route + ledger.entries[at - 1].branches + 1
        waiting.push(replace(edit draft, Draft.new(ledger, Stage { at, route }, pins)))
      }
      :curve(_, _) => draft.merge_curve(ledger, pins, focus)
      :branch(_) => {
        branch = replace(edit draft, waiting.pop() else panic("a branch follows its parent"))
        draft.merge_branch(ledger, branch, pins, focus)
      }
    }
  }

  draft.plan
}

fn Draft.new(ledger: Ledger, stage: Stage, pins: Pins) -> Draft fails Problem {
  claim if succeeds {
    result.stage == stage and is_replay(result.plan, ledger, stage, pins)
  }

  :start(label, costs) = ledger.entries[stage.at].operation else panic("the entry is a start")
  stop = ledger.stop(stage)
  var plan = Plan.new(costs.value, label)
  spec start = plan.account()
  pins.narrow_plan(edit plan, stop)

  proof entry_is_sound(ledger, stage.at)
  proof start_is_replayed(start, plan.account(), label, stage.route, pins.all())
  Draft { plan, stage }
}

fn Draft.merge_curve(edit self, ledger: Ledger, pins: Pins, focus: Focus) fails Problem {
  proved require is_replay(@plan, ledger, @stage, pins)

  claim if succeeds {
    @stage.at == old @stage.at + 1 and @stage.route == old @stage.route
  }

  claim if succeeds { is_replay(@plan, ledger, @stage, pins) }

  spec (own, told) = (@plan.account(), ledger.story_at(@stage))
  @stage.at += 1
  :curve(axis, curve) = ledger.entries[@stage.at].operation else panic("the entry has a curve")
  proof entry_is_sound(ledger, @stage.at)
  var price: Curve = copy curve.value
  focus.narrow_curve(edit price, @stage)
  if axis == :position {
    @plan.add(price)
    proof charge_is_replayed(own, @plan.account(), told, curve.outline(), @stage.route, pins.all())
    return
  }

  pins.narrow_curve(edit price, ledger.move(@stage))
  spec narrowed = price.outline()
  @plan.combine(price)
  spec moved = @plan.account()
  pins.narrow_plan(edit @plan, ledger.stop(@stage))
  proof move_is_replayed(
    own,
    moved,
    @plan.account(),
    told,
    curve.outline(),
    narrowed,
    @stage.route,
    pins.all(),
  )
}

fn Draft.merge_branch(edit self, ledger: Ledger, take branch: Draft, pins: Pins, focus: Focus)
    fails Problem {
  proved require is_replay(@plan, ledger, @stage, pins) and follows(branch.stage, @stage, ledger)
  proved require is_replay(branch.plan, ledger, branch.stage, pins)

  claim if succeeds {
    @stage.at == (old branch).stage.at + 1 and @stage.route == old @stage.route
  }

  claim if succeeds { is_replay(@plan, ledger, @stage, pins) }

  spec (own, taken) = (@plan.account(), branch.plan.account())
  spec told = (ledger.story_at(@stage), ledger.story_at(branch.stage))
  proof entry_is_sound(ledger, @stage.at)
  @stage.at = branch.stage.at + 1
  :branch(axis) = ledger.entries[@stage.at].operation else panic("the entry takes a branch in")
  proof entry_is_sound(ledger, @stage.at)
  focus.narrow_plan(edit branch.plan, @stage)
  if axis == :position {
    @plan.add_plan(branch.plan)
    proof sum_is_replayed(own, taken, @plan.account(), told, @stage.route, pins.all())
    return
  }

  pins.narrow_plan(edit branch.plan, ledger.move(@stage))
  spec narrowed = branch.plan.account()
  @plan.combine_plan(branch.plan)
  spec moved = @plan.account()
  pins.narrow_plan(edit @plan, ledger.stop(@stage))
  proof sharing_is_replayed(
    own,
    taken,
    narrowed,
    moved,
    @plan.account(),
    told,
    @stage.route,
    pins.all(),
  )
}

pub spec fn is_replay(plan: Plan, ledger: Ledger, stage: Stage, pins: Pins) -> Bool {
  ledger.has_stage(stage)
    and retells(plan.account(), ledger.story_at(stage), stage.route, pins.all())
}

// A plan's costs are the lowest of every way through a story that obeys some pins, and each of its
// own routes is one of those ways.
pub spec fn retells(plan: Account, story: Story, route: Int, pins: [Pin]) -> Bool {
  opaque

  choices_of(story, route, pins).has_costs(plan.costs)
    and has_routes_of(plan.story, story, route, pins)
}

// A route's entries begin just after a stage of the route that will take it in.
spec fn follows(branch: Stage, parent: Stage, ledger: Ledger) -> Bool {
  ledger.has_stage(branch)
    and ledger.has_stage(parent)
    and branch.at - ledger.entries[branch.at].size == parent.at
    and branch.route == parent.route + ledger.entries[parent.at].branches + 1
}
