// Building an ordinary plan from a ledger, as if each pinned place had allowed only its pin.
import ./choices {
  are_merged, choices_of, is_end_pinned, is_narrowed, meets, obeys, lowest_of_costs, pinned_values,
}
import ./curve { Curve }
import ./focus { Focus }
import ./interval { Interval }
import ./ledger { Ledger, Stage, entry_is_merge, entry_is_sound }
import ./outline { Amount, Outline, is_within_limit }
import ./pins { Pins }
import ./place { Pin, Place }
import ./plan { Plan }
import ./problem { Problem }
import ./range { Range, is_cut, range_of }
import ./record { Path }
import ./scope {
  Merge, Scope, cut_in, extent_of, merged_in, pinned_in, priced_in, scope_shrinks, stands_for,
  lowest_of_slopes,
}
import ./step { Axis }
import ./story { Account, Story, paid_sizes }

part proofs/replay, proofs/retelling

// One route's plan, as far as it has been rebuilt.
type Draft { plan: Plan, stage: Stage }

// What a merge offers to a draft: a penalty or a price, or else a branch that has been rebuilt.
type Offer = curve(Curve) | branch(Plan)

// Returns the plan that a route had at some stage.
pub fn replay(ledger: Ledger, stage: Stage, pins: Pins) -> Plan fails Problem {
  proved require ledger.has_route_of(stage)

  claim if succeeds { is_replay(result, ledger, stage, pins, Scope.whole()) }

  replay_in(Focus.whole, ledger, stage, pins)
}

// The same, less the choices that are out of focus.
pub fn replay_in(focus: Focus, ledger: Ledger, stage: Stage, pins: Pins) -> Plan fails Problem {
  proved require focus.fits(ledger, stage, pins.all())

  claim if succeeds {
    is_replay(result, ledger, stage, pins, focus.scope(stage.at))
  }

  first = stage.at + 1 - ledger.entries[stage.at].size
  proof entry_is_sound(ledger, stage.at)
  var draft = Draft.new(ledger, Stage { ..stage, at: first }, pins, proof_only(focus.scope(first)))
  var waiting = List<Draft>()
  while draft.stage != stage {
    invariant first <= draft.stage.at <= stage.at and draft.is_in(focus, ledger, pins)
    invariant every parent in waiting { parent.is_in(focus, ledger, pins) }
    invariant every k in 1..waiting.size { follows(waiting[k].stage, waiting[k - 1].stage, ledger) }
    invariant waiting.is_empty() or follows(draft.stage, waiting[waiting.size - 1].stage, ledger)

    at = draft.stage.at + 1
    proof entry_is_sound(ledger, at)
    match ledger.entries[at].operation {
      :start(_, _) => {
        route = ledger.next_route(draft.stage)
        branch = Draft.new(ledger, Stage { at, route }, pins, proof_only(focus.scope(at)))
        waiting.push(replace(edit draft, branch))
      }
      :curve(_, curve) => draft.merge(:curve(copy curve.value), at, ledger, pins, focus)
      :branch(_) => {
        branch = replace(edit draft, waiting.pop() else panic("a branch follows its parent"))
        draft.merge(:branch(branch.plan), at, ledger, pins, focus)
      }
    }
  }

  draft.plan
}

fn Draft.new(ledger: Ledger, stage: Stage, pins: Pins, scope: ProofOnly<Scope>) -> Draft
    fails Problem {
  claim if succeeds {
    result.stage == stage
      and is_replay(result.plan, ledger, stage, pins, scope)
      and ledger.entries[stage.at].size == 1
  }

  :start(label, costs) = ledger.entries[stage.at].operation else panic("the entry is a start")
  stop = ledger.stop(stage)
  var plan = Plan.new(costs.value, label)
  spec start = plan.account()
  pins.narrow_plan(edit plan, stop)

  proof entry_is_sound(ledger, stage.at)
  proof start_is_replayed(start, plan.account(), label, stage.route, pins.all(), scope)
  Draft { plan, stage }
}

// Replays the merge at an index of the ledger. It's inline so that each kind of offer gets its own
// code, which doesn't have to ask which kind it has.
inline fn Draft.merge(
  edit self,
  take offer: Offer,
  at: Int,
  ledger: Ledger,
  pins: Pins,
  focus: Focus,
) fails Problem {
  proved require @is_in(focus, ledger, pins) and focus.fits_at(ledger, at, pins.all())
  proved require is_offered(offer.terms(), ledger, at, pins.all(), focus)
    and @stage.at == ledger.before(at)

  claim if succeeds { @stage.at == at and @stage.route == old @stage.route }
  claim if succeeds { @is_in(focus, ledger, pins) }

  spec (own, offered) = (@plan.account(), offer.terms())
  proof entry_is_merge(ledger, at, pins.all())
  @stage.at = at
  kept = focus.kept(offer.costs(), @stage)
  offer.keep(kept)
  spec cut = offer.terms()
  spec var taken = cut
  spec var merged = own
  match ledger.merge_axis(@stage) {
    :position => {
      offer.add_to(edit @plan)
      spec merged = @plan.account()
    }
    :slope => {
      offer.narrow(pins, ledger.move(@stage))
      spec taken = offer.terms()
      offer.combine_into(edit @plan)
      spec merged = @plan.account()
      pins.narrow_plan(edit @plan, ledger.stop(@stage))
    }
  }

  spec now = @plan.account()
  spec steps = Merging { own, offered, kept: range_of(kept), cut, taken, merged, now }
  proof if offered is :curve(_) {
    curve_is_replayed(steps, ledger, at, pins.all(), focus)
  } else {
    branch_is_replayed(steps, ledger, at, pins.all(), focus)
  }
}

inline fn Offer.costs(self) -> read Curve {
  match self {
    :curve(curve) => curve
    :branch(plan) => plan.costs
  }
}

inline fn Offer.keep(edit self, kept: Interval) fails Problem {
  claim if succeeds { @terms().are_cut((old self).terms(), range_of(kept)) }

  match edit self {
    :curve(curve) => curve.keep(kept)
    :branch(plan) => plan.keep(kept)
  }
}

inline fn Offer.narrow(edit self, pins: Pins, place: Place) fails Problem {
  claim if succeeds {
    @terms().are_narrowed((old self).terms(), pins.values(place))
  }

  match edit self {
    :curve(curve) => pins.narrow_curve(edit curve, place)
    :branch(plan) => pins.narrow_plan(edit plan, place)
  }
}

inline fn Offer.add_to(take self, edit plan: Plan) fails Problem {
  claim if succeeds {
    took_terms(plan.account(), (old plan).account(), (old self).terms(), :position)
  }

  match take self {
    :curve(penalty) => plan.add(penalty)
    :branch(branch) => plan.add_plan(branch)
  }
}

inline fn Offer.combine_into(take self, edit plan: Plan) fails Problem {
  claim if succeeds {
    took_terms(plan.account(), (old plan).account(), (old self).terms(), :slope)
  }

  match take self {
    :curve(price) => plan.combine(price)
    :branch(branch) => plan.combine_plan(branch)
  }
}

spec fn Draft.is_in(self, focus: Focus, ledger: Ledger, pins: Pins) -> Bool {
  ledger.has_route_of(@stage) and is_replay(@plan, ledger, @stage, pins, focus.scope(@stage.at))
}

pub spec fn is_replay(plan: Plan, ledger: Ledger, stage: Stage, pins: Pins, scope: Scope) -> Bool {
  ledger.has_stage(stage)
    and retells(plan.account(), ledger.story_at(stage), stage.route, pins.all(), scope)
}

// Within a scope, a plan's costs are the lowest of every way through a story that obeys some pins.
// Each of its own routes is one of those ways.
pub spec fn retells(plan: Account, story: Story, route: Int, pins: [Pin], scope: Scope) -> Bool {
  opaque

  stands_for(choices_of(story, route, pins), plan.costs, scope)
    and has_routes_of(plan.story, story, route, pins)
}

// Each of a plan's routes is a way through a story, and its cheapest are as cheap as any.
pub spec fn has_best_routes_of(plan: Account, story: Story, pins: [Pin]) -> Bool {
  opaque

  has_routes_of(plan.story, story, 0, pins) and every end: Amount {
    not is_lowest(plan.costs, end.value)
      or choices_of(story, 0, pins).has_lowest_cost(plan.costs.cost(end.value))
  }
}

spec fn is_lowest(costs: Outline, end: Int) -> Bool {
  is_within_limit(end) and costs.allows(end) and not costs.has_cheaper_neighbor(end)
}

// A route's entries begin just after a stage of the route that will take it in.
spec fn follows(branch: Stage, parent: Stage, ledger: Ledger) -> Bool {
  ledger.has_stage(branch)
    and ledger.has_stage(parent)
    and branch.at - ledger.entries[branch.at].size == parent.at
    and branch.route == parent.route + ledger.entries[parent.at].branches + 1
}
