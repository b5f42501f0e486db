// A whole plan's lowest cost, for each value that one place could have.
//
// A plan's own costs cover all that's inside a stage: what came before it, and the branches that it
// has taken in. This goes back from the plan's end to the place, and gathers the cost of all that's
// outside. Each merge on the way has two sides, and only the one without the place is rebuilt, so
// no entry is rebuilt twice.
//
// The costs outside only matter at positions that the stage can get to. Anywhere else they could
// pile up bends and slopes that the plan itself never had, so they're dropped at each merge.
import ./choices {
  Choices, Goal, Way, are_merged, best_share, best_share_is_paid, can_share, choices_of,
  is_narrowed, is_what_if, no_share_is_cheaper, not_reached, pinned_costs, pinned_reach,
  pinned_values, priced_costs, reached_by, rest_of, sum_at,
}
import ./curve { Curve }
import ./extents { Extents }
import ./focus { Focus }
import ./interval { Interval, everywhere }
import ./ledger { Ledger, Stage, entry_is_sound }
import ./outline { Amount, Outline, free_range }
import ./pins { Pins }
import ./place { Pin, Place, PlaceKind }
import ./problem { Problem }
import ./promises { is_mirrored }
import ./replay { replay }
import ./step { Axis }
import ./story { Story }
import ./sum { Sum }

part proofs/what_if

// The ledger has to have the place.
pub fn costs_by_place(ledger: Ledger, place: Place, pins: Pins) -> Curve fails Problem {
  claim if succeeds {
    is_what_if(result.outline(), ledger.story(), place, pins.all())
  }

  reach = Extents.new(ledger, pins, :position)
  search_for(ledger, place, pins, reach) catch :unbounded {
    // Part of the plan falls forever, but that only counts if all of the pins can be met.
    _ = costs_of(ledger, ledger.latest(), pins, reach, everywhere)
    fail :unbounded
  }
}

fn search_for(ledger: Ledger, place: Place, pins: Pins, reach: Extents) -> Curve fails Problem {
  spec asked = Question { story: ledger.story(), place, pins: pins.all() }

  claim if succeeds {
    is_what_if(result.outline(), ledger.story(), place, pins.all())
  }

  // For each position that the stage could have, `outside` has the lowest cost of all the rest,
  // less `base`.
  var stage = ledger.latest(), outside = Curve.between(none, none), base = Sum {}
  proof search_begins(outside.outline(), asked)
  while place != ledger.stop(stage) {
    invariant surrounds(outside.outline(), ledger.story_at(stage), stage.route, asked)

    operation = ledger.entries[stage.at].operation
    :curve(axis, _) | :branch(axis) = operation else panic("the place comes after the start")

    reached = reach.of(stage)
    if axis == :slope { outside.straighten_outside(reached) } else { outside.keep(reached) }

    spec (story, was) = (ledger.story_at(stage), outside.outline())
    if axis == :slope { pins.narrow_curve(edit outside, ledger.stop(stage)) }
    spec visit = Visit { story, route: stage.route, axis, outside: was, opened: outside.outline() }
    earlier = ledger.earlier(stage)
    proof entry_is_sound(ledger, stage.at)
    proof entry_is_sound(ledger, earlier.at)

    is_this_move = axis == :slope and place == ledger.move(stage)
    is_in_branch = operation is :branch(_) and place.route >= ledger.branch(stage).route
    if not is_this_move and not is_in_branch {
      wanted = reach.side(outside.range(), reach.of(earlier), axis)
      take_side(
        edit outside,
        edit base,
        taken_costs(ledger, stage, pins, reach, wanted),
        axis,
        reach.of(earlier),
        proof_only(visit.taken(asked.pins)),
      )
      proof search_goes_back(outside.outline(), visit, asked)
      stage = earlier
      continue
    }

    taken = reach.taken(ledger, stage, pins)
    wanted = reach.side(outside.range(), taken, axis)
    take_side(
      edit outside,
      edit base,
      costs_of(ledger, earlier, pins, reach, wanted),
      axis,
      taken,
      proof_only(visit.own(asked.pins)),
    )
    spec shared = outside.outline()
    if is_this_move {
      price = taken_costs(ledger, stage, pins, reach, outside.range())
      return total_of(outside, edit base, price)
    }

    if axis == :slope { pins.narrow_curve(edit outside, ledger.move(stage)) }
    stage = ledger.branch(stage)
    proof search_enters(outside.outline(), shared, ledger.story_at(stage), visit, asked)
  }

  inside = costs_of(ledger, stage, pins, reach, outside.range())
  total_of(outside, edit base, inside)
}

fn total_of(take outside: Curve, edit base: Sum, take inside: Curve) -> Curve fails Problem {
  base.add(inside.level())
  outside.add(inside)
  base.add(outside.level())
  outside.raise(base.total())
  outside
}

// Given the costs outside a merge and those of one side, finds the costs outside the other side.
// They're right at the positions that that side has `reached`.
fn take_side(
  edit outside: Curve,
  edit base: Sum,
  take costs: Curve,
  axis: Axis,
  reached: Interval,
  side: ProofOnly<Choices>,
) fails Problem {
  spec was = (old outside).outline()
  spec given = (old costs).outline()
  proved require side.has_costs(given)

  claim if succeeds { took_side(outside.outline(), was, side, axis) }

  base.add(costs.level())
  if axis == :position { outside.add(costs) } else { undo_move(edit outside, costs, reached) }
  base.add(outside.level())
}

fn undo_move(edit outside: Curve, take costs: Curve, reached: Interval) fails Problem {
  costs.straighten_outside(outside.range().plus(reached.mirrored()))

  // The other side's position is the merge's, less this side's, so one curve has to be mirrored.
  // That goes through all of its bends, so it's done to the smaller.
  if costs.is_long_beside(outside) {
    costs.combine(outside.mirrored())
    costs.keep(reached.mirrored())
    outside = costs.mirrored()
  } else {
    outside.combine(costs.mirrored())
  }
}

// Returns a stage's costs, which are only sure to be right where they're `wanted`.
fn costs_of(ledger: Ledger, stage: Stage, pins: Pins, reach: Extents, wanted: Interval) -> Curve
    fails Problem {
  claim if succeeds {
    ledger.has_stage(stage) and ledger.choices(stage, pins.all()).has_costs(result.outline())
  }

  plan = replay(ledger, stage, pins, Focus.whole()) catch :overflow {
    // Pins can pile up penalties at positions that a later limit rules out. Those aren't cut off to
    // begin with, since a range with ends keeps every bend of each price.
    replay(ledger, stage, pins, Focus.new(ledger, stage, pins, reach, wanted))
  }

  plan.costs
}

// Returns the costs that a merge took in, which are a penalty's, a price's or a branch's.
fn taken_costs(ledger: Ledger, stage: Stage, pins: Pins, reach: Extents, wanted: Interval) -> Curve
    fails Problem {
  proved require ledger.has_stage(stage) and ledger.story_at(stage) is not :start(_, _)

  spec taken = taken_by(ledger.story_at(stage), stage.route, pins.all())
  claim if succeeds { taken.has_costs(result.outline()) }

  operation = ledger.entries[stage.at].operation
  is_move = operation is :curve(:slope, _) | :branch(:slope)
  var costs: Curve = if operation is :curve(_, curve) {
    copy curve.value
  } else {
    ends = if is_move { pins.narrowed(wanted, ledger.move(stage), :position) } else { wanted }
    costs_of(ledger, ledger.branch(stage), pins, reach, ends)
  }

  spec offered = costs.outline()
  if is_move { pins.narrow_curve(edit costs, ledger.move(stage)) }

  proof {
    entry_is_sound(ledger, stage.at)
    entry_is_sound(ledger, stage.at - 1 - ledger.entries[stage.at - 1].size)
    priced_costs(offered)
    if taken is :pinned(free, values) and operation is :curve(:slope, _) | :branch(:slope) {
      pinned_costs(free, values, offered, costs.outline())
    }
  }

  costs
}
