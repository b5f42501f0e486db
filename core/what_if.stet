// A whole plan's lowest cost, for each value that one place could have.
//
// A plan's own costs cover all that's inside a stage: what came before it, and the branches that it
// has taken in. This goes back from the plan's end to the place, and gathers the cost of all that's
// outside. Each merge on the way has two sides, and only the one without the place is rebuilt, so
// no entry is rebuilt twice.
//
// The costs outside only matter at positions that the stage can get to. Anywhere else they could
// pile up bends and slopes that the plan itself never had, so they're dropped at each merge.
import ./choices {
  Choices, Goal, Way, can_share, choices_of, is_what_if, not_reached, pinned_reach, pinned_values,
  reached_by, rest_of,
}
import ./curve { Curve }
import ./extents { Extents }
import ./focus { Focus }
import ./interval { Interval, everywhere }
import ./ledger { Ledger, Stage, entry_is_merge, entry_is_sound }
import ./outline { Amount, Outline, free_range }
import ./outside { Outside, Raised, cost_by, is_total, taken_at, took_costs, whole_of }
import ./pins { Pins }
import ./place { Pin, Place, PlaceKind }
import ./problem { Problem }
import ./range { Range, agree_in, range_along, range_of }
import ./replay { replay, replay_in }
import ./scope {
  Scope, extent_of, goal_is_in_extent, has_costs_in, pinned_in, priced_in, scope_shrinks,
}
import ./step { Axis }
import ./story { Story }

part proofs/what_if

// The ledger has to have the place.
pub fn costs_by_place(ledger: Ledger, place: Place, pins: Pins) -> Curve fails Problem {
  claim if succeeds {
    is_what_if(result.outline(), ledger.story(), place, pins.all())
  }

  reach = Extents.new(ledger, pins, :position)
  search_for(ledger, place, pins, reach) catch :unbounded {
    // Part of the plan falls forever, but that only counts if all of the pins can be met.
    _ = costs_of(ledger, ledger.latest(), pins, reach, everywhere)
    fail :unbounded
  }
}

fn search_for(ledger: Ledger, place: Place, pins: Pins, reach: Extents) -> Curve fails Problem {
  spec asked = Question { story: ledger.story(), place, pins: pins.all() }
  proved require is_reach(reach, ledger, pins)

  claim if succeeds {
    is_what_if(result.outline(), ledger.story(), place, pins.all())
  }

  var stage = ledger.latest(), outside = Outside.new()
  proof search_begins(outside.raised(), asked)
  while place != ledger.stop(stage) {
    invariant ledger.has_route_of(stage)
    invariant surrounds(outside.raised(), ledger.story_at(stage), stage.route, asked)

    operation = ledger.entries[stage.at].operation
    :curve(axis, _) | :branch(axis) = operation else panic("the place comes after the start")

    spec (story, whole) = (ledger.story_at(stage), outside.raised())
    reached = reach.of(stage)
    outside.trim(reached, axis)
    spec was = outside.raised()
    proof search_trims(was, whole, range_of(reached), story, stage.route, asked)

    if axis == :slope { outside.narrow(pins, ledger.stop(stage)) }
    spec visit = Visit { story, route: stage.route, axis, outside: was, opened: outside.raised() }

    earlier = ledger.earlier(stage)
    proof entry_is_sound(ledger, stage.at)
    proof entry_is_sound(ledger, earlier.at)
    proof entry_is_merge(ledger, stage.at, asked.pins)
    proof merge_has_sides(ledger, stage, asked.pins)

    is_this_move = axis == :slope and place == ledger.move(stage)
    is_in_branch = operation is :branch(_) and place.route >= ledger.branch(stage).route
    if not is_this_move and not is_in_branch {
      wanted = reach.side(outside.range(), reach.of(earlier), axis)
      side = taken_costs(ledger, stage, pins, reach, wanted)
      spec given = side.outline()
      outside.take_side(side, axis, reach.of(earlier))
      proof side_is_taken(
        outside.raised(),
        visit.opened,
        visit.taken(asked.pins),
        given,
        axis,
        range_of(reach.of(earlier)),
        range_of(wanted),
      )
      proof search_goes_back(outside.raised(), range_of(reach.of(earlier)), visit, asked)
      stage = earlier
      continue
    }

    taken = reach.taken(ledger, stage, pins)
    wanted = reach.side(outside.range(), taken, axis)
    side = costs_of(ledger, earlier, pins, reach, wanted)
    spec given = side.outline()
    outside.take_side(side, axis, taken)
    spec shared = outside.raised()
    proof side_is_taken(
      shared,
      visit.opened,
      visit.own(asked.pins),
      given,
      axis,
      range_of(taken),
      range_of(wanted),
    )
    if is_this_move {
      price = taken_costs(ledger, stage, pins, reach, outside.range())
      spec paid = price.outline()
      total = outside.total_with(price)
      proof search_finds_move(total.outline(), shared, paid, range_of(taken), visit, asked)
      return total
    }

    if axis == :slope { outside.narrow(pins, ledger.move(stage)) }
    stage = ledger.branch(stage)
    proof search_enters(
      outside.raised(),
      shared,
      range_of(taken),
      ledger.story_at(stage),
      visit,
      asked,
    )
  }

  inside = costs_of(ledger, stage, pins, reach, outside.range())
  spec (story, was, paid) = (ledger.story_at(stage), outside.raised(), inside.outline())
  total = outside.total_with(inside)
  proof search_finds_stop(total.outline(), was, paid, story, stage.route, asked)
  total
}

// Returns a stage's costs, which are only sure to be right where they're `wanted`.
fn costs_of(ledger: Ledger, stage: Stage, pins: Pins, reach: Extents, wanted: Interval) -> Curve
    fails Problem {
  proved require is_reach(reach, ledger, pins) and ledger.has_route_of(stage)

  spec choices = ledger.choices(stage.at, pins.all())
  claim if succeeds {
    has_costs_in(choices, result.outline(), at_positions(range_of(wanted)))
  }

  plan = replay(ledger, stage, pins) catch :overflow {
    // Pins can pile up penalties at positions that a later limit rules out. Those aren't cut off to
    // begin with, since a range with ends keeps every bend of each price.
    focus = Focus.new(ledger, stage, pins, reach, wanted)
    return replay_in(focus, ledger, stage, pins).costs
  }

  proof scope_shrinks(
    choices,
    plan.costs.outline(),
    at_positions(Range {}),
    at_positions(range_of(wanted)),
  )
  plan.costs
}

// The same, for the costs that a merge took in, which are a penalty's, a price's or a branch's.
fn taken_costs(ledger: Ledger, stage: Stage, pins: Pins, reach: Extents, wanted: Interval) -> Curve
    fails Problem {
  proved require is_reach(reach, ledger, pins) and ledger.has_route_of(stage)
  proved require ledger.story_at(stage) is not :start(_, _)

  spec taken = taken_by(ledger.story_at(stage), stage.route, pins.all())
  claim if succeeds {
    has_costs_in(taken, result.outline(), at_positions(range_of(wanted)))
  }

  proof entry_is_sound(ledger, stage.at)
  proof entry_is_merge(ledger, stage.at, pins.all())
  proof merge_has_sides(ledger, stage, pins.all())

  operation = ledger.entries[stage.at].operation
  is_move = operation is :curve(:slope, _) | :branch(:slope)
  ends = if is_move { pins.narrowed(wanted, ledger.move(stage), :position) } else { wanted }
  var costs: Curve = if operation is :curve(_, curve) {
    copy curve.value
  } else {
    costs_of(ledger, ledger.branch(stage), pins, reach, ends)
  }

  spec offered = costs.outline()
  if is_move { pins.narrow_curve(edit costs, ledger.move(stage)) }

  proof {
    priced_in(offered, at_positions(range_of(ends)))
    if is_move and taken is :pinned(free, values) {
      pinned_in(free, values, costs.outline(), offered, at_positions(range_of(wanted)))
    }
  }

  costs
}
