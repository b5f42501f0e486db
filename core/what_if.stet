// A whole plan's lowest cost, for each value that one place could have.
//
// A plan's own costs cover all that's inside a stage: what came before it, and the branches that it
// has taken in. This goes back from the plan's end to the place, and gathers the cost of all that's
// outside. Each merge on the way has two sides, and only the one without the place is replayed, so
// each entry is usually replayed once. But `costs_of` tries a side again with a focus if it
// overflows, and `costs_by_place` replays the whole plan before it refuses one as unbounded.
//
// The costs outside only matter at positions that the stage can get to. Anywhere else they could
// pile up bends and slopes that the plan itself never had, so they're dropped at each merge.
import ./choices {
  Choices, Goal, Way, can_share, choices_of, is_what_if, not_reached, pinned_reach, pinned_values,
  reached_by, rest_of,
}
import ./curve { Curve }
import ./extents { Extents }
import ./focus { Focus }
import ./interval { Interval, everywhere }
import ./ledger { Ledger, Stage, entry_is_sound }
import ./outline { Amount, Outline, free_range }
import ./outside { Outside, Raised, cost_by, is_total, taken_at, took_costs, whole_of }
import ./pins { Pins }
import ./place { Pin, Place, PlaceKind }
import ./problem { Problem }
import ./range { Range, agree_in, range_along, range_of }
import ./replay { replay, replay_in }
import ./scope { Scope, extent_of, goal_is_in_extent, has_costs_in, pinned_in, priced_in }
import ./step { Axis }
import ./story { Story }

part proofs/what_if

// What stays the same as a search goes back. `reach` has the positions that each stage can get to.
type Search { ledger: read Ledger, place: Place, pins: read Pins, reach: Extents }
  claim @reach.axis == :position and @reach.are_for(@ledger, @pins)

// A merge joins the route's own earlier stage to the penalty, price or branch that it has taken in.
type Side = own | taken

// The ledger has to have the place.
pub fn costs_by_place(ledger: Ledger, place: Place, pins: Pins) -> Curve fails Problem {
  claim if succeeds {
    is_what_if(result.outline(), ledger.story(), place, pins.all())
  }

  search = Search { ledger, place, pins, reach: Extents.new(ledger, pins, :position) }
  search.run() catch :unbounded {
    // Part of the plan falls forever, but that only counts if all of the pins can be met.
    _ = search.costs_of(ledger.latest(), everywhere)
    fail :unbounded
  }
}

fn Search.run(self) -> Curve fails Problem {
  claim if succeeds { @is_answered_by(result) }

  var stage = @ledger.latest(), outside = Outside.new()
  proof search_begins(outside.raised(), @asked())
  while @place != @ledger.stop(stage) {
    invariant @has_come_to(stage, outside)

    proof merge_has_sides(@ledger, stage, @pins.all())
    if @is_for_move(stage) { return @answer_for_move(outside, stage) }
    stage = if @is_for_branch(stage) {
      @enter_branch(edit outside, stage)
    } else {
      @step_back(edit outside, stage)
    }
  }

  proof entry_is_sound(@ledger, stage.at)
  @answer_for_stop(outside, stage)
}

// Says whether the place is the move that a merge makes.
fn Search.is_for_move(self, stage: Stage) -> Bool {
  @ledger.merge_axis(stage) == :slope and @place == @ledger.move(stage)
}

// Says whether the place is in the branch that a merge takes in, given that it's in no later one.
fn Search.is_for_branch(self, stage: Stage) -> Bool {
  @ledger.entries[stage.at].operation is :branch(_) and @place.route >= @ledger.branch(stage).route
}

// Goes back past a merge, and returns the route's stage before it.
fn Search.step_back(self, edit outside: Outside, stage: Stage) -> Stage fails Problem {
  proved require @has_come_to(stage, outside) and @is_on(:own, stage)

  claim if succeeds { @has_come_to(result, outside) }

  @turn_to(:own, edit outside, stage)
  proof merge_has_sides(@ledger, stage, @pins.all())
  @ledger.earlier(stage)
}

// Goes into the branch that a merge takes in, and returns the branch's last stage.
fn Search.enter_branch(self, edit outside: Outside, stage: Stage) -> Stage fails Problem {
  proved require @has_come_to(stage, outside)
  proved require is_in_branch(@place, @ledger.story_at(stage), stage.route)

  claim if succeeds { @has_come_to(result, outside) }

  @turn_to(:taken, edit outside, stage)
  spec shared = outside.raised()
  if @ledger.merge_axis(stage) == :slope { outside.narrow(@pins, @ledger.move(stage)) }

  branch = @ledger.branch(stage)
  proof merge_has_sides(@ledger, stage, @pins.all())
  spec (story, taken) = (@ledger.story_at(stage), @ledger.story_at(branch))
  proof search_enters(outside.raised(), shared, story, taken, stage.route, @asked())
  branch
}

fn Search.answer_for_move(self, take outside: Outside, stage: Stage) -> Curve fails Problem {
  proved require @has_come_to(stage, outside)
  proved require is_last_move(@place, @ledger.story_at(stage), stage.route)

  claim if succeeds { @is_answered_by(result) }

  @turn_to(:taken, edit outside, stage)
  price = @taken_costs(stage, outside.range())
  spec (story, was, paid) = (@ledger.story_at(stage), outside.raised(), price.outline())
  total = outside.total_with(price)
  proof search_finds_move(total.outline(), was, paid, story, stage.route, @asked())
  total
}

fn Search.answer_for_stop(self, take outside: Outside, stage: Stage) -> Curve fails Problem {
  proved require @has_come_to(stage, outside)
  proved require is_latest(@place, :stop, @ledger.story_at(stage), stage.route)

  claim if succeeds { @is_answered_by(result) }

  inside = @costs_of(stage, outside.range())
  spec (story, was, paid) = (@ledger.story_at(stage), outside.raised(), inside.outline())
  total = outside.total_with(inside)
  proof search_finds_stop(total.outline(), was, paid, story, stage.route, @asked())
  total
}

// Goes from the costs outside a merge to those outside one side, by taking in the other side's.
inline fn Search.turn_to(self, side: Side, edit outside: Outside, stage: Stage) fails Problem {
  proved require @has_come_to(stage, outside) and @is_on(side, stage)

  spec story = @ledger.story_at(stage)
  claim if succeeds {
    surrounds_side(outside.raised(), side, story, stage.route, @asked())
  }

  proof merge_has_sides(@ledger, stage, @pins.all())
  (axis, earlier) = (@ledger.merge_axis(stage), @ledger.earlier(stage))
  spec whole = outside.raised()
  outside.trim(@reach.of(stage), axis)
  spec trimmed = outside.raised()
  proof search_trims(trimmed, whole, range_of(@reach.of(stage)), story, stage.route, @asked())
  if axis == :slope { outside.narrow(@pins, @ledger.stop(stage)) }
  spec visit = Visit { story, route: stage.route, axis, outside: trimmed, opened: outside.raised() }

  reached = if side == :own { @reach.of(earlier) } else { @reach.taken(@ledger, stage, @pins) }
  wanted = @reach.side(outside.range(), reached, axis)
  other = if side == :own { @taken_costs(stage, wanted) } else { @costs_of(earlier, wanted) }
  spec given = other.outline()
  outside.take_side(other, axis, reached)

  spec (now, reach) = (outside.raised(), range_of(reached))
  spec choices = visit.other_than(side, @pins.all())
  proof side_is_taken(now, visit.opened, choices, given, axis, reach, range_of(wanted))
  proof if side == :own {
    search_goes_back(now, reach, visit, @asked())
  } else {
    search_goes_aside(now, reach, visit, @asked())
  }
}

// Returns a stage's costs, which are only sure to be right where they're `wanted`.
fn Search.costs_of(self, stage: Stage, wanted: Interval) -> Curve fails Problem {
  proved require @ledger.has_route_of(stage)

  spec choices = @ledger.choices(stage.at, @pins.all())
  claim if succeeds {
    has_costs_in(choices, result.outline(), at_positions(range_of(wanted)))
  }

  plan = replay(@ledger, stage, @pins) catch :overflow {
    // Pins can pile up penalties at positions that a later limit rules out. Those aren't cut off to
    // begin with, since a range with ends keeps every bend of each price.
    focus = Focus.new(@ledger, stage, @pins, @reach, wanted)
    return replay_in(focus, @ledger, stage, @pins).costs
  }

  plan.costs
}

// The same, for the costs that a merge took in, which are a penalty's, a price's or a branch's.
fn Search.taken_costs(self, stage: Stage, wanted: Interval) -> Curve fails Problem {
  proved require @ledger.has_route_of(stage)
  proved require @ledger.story_at(stage) is not :start(_, _)

  spec taken = taken_by(@ledger.story_at(stage), stage.route, @pins.all())
  claim if succeeds {
    has_costs_in(taken, result.outline(), at_positions(range_of(wanted)))
  }

  proof merge_has_sides(@ledger, stage, @pins.all())

  operation = @ledger.entries[stage.at].operation
  is_move = operation is :curve(:slope, _) | :branch(:slope)
  ends = if is_move { @pins.narrowed(wanted, @ledger.move(stage), :position) } else { wanted }
  var costs: Curve = if operation is :curve(_, curve) {
    copy curve.value
  } else {
    @costs_of(@ledger.branch(stage), ends)
  }

  spec offered = costs.outline()
  if is_move { @pins.narrow_curve(edit costs, @ledger.move(stage)) }

  proof {
    priced_in(offered, at_positions(range_of(ends)))
    if is_move and taken is :pinned(free, values) {
      pinned_in(free, values, costs.outline(), offered, at_positions(range_of(wanted)))
    }
  }

  costs
}
