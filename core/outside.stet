// The costs outside one part of a plan, which a what-if search gathers as it goes back.
import ./choices {
  are_merged, best_share, best_share_is_paid, is_narrowed, no_share_is_cheaper, sum_at,
}
import ./curve { Curve }
import ./interval { Interval, everywhere }
import ./outline { Amount, Outline, free_range }
import ./pins { Pins }
import ./place { Place }
import ./problem { Problem }
import ./promises { is_mirrored }
import ./range { Range, agree_in, cut_at, is_cut, range_along, range_of }
import ./step { Axis }
import ./sum { Sum }

part proofs/outside

// For each position that the part could have, the lowest cost of all the rest of the plan is
// `costs` there plus `base`. Keeping the base apart leaves the curve near 0, where it can be cut
// and merged without passing the limit on costs.
pub type Outside { costs: Curve, base: Sum }

// A curve, with an amount of any size that's added to each of its costs.
pub spec data Raised { costs: Outline, base: Int = 0 }

pub spec fn Outside.raised(self) -> Raised {
  Raised { costs: @costs.outline(), base: @base.value() }
}

pub spec fn Raised.allows(self, x: Int) -> Bool { @costs.allows(x) }

pub spec fn Raised.cost(self, x: Int) -> Int { @costs.cost(x) + @base }

pub spec fn Raised.is_narrowed(self, was: Raised, pinned: [Int]) -> Bool {
  @base == was.base and is_narrowed(@costs, was.costs, pinned)
}

// There's nothing to pay outside a whole plan, wherever it ends.
pub fn Outside.new() -> Outside fails Problem {
  claim if succeeds { result.raised() == Raised { costs: free_range(none, none) } }

  Outside { costs: Curve.between(none, none), base: Sum {} }
}

// Returns the positions that the rest of the plan lets the part have.
pub fn Outside.range(self) -> Interval {
  claim range_of(result) == range_along(@raised().costs, :position)

  @costs.range()
}

// Drops the bends past the positions that a merge has `reached`. For a move the range stays open,
// since going back through the move could take its ends past the limit.
pub fn Outside.trim(edit self, reached: Interval, axis: Axis) fails Problem {
  spec was = (old self).raised()

  claim if succeeds {
    @raised().base == was.base and agree_in(@raised().costs, was.costs, range_of(reached), 0)
  }

  if axis == :slope { @costs.straighten_outside(reached) } else { @costs.keep(reached) }
}

// Keeps only the position that a place is pinned at, if it's pinned.
pub fn Outside.narrow(edit self, pins: Pins, place: Place) fails Problem {
  claim if succeeds {
    @raised().is_narrowed((old self).raised(), pins.values(place))
  }

  pins.narrow_curve(edit @costs, place)
}

// Takes in the costs of one side of a merge, and so goes from outside the merge to outside its
// other side. It's then right at the positions that the other side has `reached`.
pub fn Outside.take_side(edit self, take side: Curve, axis: Axis, reached: Interval) fails Problem {
  spec was = (old self).raised()
  spec given = (old side).outline()

  claim if succeeds { took_costs(@raised(), was, given, axis, range_of(reached)) }

  drop = side.zero_first_cost()
  spec lowered = side.outline()
  if axis == :position {
    @costs.add(side)
    proof sum_is_taken(@costs.outline(), was.costs, lowered, range_of(reached))
  } else {
    undo_move(edit @costs, side, reached)
  }

  spec merged = @costs.outline()
  @base.add(drop)
  @base.add(@costs.zero_first_cost())
  proof drops_are_restored(@raised(), merged, was, lowered, given, drop, axis, range_of(reached))
}

// Returns the whole plan's costs, given those of the part.
pub fn Outside.total_with(take self, take inside: Curve) -> Curve fails Problem {
  spec was = (old self).raised()
  spec paid = (old inside).outline()

  claim if succeeds { is_total(result.outline(), was, paid) }

  @take_side(inside, :position, everywhere)
  @costs.raise(@base.total())
  @costs
}

fn undo_move(edit outside: Curve, take costs: Curve, reached: Interval) fails Problem {
  spec was = (old outside).outline()
  spec given = (old costs).outline()

  claim if succeeds {
    took_curve(outside.outline(), was, given, :slope, range_of(reached))
  }

  wanted = outside.range().plus(reached.mirrored())
  costs.straighten_outside(wanted)
  spec side = costs.outline()

  // The other side's position is the merge's, less this side's, so one curve has to be mirrored.
  // That goes through all of its bends, so it's done to the smaller.
  if costs.is_long_beside(outside) {
    turned = outside.mirrored()
    spec mirror = turned.outline()
    costs.combine(turned)
    spec merged = costs.outline()
    costs.keep(reached.mirrored())
    outside = costs.mirrored()
    proof mirrored_move_is_taken(
      outside.outline(),
      was,
      side,
      mirror,
      merged,
      costs.outline(),
      range_of(reached),
    )
  } else {
    turned = costs.mirrored()
    spec mirror = turned.outline()
    outside.combine(turned)
    proof move_is_taken(outside.outline(), was, side, mirror, range_of(reached))
  }

  proof straight_side_is_taken(
    outside.outline(),
    was,
    side,
    given,
    range_of(reached),
    range_of(wanted),
  )
}
