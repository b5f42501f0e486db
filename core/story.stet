// What a plan has been told to do, and what it costs to go through it by some positions. None of
// this file is compiled.
import ./outline {
  Outline, across_bounds, across_grows, balance_is_cheapest, free_range, is_merge, is_usable_range,
  is_within_limit, merge_range, outline_facts, passes_both_ways,
}
import ./promises { is_sum }
import ./record { Move, Path, Record }
import ./split { Favored, Split, share_is_cheapest }
import ./step { Axis }

part proofs/story

// The latest operation comes first, and holds the story of those before it. A restriction, a free
// move and a shift each have a range for their price.
pub spec type Story =
  | start(Int, Outline)
  | charged(Story, Outline)
  | moved(Story, Outline)
  | added(Story, Story)
  | combined(Story, Story)

// Returns what a route and its branches' routes cost, by paying for each operation in turn. It's
// none if they break any limit, don't meet, or have the wrong labels or lengths.
pub spec fn Story.paid(self, positions: [Int], branches: [Path]) -> Int? {
  opaque

  here = try positions.last()
  before = positions[..positions.size - 1]
  match self {
    :start(_, costs) => if before.size == 0 and branches.size == 0 {
      price_at(costs, here)
    } else {
      none
    }
    :charged(earlier, penalty) =>
      (try earlier.paid(positions, branches)) + (try price_at(penalty, here))
    :moved(earlier, price) =>
      (try earlier.paid(before, branches)) + (try price_at(price, here - (try before.last())))
    :added(earlier, branch) | :combined(earlier, branch) => {
      count = earlier.branch_count()
      route = try branches.get(count)
      (own, end) = if self is :added(_, _) {
        (positions, here)
      } else {
        (before, here - (try before.last()))
      }

      if route.label != branch.label() or route.positions.last() != end { return none }
      (try earlier.paid(own, branches[..count]))
        + (try branch.paid(route.positions, branches[count + 1..]))
    }
  }
}

pub spec fn price_at(costs: Outline, x: Int) -> Int? {
  if costs.allows(x) { costs.cost(x) } else { none }
}

// A merge along :position stays at the same stop, and one along :slope is a move.
pub spec fn Story.with_curve(self, axis: Axis, curve: Outline) -> Story {
  if axis == :position { :charged(self, curve) } else { :moved(self, curve) }
}

pub spec fn Story.with_branch(self, axis: Axis, branch: Story) -> Story {
  if axis == :position { :added(self, branch) } else { :combined(self, branch) }
}

// It's another story, which may have been restricted to a range since.
pub spec fn Story.is_limited(self, was: Story, low: Int?, high: Int?) -> Bool {
  self == was or is_usable_range(low, high) and self == :charged(was, free_range(low, high))
}

pub spec fn Story.move_count(self) -> Int {
  claim result >= 0

  match self {
    :start(_, _) => 0
    :charged(earlier, _) | :added(earlier, _) => earlier.move_count()
    :moved(earlier, _) | :combined(earlier, _) => earlier.move_count() + 1
  }
}

pub spec fn Story.label(self) -> Int {
  match self {
    :start(label, _) => label
    :charged(earlier, _) | :moved(earlier, _) | :added(earlier, _) | :combined(earlier, _) =>
      earlier.label()
  }
}

pub spec fn Story.branch_count(self) -> Int {
  claim result >= 0

  match self {
    :start(_, _) => 0
    :charged(earlier, _) | :moved(earlier, _) => earlier.branch_count()
    :added(earlier, branch) | :combined(earlier, branch) =>
      earlier.branch_count() + 1 + branch.branch_count()
  }
}

// The stories of the plans that it took in, each followed by its own.
pub spec fn Story.branches(self) -> [Story] {
  opaque

  claim result.size == @branch_count()

  match self {
    :start(_, _) => []
    :charged(earlier, _) | :moved(earlier, _) => earlier.branches()
    :added(earlier, branch) | :combined(earlier, branch) =>
      earlier.branches() + ([branch] + branch.branches())
  }
}

pub spec fn Story.routes(self) -> [Story] { [self] + @branches() }

// Wherever the costs allow a plan to end, the routes in its record pay exactly the cost there.
pub spec fn Story.is_traced_by(self, record: Record, costs: Outline) -> Bool {
  opaque

  @label() == record.label()
    and @branch_count() == record.branch_count()
    and every end: Int { @is_traced_to(end, record, costs) }
}

pub spec fn Story.is_traced_to(self, end: Int, record: Record, costs: Outline) -> Bool {
  not (costs.allows(end) and record.fits(end))
    or @paid(record.positions(end), record.branches(end)) == costs.cost(end)
}
