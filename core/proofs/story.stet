// Each operation keeps a plan's record true to its story.
part of story

pub proof fn traced_to(story: Story, record: Record, costs: Outline, end: Int) {
  require story.is_traced_by(record, costs)
  claim story.is_traced_to(end, record, costs)
  claim story.label() == record.label(), story.branch_count() == record.branch_count()
}

pub proof fn charge_is_traced(
  earlier: Story,
  record: Record,
  was: Outline,
  now: Outline,
  penalty: Outline,
) {
  require earlier.is_traced_by(record, was), is_sum(now, was, penalty)

  spec story = Story.charged(earlier, penalty)
  claim story.is_traced_by(record, now)
}

// Both curves allow their shares of a total, and those cost what the combined curve does.
spec fn is_cheapest(now: Outline, was: Outline, price: Outline, total: Int, share: Int) -> Bool {
  price.allows(share)
    and was.allows(total - share)
    and now.cost(total) == was.cost(total - share) + price.cost(share)
}

pub spec fn are_combined(now: Outline, was: Outline, price: Outline) -> Bool {
  now.is_valid() and was.is_valid() and price.is_valid() and is_merge(now, was, price, :slope)
}

// A split divides a plan's costs and another curve, which is on one side of it.
pub spec fn divides_sides(split: Split, side: Favored, own: Outline, other: Outline) -> Bool {
  if side == :part { split.divides(other, own) } else { split.divides(own, other) }
}

// A move has what it takes to find a cheapest amount.
pub spec fn can_undo(move: Move, was: Outline, price: Outline) -> Bool {
  match move {
    :priced(split, side) => divides_sides(split, side, was, price)
    :free(least, most, low, high) => is_within_limit(least)
      and is_within_limit(most)
      and least <= most
      and price == free_range(least, most)
      and was.has_lowest_between(low, high)
  }
}

proof fn move_is_cheapest(move: Move, now: Outline, was: Outline, price: Outline, end: Int) {
  require are_combined(now, was, price),
    can_undo(move, was, price),
    now.allows(end),
    is_within_limit(end)

  spec amount = move.amount(end)
  claim is_cheapest(now, was, price, end, amount)

  if move is :priced(split, :part) { share_is_cheapest(split, now, price, was, end) }
  if move is :priced(split, :rest) { share_is_cheapest(split, now, was, price, end) }
  if move is :free(least, most, low, high) {
    spec from = end - amount
    merge_range(now, was, price)
    outline_facts(was, :position)
    across_bounds(was, :slope, 0)
    passes_both_ways(was, :slope, 0, low)
    passes_both_ways(was, :slope, 0, high)
    if low <= from <= high { passes_both_ways(was, :slope, 0, from) }
    across_grows(was, :position, from - 1, low - 1)
    across_grows(was, :position, high, from)
    balance_is_cheapest(now, was, price, from, amount)
  }
}

pub proof fn move_is_traced(
  earlier: Story,
  record: Record,
  was: Outline,
  now: Outline,
  price: Outline,
  move: Move,
) {
  require earlier.is_traced_by(record, was),
    are_combined(now, was, price),
    can_undo(move, was, price)

  spec (story, longer) = (Story.moved(earlier, price), Record.moved(record, move))
  claim story.is_traced_by(longer, now)

  prove every end: Int { story.is_traced_to(end, longer, now) } by {
    if now.allows(end) and longer.fits(end) { move_is_cheapest(move, now, was, price, end) }
  }
}

// A story, the record of the same plan, and its costs.
pub spec data Account { story: Story, record: Record, costs: Outline }

pub spec fn Account.is_true(self) -> Bool { @story.is_traced_by(@record, @costs) }

pub proof fn sum_is_traced(own: Account, branch: Account, now: Outline) {
  require own.is_true(), branch.is_true(), is_sum(now, own.costs, branch.costs)

  spec (story, record) =
    (Story.added(own.story, branch.story), Record.added(own.record, branch.record))
  claim story.is_traced_by(record, now)
}

pub proof fn sharing_is_traced(
  own: Account,
  branch: Account,
  now: Outline,
  split: Split,
  side: Favored,
) {
  require own.is_true(), branch.is_true(), are_combined(now, own.costs, branch.costs)
  require divides_sides(split, side, own.costs, branch.costs)

  spec (story, record) =
    (Story.combined(own.story, branch.story), Record.shared(own.record, branch.record, split, side))
  claim story.is_traced_by(record, now)

  prove every end: Int { story.is_traced_to(end, record, now) } by {
    if now.allows(end) and record.fits(end) {
      if side == :part {
        share_is_cheapest(split, now, branch.costs, own.costs, end)
      } else {
        share_is_cheapest(split, now, own.costs, branch.costs, end)
      }
    }
  }
}

pub proof fn paid_sizes(story: Story, positions: [Int], branches: [Path]) {
  claim if story.paid(positions, branches) is not none {
    positions.size == story.move_count() + 1 and branches.size == story.branch_count()
  }

  if story.paid(positions, branches) is not none {
    spec before = positions[..positions.size - 1]
    match story {
      :start(_, _) => {}
      :charged(earlier, _) => paid_sizes(earlier, positions, branches)
      :moved(earlier, _) => paid_sizes(earlier, before, branches)
      :added(earlier, branch) | :combined(earlier, branch) => {
        spec count = earlier.branch_count()
        paid_sizes(
          earlier,
          if story is :added(_, _) { positions } else { before },
          branches[..count],
        )
        paid_sizes(branch, branches[count].positions, branches[count + 1..])
      }
    }
  }
}
