// What a split says, and why the share that it gives is a cheapest one.
part of split

// A split as it's first written, with two words for each turn.
pub spec data Split { turns: [Int], least: Int }

spec fn Split.count(self) -> Int { @turns.size / 2 }

spec fn Split.wait(self, turn: Int) -> Int {
  if 0 <= turn < @count() { @turns[2 * turn] } else { 0 }
}

// Where the part is after a turn. Before the first, it has its least share.
spec fn Split.reach(self, turn: Int) -> Int {
  if 0 <= turn < @count() { @turns[2 * turn + 1] } else { @least }
}

spec fn Split.top(self) -> Int { @reach(@count() - 1) }

// The part's share of a total.
pub spec fn Split.share(self, total: Int) -> Int { @share_after(@count(), total) }

spec fn Split.share_after(self, turns: Int, total: Int) -> Int {
  decreases max(turns, 0)
  claim result >= @least and every turn in 0..turns { result >= @offer(turn, total) }
  claim result == @least or any turn in 0..turns { result == @offer(turn, total) }

  if turns <= 0 {
    @least
  } else {
    max(@share_after(turns - 1, total), @offer(turns - 1, total))
  }
}

spec fn Split.offer(self, turn: Int, total: Int) -> Int { min(total - @wait(turn), @reach(turn)) }

// Each turn grows the part, and the rest never goes back.
pub spec fn Split.is_sorted(self) -> Bool {
  @turns.size % 2 == 0 and every later in 0..@count() {
    @least < @reach(later)
      and every turn in 0..later { @reach(turn) < @reach(later) and @wait(turn) <= @wait(later) }
  }
}

// The split that some words hold.
pub spec fn Layout.read(self, words: [Int]) -> Split {
  least = words.last() else 0
  if words.size != @size() { return Split { turns: [], least } }
  if not @is_by_ones { return Split { turns: words[..words.size - 1], least } }

  turns = range_list(0, 2 * @turns)
    .map(at => if at % 2 == 0 { words[at / 2] } else { least + at / 2 + 1 })
  Split { turns, least }
}

pub spec fn Layout.size(self) -> Int {
  1 + if @is_by_ones { @turns } else { 2 * @turns }
}

pub spec fn Layout.can_read(self, words: [Int]) -> Bool {
  words.size == @size() and (@turns > few_turns or not @is_by_ones) and @read(words).is_sorted()
}

proof fn read_turns(layout: Layout, words: [Int]) {
  require words.size == layout.size()

  spec split = layout.read(words)
  claim split.count() == layout.turns, split.least == words[words.size - 1]
  claim every turn in 0..layout.turns {
    if layout.is_by_ones {
      split.wait(turn) == words[turn] and split.reach(turn) == split.least + turn + 1
    } else {
      split.wait(turn) == words[2 * turn] and split.reach(turn) == words[2 * turn + 1]
    }
  }
}

proof fn grows_by_ones(split: Split, from: Int, to: Int) {
  require split.is_sorted(), -1 <= from <= to < split.count()
  decreases to - from
  claim split.reach(to) - split.reach(from) >= to - from

  if from < to { grows_by_ones(split, from, to - 1) }
}

// If the part grows by as much as there are turns, the waits say everything.
proof fn waits_are_enough(split: Split, layout: Layout, words: [Int]) {
  require split.is_sorted(), split.top() - split.least == split.count()
  require layout.is_by_ones, layout.turns == split.count(), words.size == layout.turns + 1
  require words[layout.turns] == split.least,
    every turn in 0..layout.turns { words[turn] == split.wait(turn) }
  claim layout.read(words) == split

  prove every at in 0..split.turns.size { layout.read(words).turns[at] == split.turns[at] } by {
    grows_by_ones(split, -1, at / 2)
    grows_by_ones(split, at / 2, split.count() - 1)
  }
}

// The part keeps one slope from one position to another, and the rest has it where it waits.
spec fn is_turn(part: Outline, rest: Outline, from: Int, to: Int, wait: Int) -> Bool {
  opaque

  slope = part.across(:position, from)
  part.allows(from)
    and part.allows(to)
    and part.across(:position, to - 1) == slope
    and rest.passes(:position, wait, slope)
    and is_within_limit(wait)
}

spec fn Split.has_turns_of(self, part: Outline, rest: Outline) -> Bool {
  @is_sorted() and every turn in 0..@count() {
    is_turn(part, rest, @reach(turn - 1), @reach(turn), @wait(turn))
  }
}

// A smaller share is never better: the part has none, or the rest could always shrink instead.
pub spec fn is_least_share(part: Outline, rest: Outline, share: Int) -> Bool {
  part.allows(share)
    and is_within_limit(share)
    and (not part.allows(share - 1)
      or rest.lead_in == :position and part.across(:position, share - 1) <= rest.first.slope)
}

pub spec fn is_most_share(part: Outline, rest: Outline, share: Int) -> Bool {
  part.allows(share)
    and is_within_limit(share)
    and (not part.allows(share + 1)
      or rest.lead_out == :position and part.across(:position, share) >= rest.last.slope)
}

spec fn Split.starts_right(self, part: Outline, rest: Outline) -> Bool {
  is_least_share(part, rest, @least) or @least == Int.min_value() and @count() > 0
}

// The split has all the turns that two curves take.
pub spec fn Split.divides(self, part: Outline, rest: Outline) -> Bool {
  opaque

  claim if result { @is_sorted() }

  @has_turns_of(part, rest)
    and @starts_right(part, rest)
    and (is_most_share(part, rest, @top()) or @top() == Int.max_value() and @count() > 0)
}

// The part has taken its last unit fairly: the rest, at what's left, has at least that unit's
// slope.
proof fn share_is_earned(split: Split, part: Outline, rest: Outline, total: Int) {
  require part.is_valid(), rest.is_valid(), split.has_turns_of(part, rest)

  spec share = split.share(total)

  require share > split.least

  spec is_earned = part.allows(share)
    and share <= split.top()
    and (share < Int.max_value() or not is_within_limit(total))
    and (rest.lead_in == :position or total - share >= rest.first.position)
    and (not rest.allows(total - share + 1)
      or part.across(:position, share - 1) <= rest.across(:position, total - share))
  claim is_earned

  outline_facts(part, :position)
  outline_facts(rest, :position)
  prove every turn in 0..split.count() {
    if share == split.offer(turn, total) { is_earned }
  } by {
    unfold is_turn(part, rest, split.reach(turn - 1), split.reach(turn), split.wait(turn))
    across_grows(part, :position, share - 1, split.reach(turn) - 1)
    across_grows(rest, :position, split.wait(turn), total - share)
  }
}

// The next unit isn't worth taking: the rest, at what's left, has at most that unit's slope.
proof fn share_is_enough(split: Split, part: Outline, rest: Outline, total: Int, turn: Int) {
  require part.is_valid(), rest.is_valid(), split.has_turns_of(part, rest)

  spec share = split.share(total)

  require 0 <= turn < split.count(), share < split.reach(turn)
  decreases turn

  claim part.allows(share), share > Int.min_value() or not is_within_limit(total)
  claim rest.lead_out == :position or total - share <= rest.last.position
  claim not rest.allows(total - share - 1)
    or part.across(:position, share) >= rest.across(:position, total - share - 1)

  if share < split.reach(turn - 1) {
    share_is_enough(split, part, rest, total, turn - 1)
  } else {
    across_grows(part, :position, split.reach(turn - 1), share)
    across_grows(rest, :position, total - share - 1, split.wait(turn) - 1)
  }
}

// Both curves allow their shares of a total, and those cost what the combined curve says.
pub proof fn share_is_cheapest(
  split: Split,
  merged: Outline,
  part: Outline,
  rest: Outline,
  total: Int,
) {
  require merged.is_valid(), part.is_valid(), rest.is_valid(), is_merge(merged, rest, part, :slope)
  require split.divides(part, rest), merged.allows(total), is_within_limit(total)

  spec share = split.share(total)
  claim part.allows(share), rest.allows(total - share)
  claim merged.cost(total) == rest.cost(total - share) + part.cost(share)

  merge_range(merged, rest, part)
  across_bounds(rest, :position, total - share)
  if share > split.least { share_is_earned(split, part, rest, total) }
  if share < split.top() { share_is_enough(split, part, rest, total, split.count() - 1) }
  balance_is_cheapest(merged, rest, part, total - share, share)
}

pub spec fn Pairing.is_of(self, part: Outline, rest: Outline) -> Bool {
  is_within_limit(@slope)
    and part.covers(:slope, @slope)
    and rest.covers(:slope, @slope)
    and @part.low == part.least_with(@slope)
    and @part.high == part.most_with(@slope)
    and @rest.low == rest.least_with(@slope)
    and @rest.high == rest.most_with(@slope)
}

pub spec fn Pairing.is_first(self, part: Outline, rest: Outline) -> Bool {
  @part.low is none or @part.low is some(low) and is_least_share(part, rest, low)
}

pub spec fn Pairing.is_last(self, part: Outline, rest: Outline) -> Bool {
  @part.high is none or @part.high is some(high) and is_most_share(part, rest, high)
}

pub spec fn Pairing.follows(self, earlier: Pairing) -> Bool {
  earlier.slope < @slope and earlier.part.high == @part.low
}

// They're for each of the part's slopes that the rest has too, in order.
pub spec fn are_pairings(pairings: [Pairing], part: Outline, rest: Outline) -> Bool {
  pairings.size > 0
    and (every pairing in pairings { pairing.is_of(part, rest) })
    and pairings[0].is_first(part, rest)
    and pairings[pairings.size - 1].is_last(part, rest)
    and every at in 1..pairings.size { pairings[at].follows(pairings[at - 1]) }
}

// The words that `write_turns` adds.
pub spec fn Pairing.turns(self, favored: Favored) -> [Int] {
  (low, high) = (@part.low else Int.min_value(), @part.high else Int.max_value())
  if low == high { return [] }
  if favored == :rest { return [nearest_zero(@rest), high] }

  early: [Int] = if low < 0 and @rest.low is some(waits) { [waits, min(high, 0)] } else { [] }
  early + if high > 0 and @rest.high is some(waits) { [waits, high] } else { [] }
}

spec fn nearest_zero(interval: Interval) -> Int {
  min(max(0, interval.low else 0), interval.high else Int.max_value())
}

pub spec fn Pairing.least(self, favored: Favored) -> Int {
  if favored == :part and @rest.low is none {
    nearest_zero(@part)
  } else {
    @part.low else Int.min_value()
  }
}

spec fn Pairing.most(self, favored: Favored) -> Int {
  if favored == :part and @rest.high is none {
    nearest_zero(@part)
  } else {
    @part.high else Int.max_value()
  }
}

// The split has the turns of each pairing, as far as this one.
pub spec fn Split.has_come_to(
  self,
  pairing: Pairing,
  favored: Favored,
  part: Outline,
  rest: Outline,
) -> Bool {
  opaque

  @has_turns_of(part, rest)
    and @starts_right(part, rest)
    and @top() == pairing.most(favored)
    and (@top() < Int.max_value() or @count() > 0)
    and (@count() == 0 or @wait(@count() - 1) <= (pairing.rest.high else max_coordinate))
}

proof fn pairing_facts(pairing: Pairing, part: Outline, rest: Outline) {
  require part.is_valid(), rest.is_valid(), pairing.is_of(part, rest)
  claim is_within_limit(pairing.part.low else 0), is_within_limit(pairing.part.high else 0)
  claim is_within_limit(pairing.rest.low else 0), is_within_limit(pairing.rest.high else 0)

  across_bounds(part, :slope, pairing.slope)
  across_bounds(rest, :slope, pairing.slope)
}

proof fn one_more_turn(
  split: Split,
  pairing: Pairing,
  part: Outline,
  rest: Outline,
  wait: Int,
  reach: Int,
) {
  require part.is_valid(),
    rest.is_valid(),
    pairing.is_of(part, rest),
    split.has_turns_of(part, rest)
  require is_in_range(split.top(), pairing.part.low, pairing.part.high), split.top() < reach
  require is_in_range(reach, pairing.part.low, pairing.part.high)
  require is_in_range(wait, pairing.rest.low, pairing.rest.high), is_within_limit(wait)
  require split.count() == 0 or split.wait(split.count() - 1) <= wait

  spec longer = Split { turns: split.turns + [wait, reach], least: split.least }
  claim longer.has_turns_of(part, rest), longer.count() == split.count() + 1
  claim longer.top() == reach, longer.wait(split.count()) == wait

  spec from = split.top()
  passes_both_ways(rest, :slope, pairing.slope, wait)
  passes_both_ways(part, :slope, pairing.slope, from)
  passes_both_ways(part, :slope, pairing.slope, reach)
  across_grows(part, :position, from, reach - 1)
}

proof fn turns_are_added(
  split: Split,
  pairing: Pairing,
  favored: Favored,
  part: Outline,
  rest: Outline,
) {
  require part.is_valid(),
    rest.is_valid(),
    pairing.is_of(part, rest),
    split.has_turns_of(part, rest)
  require split.top() == pairing.least(favored)
  require is_least_share(part, rest, split.least) or split.least == Int.min_value()
  require split.count() == 0
    or pairing.rest.low is some(low) and split.wait(split.count() - 1) <= low

  spec longer = Split { turns: split.turns + pairing.turns(favored), least: split.least }
  claim longer.has_come_to(pairing, favored, part, rest)

  pairing_facts(pairing, part, rest)
  spec (low, high) = (pairing.part.low else Int.min_value(), pairing.part.high else Int.max_value())
  if low < high and favored == :rest {
    one_more_turn(split, pairing, part, rest, nearest_zero(pairing.rest), high)
  } else if low < high {
    spec is_early = low < 0 and pairing.rest.low is not none
    spec early: [Int] = if is_early { [pairing.rest.low else 0, min(high, 0)] } else { [] }
    spec half = Split { turns: split.turns + early, least: split.least }
    if is_early {
      one_more_turn(split, pairing, part, rest, pairing.rest.low else 0, min(high, 0))
    }

    if high > 0 and pairing.rest.high is some(waits) {
      one_more_turn(half, pairing, part, rest, waits, high)
    }
  }
}

pub proof fn split_begins(first: Pairing, favored: Favored, part: Outline, rest: Outline) {
  require part.is_valid(), rest.is_valid(), first.is_of(part, rest), first.is_first(part, rest)

  spec least = first.least(favored)
  claim Split { turns: first.turns(favored), least }.has_come_to(first, favored, part, rest)

  pairing_facts(first, part, rest)
  if favored == :part and first.rest.low is none {
    passes_both_ways(part, :slope, first.slope, least)
  }

  turns_are_added(Split { turns: [], least }, first, favored, part, rest)
}

pub proof fn split_goes_on(
  split: Split,
  earlier: Pairing,
  pairing: Pairing,
  favored: Favored,
  part: Outline,
  rest: Outline,
) {
  require part.is_valid(), rest.is_valid(), earlier.is_of(part, rest), pairing.is_of(part, rest)
  require split.has_come_to(earlier, favored, part, rest), pairing.follows(earlier)

  spec longer = Split { turns: split.turns + pairing.turns(favored), least: split.least }
  claim longer.has_come_to(pairing, favored, part, rest)

  across_grows(rest, :slope, earlier.slope, pairing.slope - 1)
  turns_are_added(split, pairing, favored, part, rest)
}

pub proof fn split_ends(
  split: Split,
  last: Pairing,
  favored: Favored,
  part: Outline,
  rest: Outline,
) {
  require part.is_valid(), rest.is_valid(), last.is_of(part, rest), last.is_last(part, rest)
  require split.has_come_to(last, favored, part, rest)
  claim split.divides(part, rest)

  pairing_facts(last, part, rest)
  if favored == :part and last.rest.high is none {
    passes_both_ways(part, :slope, last.slope, split.top())
  }
}
