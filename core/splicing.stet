// Shortcuts for the merges that plans make most often. Each gives the same result as the general
// merge, but skips its search for where the staircases overlap.
//
// A shortcut never fails. If it doesn't apply, or if a number might come near a limit, it changes
// nothing and leaves the job to the general merge.
part of curve

// Adds a straight line, if that's simple.
inline fn Curve.try_tilt(
  edit self,
  slope: Int,
  cost_at_zero: i128,
  line: ProofOnly<Outline>,
) -> Bool {
  require @first.position <= @last.position

  proved require line.is_valid()
    and line.is_straight(:position)
    and line.first.slope == slope
    and line.first.cost == cost_at_zero

  claim if result {
    is_merge(@outline(), (old self).outline(), line, :position)
  } else {
    identical(self, old self)
  }

  if not @has_headroom() or not has_headroom(cost_at_zero) { return false }
  if not @can_add_slopes(slope, slope) or @is_straight_along(:slope) { return false }

  @first.cost += cost_at_zero + product(slope, @first.position)
  @last.cost += cost_at_zero + product(slope, @last.position)
  @first.slope += slope
  @last.slope += slope
  proof tilt_is_merge(@outline(), (old self).outline(), line)
  true
}

// Shifts the curve, if that's simple.
inline fn Curve.try_shift(edit self, amount: Int) -> Bool {
  claim if result {
    is_within_limit(amount)
      and is_merge(@outline(), (old self).outline(), free_range(amount, amount), :slope)
  } else {
    identical(self, old self)
  }

  if not is_coordinate(amount) or not @can_add_positions(amount, amount) { return false }
  if @is_straight_along(:position) { return false }

  @first.position += amount
  @last.position += amount
  true
}

// Adds a penalty that has one bend and no ends, if that's simple.
fn Curve.try_bend(
  edit self,
  position: Int,
  before: Int,
  after: Int,
  cost: i128,
  penalty: ProofOnly<Outline>,
) -> Bool {
  require @first.position <= @last.position
  proved require is_hinge(penalty)
    and penalty.first == Point { position, slope: before, cost }
    and penalty.last.slope == after

  claim if result { @range() == (old self).range() } else { identical(self, old self) }
  claim if result {
    is_merge(@outline(), (old self).outline(), penalty, :position)
  }

  if not @has_headroom() or not has_headroom(cost) { return false }
  if not @can_add_slopes(before, after) { return false }

  proof outline_facts(@outline(), :position)
  var offset = position - @first.position
  if offset <= 0 or position >= @last.position {
    if offset <= 0 and @lead_in == :slope { return false }
    if position >= @last.position and @lead_out == :slope { return false }

    // The bend is on a lead, so the corner there moves out to it. A line has only one corner.
    is_line = @is_straight_along(:position)
    if is_line or offset < 0 { @first = @first.slid_to(:position, position) }
    if is_line or position > @last.position { @last = @last.slid_to(:position, position) }
    if is_line { offset = 0 }
  }

  @first.cost += cost + product(before, @first.position - position)
  @last.cost += cost + product(after, @last.position - position)
  @first.slope += before
  @last.slope += after
  @stairs.insert(:position, offset, after - before)
  proof bend_is_merge(@outline(), (old self).outline(), penalty)
  true
}

// Allows a free move, if that's simple. Returns where the lowest interval began and ended before.
internal inline fn Curve.try_move(edit self, least: Int, most: Int) -> (Int, Int)? {
  spec was = (old self).outline()

  claim if result is some((low, high)) {
    is_usable_range(least, most)
      and is_merge(@outline(), was, free_range(least, most), :slope)
      and was.has_lowest_between(low, high)
      and least < most
      and low <= high
  } else {
    identical(self, old self)
  }

  if not -max_coordinate <= least < most <= max_coordinate { return none }
  if not @can_add_positions(least, most) or not @can_take_slopes(0, 0) { return none }

  Point { position, slope, .. } = @first
  @first.position += least
  @last.position += most
  @first.slope = min(slope, 0)
  @last.slope = max(@last.slope, 0)
  (from, to) = @stairs.insert(:slope, -slope, most - least)
  proof move_is_merge(@outline(), was, least, most)
  (position + from, position + to)
}

// Says whether combining with a price would keep the whole of both staircases, and surely can't
// overflow.
internal inline fn Curve.can_splice(self, price: Curve) -> Bool {
  claim if result { is_spliceable(@outline(), price.outline()) }

  if price.lead_in != :slope or price.lead_out != :slope { return false }
  if price.first.position == price.last.position { return false }
  if not @can_take_slopes(price.first.slope, price.last.slope) { return false }
  if not @can_add_positions(price.first.position, price.last.position) { return false }
  @has_headroom() and price.has_headroom()
}

// Combines with such a price. If a side is favored, it also writes the turns of their split.
internal inline fn Curve.splice(edit self, price: Curve, favored: Favored?, edit words: List<Int>) {
  spec rest = (old self).outline()
  spec part = price.outline()
  spec start = (old words).size
  proved require is_spliceable(rest, part)

  claim is_merge(@outline(), rest, part, :slope)
  claim words.size >= start and words[..start] == old words
  claim favored is none
    or Split { turns: words[start..], least: part.first.position }.divides(part, rest)

  // The rest's positions are counted from `origin`, which makes up for the runs spliced so far.
  var origin = @first.position, position = price.first.position
  proof splice_begins(rest, part)
  if price.stairs is :few(few) {
    var slope = price.first.slope
    for at, step in few.all() {
      invariant @stairs.is_valid() and is_spliced(@stairs.held(), @first.slope, rest, part, at)
      invariant @first.position == rest.first.position and @first.cost == rest.first.cost
      invariant slope == slope_of_step(part, at) and position == start_of_step(part, at)
      invariant origin + position == rest.first.position + part.first.position
      invariant has_turns_until(words, old words, favored, rest, part, at)

      Step { run, rise } = step
      spec (then, written) = (@stairs.held(), words)
      proof run_can_go_in(then, @first.slope, rest, part, at)
      (from, to) = @stairs.insert(:slope, slope - @first.slope, run)
      proof run_is_spliced(then, @stairs.held(), @first.slope, rest, part, at, (from, to))

      pairing = pairing_of(position, run, origin + from, origin + to, proof_only(slope))
      if favored is some(side) { write_turns(edit words, pairing, side) }
      proof turns_are_spliced(written, words, old words, favored, pairing, rest, part, at)
      @first.slope = min(@first.slope, slope)
      (origin, position, slope) = (origin - run, position + run, slope + rise)
    }
  } else {
    pieces = price.put_runs_in(edit @stairs, @first, @last, proof_only(rest))
    @first.slope = min(@first.slope, price.first.slope)
    for at, piece in pieces {
      invariant position == start_of_step(part, at)
      invariant origin + position == rest.first.position + part.first.position
      invariant has_turns_until(words, old words, favored, rest, part, at)

      spec written = words
      proof split_at(part.steps, at)
      (from, to) = piece.shared
      pairing = pairing_of(
        position,
        piece.length,
        origin + from,
        origin + to,
        proof_only(piece.offset + @first.slope),
      )
      if favored is some(side) { write_turns(edit words, pairing, side) }
      proof turns_are_spliced(written, words, old words, favored, pairing, rest, part, at)
      (origin, position) = (origin - piece.length, position + piece.length)
    }
  }

  @first.position += price.first.position
  @first.cost += price.first.cost
  @last.position += price.last.position
  @last.cost += price.last.cost
  @last.slope = max(@last.slope, price.last.slope)
  proof splice_is_merge(@outline(), rest, part)
  proof spliced_turns_divide(words, old words, favored, rest, part)
}

// Puts all of this price's runs into another curve's stairs as one batch, and returns them.
fn Curve.put_runs_in(
  self,
  edit stairs: Stairs,
  first: Point,
  last: Point,
  rest: ProofOnly<Outline>,
) -> List<Piece> {
  spec part = @outline()
  spec base = min(first.slope, @first.slope)
  proved require is_spliceable(rest, part) and rest.first == first and rest.last == last
  proved require stairs.is_valid() and stairs.held() == rest.steps

  claim stairs.is_valid() and is_spliced(stairs.held(), base, rest, part, part.steps.size)
  claim are_spliced_runs(result, base, rest, part)

  (below, above) = (first.slope - @first.slope, @last.slope - last.slope)
  proof outline_facts(rest, :slope)
  if below > 0 {
    stairs.insert(:position, 0, below)
    proof followed_back(rest, rest.steps, stairs.held(), :slope, base, last.slope, last.position)
  }

  if above > 0 {
    spec was = stairs.held()
    stairs.insert(:position, last.position - first.position, above)
    proof followed_on(rest, was, stairs.held(), :slope, base, first.position, @last.slope)
  }

  var pieces = @stairs.runs(max(-below, 0))
  spec longer = stairs.held()
  proof runs_can_go_in(pieces, longer, rest, part)
  stairs.insert_runs(edit pieces)
  proof runs_are_spliced(pieces, longer, stairs.held(), rest, part)
  pieces
}

inline fn pairing_of(
  position: Int,
  length: Int,
  rest_low: Int,
  rest_high: Int,
  slope: ProofOnly<Int>,
) -> Pairing {
  Pairing {
    part: Interval { low: position, high: position + length },
    rest: Interval { low: rest_low, high: rest_high },
    slope,
  }
}

// Restricts the range, if that's simple.
inline fn Curve.try_clip(edit self, low: Int?, high: Int?) -> Bool {
  require @first.position <= @last.position

  spec was = (old self).outline()

  claim if result {
    is_usable_range(low, high) and is_merge(@outline(), was, free_range(low, high), :position)
  } else {
    identical(self, old self)
  }

  from = low else @first.position
  to = high else @last.position
  if not -max_coordinate <= from < to <= max_coordinate { return false }
  if not @has_headroom() { return false }
  if @is_straight_along(:position) {
    if low is none or high is none { return false }
    proof line_costs(was, from, to)
    self = one_piece(@first.slid_to(:position, from), :position, to)
    return true
  }

  if from >= @last.position or to <= @first.position { return false }
  if high is not none and (to < @last.position or @lead_out == :position) { @clip_end(to) }
  if low is not none and (from > @first.position or @lead_in == :position) { @clip_start(from) }
  proof clip_is_merge(@outline(), was, low, high)
  true
}

fn Curve.clip_start(edit self, low: Int) {
  spec was = (old self).outline()
  proved require has_headroom(@first.cost) and is_within_limit(low) and low < @last.position
  proved require low >= @first.position or @lead_in == :position
  proved require not was.is_straight(:position)

  claim @first.position == low and @lead_in == :slope
  claim @last == old @last and @lead_out == old @lead_out and keeps_costs(@outline(), was)

  offset = low - @first.position
  if offset >= 0 {
    @first = @first.after(@stairs.trim_start(:position, offset))
  } else {
    @first = @first.slid_to(:position, low)
    @stairs.insert(:slope, 0, -offset)
    proof followed_back(was, was.steps, @stairs.held(), :position, low, @last.position, @last.slope)
  }

  @lead_in = :slope
  proof start_was_clipped(@outline(), was)
}

fn Curve.clip_end(edit self, high: Int) {
  spec was = (old self).outline()
  proved require has_headroom(@last.cost) and is_within_limit(high) and high > @first.position
  proved require high <= @last.position or @lead_out == :position
  proved require not was.is_straight(:position)

  claim @last.position == high and @lead_out == :slope
  claim @first == old @first and @lead_in == old @lead_in and keeps_costs(@outline(), was)

  proof facts_at(was, :position, high)
  distance = @last.position - high
  if distance >= 0 {
    gone = @stairs.trim_end(:position, distance)
    proof end_was_trimmed(was, @stairs.held(), high, gone)
    @last = @last.before(gone)
  } else {
    @last = @last.slid_to(:position, high)
    @stairs.insert(:slope, @last.slope - @first.slope, -distance)
    proof followed_on(
      was,
      was.steps,
      @stairs.held(),
      :position,
      @first.position,
      @first.slope,
      high,
    )
  }

  @lead_out = :slope
  proof end_was_clipped(@outline(), was)
}

// Says whether runs with these slopes, and any between them, would all go between the leads.
inline fn Curve.can_take_slopes(self, least: Int, most: Int) -> Bool {
  (@lead_in == :slope or @first.slope < least)
    and (@lead_out == :slope or most < @last.slope)
    and not @is_straight_along(:slope)
}

inline fn Curve.can_add_positions(self, to_first: Int, to_last: Int) -> Bool {
  @first.position + to_first >= -max_coordinate and @last.position + to_last <= max_coordinate
}

inline fn Curve.can_add_slopes(self, to_first: Int, to_last: Int) -> Bool {
  @first.slope + to_first >= -max_coordinate and @last.slope + to_last <= max_coordinate
}

inline fn Curve.has_headroom(self) -> Bool {
  has_headroom(@first.cost) and has_headroom(@last.cost)
}
