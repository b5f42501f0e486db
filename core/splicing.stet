// Shortcuts for the merges that plans make most often. Each gives the same result as the general
// merge, but skips its search for where the staircases overlap.
//
// A shortcut never fails. If it doesn't apply, or if a number might come near a limit, it changes
// nothing and leaves the job to the general merge.
part of curve

// Adds a straight line, if that's simple.
inline fn Curve.try_tilt(edit self, slope: Int, cost_at_zero: i128) -> Bool {
  require @first.position <= @last.position

  if not @has_headroom() or not has_headroom(cost_at_zero) { return false }
  if not @can_add_slopes(slope, slope) or @is_straight_along(:slope) { return false }

  @first.cost += cost_at_zero + product(slope, @first.position)
  @last.cost += cost_at_zero + product(slope, @last.position)
  @first.slope += slope
  @last.slope += slope
  true
}

// Shifts the curve, if that's simple.
inline fn Curve.try_shift(edit self, amount: Int) -> Bool {
  if not is_coordinate(amount) or not @can_add_positions(amount, amount) { return false }
  if @is_straight_along(:position) { return false }

  @first.position += amount
  @last.position += amount
  true
}

// Adds a penalty that has one bend and no ends, if that's simple.
fn Curve.try_bend(edit self, position: Int, before: Int, after: Int, cost: i128) -> Bool {
  require @first.position <= @last.position

  claim if result { @range() == (old self).range() } else { identical(self, old self) }

  if not @has_headroom() or not has_headroom(cost) { return false }
  if not @can_add_slopes(before, after) { return false }

  var offset = position - @first.position
  if offset <= 0 or position >= @last.position {
    if offset <= 0 and @lead_in == :slope { return false }
    if position >= @last.position and @lead_out == :slope { return false }

    // The bend is on a lead, so the corner there moves out to it. A line has only one corner.
    is_line = @is_straight_along(:position)
    if is_line or offset < 0 { @first = @first.slid_to(:position, position) }
    if is_line or position > @last.position { @last = @last.slid_to(:position, position) }
    if is_line { offset = 0 }
  }

  @first.cost += cost + product(before, @first.position - position)
  @last.cost += cost + product(after, @last.position - position)
  @first.slope += before
  @last.slope += after
  @stairs.insert(:position, offset, after - before)
  true
}

// Allows a free move, if that's simple. Returns where the lowest interval began and ended before.
internal inline fn Curve.try_move(edit self, least: Int, most: Int) -> (Int, Int)? {
  if not -max_coordinate <= least < most <= max_coordinate { return none }
  if not @can_add_positions(least, most) or not @can_take_slopes(0, 0) { return none }

  Point { position, slope, .. } = @first
  @first.position += least
  @last.position += most
  @first.slope = min(slope, 0)
  @last.slope = max(@last.slope, 0)
  (from, to) = @stairs.insert(:slope, -slope, most - least)
  (position + from, position + to)
}

// Says whether combining with a price would keep the whole of both staircases, and surely can't
// overflow.
internal inline fn Curve.can_splice(self, price: Curve) -> Bool {
  if price.lead_in != :slope or price.lead_out != :slope { return false }
  if price.first.position == price.last.position { return false }
  if not @can_take_slopes(price.first.slope, price.last.slope) { return false }
  if not @can_add_positions(price.first.position, price.last.position) { return false }
  @has_headroom() and price.has_headroom()
}

// Combines with such a price, and visits where the two curves had each of its slopes, in order.
internal inline fn Curve.splice(edit self, price: Curve, visit: fn(Pairing)) {
  // The rest's positions are counted from `origin`, which makes up for the runs spliced so far.
  var origin = @first.position, position = price.first.position
  if price.stairs is :few(few) {
    var slope = price.first.slope
    for step in few.all() {
      Step { run, rise } = step
      (from, to) = @stairs.insert(:slope, slope - @first.slope, run)
      visit(pairing_of(position, run, origin + from, origin + to))
      @first.slope = min(@first.slope, slope)
      (origin, position, slope) = (origin - run, position + run, slope + rise)
    }
  } else {
    for piece in @insert_runs_of(price) {
      visit(pairing_of(position, piece.length, origin + piece.shared.0, origin + piece.shared.1))
      (origin, position) = (origin - piece.length, position + piece.length)
    }
  }

  @first.position += price.first.position
  @first.cost += price.first.cost
  @last.position += price.last.position
  @last.cost += price.last.cost
  @last.slope = max(@last.slope, price.last.slope)
}

// Puts in all of a price's runs as one batch. Of the outer corners, it moves only the first's
// slope.
fn Curve.insert_runs_of(edit self, price: Curve) -> List<Piece> {
  (below, above) = (@first.slope - price.first.slope, price.last.slope - @last.slope)
  if below > 0 { @stairs.insert(:position, 0, below) }
  if above > 0 {
    @stairs.insert(:position, @last.position - @first.position, above)
  }

  @first.slope = min(@first.slope, price.first.slope)

  var pieces = price.stairs.runs(price.first.slope - @first.slope)
  @stairs.insert_runs(edit pieces)
  pieces
}

inline fn pairing_of(position: Int, length: Int, rest_low: Int, rest_high: Int) -> Pairing {
  Pairing {
    part: Interval { low: position, high: position + length },
    rest: Interval { low: rest_low, high: rest_high },
    slope: proof_only(0),
  }
}

// Restricts the range, if that's simple.
inline fn Curve.try_clip(edit self, low: Int?, high: Int?) -> Bool {
  require @first.position <= @last.position

  from = low else @first.position
  to = high else @last.position
  if not -max_coordinate <= from < to <= max_coordinate { return false }
  if not @has_headroom() { return false }
  if @is_straight_along(:position) {
    if low is none or high is none { return false }
    self = one_piece(@first.slid_to(:position, from), :position, to)
    return true
  }

  if from >= @last.position or to <= @first.position { return false }
  if high is not none and (to < @last.position or @lead_out == :position) { @clip_end(to) }
  if low is not none and (from > @first.position or @lead_in == :position) { @clip_start(from) }
  true
}

fn Curve.clip_start(edit self, low: Int) {
  claim @first.position == low and @lead_in == :slope

  offset = low - @first.position
  if offset >= 0 {
    @first = Point { ..@first.after(@stairs.trim_start(:position, offset)), position: low }
  } else {
    @first = @first.slid_to(:position, low)
    @stairs.insert(:slope, 0, -offset)
  }

  @lead_in = :slope
}

fn Curve.clip_end(edit self, high: Int) {
  claim @last.position == high and @lead_out == :slope

  distance = @last.position - high
  if distance >= 0 {
    @last = Point { ..@last.before(@stairs.trim_end(:position, distance)), position: high }
  } else {
    @last = @last.slid_to(:position, high)
    @stairs.insert(:slope, @last.slope - @first.slope, -distance)
  }

  @lead_out = :slope
}

// Says whether runs with these slopes, and any between them, would all go between the leads.
inline fn Curve.can_take_slopes(self, least: Int, most: Int) -> Bool {
  (@lead_in == :slope or @first.slope < least)
    and (@lead_out == :slope or most < @last.slope)
    and not @is_straight_along(:slope)
}

inline fn Curve.can_add_positions(self, to_first: Int, to_last: Int) -> Bool {
  @first.position + to_first >= -max_coordinate and @last.position + to_last <= max_coordinate
}

inline fn Curve.can_add_slopes(self, to_first: Int, to_last: Int) -> Bool {
  @first.slope + to_first >= -max_coordinate and @last.slope + to_last <= max_coordinate
}

inline fn Curve.has_headroom(self) -> Bool {
  has_headroom(@first.cost) and has_headroom(@last.cost)
}
