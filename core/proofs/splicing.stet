// Why each shortcut makes the same corners and steps as the general merge.
part of curve

spec fn has_room_for_costs(outline: Outline) -> Bool {
  -(1 << 124) <= outline.first.cost < 1 << 124 and -(1 << 124) <= outline.last.cost < 1 << 124
}

spec fn have_same_leads(outline: Outline, other: Outline) -> Bool {
  outline.lead_in == other.lead_in and outline.lead_out == other.lead_out
}

// The slope and the cost of a point are the sums of those of two lines.
spec fn is_sum_of_lines(point: Point, a: Point, b: Point) -> Bool {
  point.slope == a.slope + b.slope
    and point.cost
      == height_from(a, :position, point.position) + height_from(b, :position, point.position)
}

// The position and the cost of a point are the sums of those of two others.
spec fn is_sum_of_points(point: Point, a: Point, b: Point) -> Bool {
  point.position == a.position + b.position and point.cost == a.cost + b.cost
}

proof fn tilt_is_merge(now: Outline, was: Outline, line: Outline) {
  require was.is_valid(), line.is_valid(), line.is_straight(:position), not was.is_straight(:slope)
  require has_room_for_costs(was),
    -(1 << 124) <= line.first.cost < 1 << 124,
    have_same_leads(now, was),
    now.steps == was.steps
  require now.first.position == was.first.position,
    is_sum_of_lines(now.first, was.first, line.first)
  require now.last.position == was.last.position, is_sum_of_lines(now.last, was.last, line.first)
  require now.first.slope >= -max_coordinate, now.last.slope <= max_coordinate
  claim now.is_valid(), is_merge(now, was, line, :position)

  spec (from, to) = (was.first.position, was.last.position)
  facts_at(was, :position, to)
  facts_at(line, :position, from)
  facts_at(line, :position, to)
  outline_facts(was, :slope)
  product_bound(line.first.slope, to)
}

// A curve with one bend and no ends.
spec fn is_hinge(outline: Outline) -> Bool {
  outline.is_valid()
    and outline.lead_in == :position
    and outline.lead_out == :position
    and outline.first.position == outline.last.position
    and outline.first.slope != outline.last.slope
}

proof fn bend_is_merge(now: Outline, was: Outline, penalty: Outline) {
  spec (bend, is_line) = (penalty.first.position, was.is_straight(:position))
  spec from = if is_line { bend } else { min(was.first.position, bend) }
  spec to = if is_line { bend } else { max(was.last.position, bend) }
  spec offset = if is_line { 0 } else { bend - was.first.position }
  spec length = penalty.last.slope - penalty.first.slope

  require was.is_valid(),
    is_hinge(penalty),
    has_room_for_costs(was),
    -(1 << 124) <= penalty.first.cost < 1 << 124
  require was.allows(bend - 1), was.allows(bend + 1), have_same_leads(now, was)
  require is_insertion(was.steps, now.steps, :position, offset, length)
  require now.first.position == from, is_sum_of_lines(now.first, was.first, penalty.first)
  require now.last.position == to,
    is_sum_of_lines(now.last, was.last, Point { ..penalty.first, slope: penalty.last.slope })
  require now.first.slope >= -max_coordinate, now.last.slope <= max_coordinate

  claim now.is_valid(), is_merge(now, was, penalty, :position)

  facts_at(was, :position, from)
  facts_at(was, :position, to)
  facts_at(penalty, :position, from)
  facts_at(penalty, :position, to)
  facts_at(penalty, :position, bend)
  prove every at in from..to {
    now.across(:position, at) == was.across(:position, at) + penalty.across(:position, at)
  } by {
    across_bounds(penalty, :position, at)
  }

  merge_is_made(now, was, penalty, :position)
  product_bound(was.first.slope, from - was.first.position)
  product_bound(penalty.first.slope, from - bend)
  product_bound(was.last.slope, to - was.last.position)
  product_bound(penalty.last.slope, to - bend)
}

// A price has ends, and all of its runs would go between the leads of the rest.
spec fn can_take_runs(rest: Outline, part: Outline) -> Bool {
  rest.is_valid()
    and part.is_valid()
    and part.lead_in == :slope
    and part.lead_out == :slope
    and part.first.position != part.last.position
    and rest.covers(:slope, part.first.slope - 1)
    and rest.covers(:slope, part.last.slope + 1)
    and not rest.is_straight(:slope)
    and rest.first.position + part.first.position >= -max_coordinate
    and rest.last.position + part.last.position <= max_coordinate
}

internal spec fn is_spliceable(rest: Outline, part: Outline) -> Bool {
  can_take_runs(rest, part) and has_room_for_costs(rest) and has_room_for_costs(part)
}

spec fn slope_of_step(outline: Outline, at: Int) -> Int {
  outline.first.slope + total(outline.steps[..min(max(at, 0), outline.steps.size)], :slope)
}

spec fn start_of_step(outline: Outline, at: Int) -> Int {
  outline.first.position + total(outline.steps[..min(max(at, 0), outline.steps.size)], :position)
}

// Some steps, which start at the slope `base`, are the rest's with the part's first few runs.
spec fn is_spliced(steps: [Step], base: Int, rest: Outline, part: Outline, count: Int) -> Bool {
  opaque

  claim if result { is_proper(steps) }

  if count == 0 {
    return is_proper(steps) and steps == rest.steps and base == rest.first.slope
  }

  top = max(rest.last.slope, slope_of_step(part, count - 1))
  0 < count <= part.steps.size
    and is_proper(steps)
    and base == min(rest.first.slope, part.first.slope)
    and total(steps, :slope) == top - base
    and total(steps, :position)
      == total(rest.steps, :position) + total(part.steps[..count], :position)
    and every at in 0..top - base {
      level(steps, :slope, at)
        == level(rest.steps, :slope, base + at - rest.first.slope)
          + level(part.steps[..count], :slope, base + at - part.first.slope)
    }
}

proof fn splice_begins(rest: Outline, part: Outline) {
  require can_take_runs(rest, part)
  claim is_spliced(rest.steps, rest.first.slope, rest, part, 0),
    part.steps.size > 0,
    is_proper(part.steps)
}

// What's true of each step of such a price.
proof fn price_step(rest: Outline, part: Outline, at: Int) {
  require can_take_runs(rest, part), 0 <= at < part.steps.size

  spec (step, slope, start) = (part.steps[at], slope_of_step(part, at), start_of_step(part, at))
  claim step.run > 0, part.first.slope <= slope <= part.last.slope
  claim slope_of_step(part, at + 1) == slope + step.rise,
    start_of_step(part, at + 1) == start + step.run
  claim at == 0 or slope_of_step(part, at - 1) < slope
  claim if at == 0 { slope == part.first.slope and start == part.first.position }
  claim if at == part.steps.size - 1 {
    slope == part.last.slope and start + step.run == part.last.position
  }

  claim part.across(:slope, slope - 1) == start, part.across(:slope, slope) == start + step.run
  claim level(part.steps[..at], :slope, slope - 1 - part.first.slope) == start - part.first.position
  claim level(part.steps[..at], :slope, slope - part.first.slope) == start - part.first.position

  outline_facts(part, :slope)
  proper_size(part.steps[..at])
  proper_size(part.steps[at + 1..])
  stretch_at_step(part.steps, at, slope - part.first.slope)
  last_level(part.steps[..at])
  level_bounds(part.steps[..at], :slope, slope - part.first.slope)
}

proof fn spliced_level(
  steps: [Step],
  base: Int,
  rest: Outline,
  part: Outline,
  count: Int,
  slope: Int,
) {
  require can_take_runs(rest, part), is_spliced(steps, base, rest, part, count)
  claim 0 <= count <= part.steps.size
  claim level(steps, :slope, slope - base)
    == level(rest.steps, :slope, slope - rest.first.slope)
      + level(part.steps[..count], :slope, slope - part.first.slope)

  if count > 0 {
    level_bounds(steps, :slope, slope - base)
    level_bounds(rest.steps, :slope, slope - rest.first.slope)
    spec (earlier, step, offset) =
      (part.steps[..count - 1], part.steps[count - 1], slope - part.first.slope)
    level_bounds(earlier, :slope, offset)
  }
}

proof fn run_can_go_in(steps: [Step], base: Int, rest: Outline, part: Outline, at: Int) {
  require can_take_runs(rest, part),
    is_spliced(steps, base, rest, part, at),
    0 <= at < part.steps.size
  claim can_reach(steps, :slope, slope_of_step(part, at) - base), part.steps[at].run > 0

  price_step(rest, part, at)
}

// A run has been told where the rest has its slope, counting the runs before it too.
spec fn is_spliced_stretch(shared: Stretch, rest: Outline, part: Outline, at: Int) -> Bool {
  (slope, origin) =
    (slope_of_step(part, at), rest.first.position + part.first.position - start_of_step(part, at))
  origin + shared.0 == rest.across(:slope, slope - 1)
    and origin + shared.1 == rest.across(:slope, slope)
}

proof fn run_is_spliced(
  was: [Step],
  now: [Step],
  base: Int,
  rest: Outline,
  part: Outline,
  at: Int,
  shared: Stretch,
) {
  require can_take_runs(rest, part),
    is_spliced(was, base, rest, part, at),
    0 <= at < part.steps.size

  spec (step, slope) = (part.steps[at], slope_of_step(part, at))

  require took_piece(was, now, :slope, slope - base, step.run, shared)

  spec new_base = min(base, slope)
  claim is_spliced(now, new_base, rest, part, at + 1), is_spliced_stretch(shared, rest, part, at)
  claim slope_of_step(part, at + 1) == slope + step.rise,
    start_of_step(part, at + 1) == start_of_step(part, at) + step.run

  price_step(rest, part, at)
  outline_facts(rest, :slope)
  spliced_level(was, base, rest, part, at, slope)
  spliced_level(was, base, rest, part, at, slope - 1)
  prove every k in 0..total(now, :slope) {
    level(now, :slope, k)
      == level(rest.steps, :slope, new_base + k - rest.first.slope)
        + level(part.steps[..at + 1], :slope, new_base + k - part.first.slope)
  } by {
    spliced_level(was, base, rest, part, at, new_base + k)
  }
}

// The rest's steps have been lengthened to reach all of the part's slopes.
spec fn reaches_slopes(steps: [Step], rest: Outline, part: Outline) -> Bool {
  (base, top) = (min(rest.first.slope, part.first.slope), max(rest.last.slope, part.last.slope))
  rest.is_followed(steps, :slope, base, rest.first.position, top, rest.last.position)
}

proof fn runs_can_go_in(pieces: [Piece], steps: [Step], rest: Outline, part: Outline) {
  require can_take_runs(rest, part), reaches_slopes(steps, rest, part)
  require are_runs_of(pieces, part.steps, max(part.first.slope - rest.first.slope, 0))
  claim are_within(pieces, steps)
}

proof fn runs_add_up(pieces: [Piece], steps: [Step], first_offset: Int, count: Int, offset: Int) {
  require are_runs_of(pieces, steps, first_offset), 0 <= count <= steps.size
  decreases count
  claim length_of(pieces[..count]) == total(steps[..count], :position)
  claim added_by(pieces[..count], offset) == level(steps[..count], :slope, offset - first_offset)

  if count > 0 { runs_add_up(pieces, steps, first_offset, count - 1, offset) }
}

spec fn are_spliced_runs(pieces: [Piece], base: Int, rest: Outline, part: Outline) -> Bool {
  are_runs_of(pieces, part.steps, part.first.slope - base)
    and every at, piece in pieces { is_spliced_stretch(piece.shared, rest, part, at) }
}

proof fn runs_are_spliced(pieces: [Piece], was: [Step], now: [Step], rest: Outline, part: Outline) {
  spec (base, count) = (min(rest.first.slope, part.first.slope), pieces.size)

  require can_take_runs(rest, part),
    reaches_slopes(was, rest, part),
    took_runs(was, now, pieces, count)
  require are_runs_of(pieces, part.steps, part.first.slope - base)

  claim is_spliced(now, base, rest, part, count), are_spliced_runs(pieces, base, rest, part)

  outline_facts(rest, :slope)
  price_step(rest, part, count - 1)
  prove pieces[..count] == pieces and part.steps[..count] == part.steps
  unfold took_pieces(was, now, :slope, pieces, 0, 0)
  prove every at in -1..total(was, :slope) + 1 {
    level(was, :slope, at) == rest.across(:slope, base + at) - rest.first.position
  } by {
    level_bounds(was, :slope, at)
    across_bounds(rest, :slope, base + at)
  }

  prove every at in 0..total(now, :slope) {
    level(now, :slope, at)
      == level(rest.steps, :slope, base + at - rest.first.slope)
        + level(part.steps[..count], :slope, base + at - part.first.slope)
  } by {
    runs_add_up(pieces, part.steps, part.first.slope - base, count, at)
  }

  prove every at, piece in pieces { is_spliced_stretch(piece.shared, rest, part, at) } by {
    runs_add_up(pieces, part.steps, part.first.slope - base, at, 0)
  }
}

spec fn has_spliced_corners(now: Outline, rest: Outline, part: Outline) -> Bool {
  have_same_leads(now, rest)
    and is_sum_of_points(now.first, rest.first, part.first)
    and is_sum_of_points(now.last, rest.last, part.last)
    and now.last.slope == max(rest.last.slope, part.last.slope)
}

proof fn splice_is_merge(now: Outline, rest: Outline, part: Outline) {
  spec count = part.steps.size

  require can_take_runs(rest, part), is_spliced(now.steps, now.first.slope, rest, part, count)
  require has_spliced_corners(now, rest, part)

  claim now.is_well_formed(), is_merge(now, rest, part, :slope)
  claim now.first.position <= now.last.position,
    now.first.slope == min(rest.first.slope, part.first.slope)

  price_step(rest, part, count - 1)
  spec (from, to) = (now.first.slope, now.last.slope)
  facts_at(rest, :slope, from)
  facts_at(rest, :slope, to)
  facts_at(part, :slope, from)
  facts_at(part, :slope, to)

  prove has_merged_corners(now, rest, part, :slope)
  merge_is_made(now, rest, part, :slope)
}

// A free move is a price of one run.
proof fn move_is_merge(now: Outline, was: Outline, least: Int, most: Int) {
  spec price = free_range(least, most)

  require was.is_valid(), is_usable_range(least, most), least < most, not was.is_straight(:slope)
  require was.covers(:slope, -1), was.covers(:slope, 1), has_spliced_corners(now, was, price)
  require now.first.slope == min(was.first.slope, 0),
    now.first.position >= -max_coordinate,
    now.last.position <= max_coordinate
  require is_insertion(was.steps, now.steps, :slope, -was.first.slope, most - least)

  claim now.is_valid(), is_merge(now, was, price, :slope)

  free_range_is_valid(least, most)
  splice_is_merge(now, was, price)
}

spec fn is_spliced_pairing(pairing: Pairing, rest: Outline, part: Outline, at: Int) -> Bool {
  slope = slope_of_step(part, at)
  pairing.slope == slope
    and pairing.part.low == start_of_step(part, at)
    and pairing.part.high == start_of_step(part, at + 1)
    and pairing.rest.low == rest.across(:slope, slope - 1)
    and pairing.rest.high == rest.across(:slope, slope)
}

// The words after some earlier ones are the turns of the part's first few runs.
spec fn has_turns_until(
  words: [Int],
  earlier: [Int],
  favored: Favored?,
  rest: Outline,
  part: Outline,
  count: Int,
) -> Bool {
  some(side) = favored else return words == earlier
  if count == 0 { return words == earlier }
  if words.size < earlier.size or words[..earlier.size] != earlier { return false }

  split = Split { turns: words[earlier.size..], least: part.first.position }
  any last: Pairing {
    is_spliced_pairing(last, rest, part, count - 1) and split.has_come_to(last, side, part, rest)
  }
}

proof fn spliced_pairing(pairing: Pairing, rest: Outline, part: Outline, at: Int) {
  require can_take_runs(rest, part),
    0 <= at < part.steps.size,
    is_spliced_pairing(pairing, rest, part, at)
  claim pairing.is_of(part, rest)
  claim if at == 0 {
    pairing.is_first(part, rest) and pairing.part.low == part.first.position
  }

  claim if at == part.steps.size - 1 { pairing.is_last(part, rest) }

  price_step(rest, part, at)
  outline_facts(part, :slope)
}

proof fn turns_are_spliced(
  then: [Int],
  now: [Int],
  earlier: [Int],
  favored: Favored?,
  pairing: Pairing,
  rest: Outline,
  part: Outline,
  at: Int,
) {
  require can_take_runs(rest, part),
    0 <= at < part.steps.size,
    is_spliced_pairing(pairing, rest, part, at)
  require has_turns_until(then, earlier, favored, rest, part, at)
  require now == if favored is some(side) { then + pairing.turns(side) } else { then }
  claim has_turns_until(now, earlier, favored, rest, part, at + 1)

  if favored is some(side) {
    spliced_pairing(pairing, rest, part, at)
    spec split = Split { turns: then[earlier.size..], least: part.first.position }
    spec longer = Split { turns: now[earlier.size..], least: part.first.position }
    if at == 0 {
      split_begins(pairing, side, part, rest)
      prove longer.turns == pairing.turns(side)
    } else {
      prove every last: Pairing {
        if is_spliced_pairing(last, rest, part, at - 1)
            and split.has_come_to(last, side, part, rest) {
          longer.has_come_to(pairing, side, part, rest)
        }
      } by {
        spliced_pairing(last, rest, part, at - 1)
        split_goes_on(split, last, pairing, side, part, rest)
      }
    }
  }
}

proof fn spliced_turns_divide(
  words: [Int],
  earlier: [Int],
  favored: Favored?,
  rest: Outline,
  part: Outline,
) {
  spec count = part.steps.size

  require can_take_runs(rest, part),
    count > 0,
    has_turns_until(words, earlier, favored, rest, part, count)

  claim words.size >= earlier.size and words[..earlier.size] == earlier
  claim favored is none
    or Split { turns: words[earlier.size..], least: part.first.position }.divides(part, rest)
}

// A curve has another's cost at each position that it allows.
spec fn keeps_costs(now: Outline, was: Outline) -> Bool {
  every x: Int { not now.allows(x) or now.cost(x) == was.cost(x) }
}

proof fn clip_is_merge(now: Outline, was: Outline, low: Int?, high: Int?) {
  require is_usable_range(low, high), keeps_costs(now, was)
  require every x: Int {
    now.allows(x) == (was.allows(x) and is_in_range(x, low, high))
  }

  claim is_merge(now, was, free_range(low, high), :position)

  merge_is_restriction(now, was, low, high)
}

proof fn line_costs(line: Outline, from: Int, to: Int) {
  require line.is_valid(),
    line.is_straight(:position),
    has_room_for_costs(line),
    is_within_limit(from),
    is_within_limit(to)
  claim every x: Int { line.cost(x) == height_from(line.first, :position, x) }

  claim -max_cost <= height_from(line.first, :position, from) <= max_cost
  claim -max_cost <= height_from(line.first, :position, to) <= max_cost
}

proof fn end_was_trimmed(was: Outline, steps: [Step], high: Int, gone: Span) {
  spec (first, last, slope) = (was.first, was.last, was.across(:position, high - 1))

  require was.is_valid(), first.position < high <= last.position
  require is_end_trim(was.steps, steps, :position, last.position - high, gone)

  claim was.is_followed(steps, :position, first.position, first.slope, high, slope)
  claim last.position - gone.run == high, last.slope - gone.rise == slope
  claim last.cost - gone.area - slope * gone.run == was.cost(high)

  outline_facts(was, :position)
}

proof fn start_was_clipped(now: Outline, was: Outline) {
  spec low = now.first.position

  require was.is_valid(),
    was.allows(low),
    is_within_limit(low),
    low < was.last.position,
    not was.is_straight(:position)
  require -(1 << 124) <= was.first.cost < 1 << 124,
    now.last == was.last,
    now.lead_out == was.lead_out,
    now.lead_in == :slope
  require was.has_point(now.first, :position, low, low),
    is_followed_between(was, now.steps, :position, now.first, now.last)

  claim now.is_valid(), keeps_costs(now, was)

  facts_at(was, :position, low)
  facts_at(was, :position, was.last.position)
  free_range_at(low, none, was.last.position)
  cost_bound(was, low)
  range_was_clipped(now, was, low, none)
}

proof fn end_was_clipped(now: Outline, was: Outline) {
  spec high = now.last.position

  require was.is_valid(),
    was.allows(high),
    is_within_limit(high),
    high > was.first.position,
    not was.is_straight(:position)
  require -(1 << 124) <= was.last.cost < 1 << 124,
    now.first == was.first,
    now.lead_in == was.lead_in,
    now.lead_out == :slope
  require was.has_point(now.last, :position, high, high - 1),
    is_followed_between(was, now.steps, :position, now.first, now.last)

  claim now.is_valid(), keeps_costs(now, was)

  facts_at(was, :position, high)
  facts_at(was, :position, was.first.position)
  cost_bound(was, high)
  range_was_clipped(now, was, none, high)
}

proof fn range_was_clipped(now: Outline, was: Outline, low: Int?, high: Int?) {
  spec range = free_range(low, high)

  require was.is_valid(),
    is_usable_range(low, high),
    overlap(was, range, :position),
    has_merged_corners(now, was, range, :position)
  require is_followed_between(was, now.steps, :position, now.first, now.last)

  claim now.is_well_formed(), keeps_costs(now, was)

  free_range_is_valid(low, high)

  merge_is_made(now, was, range, :position)
  merge_is_restriction(now, was, low, high)
}
