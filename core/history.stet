// The moves and merges that made a plan, and the walk back through them.
import ./curve { Curve, is_spliceable }
import ./outline { Outline, is_merge, is_within_limit }
import ./problem { Problem, checked_coordinate }
import ./record { Path, Record, share_of }
import ./split {
  Favored, Layout, Pairing, Split, are_pairings, end_split, least_share, split_begins, split_ends,
  split_goes_on, write_turns,
}
import ./tape { Tape }
import ./trace { Route, paths_of }

part proofs/history

// Each event is some words on the tape, and then a header. A merged plan's events are on the same
// tape, so that nothing recurses however deeply plans are merged.
//
// A free move between two limits is so common that it has a shorter form, of two words. They say
// how far the lowest interval is from the previous free move's, and how wide it is. The width is
// written as a negative number, to tell it from a header.
pub type History { tape: Tape, moves: Int, branches: Int, latest: FreeMove = FreeMove {} }

// The limits of a free move, and where the lowest interval began just before it.
data FreeMove { least: Int = 0, most: Int = 0, low: Int = 0 }

// The words of a merge are the branch's number of moves, and the size of the events just before
// it. Those are the branch's, or if the size is negative, the plan's own. If the merge has a split,
// that's at the end of the plan's own.
type Event =
  | start          // Its word is the plan's label.
  | move           // Its words are a split, whose part is the move.
  | origin         // The same, but its part is the position that the move began at.
  | limits         // Its words are the earlier free move's limits, and the change in its `low`.
  | same_position  // A merge of a branch that ends at the plan's position.
  | own_share      // A merge that shares the position. Its split's part is the plan that goes on.
  | branch_share   // The same, but its part is the plan that was taken in.

// A route that's known from `positions[moves]` on. Its earlier events end at `cursor` on the tape.
type Walk { positions: List<Int>, moves: Int, cursor: Int, latest: FreeMove = FreeMove {} }

pub fn History.new(label: Int) -> History {
  claim result.is_valid() and result.record() == :start(label)

  var history = History { tape: Tape.new(), moves: 0, branches: 0 }
  history.tape.loose.reserve(8)
  history.tape.loose.push(label)
  history.end_event(:start)
  history
}

// Writes the split that some pairings make, for the next event.
pub fn History.write_split(
  edit self,
  pairings: [Pairing],
  favored: Favored,
  part: ProofOnly<Outline>,
  rest: ProofOnly<Outline>,
) -> Layout {
  proved require @is_valid()
    and part.is_valid()
    and rest.is_valid()
    and are_pairings(pairings, part, rest)

  claim @took_split(old self, result, part, rest)

  (start, least) = (@tape.loose.size, least_share(pairings[0], favored))
  for at, pairing in pairings {
    invariant @tape.loose.size >= start and @tape.loose[..start] == old @tape.loose
    invariant if at == 0 {
      @tape.loose.size == start
    } else {
      Split { turns: @tape.loose[start..], least }.has_come_to(
        pairings[at - 1],
        favored,
        part,
        rest,
      )
    }

    spec so_far = Split { turns: @tape.loose[start..], least }
    write_turns(edit @tape.loose, pairing, favored)
    proof if at == 0 {
      split_begins(pairing, favored, part, rest)
    } else {
      split_goes_on(so_far, pairings[at - 1], pairing, favored, part, rest)
    }
  }

  proof split_ends(
    Split { turns: @tape.loose[start..], least },
    pairings[pairings.size - 1],
    favored,
    part,
    rest,
  )
  layout = end_split(edit @tape.loose, start, least)
  layout
}

// Splices a part into the rest, and writes their split in the same pass.
pub inline fn History.splice(edit self, edit rest: Curve, part: Curve, favored: Favored) -> Layout {
  proved require @is_valid() and is_spliceable(rest.outline(), part.outline())

  claim is_merge(rest.outline(), (old rest).outline(), part.outline(), :slope)
  claim @took_split(old self, result, part.outline(), (old rest).outline())

  start = @tape.loose.size
  rest.splice(part, favored, edit @tape.loose)
  least = part.range().low else panic("a part that's spliced has ends")
  layout = end_split(edit @tape.loose, start, least)
  layout
}

// Records a move whose split has just been written. The price is the side that's favored.
pub inline fn History.record_move(edit self, side: Favored, layout: Layout) {
  proved require @has_split(layout)

  claim @is_valid()
    and @record()
      == :moved((old self).record_without(layout), :priced((old self).split(layout), side))

  @moves += 1
  event: Event = if side == :part { :move } else { :origin }
  @end_event(event, layout)
  proof move_was_written((old @tape).contents(), @tape.contents(), @latest.limits(), event, layout)
}

pub inline fn History.record_shift(edit self, amount: Int) {
  proved require @is_valid()

  claim @is_valid()
    and @record() == :moved((old self).record(), :priced(Split { turns: [], least: amount }, :part))

  @tape.loose.push(amount)
  @record_move(:part, no_turns)
}

// Records a move from `least` to `most`, when the lowest interval was from `low` to `high`.
pub inline fn History.record_free_move(edit self, least: Int, most: Int, low: Int, high: Int) {
  proved require @is_valid() and least < most and low <= high

  claim @is_valid() and @record() == :moved((old self).record(), :free(least, most, low, high))

  if least != @latest.least or most != @latest.most {
    @replace_latest(FreeMove { ..@latest, least, most })
  }

  spec was = @tape.contents()
  @tape.loose.extend([low - @latest.low, low - high - 1])
  @latest.low = low
  @moves += 1
  @tape.settle()
  prove @tape.contents()[..was.size] == was
}

// Records that a branch was taken in, which ends at the plan's position.
pub fn History.record_sum(edit self, take branch: History) {
  proved require @is_valid() and branch.is_valid()

  claim @is_valid() and @record() == :added((old self).record(), branch.record())

  spec (own, taken) = (@tape.contents(), branch.record())

  @take_in(branch)
  spec then = @tape.contents()
  @end_event(:same_position)
  proof merge_was_written(
    own,
    then,
    @tape.contents(),
    @latest.limits(),
    taken,
    :same_position,
    no_turns,
  )
}

// Records that a branch was taken in, and shares the position by a split that has just been
// written. The branch is the side that's favored.
pub fn History.record_sharing(edit self, take branch: History, side: Favored, layout: Layout) {
  proved require @has_split(layout) and branch.is_valid()

  claim @is_valid()
    and @record()
      == :shared((old self).record_without(layout), branch.record(), (old self).split(layout), side)

  spec (own, taken) = (@tape.contents(), branch.record())

  @take_in(branch)
  @moves += 1
  event: Event = if side == :part { :branch_share } else { :own_share }
  spec then = @tape.contents()
  @end_event(event, layout)
  proof merge_was_written(own, then, @tape.contents(), @latest.limits(), taken, event, layout)
}

// Returns the plan's own positions on the way to one that it allows, and its branches' routes.
pub fn History.routes_to(self, end: Int) -> (List<Int>, List<Route>) fails Problem {
  spec record = @record()
  spec words = @tape.contents()
  proved require @is_valid()

  claim if record.fits(end) { succeeds } else { fails :overflow }
  claim if succeeds {
    result.0 == record.positions(end) and paths_of(result.1) == record.branches(end)
  }

  var walk = Walk.new(checked_coordinate(end), @moves, @tape.size())
  var waiting = List<Walk>(), routes = List<Route>()
  walk.latest = @latest
  routes.reserve_exact(@branches)
  prove words[..words.size] == words
  for _ in 0..=2 * @branches {
    invariant walk.is_valid(words) and every each in waiting { each.is_valid(words) }
    invariant record.fits(end) == (all_fit(waiting, words) and walk.fits(words))
    invariant waiting_paths(waiting, words) + walk.paths(words) + paths_of(routes).reversed()
      == paths_from(record, end, [])

    walk.undo_moves(@tape)
    (event, layout) = read_header(@tape.word(walk.cursor - 1))
    spec (stack, found) = (waiting, routes)
    proof last_event(words, walk.cursor, walk.latest.limits())
    if event != :start {
      branch = walk.undo_merge(@tape, event, layout)
      proof one_more_walk(waiting, walk, words)
      waiting.push(replace(edit walk, branch))
    } else if waiting.pop() is some(parent) {
      label = @tape.word(walk.cursor - 2)
      prove stack == waiting + [parent]
        and walk.paths(words) == [Path { label, positions: walk.positions }]
      proof one_more_walk(waiting, parent, words)
      spec path = walk.paths(words)
      routes.push(Route { label, positions: replace(edit walk, parent).positions })
      prove paths_of(routes).reversed() == path + paths_of(found).reversed()
    } else {
      routes.reverse()
      prove paths_of(routes) == paths_of(found).reversed()
      prove paths_from(record, end, [])
        == [Path { label: words[walk.cursor - 2], positions: walk.positions }] + paths_of(routes)
      prove paths_from(record, end, [])[0].positions == walk.positions
        and paths_from(record, end, [])[1..] == paths_of(routes)
      return (walk.positions, routes)
    }
  }

  panic("each branch has one merge and one start, and the plan has a start")
}

// Moves whichever tape is shorter, so that a long one isn't moved again for each small merge.
fn History.take_in(edit self, take branch: History) {
  proved require branch.is_valid()

  claim has_branch(@tape.contents(), (old @tape).contents(), branch.record())
  claim @moves == old @moves and @latest == old @latest
  claim @branches == old @branches + branch.record().branch_count() + 1

  branch.replace_latest(FreeMove {})
  spec (own, taken) = (@tape.contents(), branch.tape.contents())
  proof record_after(own, taken, Limits {})
  is_swapped = branch.tape.size() > @tape.size()
  if is_swapped { swap(edit @tape, edit branch.tape) }
  @tape.append(branch.tape)
  @branches += branch.branches + 1
  size = branch.tape.size()
  @tape.loose.extend([branch.moves, if is_swapped { -size } else { size }])
}

fn History.replace_latest(edit self, next: FreeMove) {
  proved require @is_valid() and (@latest != FreeMove {} or next.low == 0)

  claim @is_valid() and @record() == (old self).record() and @latest == next

  spec was = @tape.contents()
  proof if @latest == FreeMove {} { limits_are_unused(was, Limits {}, next.limits()) }

  previous = replace(edit @latest, next)
  if previous == FreeMove {} { return }

  @tape.loose.extend([previous.least, previous.most, next.low - previous.low])
  @end_event(:limits)
}

// From its lowest bit up, a header has the Event, then whether its split is by ones, and then the
// split's number of turns.
const event_bits = 3
const event_mask = (1 << event_bits) - 1
const by_ones_flag = 1 << event_bits
const turns_shift = event_bits + 1

const no_turns = Layout { turns: 0, is_by_ones: false }

inline fn History.end_event(edit self, event: Event, layout: Layout = no_turns) {
  claim @has_fields_of(old self)
    and ends_with_event(@tape.contents(), (old @tape).contents(), event, layout)

  @tape.loose.push(
    (layout.turns << turns_shift) + by_ones_flag * Int(layout.is_by_ones) + Int(event)
  )
  @tape.settle()
}

inline fn read_header(header: Int) -> (Event, Layout) {
  proved require header >= 0

  claim result.0 == event_of(header) and result.1 == layout_of(header)

  layout = Layout { turns: header >> turns_shift, is_by_ones: header & by_ones_flag != 0 }
  (Event.all[header & event_mask], layout)
}

fn Walk.new(end: Int, moves: Int, cursor: Int) -> Walk {
  claim result.moves == moves and result.cursor == cursor and result.latest == FreeMove {}
  claim moves >= 0 and result.positions.size == moves + 1 and result.positions[moves] == end
  claim result.positions[moves + 1..] == []

  var positions = List.filled(moves + 1, 0)
  positions[moves] = end
  Walk { positions, moves, cursor }
}

// Goes back as far as a merge or the plan's start.
fn Walk.undo_moves(edit self, tape: Tape) fails Problem {
  spec words = tape.contents()
  proved require @is_valid(words)

  claim if succeeds {
    @is_valid(words)
      and @has_stopped(words)
      and @paths(words) == (old self).paths(words)
      and @fits(words) == (old self).fits(words)
  } else {
    fails :overflow and not (old self).fits(words)
  }

  var moves = @moves, cursor = @cursor, here = @positions[@moves], latest = @latest
  loop {
    spec now = Walk { positions: @positions, moves, cursor, latest }

    invariant now.is_valid(words) and here == @positions[moves]
    invariant now.paths(words) == (old self).paths(words)
      and now.fits(words) == (old self).fits(words)

    spec (record, later) = (now.record(words) else :start(0), @positions[moves + 1..])
    spec end = here
    proof last_event(words, cursor, latest.limits())
    header = tape.word(cursor - 1)
    if header < 0 {
      nearest = min(max(here, latest.low), latest.low - (header + 1))
      here -= min(max(here - nearest, latest.least), latest.most)
      cursor -= 2
      latest.low -= tape.word(cursor)
    } else {
      (event, layout) = read_header(header)
      if event == :limits {
        cursor -= 4
        low = latest.low - tape.word(cursor + 2)
        latest = FreeMove { least: tape.word(cursor), most: tape.word(cursor + 1), low }
        continue
      }

      if event is not :move | :origin { break }
      cursor -= 1 + layout.word_count()
      share = layout.share(tape, cursor, here)
      here = if event == :move { here - share } else { share }
    }

    moves -= 1
    proof move_is_undone(record, end, later)
    @positions[moves] = checked_coordinate(here)
    prove @positions[moves + 1..] == [end] + later
  }

  (@moves, @cursor, @latest) = (moves, cursor, latest)
}

// Goes back past a merge, and returns the walk through the branch that it took in.
fn Walk.undo_merge(edit self, tape: Tape, event: Event, layout: Layout) -> Walk fails Problem {
  spec words = tape.contents()
  proved require @is_valid(words) and @has_stopped(words) and event != :start
  proved require event == event_of(words[@cursor - 1]) and layout == layout_of(words[@cursor - 1])

  claim if succeeds {
    @is_valid(words)
      and result.is_valid(words)
      and (old self).paths(words) == @paths(words) + result.paths(words)
      and (old self).fits(words) == (@fits(words) and result.fits(words))
  } else {
    fails :overflow and not (old self).fits(words)
  }

  spec later = @positions[@moves + 1..]
  proof last_event(words, @cursor, @latest.limits())
  proof merge_is_undone(@record(words) else :start(0), @positions[@moves], later)

  (branch_moves, nearer_size) = (tape.word(@cursor - 3), tape.word(@cursor - 2))
  here = @positions[@moves]
  (own_cursor, branch_cursor) =
    (@cursor - 3 - max(nearer_size, 0), @cursor - 3 + min(nearer_size, 0))
  @cursor = own_cursor
  if event == :same_position { return Walk.new(here, branch_moves, branch_cursor) }

  @cursor -= layout.word_count()
  share = layout.share(tape, @cursor, here)
  branch_end = checked_coordinate(if event == :own_share { here - share } else { share })
  @moves -= 1
  @positions[@moves] = checked_coordinate(here - branch_end)
  prove @positions[@moves + 1..] == [here] + later
  Walk.new(branch_end, branch_moves, branch_cursor)
}
