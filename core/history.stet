// The moves and merges that made a plan, and the walk back through them.
import ./curve { Curve }
import ./problem { Problem, checked_coordinate }
import ./split { Favored, Layout, Pairing, end_split, least_share, write_turns }
import ./tape { Tape }

// Each event is some words on the tape, and then a header. A merged plan's events are on the same
// tape, so that nothing recurses however deeply plans are merged.
//
// A free move between two limits is so common that it has a shorter form, of two words. They say
// how far the lowest interval is from the previous free move's, and how wide it is. The width is
// written as a negative number, to tell it from a header.
pub type History { tape: Tape, moves: Int, branches: Int, latest: FreeMove = FreeMove {} }

// The limits of a free move, and where the lowest interval began just before it.
data FreeMove { least: Int = 0, most: Int = 0, low: Int = 0 }

// The words of a merge are the branch's number of moves, and the size of the events just before
// it. Those are the branch's, or if the size is negative, the plan's own. If the merge has a split,
// that's at the end of the plan's own.
type Event =
  | start          // Its word is the plan's label.
  | move           // Its words are a split, whose part is the move.
  | limits         // Its words are the earlier free move's limits, and the change in its `low`.
  | same_position  // A merge of a branch that ends at the plan's position.
  | own_share      // A merge that shares the position. Its split's part is the plan that goes on.
  | branch_share   // The same, but its part is the plan that was taken in.

// The positions that one plan went through: its start, and then where each of its moves ends.
pub data Route { label: Int, positions: List<Int> }

// A route that's known from `positions[moves]` on. Its earlier events end at `cursor` on the tape.
type Walk { positions: List<Int>, moves: Int, cursor: Int, latest: FreeMove = FreeMove {} }

pub fn History.new(label: Int) -> History {
  var history = History { tape: Tape.new(), moves: 0, branches: 0 }
  history.tape.loose.reserve(8)
  history.tape.loose.push(label)
  history.end_event(:start)
  history
}

// Writes the split that some pairings make, for the next event.
pub fn History.write_split(edit self, pairings: [Pairing], favored: Favored) -> Layout {
  start = @tape.loose.size
  for pairing in pairings { write_turns(edit @tape.loose, pairing, favored) }
  end_split(edit @tape.loose, start, least_share(pairings[0], favored))
}

// Splices a part into the rest, and writes their split in the same pass.
pub inline fn History.splice(edit self, edit rest: Curve, part: Curve, favored: Favored) -> Layout {
  start = @tape.loose.size
  rest.splice(part, favored, edit @tape.loose)
  end_split(edit @tape.loose, start, part.range().low else panic("a part that's spliced has ends"))
}

// Records a move whose split has just been written.
pub inline fn History.record_move(edit self, layout: Layout) {
  @moves += 1
  @end_event(:move, layout)
}

pub inline fn History.record_shift(edit self, amount: Int) {
  @tape.loose.push(amount)
  @record_move(no_turns)
}

// Records a move from `least` to `most`, when the lowest interval was from `low` to `high`.
pub inline fn History.record_free_move(edit self, least: Int, most: Int, low: Int, high: Int) {
  if least != @latest.least or most != @latest.most {
    @replace_latest(FreeMove { ..@latest, least, most })
  }

  @tape.loose.extend([low - @latest.low, low - high - 1])
  @latest.low = low
  @moves += 1
  @tape.settle()
}

// Records that a branch was taken in, which ends at the plan's position.
pub fn History.record_sum(edit self, take branch: History) {
  @take_in(branch)
  @end_event(:same_position)
}

// Records that a branch was taken in, and shares the position by a split that has just been
// written. The branch is the side that's favored.
pub fn History.record_sharing(edit self, take branch: History, side: Favored, layout: Layout) {
  @take_in(branch)
  @moves += 1
  @end_event(if side == :part { :branch_share } else { :own_share }, layout)
}

// Returns the plan's own positions on the way to one that it allows, and its branches' routes.
pub fn History.routes_to(self, end: Int) -> (List<Int>, List<Route>) fails Problem {
  var walk = Walk.new(checked_coordinate(end), @moves, @tape.size())
  var waiting = List<Walk>(), routes = List<Route>()
  walk.latest = @latest
  routes.reserve_exact(@branches)
  for _ in 0..=2 * @branches {
    walk.undo_moves(@tape)
    (event, layout) = read_header(@tape.word(walk.cursor - 1))
    if event != :start {
      branch = walk.undo_merge(@tape, event, layout)
      waiting.push(replace(edit walk, branch))
    } else if waiting.pop() is some(parent) {
      label = @tape.word(walk.cursor - 2)
      routes.push(Route { label, positions: replace(edit walk, parent).positions })
    } else {
      routes.reverse()
      return (walk.positions, routes)
    }
  }

  panic("each branch has one merge and one start, and the plan has a start")
}

// Moves whichever tape is shorter, so that a long one isn't moved again for each small merge.
fn History.take_in(edit self, take branch: History) {
  branch.replace_latest(FreeMove {})
  is_swapped = branch.tape.size() > @tape.size()
  if is_swapped { swap(edit @tape, edit branch.tape) }
  @tape.append(branch.tape)
  @branches += branch.branches + 1
  size = branch.tape.size()
  @tape.loose.extend([branch.moves, if is_swapped { -size } else { size }])
}

fn History.replace_latest(edit self, next: FreeMove) {
  previous = replace(edit @latest, next)
  if previous == FreeMove {} { return }

  @tape.loose.extend([previous.least, previous.most, next.low - previous.low])
  @end_event(:limits)
}

const no_turns = Layout { turns: 0, is_by_ones: false }

inline fn History.end_event(edit self, event: Event, layout: Layout = no_turns) {
  @tape.loose.push(16 * layout.turns + 8 * Int(layout.is_by_ones) + Int(event))
  @tape.settle()
}

inline fn read_header(header: Int) -> (Event, Layout) {
  (Event.all[header & 7], Layout { turns: header >> 4, is_by_ones: header & 8 != 0 })
}

fn Walk.new(end: Int, moves: Int, cursor: Int) -> Walk {
  var positions = List.filled(moves + 1, 0)
  positions[moves] = end
  Walk { positions, moves, cursor }
}

// Goes back as far as a merge or the plan's start.
fn Walk.undo_moves(edit self, tape: Tape) fails Problem {
  var moves = @moves, cursor = @cursor, here = @positions[@moves], latest = @latest
  loop {
    header = tape.word(cursor - 1)
    if header < 0 {
      nearest = min(max(here, latest.low), latest.low - (header + 1))
      here -= min(max(here - nearest, latest.least), latest.most)
      cursor -= 2
      latest.low -= tape.word(cursor)
    } else {
      (event, layout) = read_header(header)
      if event == :limits {
        cursor -= 4
        low = latest.low - tape.word(cursor + 2)
        latest = FreeMove { least: tape.word(cursor), most: tape.word(cursor + 1), low }
        continue
      }

      if event != :move { break }
      cursor -= 1 + layout.word_count()
      here -= layout.share(tape, cursor, here)
    }

    moves -= 1
    @positions[moves] = checked_coordinate(here)
  }

  (@moves, @cursor, @latest) = (moves, cursor, latest)
}

// Goes back past a merge, and returns the walk through the branch that it took in.
fn Walk.undo_merge(edit self, tape: Tape, event: Event, layout: Layout) -> Walk fails Problem {
  (branch_moves, nearer_size) = (tape.word(@cursor - 3), tape.word(@cursor - 2))
  here = @positions[@moves]
  (own_cursor, branch_cursor) =
    (@cursor - 3 - max(nearer_size, 0), @cursor - 3 + min(nearer_size, 0))
  @cursor = own_cursor
  if event == :same_position { return Walk.new(here, branch_moves, branch_cursor) }

  @cursor -= layout.word_count()
  share = layout.share(tape, @cursor, here)
  branch_end = checked_coordinate(if event == :own_share { here - share } else { share })
  @moves -= 1
  @positions[@moves] = checked_coordinate(here - branch_end)
  Walk.new(branch_end, branch_moves, branch_cursor)
}
