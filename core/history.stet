// The moves and merges that made a plan, and the walk back through them.
import ./problem { Problem, checked_coordinate }
import ./split { Favored, Layout, Pairing, SplitWriter }
import ./tape { Tape }

// Each event is some words on the tape, and then a header. A merged plan's events are on the same
// tape, so that nothing recurses however deeply plans are merged.
pub type History { tape: Tape, moves: Size, branches: Size }

// The words of a merge are its split if it has one, the branch's number of moves, and the size of
// the events just before it. Those are the branch's, or if the size is negative, the plan's own.
type Event =
  | start          // Its word is the plan's label.
  | move           // Its words are a split, whose part is the move.
  | same_position  // A merge of a branch that ends at the plan's position.
  | own_share      // A merge that shares the position. Its split's part is the plan that goes on.
  | branch_share   // The same, but its part is the plan that was taken in.

// The positions that one plan went through: its start, and then where each of its moves ends.
pub data Route { label: Int, positions: List<Int> }

// A route that's known from `positions[moves]` on. Its earlier events end at `cursor` on the tape.
type Walk { positions: List<Int>, moves: Int, cursor: Int }

pub fn History.new(label: Int) -> History {
  var history = History { tape: Tape.new(), moves: 0, branches: 0 }
  history.tape.loose.reserve(8)
  history.tape.loose.push(label)
  history.end_event(:start)
  history
}

pub fn History.record_move(edit self, pairings: [Pairing]) {
  @moves += 1
  @end_event(:move, @write_split(pairings, :part))
}

// Records that a branch was taken in, which ends at the plan's position.
pub fn History.record_sum(edit self, take branch: History) {
  words = @take_in(branch)
  @tape.loose.extend(words)
  @end_event(:same_position)
}

// Records that a branch was taken in, and shares the position. It's the side that's favored.
pub fn History.record_sharing(edit self, take branch: History, side: Favored, pairings: [Pairing]) {
  words = @take_in(branch)
  layout = @write_split(pairings, side)
  @tape.loose.extend(words)
  @moves += 1
  @end_event(if side == :part { :branch_share } else { :own_share }, layout)
}

// Returns the plan's own positions on the way to one that it allows, and its branches' routes.
pub fn History.routes_to(self, end: Int) -> (List<Int>, List<Route>) fails Problem {
  var walk = Walk.new(checked_coordinate(end), @moves, @tape.size())
  var waiting = List<Walk>(), routes = List<Route>()
  routes.reserve_exact(@branches)
  loop {
    walk.undo_moves(@tape)
    (event, layout) = read_header(@tape.word(walk.cursor - 1))
    if event != :start {
      branch = walk.undo_merge(@tape, event, layout)
      waiting.push(replace(edit walk, branch))
    } else if waiting.pop() is some(parent) {
      label = @tape.word(walk.cursor - 2)
      routes.push(Route { label, positions: replace(edit walk, parent).positions })
    } else {
      routes.reverse()
      return (walk.positions, routes)
    }
  }
}

// Moves whichever tape is shorter, so that a long one isn't moved again for each small merge.
// Returns the last words of the merge.
fn History.take_in(edit self, take branch: History) -> [Int; 2] {
  is_swapped = branch.tape.size() > @tape.size()
  if is_swapped { swap(edit @tape, edit branch.tape) }
  @tape.append(branch.tape)
  @branches += branch.branches + 1
  [branch.moves, if is_swapped { -branch.tape.size() } else { branch.tape.size() }]
}

fn History.write_split(edit self, pairings: [Pairing], favored: Favored) -> Layout {
  var writer = SplitWriter.new(@tape.loose, favored)
  for pairing in pairings { writer.add(edit @tape.loose, pairing) }
  writer.finish(edit @tape.loose)
}

const no_split = Layout { turns: 0, is_by_ones: false }

inline fn History.end_event(edit self, event: Event, layout: Layout = no_split) {
  @tape.loose.push(16 * layout.turns + 8 * Int(layout.is_by_ones) + Int(event))
  @tape.settle()
}

inline fn read_header(header: Int) -> (Event, Layout) {
  (Event.all[header & 7], Layout { turns: header >> 4, is_by_ones: header & 8 != 0 })
}

fn Walk.new(end: Int, moves: Int, cursor: Int) -> Walk {
  var positions = List.filled(moves + 1, 0)
  positions[moves] = end
  Walk { positions, moves, cursor }
}

// Goes back as far as a merge or the plan's start.
fn Walk.undo_moves(edit self, tape: Tape) fails Problem {
  var moves = @moves, cursor = @cursor, here = @positions[@moves]
  loop {
    (event, layout) = read_header(tape.word(cursor - 1))
    if event != :move { break }

    cursor -= 1 + layout.word_count()
    here = checked_coordinate(here - layout.share(tape, cursor, here))
    moves -= 1
    @positions[moves] = here
  }

  (@moves, @cursor) = (moves, cursor)
}

// Goes back past a merge, and returns the walk through the branch that it took in.
fn Walk.undo_merge(edit self, tape: Tape, event: Event, layout: Layout) -> Walk fails Problem {
  (branch_moves, nearer_size) = (tape.word(@cursor - 3), tape.word(@cursor - 2))
  here = @positions[@moves]
  var start = @cursor - 3, branch_end = here
  if event != :same_position {
    start -= layout.word_count()
    share = layout.share(tape, start, here)
    branch_end = checked_coordinate(if event == :own_share { here - share } else { share })
    @moves -= 1
    @positions[@moves] = checked_coordinate(here - branch_end)
  }

  @cursor = start - max(nearer_size, 0)
  Walk.new(branch_end, branch_moves, start + min(nearer_size, 0))
}
