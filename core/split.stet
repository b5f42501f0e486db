// What has to be remembered about two curves that are combined, to recover each one's share later.
//
// One curve is the part and the other is the rest, and a split's size depends only on the part's
// bends. As the total grows, the two take turns to grow with it. A split is written on a tape as
// the part's turns, each with the position where the rest waits and the one that the part reaches.
// After those comes the part's least share.
import ./interval { Interval }
import ./tape { Tape }

// Above this many turns, a split is searched by halving.
const few_turns = 8

// Where the two curves have one of the part's slopes. Any position from each makes a cheapest
// division of their sum.
pub data Pairing { part: Interval, rest: Interval }

// The curve that's kept as near to 0 as a tie allows.
pub type Favored = part | rest

// What's needed to read a split. If each turn grows the part by 1, as it does for a table whose
// slope rises at every entry, the positions that the part reaches are left out.
pub data Layout { turns: Size, is_by_ones: Bool }

// Writes one split at the end of a tape's loose words.
pub type SplitWriter { start: Size, favored: Favored, least: Int? = none }

pub fn SplitWriter.new(words: [Int], favored: Favored) -> SplitWriter {
  SplitWriter { start: words.size, favored }
}

// The pairings have to come in order of slope, and there has to be at least one.
pub inline fn SplitWriter.add(edit self, edit words: List<Int>, pairing: Pairing) {
  Pairing { part, rest } = pairing
  var low = part.low else Int.min_value()
  high = part.high else Int.max_value()
  if low < high {
    if @favored == :rest {
      add_turn(edit words, rest.nearest(0), high)
    } else {
      // The part comes up to 0 before the rest moves, and goes past 0 after it has.
      if low < 0 {
        if rest.low is some(waits) {
          add_turn(edit words, waits, min(high, 0))
        } else {
          low = min(high, 0)
        }
      }

      if high > 0 and rest.high is some(waits) { add_turn(edit words, waits, high) }
    }
  }

  if @least is none { @least = low }
}

pub inline fn SplitWriter.finish(self, edit words: List<Int>) -> Layout {
  least = @least else panic("a split has at least one pairing")
  turns = (words.size - @start) / 2
  is_by_ones = turns > few_turns and i128(words[words.size - 1]) - least == turns
  if is_by_ones {
    for turn in 0..turns { words[@start + turn] = words[@start + 2 * turn] }
    words.truncate(@start + turns)
  }

  words.push(least)
  Layout { turns, is_by_ones }
}

pub fn Layout.word_count(self) -> Int { @turns * @words_per_turn() + 1 }

// Returns the part's share of a total that the combined curve allows, from the split at `start`.
pub inline fn Layout.share(self, tape: Tape, start: Int, total: Int) -> Int {
  if @turns > few_turns { return @search(tape, start, total) }

  var share = tape.word(start + 2 * @turns)
  for turn in 0..@turns {
    at = start + 2 * turn
    share = max(share, min(total - tape.word(at), tape.word(at + 1)))
  }

  share
}

fn Layout.search(self, tape: Tape, start: Int, total: Int) -> Int {
  stride = @words_per_turn()
  var share = tape.word(start + @turns * stride), low = 0, high: Int = @turns
  least = share
  while low < high {
    turn = (low + high) / 2
    at = start + turn * stride
    left_over = total - tape.word(at)
    reached = if @is_by_ones { least + turn + 1 } else { tape.word(at + 1) }
    share = max(share, min(left_over, reached))
    if left_over > reached { low = turn + 1 } else { high = turn }
  }

  share
}

fn Layout.words_per_turn(self) -> Int {
  if @is_by_ones { 1 } else { 2 }
}

inline fn add_turn(edit words: List<Int>, rest_waits: Int, part_reaches: Int) {
  words.extend([rest_waits, part_reaches])
}
