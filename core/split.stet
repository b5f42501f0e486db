// What has to be remembered about two curves that are combined, to recover each one's share later.
//
// One curve is the part and the other is the rest, and a split's size depends only on the part's
// bends. As the total grows, the two take turns to grow with it. A split is written on a tape as
// the part's turns, each with the position where the rest waits and the one that the part reaches.
// After those comes the part's least share.
import ./interval { Interval }
import ./outline {
  Outline, across_bounds, across_grows, balance_is_cheapest, is_in_range, is_merge, is_within_limit,
  merge_range, outline_facts, passes_both_ways,
}
import ./problem { max_coordinate }
import ./tape { Tape }

part proofs/split

// Above this many turns, a split is searched by halving.
const few_turns = 8

// Where the two curves have one of the part's slopes. Any position from each makes a cheapest
// division of their sum.
pub data Pairing { part: Interval, rest: Interval, slope: ProofOnly<Int> }

// The curve that's kept as near to 0 as a tie allows.
pub type Favored = part | rest

// What's needed to read a split. If each turn grows the part by 1, as it does for a table whose
// slope rises at every entry, the positions that the part reaches are left out.
pub data Layout { turns: Size, is_by_ones: Bool }

// Writes the part's turns at one slope. The pairings have to come in order of slope.
pub inline fn write_turns(edit words: List<Int>, pairing: Pairing, favored: Favored) {
  claim words == old words + pairing.turns(favored)

  Pairing { part, rest, slope: _ } = pairing
  (low, high) = (part.low else Int.min_value(), part.high else Int.max_value())
  if low == high { return }
  if favored == :rest { return add_turn(edit words, rest.nearest(0), high) }

  // The part comes up to 0 before the rest moves, and goes past 0 after it has.
  if low < 0 and rest.low is some(waits) { add_turn(edit words, waits, min(high, 0)) }
  if high > 0 and rest.high is some(waits) { add_turn(edit words, waits, high) }
}

// Returns the part's least share, given the first pairing.
pub fn least_share(first: Pairing, favored: Favored) -> Int {
  claim result == first.least(favored)

  if favored == :part and first.rest.low is none { return first.part.nearest(0) }
  first.part.low else Int.min_value()
}

// Ends a split whose turns are the words from `start` on.
pub inline fn end_split(edit words: List<Int>, start: Size, least: Int) -> Layout {
  spec split = Split { turns: (old words)[start..], least }
  proved require start <= words.size and split.is_sorted()

  claim words.size > start and words[..start] == (old words)[..start]
  claim result.can_read(words[start..]) and result.read(words[start..]) == split

  turns = Size(words.size - start) / 2
  is_by_ones = turns > few_turns and drop_reaches(edit words, start, least)
  words.push(least)
  layout = Layout { turns, is_by_ones }
  proof if is_by_ones { waits_are_enough(split, layout, words[start..]) }
  layout
}

// Leaves out the positions that the part reaches, if each turn grows it by 1.
fn drop_reaches(edit words: List<Int>, start: Size, least: Int) -> Bool {
  spec split = Split { turns: (old words)[start..], least }
  proved require start < words.size and split.turns.size % 2 == 0

  claim if result {
    split.top() - least == split.count()
      and words.size == start + split.count()
      and words[..start] == (old words)[..start]
      and every turn in 0..split.count() { words[start + turn] == split.wait(turn) }
  } else {
    words == old words
  }

  turns = (words.size - start) / 2
  if i128(words[words.size - 1]) - least != turns { return false }

  for turn in 0..turns { words[start + turn] = words[start + 2 * turn] }

  words.truncate(start + turns)
  true
}

pub fn Layout.word_count(self) -> Int {
  claim result == @size()

  @turns * @words_per_turn() + 1
}

// Returns the part's share of a total that the combined curve allows, from the split at `start`.
pub inline fn Layout.share(self, tape: Tape, start: Int, total: Int) -> Int {
  spec written = tape.contents()[start..start + @size()]
  proved require 0 <= start and start + @size() <= tape.contents().size and @can_read(written)

  claim result == @read(written).share(total)

  if @turns > few_turns { return @search(tape, start, total) }

  // Loose words can be read without looking for their block.
  if tape.loose_from(start) is some(words) {
    var share = words[2 * @turns]
    for turn in 0..@turns {
      invariant share == @read(written).share_after(turn, total)

      share = max(share, min(total - words[2 * turn], words[2 * turn + 1]))
    }

    return share
  }

  var share = tape.word(start + 2 * @turns)
  for turn in 0..@turns {
    invariant share == @read(written).share_after(turn, total)

    at = start + 2 * turn
    share = max(share, min(total - tape.word(at), tape.word(at + 1)))
  }

  share
}

fn Layout.search(self, tape: Tape, start: Int, total: Int) -> Int {
  spec words = tape.contents()[start..start + @size()]
  proved require 0 <= start and start + @size() <= tape.contents().size and @can_read(words)

  claim result == @read(words).share(total)

  proof read_turns(self, words)

  stride = @words_per_turn()
  var share = tape.word(start + @turns * stride), low = 0, high: Int = @turns
  least = share
  spec split = @read(words)
  while low < high {
    invariant 0 <= low <= high <= @turns and least <= share <= split.share(total)
    invariant every turn in 0..@turns { low <= turn < high or split.offer(turn, total) <= share }

    turn = (low + high) / 2
    at = start + turn * stride
    left_over = total - tape.word(at)
    reached = if @is_by_ones { least + turn + 1 } else { tape.word(at + 1) }
    share = max(share, min(left_over, reached))
    if left_over > reached { low = turn + 1 } else { high = turn }
  }

  share
}

fn Layout.words_per_turn(self) -> Int {
  if @is_by_ones { 1 } else { 2 }
}

inline fn add_turn(edit words: List<Int>, rest_waits: Int, part_reaches: Int) {
  words.extend([rest_waits, part_reaches])
}
