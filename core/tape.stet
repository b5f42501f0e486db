// A list of Ints that only grows, and keeps its older ones in as few bits as their sizes allow.

const block_size = 512

// Short tapes are never packed, since that would take time and save little.
const max_loose = 4096

pub type Tape { blocks: List<Block> = [], pub loose: List<Int> = [] }

type Block =
  | short(Box<[i16; block_size]>)
  | medium(Box<[i32; block_size]>)
  | long(Box<[Int; block_size]>)

// All the words that have been written, in order.
pub spec fn Tape.contents(self) -> [Int] { unpacked(@blocks) + @loose }

spec fn unpacked(blocks: [Block]) -> [Int] {
  range_list(0, blocks.size * block_size).map(at => blocks[at / block_size].word(at % block_size))
}

spec fn Block.word(self, at: Int) -> Int {
  require 0 <= at < block_size

  match self {
    :short(words) => words.value[at]
    :medium(words) => words.value[at]
    :long(words) => words.value[at]
  }
}

pub fn Tape.new() -> Tape {
  claim result.contents().size == 0

  Tape {}
}

pub fn Tape.size(self) -> Int {
  claim result == @contents().size

  @blocks.size * block_size + @loose.size
}

pub inline fn Tape.word(self, at: Int) -> Int {
  claim if 0 <= at < @contents().size { result == @contents()[at] }

  packed = @blocks.size * block_size
  if at >= packed { return @loose[at - packed] }

  within = at.floor_mod(block_size)
  match @blocks[at.floor_div(block_size)] {
    :short(words) => words.value[within]
    :medium(words) => words.value[within]
    :long(words) => words.value[within]
  }
}

// Returns the words from a place on, if none of them is packed.
pub inline fn Tape.loose_from(self, start: Int) -> [Int]? {
  claim if result is some(words) { 0 <= start and words == @contents()[start..] }

  packed = @blocks.size * block_size
  if start >= packed { @loose[start - packed..] } else { none }
}

// New words are pushed onto `loose`, where they can be edited until this is called.
pub inline fn Tape.settle(edit self) {
  claim @contents() == (old self).contents()

  if @loose.size >= max_loose { @pack() }
}

pub fn Tape.append(edit self, other: Tape) {
  claim @contents() == (old self).contents() + other.contents()

  for at in 0..other.blocks.size * block_size {
    invariant @contents() == (old self).contents() + other.contents()[..at]

    @loose.push(other.word(at))
    @settle()
  }

  @loose.extend(other.loose)
  @settle()
}

fn Tape.pack(edit self) {
  claim @contents() == (old self).contents()

  count = @loose.size / block_size
  for at in 0..count { @blocks.push(packed(@loose.chunk(at, block_size))) }

  @loose.remove_range(0, count * block_size)
}

simd fn packed(words: [Int]) -> Block {
  require words.size == block_size

  claim every at in 0..block_size { result.word(at) == words[at] }

  var least = 0, most = 0
  for word in words { (least, most) = (min(least, word), max(most, word)) }

  if i16.min_value() <= least and most <= i16.max_value() {
    var short = Box.of([i16(0); block_size])
    for at in 0..block_size { short.value[at] = i16(words[at]) }
    :short(short)
  } else if i32.min_value() <= least and most <= i32.max_value() {
    var medium = Box.of([i32(0); block_size])
    for at in 0..block_size { medium.value[at] = i32(words[at]) }
    :medium(medium)
  } else {
    var long = Box.of([0; block_size])
    long.value.copy_from(words)
    :long(long)
  }
}
