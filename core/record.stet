// What a plan's history has recorded, and the routes that a walk back through it has to find. None
// of this file is compiled.
import ./outline { is_within_limit }
import ./split { Favored, Split }

// The latest event comes first, and holds the record of those before it.
pub spec type Record =
  | start(Int)
  | moved(Record, Move)
  | added(Record, Record)
  | shared(Record, Record, Split, Favored)

// A priced move has a split, and the side of it that's the price. A free move has its least and
// most amounts, and then where the cost was lowest before it.
pub spec type Move = priced(Split, Favored) | free(Int, Int, Int, Int)

// A route whose positions may be of any size.
pub spec data Path { label: Int, positions: [Int] }

// How far a move went, if it ended at a position.
pub spec fn Move.amount(self, end: Int) -> Int {
  match self {
    :priced(split, side) => share_of(split, side, end)
    :free(least, most, low, high) => min(max(end - min(max(end, low), high), least), most)
  }
}

// One side's share of an end: how far a priced move went, or where a combined branch ended.
pub spec fn share_of(split: Split, side: Favored, end: Int) -> Int {
  if side == :part { split.share(end) } else { end - split.share(end) }
}

pub spec fn Record.label(self) -> Int {
  match self {
    :start(label) => label
    :moved(earlier, _) | :added(earlier, _) | :shared(earlier, _, _, _) => earlier.label()
  }
}

pub spec fn Record.move_count(self) -> Int {
  claim result >= 0

  match self {
    :start(_) => 0
    :added(earlier, _) => earlier.move_count()
    :moved(earlier, _) | :shared(earlier, _, _, _) => earlier.move_count() + 1
  }
}

pub spec fn Record.branch_count(self) -> Int {
  claim result >= 0

  match self {
    :start(_) => 0
    :moved(earlier, _) => earlier.branch_count()
    :added(earlier, branch) | :shared(earlier, branch, _, _) =>
      earlier.branch_count() + 1 + branch.branch_count()
  }
}

// The plan's own positions, on the way to an end.
pub spec fn Record.positions(self, end: Int) -> [Int] {
  claim result.size == @move_count() + 1 and result[result.size - 1] == end

  match self {
    :start(_) => [end]
    :moved(earlier, move) => earlier.positions(end - move.amount(end)) + [end]
    :added(earlier, _) => earlier.positions(end)
    :shared(earlier, _, split, side) => earlier.positions(end - share_of(split, side, end)) + [end]
  }
}

pub spec fn Record.path(self, end: Int) -> Path {
  Path { label: @label(), positions: @positions(end) }
}

// The paths of the plans that it took in.
pub spec fn Record.branches(self, end: Int) -> [Path] {
  claim result.size == @branch_count()

  match self {
    :start(_) => []
    :moved(earlier, move) => earlier.branches(end - move.amount(end))
    :added(earlier, branch) => earlier.branches(end) + [branch.path(end)] + branch.branches(end)
    :shared(earlier, branch, split, side) => {
      share = share_of(split, side, end)
      earlier.branches(end - share) + [branch.path(share)] + branch.branches(share)
    }
  }
}

// Every position on the way to an end is within the limit.
pub spec fn Record.fits(self, end: Int) -> Bool {
  claim if result { is_within_limit(end) }

  is_within_limit(end) and match self {
    :start(_) => true
    :moved(earlier, move) => earlier.fits(end - move.amount(end))
    :added(earlier, branch) => earlier.fits(end) and branch.fits(end)
    :shared(earlier, branch, split, side) => {
      share = share_of(split, side, end)
      earlier.fits(end - share) and branch.fits(share)
    }
  }
}
