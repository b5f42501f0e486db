// How the words on a tape are read as a record.
part of history

// A `FreeMove` whose numbers may be of any size.
spec data Limits { least: Int = 0, most: Int = 0, low: Int = 0 }

spec fn FreeMove.limits(self) -> Limits { Limits { least: @least, most: @most, low: @low } }

spec fn event_of(header: Int) -> Event {
  match max(header, 0) % 8 {
    0 => :start
    1 => :move
    2 => :origin
    3 => :limits
    4 => :same_position
    5 => :own_share
    else => :branch_share
  }
}

// Which side of a priced move's split is the price.
spec fn price_side(event: Event) -> Favored {
  if event == :move { :part } else { :rest }
}

spec fn layout_of(header: Int) -> Layout {
  Layout { turns: min(max(header, 0) / 16, 1 << 56), is_by_ones: max(header, 0) % 16 >= 8 }
}

// Where a split starts that ends some words, if they have one of this layout.
spec fn split_start(words: [Int], layout: Layout) -> Int? {
  start = words.size - layout.size()
  if start >= 0 and layout.can_read(words[start..]) { start } else { none }
}

// Reads the record that ends some words, given the latest free move. Earlier words may be another
// plan's.
spec fn record_in(words: [Int], latest: Limits) -> Record? {
  opaque

  decreases words.size

  size = words.size
  if size < 2 { return none }

  header = words[size - 1]
  if header < 0 {
    if latest.least >= latest.most { return none }
    earlier =
      try record_in(words[..size - 2], Limits { ..latest, low: latest.low - words[size - 2] })
    return :moved(earlier, :free(latest.least, latest.most, latest.low, latest.low - header - 1))
  }

  (event, layout) = (event_of(header), layout_of(header))
  if event == :start { return :start(words[size - 2]) }
  if event is :move | :origin {
    start = try split_start(words[..size - 1], layout)
    return :moved(
      try record_in(words[..start], latest),
      :priced(layout.read(words[start..size - 1]), price_side(event)),
    )
  }

  if size < 4 { return none }
  if event == :limits {
    return record_in(words[..size - 4], Limits {
      least: words[size - 4],
      most: words[size - 3],
      low: latest.low - words[size - 2],
    })
  }

  (own_end, branch_end) = (size - 3 - max(words[size - 2], 0), size - 3 + min(words[size - 2], 0))
  if own_end < 0 or branch_end < 0 { return none }

  branch = try record_in(words[..branch_end], Limits {})
  if branch.move_count() != words[size - 3] { return none }
  if event == :same_position {
    return :added(try record_in(words[..own_end], latest), branch)
  }

  start = try split_start(words[..own_end], layout)
  side = if event == :branch_share { Favored.part } else { Favored.rest }
  :shared(try record_in(words[..start], latest), branch, layout.read(words[start..own_end]), side)
}

// A record reads the same whatever comes before it.
proof fn record_after(others: [Int], words: [Int], latest: Limits) {
  require record_in(words, latest) is not none
  decreases words.size
  claim record_in(others + words, latest) == record_in(words, latest)

  spec (all, size, header) = (others + words, words.size, words[words.size - 1])
  spec (event, layout) = (event_of(header), layout_of(header))
  if header < 0 {
    record_after(others, words[..size - 2], Limits { ..latest, low: latest.low - words[size - 2] })
  } else if event is :move | :origin {
    record_after(others, words[..size - 1 - layout.size()], latest)
  } else if event == :limits {
    record_after(others, words[..size - 4], Limits {
      least: words[size - 4],
      most: words[size - 3],
      low: latest.low - words[size - 2],
    })
  } else if event != :start {
    spec own_end = size - 3 - max(words[size - 2], 0)
    record_after(others, words[..size - 3 + min(words[size - 2], 0)], Limits {})
    if event == :same_position {
      record_after(others, words[..own_end], latest)
    } else {
      record_after(others, words[..own_end - layout.size()], latest)
    }
  }
}

// Until there has been a free move, its limits don't matter.
proof fn limits_are_unused(words: [Int], latest: Limits, other: Limits) {
  require record_in(words, latest) is not none, latest.least >= latest.most, other.low == latest.low
  decreases words.size
  claim record_in(words, other) == record_in(words, latest)

  spec (size, header) = (words.size, words[words.size - 1])
  spec (event, layout) = (event_of(header), layout_of(header))
  if event is :move | :origin {
    limits_are_unused(words[..size - 1 - layout.size()], latest, other)
  } else if event != :start and event != :limits {
    spec own_end = size - 3 - max(words[size - 2], 0)
    limits_are_unused(
      words[..if event == :same_position { own_end } else { own_end - layout.size() }],
      latest,
      other,
    )
  }
}

// The record that's on the tape, apart from its last few words.
spec fn History.record_before(self, unread: Int) -> Record? {
  words = @tape.contents()
  if 0 <= unread <= words.size {
    record_in(words[..words.size - unread], @latest.limits())
  } else {
    none
  }
}

spec fn History.has_counts_of(self, record: Record) -> Bool {
  @moves == record.move_count() and @branches == record.branch_count()
}

pub spec fn History.record(self) -> Record {
  record_in(@tape.contents(), @latest.limits()) else :start(0)
}

pub spec fn History.is_valid(self) -> Bool {
  record_in(@tape.contents(), @latest.limits()) is some(record) and @has_counts_of(record)
}

// A split has been written after the record, for its next event.
pub spec fn History.has_split(self, layout: Layout) -> Bool {
  split_start(@tape.contents(), layout) is not none
    and @record_before(layout.size()) is some(record)
    and @has_counts_of(record)
}

pub spec fn History.record_without(self, layout: Layout) -> Record {
  @record_before(layout.size()) else :start(0)
}

pub spec fn History.split(self, layout: Layout) -> Split {
  words = @tape.contents()
  layout.read(words[max(words.size - layout.size(), 0)..])
}

// A split has been written that divides two curves, and the record is as it was.
pub spec fn History.took_split(
  self,
  was: History,
  layout: Layout,
  part: Outline,
  rest: Outline,
) -> Bool {
  @has_split(layout)
    and @record_without(layout) == was.record()
    and @split(layout).divides(part, rest)
}

spec fn History.has_fields_of(self, other: History) -> Bool {
  @moves == other.moves and @branches == other.branches and @latest == other.latest
}

// Some words end with a branch, beside the plan's own words, and then the two that tell them apart.
spec fn has_branch(words: [Int], own: [Int], branch: Record) -> Bool {
  size = words.size
  if size < 2 { return false }

  (own_end, branch_end) = (size - 2 - max(words[size - 1], 0), size - 2 + min(words[size - 1], 0))
  own_end >= own.size
    and branch_end >= 0
    and words[own_end - own.size..own_end] == own
    and record_in(words[..branch_end], Limits {}) == branch
    and words[size - 2] == branch.move_count()
}

spec fn ends_with_event(now: [Int], was: [Int], event: Event, layout: Layout) -> Bool {
  now.size == was.size + 1
    and now[..was.size] == was
    and now[was.size] >= 0
    and event_of(now[was.size]) == event
    and layout_of(now[was.size]) == layout
}

proof fn merge_was_written(
  own: [Int],
  then: [Int],
  now: [Int],
  latest: Limits,
  branch: Record,
  event: Event,
  layout: Layout,
) {
  require has_branch(then, own, branch), ends_with_event(now, then, event, layout)
  require event == :same_position
    or (event == :own_share or event == :branch_share) and split_start(own, layout) is not none

  spec start = if event == :same_position { own.size } else { own.size - layout.size() }
  spec side = if event == :branch_share { Favored.part } else { Favored.rest }

  require record_in(own[..start], latest) is not none

  spec earlier = record_in(own[..start], latest) else :start(0)
  claim record_in(now, latest)
    == if event == :same_position {
      Record.added(earlier, branch)
    } else {
      Record.shared(earlier, branch, layout.read(own[start..]), side)
    }

  spec size = then.size
  spec (own_end, branch_end) =
    (size - 2 - max(then[size - 1], 0), size - 2 + min(then[size - 1], 0))
  spec others = then[..own_end - own.size]
  record_after(others, own[..start], latest)
}

// What a walk has yet to go back through.
spec fn Walk.record(self, words: [Int]) -> Record? {
  if 0 <= @cursor <= words.size { record_in(words[..@cursor], @latest.limits()) } else { none }
}

spec fn Walk.is_valid(self, words: [Int]) -> Bool {
  @record(words) is some(record)
    and @moves == record.move_count()
    and @moves < @positions.size
    and is_within_limit(@positions[@moves])
}

// The paths that a walk will have found when it's done: its own, and then its branches'.
spec fn Walk.paths(self, words: [Int]) -> [Path] {
  if not 0 <= @moves < @positions.size { return [] }
  paths_from(@record(words) else :start(0), @positions[@moves], @positions[@moves + 1..])
}

spec fn paths_from(record: Record, here: Int, later: [Int]) -> [Path] {
  [Path { label: record.label(), positions: record.positions(here) + later }]
    + record.branches(here)
}

spec fn Walk.fits(self, words: [Int]) -> Bool {
  0 <= @moves < @positions.size and (@record(words) else :start(0)).fits(@positions[@moves])
}

// The walk is at a merge or at its plan's start.
spec fn Walk.has_stopped(self, words: [Int]) -> Bool {
  0 < @cursor <= words.size
    and words[@cursor - 1] >= 0
    and event_of(words[@cursor - 1]) is not :move | :origin | :limits
}

// What the last event before a place on the tape says of the record there.
proof fn last_event(words: [Int], end: Int, latest: Limits) {
  require 0 <= end <= words.size, record_in(words[..end], latest) is not none

  spec record = record_in(words[..end], latest) else :start(0)
  claim end >= 2 and is_last_event(words, end, latest, record)
}

spec fn has_split_at(words: [Int], end: Int, layout: Layout, split: Split) -> Bool {
  start = end - layout.size()
  0 <= start
    and end <= words.size
    and layout.can_read(words[start..end])
    and layout.read(words[start..end]) == split
}

spec fn has_record_at(words: [Int], end: Int, latest: Limits, record: Record) -> Bool {
  0 <= end <= words.size and record_in(words[..end], latest) == record
}

spec fn is_last_event(words: [Int], end: Int, latest: Limits, record: Record) -> Bool {
  require 2 <= end <= words.size

  (header, word) = (words[end - 1], words[end - 2])
  (event, layout) = (event_of(header), layout_of(header))
  if header >= 0 and event == :limits {
    return end >= 4
      and has_record_at(
        words,
        end - 4,
        Limits { least: words[end - 4], most: words[end - 3], low: latest.low - word },
        record,
      )
  }

  own_end = end - 3 - max(word, 0)
  match record {
    :start(label) => header >= 0 and event == :start and label == word
    :moved(earlier, :free(least, most, low, high)) => header < 0
      and Limits { least, most, low } == latest
      and high == low - header - 1
      and has_record_at(words, end - 2, Limits { least, most, low: low - word }, earlier)
    :moved(earlier, :priced(split, side)) => header >= 0
      and event == (if side == :part { :move } else { :origin })
      and has_split_at(words, end - 1, layout, split)
      and has_record_at(words, end - 1 - layout.size(), latest, earlier)
    :added(earlier, branch) => event == :same_position
      and has_branch_at(words, end, branch)
      and has_record_at(words, own_end, latest, earlier)
    :shared(earlier, branch, split, side) => event
        == (if side == :part { :branch_share } else { :own_share })
      and has_branch_at(words, end, branch)
      and has_split_at(words, own_end, layout, split)
      and has_record_at(words, own_end - layout.size(), latest, earlier)
  }
}

spec fn has_branch_at(words: [Int], end: Int, branch: Record) -> Bool {
  3 <= end <= words.size
    and words[end - 1] >= 0
    and words[end - 3] == branch.move_count()
    and has_record_at(words, end - 3 + min(words[end - 2], 0), Limits {}, branch)
}

spec fn waiting_paths(walks: [Walk], words: [Int]) -> [Path] {
  walks.flat_map(walk => walk.paths(words))
}

proof fn one_more_walk(walks: [Walk], walk: Walk, words: [Int]) {
  claim waiting_paths(walks + [walk], words) == waiting_paths(walks, words) + walk.paths(words)
  claim all_fit(walks + [walk], words) == (all_fit(walks, words) and walk.fits(words))
}

spec fn all_fit(walks: [Walk], words: [Int]) -> Bool {
  every walk in walks { walk.fits(words) }
}

proof fn move_was_written(was: [Int], now: [Int], latest: Limits, event: Event, layout: Layout) {
  require event is :move | :origin
  require ends_with_event(now, was, event, layout), split_start(was, layout) is not none

  spec start = was.size - layout.size()
  claim if record_in(was[..start], latest) is some(earlier) {
    record_in(now, latest)
      == Record.moved(earlier, :priced(layout.read(was[start..]), price_side(event)))
  }
}

proof fn move_is_undone(record: Record, end: Int, later: [Int]) {
  require is_within_limit(end)
  claim if record is :moved(earlier, move) {
    from = end - move.amount(end)
    paths_from(record, end, later) == paths_from(earlier, from, [end] + later)
      and record.fits(end) == earlier.fits(from)
      and record.move_count() == earlier.move_count() + 1
  }
}

proof fn merge_is_undone(record: Record, end: Int, later: [Int]) {
  require is_within_limit(end)
  claim if record is :added(earlier, branch) {
    paths_from(record, end, later) == paths_from(earlier, end, later) + paths_from(branch, end, [])
      and record.fits(end) == (earlier.fits(end) and branch.fits(end))
      and record.move_count() == earlier.move_count()
  }

  claim if record is :shared(earlier, branch, split, side) {
    share = share_of(split, side, end)
    paths_from(record, end, later)
        == paths_from(earlier, end - share, [end] + later) + paths_from(branch, share, [])
      and record.fits(end) == (earlier.fits(end - share) and branch.fits(share))
      and record.move_count() == earlier.move_count() + 1
  }
}
