// Everything that an explained plan has been told, so that its questions can go through it again.
import ./curve { Curve }
import ./place { NoSuchPlace, Place }
import ./step { Axis }

// A merge along :position charges for the current stop, and one along :slope is a move.
pub type Operation =
  | start(Int, Box<Curve>)   // The plan's label, and its starting costs.
  | curve(Axis, Box<Curve>)  // A merge of a penalty or a price.
  | branch(Axis)             // A merge of the plan whose entries come just before this one.

// An operation, and counts of what its plan had once it was done. The size is in entries.
pub data Entry { operation: Operation, size: Int, moves: Int, branches: Int }

// A merged plan's entries are in the same queue, so that nothing recurses however deeply plans are
// merged. The routes start in the order that a trace lists them.
pub type Ledger { pub readonly entries: Deque<Entry> }

// One route's plan, as it was just after the entry at an index.
pub data Stage { at: Int, route: Int }

pub fn Ledger.new(take costs: Curve, label: Int) -> Ledger {
  start = Entry { operation: :start(label, Box.of(costs)), size: 1, moves: 0, branches: 0 }
  Ledger { entries: Deque.of([start]) }
}

pub fn Ledger.record_curve(edit self, axis: Axis, take curve: Curve) {
  Entry { size, moves, branches, .. } = @entries[@entries.size - 1]
  @entries.push_back(Entry {
    operation: :curve(axis, Box.of(curve)),
    size: size + 1,
    moves: moves + Int(axis == :slope),
    branches,
  })
}

pub fn Ledger.record_branch(edit self, axis: Axis, take branch: Ledger) {
  own = @entries[@entries.size - 1]
  taken = branch.entries[branch.entries.size - 1]
  entry = Entry {
    operation: :branch(axis),
    size: own.size + taken.size + 1,
    moves: own.moves + Int(axis == :slope),
    branches: own.branches + taken.branches + 1,
  }

  append(edit @entries, take branch.entries)
  @entries.push_back(entry)
}

// Returns the stage that the whole plan has come to.
pub fn Ledger.latest(self) -> Stage { Stage { at: @entries.size - 1, route: 0 } }

// Returns the same route's stage before a merge.
pub fn Ledger.earlier(self, stage: Stage) -> Stage {
  skipped = if @entries[stage.at].operation is :branch(_) { @entries[stage.at - 1].size } else { 0 }
  Stage { ..stage, at: stage.at - 1 - skipped }
}

// Returns the last stage of the branch that a merge took in.
pub fn Ledger.branch(self, stage: Stage) -> Stage {
  Stage { at: stage.at - 1, route: stage.route + @entries[@earlier(stage).at].branches + 1 }
}

// Returns the stop that a route is at.
pub fn Ledger.stop(self, stage: Stage) -> Place {
  Place.stop(@entries[stage.at].moves, stage.route)
}

// Returns a route's latest move.
pub fn Ledger.move(self, stage: Stage) -> Place {
  Place.move(@entries[stage.at].moves, stage.route)
}

// Fails at the first of some places that the plan doesn't have.
pub fn Ledger.check_places(self, places: [Place]) fails NoSuchPlace {
  if places.is_empty() { return }

  ends = @route_ends()
  for place in places {
    end = ends.get(place.route) else fail NoSuchPlace { place }
    first = if place.kind == :stop { 0 } else { 1 }
    if not first <= place.number <= @entries[end.at].moves { fail NoSuchPlace { place } }
  }
}

// Returns the last stage of each route, in the order that a trace lists them.
pub fn Ledger.route_ends(self) -> List<Stage> {
  var ends = List<Stage>(), waiting: List<Stage> = [@latest()]
  while waiting.pop() is some(end) {
    ends.push(end)
    var stage = end
    while @entries[stage.at].operation is not :start(_, _) {
      if @entries[stage.at].operation is :branch(_) { waiting.push(@branch(stage)) }
      stage = @earlier(stage)
    }
  }

  ends
}

// Moves whichever queue is shorter, so that a long one isn't moved again for each small merge.
fn append(edit entries: Deque<Entry>, take others: Deque<Entry>) {
  if others.size > entries.size {
    swap(edit entries, edit others)
    while others.pop_back() is some(entry) { entries.push_front(entry) }
  } else {
    while others.pop_front() is some(entry) { entries.push_back(entry) }
  }
}
