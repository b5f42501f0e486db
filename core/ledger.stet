// Everything that an explained plan has been told, so that its questions can go through it again.
import ./choices { Choices, choices_of, pinned_values }
import ./curve { Curve }
import ./place { NoSuchPlace, Pin, Place }
import ./scope { Merge }
import ./step { Axis }
import ./story { Story }

part proofs/ledger

// A merge along :position charges for the current stop, and one along :slope is a move.
pub type Operation =
  | start(Int, Frozen<Curve>)   // The plan's label, and its starting costs.
  | curve(Axis, Frozen<Curve>)  // A merge of a penalty or a price.
  | branch(Axis)                // A merge of the plan whose entries come just before this one.

// An operation, and counts of what its plan had once it was done. The size is in entries.
pub data Entry {
  operation: Operation,
  size: Int,
  moves: Int,
  branches: Int,
  story: ProofOnly<Story>,
}

// A merged plan's entries are in the same queue, so that nothing recurses however deeply plans are
// merged. The routes start in the order that a trace lists them.
//
// Entries that were given the same long curve all share the one in `long_curves`.
pub type Ledger { pub readonly entries: Deque<Entry>, long_curves: Set<Frozen<Curve>> }
  claim @entries.size > 0 and are_sound(@entries.items())
  claim @entries[@entries.size - 1].size == @entries.size

// One route's plan, as it was just after the entry at an index.
pub data Stage { at: Int, route: Int }

pub spec fn Ledger.story(self) -> Story { @entries[@entries.size - 1].story }

pub spec fn Ledger.has_stage(self, stage: Stage) -> Bool { 0 <= stage.at < @entries.size }

pub spec fn Ledger.story_at(self, stage: Stage) -> Story {
  require @has_stage(stage)

  @entries[stage.at].story
}

// The route that an entry belongs to.
pub spec fn Ledger.route_at(self, at: Int) -> Int {
  opaque

  decreases max(at, 0)

  entry = @entries.get(at) else return 0
  parent = at - entry.size
  if 0 <= parent < at { @route_at(parent) + @entries[parent].branches + 1 } else { 0 }
}

pub spec fn Ledger.has_route_of(self, stage: Stage) -> Bool {
  @has_stage(stage) and stage.route == @route_at(stage.at)
}

pub spec fn Ledger.choices(self, at: Int, pins: [Pin]) -> Choices {
  require 0 <= at < @entries.size

  choices_of(@entries[at].story, @route_at(at), pins)
}

pub spec fn Ledger.before(self, at: Int) -> Int {
  require 0 < at < @entries.size

  at - 1 - if @entries[at].operation is :branch(_) { @entries[at - 1].size } else { 0 }
}

// An entry's merge, or none if it's a start.
pub spec fn Ledger.merge_at(self, at: Int, pins: [Pin]) -> Merge? {
  opaque

  if not 0 < at < @entries.size or not 0 <= @before(at) < at { return none }
  (axis, offered) = match @entries[at].operation {
    :start(_, _) => return none
    :curve(along, curve) => (along, Choices.priced(curve.outline()))
    :branch(along) => (along, @choices(at - 1, pins))
  }

  (number, route) = (@entries[at].moves, @route_at(at))
  Merge {
    axis,
    own: @choices(@before(at), pins),
    offered,
    move: if axis == :slope { pinned_values(pins, :move, number, route) } else { [] },
    stop: if axis == :slope { pinned_values(pins, :stop, number, route) } else { [] },
  }
}

pub fn Ledger.new(take costs: Curve, label: Int) -> Ledger {
  spec story = Story.start(label, (old costs).outline())

  claim result.story() == story

  operation = Operation.start(label, Frozen.of(costs))
  start = Entry { operation, size: 1, moves: 0, branches: 0, story: proof_only(story) }
  var long_curves = Set<Frozen<Curve>>()
  entries = Deque.of([start.sharing(edit long_curves)])
  Ledger { entries, long_curves }
}

pub fn Ledger.record_curve(edit self, axis: Axis, take curve: Curve) {
  spec story = (old self).story().with_curve(axis, (old curve).outline())

  claim @story() == story

  Entry { size, moves, branches, .. } = @entries[@entries.size - 1]
  entry = Entry {
    operation: :curve(axis, Frozen.of(curve)),
    size: size + 1,
    moves: moves + Int(axis == :slope),
    branches,
    story: proof_only(story),
  }

  @entries.push_back(entry.sharing(edit @long_curves))
}

pub fn Ledger.record_branch(edit self, axis: Axis, take branch: Ledger) {
  spec story = (old self).story().with_branch(axis, (old branch).story())

  claim @story() == story

  own = @entries[@entries.size - 1]
  taken = branch.entries[branch.entries.size - 1]
  entry = Entry {
    operation: :branch(axis),
    size: own.size + taken.size + 1,
    moves: own.moves + Int(axis == :slope),
    branches: own.branches + taken.branches + 1,
    story: proof_only(story),
  }

  append(edit @entries, edit @long_curves, branch)
  @entries.push_back(entry)
}

pub fn Ledger.has_long_curves(self) -> Bool { not @long_curves.is_empty() }

// Returns the stage that the whole plan has come to.
pub fn Ledger.latest(self) -> Stage { Stage { at: @entries.size - 1, route: 0 } }

// Returns the axis of the merge that a stage ends with.
pub fn Ledger.merge_axis(self, stage: Stage) -> Axis {
  :curve(axis, _) | :branch(axis) = @entries[stage.at].operation else panic("the entry is a merge")
  axis
}

// Returns the same route's stage before a merge.
pub fn Ledger.earlier(self, stage: Stage) -> Stage {
  skipped = if @entries[stage.at].operation is :branch(_) { @entries[stage.at - 1].size } else { 0 }
  Stage { ..stage, at: stage.at - 1 - skipped }
}

// Returns the last stage of the branch that a merge took in.
pub fn Ledger.branch(self, stage: Stage) -> Stage {
  Stage { at: stage.at - 1, route: @next_route(@earlier(stage)) }
}

// Returns the route of the next branch that a route takes in after a stage. It follows that route
// and all of its branches so far.
pub fn Ledger.next_route(self, stage: Stage) -> Int {
  stage.route + @entries[stage.at].branches + 1
}

// Returns the stop that a route is at.
pub fn Ledger.stop(self, stage: Stage) -> Place {
  Place.stop(@entries[stage.at].moves, stage.route)
}

// Returns a route's latest move.
pub fn Ledger.move(self, stage: Stage) -> Place {
  Place.move(@entries[stage.at].moves, stage.route)
}

// Returns the route that each entry belongs to.
pub fn Ledger.routes(self) -> List<Int> {
  claim result.size == @entries.size and every at, route in result { route == @route_at(at) }

  var routes = List<Int>()
  routes.reserve_exact(@entries.size)
  for at in 0..@entries.size {
    // A branch's entries begin just after one of the route that takes it in.
    parent = at - @entries[at].size
    route = if parent < 0 { 0 } else { @next_route(Stage { at: parent, route: routes[parent] }) }
    routes.push(route)
  }

  routes
}

// Fails at the first place that the plan doesn't have, of some places and then those of some pins.
pub fn Ledger.check_places(self, places: [Place], pins: [Pin]) fails NoSuchPlace {
  if places.is_empty() and pins.is_empty() { return }

  ends = @route_ends()
  for place in places { @check_place(place, ends) }
  for pin in pins { @check_place(pin.place, ends) }
}

fn Ledger.check_place(self, place: Place, ends: [Stage]) fails NoSuchPlace {
  end = ends.get(place.route) else fail NoSuchPlace { place }
  first = if place.kind == :stop { 0 } else { 1 }
  if not first <= place.number <= @entries[end.at].moves { fail NoSuchPlace { place } }
}

// Returns the last stage of each route, in the order that a trace lists them.
pub fn Ledger.route_ends(self) -> List<Stage> {
  spec routes = @story().routes()

  claim result.size == routes.size and @are_first_of(result, routes)

  var ends = List<Stage>(), waiting: List<Stage> = [@latest()]
  proof one_more_waits(self, [], waiting[0])
  while waiting.pop() is some(end) {
    invariant @are_first_of(ends, routes) and every each in waiting { @has_stage(each) }
    invariant routes[ends.size..] == routes_left(self, waiting)

    proof one_more_waits(self, waiting, end)
    ends.push(end)
    var stage = end
    while @entries[stage.at].operation is not :start(_, _) {
      invariant @has_stage(stage) and every each in waiting { @has_stage(each) }
      invariant @are_first_of(ends, routes)
      invariant routes[ends.size..] == @story_at(stage).branches() + routes_left(self, waiting)

      proof entry_is_sound(self, stage.at)
      if @entries[stage.at].operation is :branch(_) {
        branch = @branch(stage)
        proof one_more_waits(self, waiting, branch)
        waiting.push(branch)
      }

      stage = @earlier(stage)
    }

    proof entry_is_sound(self, stage.at)
  }

  ends
}

// Some stages have the first few of these stories.
pub spec fn Ledger.are_first_of(self, stages: [Stage], stories: [Story]) -> Bool {
  stages.size <= stories.size
    and every at, stage in stages { @has_stage(stage) and @story_at(stage) == stories[at] }
}

// Moves whichever queue is shorter, so that a long one isn't moved again for each small merge.
fn append(edit entries: Deque<Entry>, edit long_curves: Set<Frozen<Curve>>, take branch: Ledger) {
  spec all = (old entries).items() + (old branch).entries.items()

  claim identical(entries.items(), all)

  Ledger { entries: taken, long_curves: taken_curves } = take branch
  var others = taken
  if others.size > entries.size {
    swap(edit entries, edit others)
    long_curves = taken_curves
    while others.pop_back() is some(entry) {
      invariant identical(others.items() + entries.items(), all)

      entries.push_front(entry.sharing(edit long_curves))
    }
  } else {
    while others.pop_front() is some(entry) { entries.push_back(entry.sharing(edit long_curves)) }
  }
}

// If an entry's curve is long, this swaps it for an equal one from a set, or else adds it there.
fn Entry.sharing(take self, edit long_curves: Set<Frozen<Curve>>) -> Entry {
  claim identical(result, old self)

  if edit @operation is :start(_, curve) | :curve(_, curve) and curve.is_long() {
    if long_curves.position(curve) is some(at) {
      curve = long_curves.key_at(at)
    } else {
      long_curves.add(curve)
    }
  }

  self
}
