// The moves and merges that made a plan, and the walk back through them.
import ./problem { Problem, checked_coordinate }
import ./split { Split }

// A merged plan's events come just before the merge that took it in. That keeps the history flat,
// so that nothing recurses however deeply plans are merged.
pub type History { events: Deque<Event> }

type Event = start(Int) | move(Split) | merge(Merge)

// How to find where two plans were just before they merged.
pub type Merge =
  | same_position
  | own_share(Split)     // They share the position, and the Split's part is the plan that goes on.
  | branch_share(Split)  // The same, but its part is the plan that was taken in.

// The positions that one plan went through: its start, and then where each of its moves ends.
pub data Route { label: Int, positions: List<Int> }

pub fn History.new(label: Int) -> History {
  var events = Deque<Event>()
  events.push_back(:start(label))
  History { events }
}

pub fn History.record_move(edit self, take split: Split) { @events.push_back(:move(split)) }

// Moves whichever history is shorter, so that a long one isn't moved again for each small merge.
pub fn History.record_merge(edit self, take branch: History, take merge: Merge) {
  if branch.events.size > @events.size {
    while @events.pop_back() is some(event) { branch.events.push_front(event) }
    self = branch
  } else {
    while branch.events.pop_front() is some(event) { @events.push_back(event) }
  }

  @events.push_back(:merge(merge))
}

// Returns the plan's own route to a position that it allows, and then those of its branches.
pub fn History.routes_to(self, end: Int) -> List<Route> fails Problem {
  // Each unfinished route is in reverse, and the last is the one that the next event belongs to.
  var unfinished: List<List<Int>> = [[checked_coordinate(end)]], routes = List<Route>()
  for at in reverse 0..@events.size {
    var positions = unfinished.pop() else panic("every event comes after its plan's start")
    here = positions[positions.size - 1]
    match @events[at] {
      :start(label) => {
        positions.reverse()
        routes.push(Route { label, positions })
      }
      :move(split) => {
        positions.push(checked_coordinate(here - split.share(here, preferred: 0)))
        unfinished.push(positions)
      }
      :merge(merge) => {
        branch_end = checked_coordinate(merge.branch_end(here))
        if merge is not :same_position { positions.push(checked_coordinate(here - branch_end)) }
        unfinished.push(positions)
        unfinished.push([branch_end])
      }
    }
  }

  routes.reverse()
  routes
}

fn Merge.branch_end(self, position: Int) -> Int {
  match self {
    :same_position => position
    :own_share(split) => position - split.share(position, preferred: position)
    :branch_share(split) => split.share(position, preferred: 0)
  }
}
