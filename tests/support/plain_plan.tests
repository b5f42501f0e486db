// The plain version of a plan, which keeps a list of events and every number that they might need.
import convex { Interval, Problem, Route, Trace, max_coordinate }
import ./plain_curve { PlainCurve }

pub type PlainPlan { pub readonly costs: PlainCurve, events: List<Event> }

// A merged plan's events come just before the event that took it in.
type Event = start(Int) | move(List<Pairing>) | added | combined(List<Pairing>)

// Where two combined curves have the same slope. Any position from each makes a cheapest division
// of their sum. The part is the price of a move, or the plan that was taken in.
type Pairing { part: Interval, rest: Interval }

pub fn PlainPlan.new(costs: PlainCurve, label: Int) -> PlainPlan {
  PlainPlan { costs, events: [:start(label)] }
}

pub fn PlainPlan.add(edit self, penalty: PlainCurve) fails Problem {
  @costs = @costs.merged(penalty, :position)
}

pub fn PlainPlan.combine(edit self, price: PlainCurve) fails Problem {
  @events.push(:move(combine(edit @costs, price)))
}

pub fn PlainPlan.add_plan(edit self, branch: PlainPlan) fails Problem {
  @add(branch.costs)
  @events.extend(branch.events)
  @events.push(:added)
}

pub fn PlainPlan.combine_plan(edit self, branch: PlainPlan) fails Problem {
  pairings = combine(edit @costs, branch.costs)
  @events.extend(branch.events)
  @events.push(:combined(pairings))
}

pub fn PlainPlan.trace_to(self, end: Int) -> Trace fails Problem {
  cost = @costs.cost_at(end) else fail :infeasible

  // Each unfinished route is in reverse, and the last is the one that the next event belongs to.
  var unfinished: List<List<Int>> = [[checked(end)]], routes = List<Route>()
  for event in reverse @events {
    var positions = unfinished.pop() else panic("every event comes after its plan's start")
    here = positions[positions.size - 1]
    match event {
      :start(label) => routes.push(Route { label, positions: positions.reversed() })
      :move(pairings) => {
        positions.push(checked(here - share(pairings, here)))
        unfinished.push(positions)
      }
      :added => {
        unfinished.push(positions)
        unfinished.push([here])
      }
      :combined(pairings) => {
        branch_end = checked(share(pairings, here))
        positions.push(checked(here - branch_end))
        unfinished.push(positions)
        unfinished.push([branch_end])
      }
    }
  }

  own = routes.pop() else panic("the first event is a start")
  Trace { cost, positions: own.positions, branches: routes.reversed() }
}

fn combine(edit rest: PlainCurve, part: PlainCurve) -> List<Pairing> fails Problem {
  common = rest.common_extent(part, :slope)
  var slopes = part.coordinates(:slope).filter(slope => common.has(slope))

  // If the rest has none of the part's slopes, the part's share is the same for every total.
  if slopes.is_empty() { slopes.push(common.nearest(0)) }
  pairings = slopes.map(slope => Pairing {
    part: part.positions_with_slope(slope),
    rest: rest.positions_with_slope(slope),
  })

  rest = rest.merged(part, :slope)
  pairings
}

// Of the part's cheapest shares of a total, returns the closest to 0.
fn share(pairings: [Pairing], total: Int) -> Int {
  chosen = pairings.first_where(each => each.reaches(total)) else pairings[pairings.size - 1]
  left_over = Interval {
    low: chosen.rest.high.map(high => total - high),
    high: chosen.rest.low.map(low => total - low),
  }

  chosen.part.nearest(left_over.nearest(0))
}

fn Pairing.reaches(self, total: Int) -> Bool {
  if @part.high is some(part) and @rest.high is some(rest) { total <= part + rest } else { true }
}

fn checked(position: Int) -> Int fails Problem {
  if not -max_coordinate <= position <= max_coordinate { fail :overflow }
  position
}
