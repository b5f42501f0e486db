// The choices that a plan gives back when it's traced.
import ./record { Path }

// A cheapest sequence of choices. `positions` has the start, and then where each move ends.
//
// `branches` has a route for each plan that was merged in. They're in the order that they were
// merged, and each is followed by its own branches.
pub data Trace { cost: i128, positions: List<Int>, branches: List<Route> }

// The positions that one plan went through: its start, and then where each of its moves ends.
pub data Route { label: Int, positions: List<Int> }

pub spec fn paths_of(routes: [Route]) -> [Path] {
  routes.map(route => Path { label: route.label, positions: route.positions })
}
