// Parts of a curve or a trace, in forms that are easy to compare.
import convex { Curve, ExplainedTrace }

// Returns the positions within a budget, as text.
pub fn shown_within(curve: Curve, budget: i128) -> Text {
  if curve.within_budget(budget) is some(found) { "{found}" } else { "none" }
}

// Makes a curve from another's bends and outer slopes. There has to be a bend.
pub fn read_back(curve: Curve) -> Curve {
  bends = curve.bends()
  points = bends.map(bend => (bend.position, bend.cost))
  Curve.from_points(points, bends[0].slope_before, bends[bends.size - 1].slope_after)
}

pub fn costs_at(curve: Curve, positions: [Int]) -> List<i128> {
  positions.filter_map(position => curve.cost_at(position))
}

pub fn routes(traced: ExplainedTrace) -> List<List<Int>> {
  [traced.positions] + traced.branches.map(route => route.positions)
}

pub fn prices(traced: ExplainedTrace, route: Int = 0) -> List<i128> {
  traced.bill[route].map(charges => charges.price)
}

pub fn penalties(traced: ExplainedTrace, route: Int = 0) -> List<i128> {
  traced.bill[route].map(charges => charges.penalties)
}
