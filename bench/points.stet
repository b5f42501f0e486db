// Times making a curve from a million points, and checks its costs and its bends.
import convex { Curve }
import random
import ./harness { check, timed }

const count = 1_000_000

// Returns points that are `width` apart, with a slope that grows by `rise` at each.
fn bowl(width: Int, rise: Int) -> List<(Int, i128)> {
  List.filled_by(count, at => {
    offset = at - count / 2
    (offset * width, i128(offset * (offset + 1) / 2) * width * rise)
  })
}

fn time_curve(name: Str, points: [(Int, i128)], bend_count: Int) {
  curve = timed(name, () => Curve.from_points(points)).answer
  check(curve.bends().size == bend_count, "{bend_count} bends")
  check(points.all(((position, cost)) => curve.cost_at(position) == cost), "each point's cost")
}

fn main() {
  var rng = random.new(1)
  huge = 7_000_000_000_000
  for (name, width, rise) in [("narrow", 1, 1), ("wide", huge, huge), ("flat", 1000, 0)] {
    var points = bowl(width, rise)
    bend_count = if rise == 0 { 2 } else { count }
    time_curve("{name}, in order,", points, bend_count)
    rng.shuffle(edit points)
    time_curve("{name}, shuffled,", points, bend_count)
  }
}
