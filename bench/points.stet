// Times making a curve from a million points, and checks its costs and its bends.
import convex { Curve }
import random

const count = 1_000_000

// Returns points that are `width` apart, with a slope that grows by `rise` at each.
fn bowl(width: Int, rise: Int) -> List<(Int, i128)> {
  List.filled_by(count, at => {
    offset = at - count / 2
    (offset * width, i128(offset * (offset + 1) / 2) * width * rise)
  })
}

fn check(name: Str, points: [(Int, i128)], bend_count: Int) {
  start = Clock.monotonic()
  curve = Curve.from_points(points)
  Console.print("{name} took {(Clock.monotonic() - start).ms()} ms")

  if curve.bends().size != bend_count
      or points.any(((position, cost)) => curve.cost_at(position) != cost) {
    panic("the curve doesn't match its points")
  }
}

fn main() {
  var rng = random.new(1)
  huge = 7_000_000_000_000
  for (name, width, rise) in [("narrow", 1, 1), ("wide", huge, huge), ("flat", 1000, 0)] {
    var points = bowl(width, rise)
    bend_count = if rise == 0 { 2 } else { count }
    check("{name}, in order,", points, bend_count)
    rng.shuffle(edit points)
    check("{name}, shuffled,", points, bend_count)
  }
}
