// What each route pays for its own curves adds up to what the whole plan pays.
part of bill

spec fn own_cost(story: Story, positions: [Int]) -> Int {
  opaque

  here = positions.get(story.move_count()) else 0
  match story {
    :start(_, costs) => costs.cost(here)
    :charged(earlier, penalty) => own_cost(earlier, positions) + penalty.cost(here)
    :moved(earlier, price) =>
      own_cost(earlier, positions) + price.cost(here - (positions.get(earlier.move_count()) else 0))
    :added(earlier, _) | :combined(earlier, _) => own_cost(earlier, positions)
  }
}

// What the first few of some routes pay.
spec fn routes_cost(stories: [Story], paths: [Path], count: Int) -> Int {
  opaque

  decreases max(count, 0)

  if not 0 < count <= min(stories.size, paths.size) { return 0 }
  routes_cost(stories, paths, count - 1) + own_cost(stories[count - 1], paths[count - 1].positions)
}

proof fn routes_cost_of_join(a: [Story], b: [Story], paths: [Path], count: Int) {
  require paths.size == a.size + b.size, 0 <= count <= paths.size
  decreases count
  claim routes_cost(a + b, paths, count)
    == routes_cost(a, paths[..a.size], min(count, a.size))
      + routes_cost(b, paths[a.size..], count - a.size)

  if count > 0 { routes_cost_of_join(a, b, paths, count - 1) }
}

proof fn paid_by_routes(story: Story, positions: [Int], paths: [Path]) {
  require story.move_count() < positions.size

  spec own = positions[..story.move_count() + 1]

  require story.paid(own, paths) is not none

  claim story.paid(own, paths)
    == own_cost(story, positions) + routes_cost(story.branches(), paths, paths.size)

  match story {
    :start(_, _) => {}
    :charged(earlier, _) | :moved(earlier, _) => paid_by_routes(earlier, positions, paths)
    :added(earlier, branch) | :combined(earlier, branch) => {
      spec count = earlier.branch_count()
      spec (stops, inner) = (paths[count].positions, paths[count + 1..])
      paid_by_routes(earlier, positions, paths[..count])
      paid_sizes(branch, stops, inner)
      prove stops[..branch.move_count() + 1] == stops and paths[count..][1..] == inner
      paid_by_routes(branch, stops, inner)
      routes_cost_of_join(earlier.branches(), [branch] + branch.branches(), paths, paths.size)
      routes_cost_of_join([branch], branch.branches(), paths[count..], paths.size - count)
    }
  }
}

proof fn trace_is_paid(story: Story, positions: [Int], paths: [Path]) {
  require story.paid(positions, paths) is not none
  claim paths.size == story.branch_count()
  claim story.paid(positions, paths)
    == own_cost(story, positions) + routes_cost(story.branches(), paths, paths.size)

  paid_sizes(story, positions, paths)
  paid_by_routes(story, positions, paths)
}

// A walk back through a route has come to `rest`, with some penalties to settle at its stop.
spec fn is_billed_back_to(
  bill: [Charges],
  story: Story,
  rest: Story,
  positions: [Int],
  penalties: Int,
) -> Bool {
  every stop, charges in bill {
    whole = charged_at(story, positions, stop)
    left = charged_at(rest, positions, stop)
    if stop > rest.move_count() {
      charges.price == whole.0 and charges.penalties == whole.1
    } else {
      charges.price == 0
        and charges.penalties == 0
        and whole.0 == left.0
        and whole.1 == left.1 + if stop == rest.move_count() { penalties } else { 0 }
    }
  }
}
