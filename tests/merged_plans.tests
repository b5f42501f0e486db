// Traces through trees of plans.
import convex { Curve, Plan, Route }
import ./support/recipes { Recipe }

// Each plan is merged into an earlier one, from the last to the second.
data Member { recipe: Recipe, parent: u8, is_combined: Bool }
type Members = List<Member> where 2 <= it.size <= 5

// Returns the first member's plan, and for each member, the others that it took in.
fn build_tree(edit members: [Member]) -> (Plan, List<List<Int>>) {
  var plans = List<Plan>(), children = List.filled(members.size, List<Int>())
  for label, edit member in members { plans.push(member.recipe.build(label)) }
  for child in reverse 1..members.size {
    parent = members[child].parent % child
    branch = plans.remove(child)
    {
      if members[child].is_combined {
        plans[parent].combine_plan(branch)
      } else {
        plans[parent].add_plan(branch)
      }
    } catch _ {
      continue
    }

    children[parent].push(child)
  }

  (plans[0], children)
}

test "the routes of merged plans meet, obey their limits and add up" (generated: Members) {
  var members = copy generated
  (plan, children) = build_tree(edit members[..])
  for end in -12..=12 {
    cost = plan.costs.cost_at(end) else continue
    traced = plan.trace_to(end)
    expect traced.cost == cost and traced.positions.last() == end

    var routes = Map.of(traced.branches, route => (route.label, route.positions)), total = 0
    routes[0] = traced.positions
    for label, positions in routes {
      var at = positions.size - 1
      for child in reverse children[label] {
        child_end = routes.get(child)?.last()
        if members[child].is_combined {
          expect child_end == positions[at] - positions[at - 1]
          at -= 1
        } else {
          expect child_end == positions[at]
        }
      }

      total += members[label].recipe.price(positions[..at + 1]) else panic("a limit was broken")
    }

    expect total == cost
  }
}

test "merged plans cost what their merged curves do" {
  (near, far) = (Curve.from_table(0, [5, 2, 1, 3]), Curve.distance(6, 2))
  var curve = copy near, plan = Plan.new(near)
  curve.combine(far)
  plan.combine_plan(Plan.new(far))
  curve.add(near)
  plan.add_plan(Plan.new(near))
  expect plan.costs.bends() == curve.bends()
}

test "branches are listed as they were merged, each before its own" {
  var first = Plan.new(Curve.only_at(1), label: 10)
  first.combine_plan(Plan.new(Curve.only_at(2), label: 11))

  var plan = Plan.new(Curve.flat())
  plan.add_plan(first)
  plan.combine_plan(Plan.new(Curve.distance(4), label: 20))
  expect plan.trace().positions == [3, 7]
  expect plan.trace().branches == [
    Route { label: 10, positions: [1, 3] },
    Route { label: 11, positions: [2] },
    Route { label: 20, positions: [4] },
  ]
}

test "in a tie a combined plan ends nearest to 0, whichever has more bends" {
  var plan = Plan.new(Curve.between(0, 9))
  plan.combine_plan(Plan.new(each(Curve.between(1, 3), Curve.from_table(0, [4, 0, 0, 0, 1, 3]))))
  expect plan.trace_to(6).positions == [5, 6]
}

test "plans can be merged more deeply than a stack could go" {
  var plan = Plan.new(Curve.only_at(0))
  for _ in 0..100_000 {
    plan.shift(1)
    var parent = Plan.new(Curve.flat())
    parent.add_plan(plan)
    plan = parent
  }

  traced = plan.trace()
  expect traced.positions == [100_000] and traced.branches.size == 100_000
}
