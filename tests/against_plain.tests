// Runs the same operations on a plan, on a curve and on the plain version. Every answer has to be
// the same, including each refusal and the choice that's made in each tie.
import convex { Curve, Plan, max_coordinate }
import random { Rng }
import ./support/draws { Draws }
import ./support/outcomes { outcome, refusal }
import ./support/plain_curve { PlainCurve }
import ./support/plain_plan { PlainPlan }

type Twins { plan: Plan, curve: Curve, plain: PlainPlan }

// The constructors have tests of their own, so this trusts the bends of a new curve.
fn plain(curve: Curve) -> PlainCurve {
  if curve.bends().size > 0 { return PlainCurve.with_bends(curve.bends()) }

  (some(at_zero), some(at_one)) = (curve.cost_at(0), curve.cost_at(1)) else panic("it's a line")
  PlainCurve.linear(Int(at_one - at_zero), at_zero)
}

fn Twins.new(start: Curve, label: Int = 0) -> Twins {
  Twins { plan: Plan.new(start, label), curve: start, plain: PlainPlan.new(plain(start), label) }
}

fn Twins.add(edit self, penalty: Curve) {
  expected = refusal(() => @plain.add(plain(penalty)))
  expect refusal(() => @plan.add(penalty)) == expected
  expect refusal(() => @curve.add(penalty)) == expected
}

fn Twins.combine(edit self, price: Curve) {
  expected = refusal(() => @plain.combine(plain(price)))
  expect refusal(() => @plan.combine(price)) == expected
  expect refusal(() => @curve.combine(price)) == expected
}

fn Twins.restrict(edit self, low: Int?, high: Int?) {
  expected = refusal(() => @plain.add(plain(Curve.between(low, high))))
  expect refusal(() => @plan.restrict(low, high)) == expected
  expect refusal(() => @curve.restrict(low, high)) == expected
}

fn Twins.allow_move(edit self, least: Int?, most: Int?) {
  expected = refusal(() => @plain.combine(plain(Curve.between(least, most))))
  expect refusal(() => @plan.allow_move(least, most)) == expected
  expect refusal(() => @curve.allow_move(least, most)) == expected
}

fn Twins.shift(edit self, amount: Int) {
  expected = refusal(() => @plain.combine(plain(Curve.only_at(amount))))
  expect refusal(() => @plan.shift(amount)) == expected
  expect refusal(() => @curve.shift(amount)) == expected
}

fn Twins.add_plan(edit self, branch: Twins) {
  expected = refusal(() => @plain.add_plan(branch.plain))
  expect refusal(() => @plan.add_plan(branch.plan)) == expected
  expect refusal(() => @curve.add(branch.curve)) == expected
}

fn Twins.combine_plan(edit self, branch: Twins) {
  expected = refusal(() => @plain.combine_plan(branch.plain))
  expect refusal(() => @plan.combine_plan(branch.plan)) == expected
  expect refusal(() => @curve.combine(branch.curve)) == expected
}

fn Twins.expect_agreement(self, edit rng: Rng) {
  bends = @plain.costs.bends()
  lowest = outcome(() => @plain.costs.lowest())
  expect @plan.costs.bends() == bends and @curve.bends() == bends
  expect outcome(() => @plan.costs.lowest()) == lowest and outcome(() => @curve.lowest()) == lowest

  var ends: List<Int> = [0, -max_coordinate, max_coordinate, Int.min_value(), Int.max_value()]
  if lowest is :answer(found) { ends.push(found.positions.nearest(0)) }
  for _ in 0..min(bends.size, 4) {
    at = rng.below(bends.size)
    ends.push(bends[at].position + rng.between(-1, 1))
    ends.push(rng.between(bends[max(at - 1, 0)].position, bends[at].position))
  }

  for end in ends {
    expect @plan.costs.cost_at(end) == @plain.costs.cost_at(end)
    expect @curve.cost_at(end) == @plain.costs.cost_at(end)
    expect outcome(() => @plan.trace_to(end)) == outcome(() => @plain.trace_to(end))
  }
}

fn Draws.change(edit self, edit twins: Twins) {
  (low, high) = @bounds()
  match @rng.below(8) {
    0 => twins.restrict(low, high)
    1 => twins.shift(@position())
    2 | 3 => twins.allow_move(low, high)
    4 | 5 => twins.combine(@shape())
    else => twins.add(@shape())
  }
}

// A plan of up to `depth` levels of branches.
fn Draws.plan(edit self, depth: Int) -> Twins {
  var twins = Twins.new(@shape(), label: @position())
  for _ in 0..@rng.below(12) {
    match if depth > 0 { @rng.below(6) } else { 2 } {
      0 => twins.add_plan(@plan(depth - 1))
      1 => twins.combine_plan(@plan(depth - 1))
      else => @change(edit twins)
    }
  }

  twins
}

// A penalty and a move, and so one or two more bends, for each reading.
fn Draws.smooth(edit self, edit twins: Twins, readings: Int, noise: Int) {
  (wide, steep) = (min(@wide, 1_000_000_000_000), min(@steep, 1_000_000_000_000))
  var level = 0
  for _ in 0..readings {
    level += @rng.between(-3, 3)
    twins.allow_move(-4 * wide, 4 * wide)
    target = level + @rng.between(-noise, noise)
    twins.add(Curve.distance(target * wide, @rng.between(1, 4) * steep))
  }
}

test "each operation agrees with the plain version" (seed: Int) {
  var draws = Draws.new(seed, spread: 4), twins = Twins.new(draws.shape())
  for _ in 0..25 {
    draws.change(edit twins)
    twins.expect_agreement(edit draws.rng)
  }
}

test "trees of plans agree with the plain version" (seed: Int) {
  var draws = Draws.new(seed, spread: 6)
  draws.plan(depth: 2).expect_agreement(edit draws.rng)
}

test "operations on hundreds of bends agree with the plain version" (seed: Int) {
  var draws = Draws.new(seed, spread: 1000), twins = Twins.new(draws.table(700))
  for _ in 0..8 {
    match draws.rng.below(6) {
      0 => twins.combine_plan(Twins.new(draws.table(draws.rng.below(900))))
      1 => twins.add_plan(Twins.new(draws.table(draws.rng.below(900))))
      else => draws.change(edit twins)
    }

    twins.expect_agreement(edit draws.rng)
  }
}

test "a move at a price with more bends than the plan agrees with the plain version" (seed: Int) {
  var draws = Draws.new(seed, spread: 100), twins = draws.plan(depth: 0)
  var price = draws.table(200)
  if draws.rng.below(2) == 0 { _ = refusal(() => price.combine(draws.shape())) }
  twins.combine(price)
  draws.change(edit twins)
  twins.expect_agreement(edit draws.rng)
}

test "stock plans agree with the plain version" {
  var rng = random.new(each(1..3)), twins = Twins.new(Curve.only_at(0))
  warehouse = each(10_000_000, 1_000_000_000)
  for _ in 0..200 {
    var production = Curve.linear(500 + rng.below(500))
    production.add(Curve.excess(200_000 + rng.below(200_000), weight: rng.below(300)))
    production.add(Curve.excess(500_000 + rng.below(200_000), weight: rng.below(300)))
    production.restrict(0, 900_000)
    twins.combine(production)
    twins.shift(-rng.below(800_000))
    twins.restrict(0, warehouse)
    twins.add(Curve.linear(3))
    twins.add(Curve.shortfall(700_000, weight: 40))
  }

  twins.expect_agreement(edit rng)
}

test "smoothed signals agree with the plain version, and so do changes to them" {
  var draws = Draws.new(each(1..5), spread: 1000), twins = Twins.new(Curve.flat())
  draws.smooth(edit twins, readings: 600, noise: each(20, 5000))
  for _ in 0..5 {
    twins.expect_agreement(edit draws.rng)
    draws.change(edit twins)
  }
}

test "a shared order agrees with the plain version" {
  var draws = Draws.new(each(1..4), spread: each(200, 1_000_000))
  var twins = Twins.new(Curve.only_at(0))
  for label in 0..12 { twins.combine_plan(Twins.new(draws.table(500), label)) }
  twins.expect_agreement(edit draws.rng)
}

// Each has enough moves for its history to be packed, and few enough bends to be quick.
fn Draws.long_plan(edit self, moves: Int) -> Twins {
  var twins = Twins.new(Curve.distance(0), label: moves)
  for at in 0..moves {
    twins.allow_move(-(1 + at / 100 % 3) * @wide, @wide)
    twins.add(Curve.distance(@position(), 1 + @rng.below(3)))
    twins.restrict(-@spread * @wide, @spread * @wide)
    if at % 50 == 0 { twins.combine(Curve.from_table(-1, [@rng.below(3), 0, 1])) }
  }

  twins
}

test "long histories agree with the plain version, whichever is merged into which" {
  var draws = Draws { rng: random.new(1), spread: 4, wide: each(1, 1 << 20, 1 << 40), steep: 1 }
  var twins = draws.long_plan(2100)
  twins.combine_plan(draws.long_plan(2500))
  twins.allow_move(-1, 1)
  twins.add_plan(draws.long_plan(2100))
  twins.allow_move(-1, 1)
  twins.expect_agreement(edit draws.rng)
}

test "a curve of thousands of bends agrees with the plain version as it's cut down" (seed: Int) {
  var draws = Draws.new(seed, spread: 100_000), twins = Twins.new(draws.table(2500))
  for _ in 0..4 {
    bends = twins.curve.bends()
    twins.restrict(bends[draws.rng.below(bends.size / 2 + 1)].position, none)
    twins.restrict(none, bends[bends.size - 1 - draws.rng.below(bends.size / 3 + 1)].position)
    twins.combine(draws.table(draws.rng.below(300)))
    twins.expect_agreement(edit draws.rng)
  }
}
