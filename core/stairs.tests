// Compares a staircase with a plain list that has one entry for each unit of run or rise.
import random
import ./step { End }

// Returns how many units come before a point.
fn units_before(units: [Axis], axis: Axis, offset: Int, end: End) -> Int {
  var at = 0, passed = 0
  while passed < offset {
    if units[at] == axis { passed += 1 }
    at += 1
  }

  while end == :latest and at < units.size and units[at] != axis { at += 1 }
  at
}

fn span_of(units: [Axis]) -> Span {
  var span = Span {}
  for unit in units {
    if unit == :slope {
      span.rise += 1
    } else {
      span.run += 1
      span.area += span.rise
    }
  }

  span
}

fn steps_of(units: [Axis]) -> List<Step> {
  var steps = List<Step>()
  for at, unit in units {
    if at == 0 or (unit == :position and units[at - 1] == :slope) {
      steps.push(Step { run: 0, rise: 0 })
    }

    edit step = steps[steps.size - 1]
    if unit == :position { step.run += 1 } else { step.rise += 1 }
  }

  steps
}

type Pair { stairs: Stairs, size: Step = Step {}, units: List<Axis>, rng: random.Rng }

fn Pair.new(seed: Int) -> Pair {
  Pair { stairs: Stairs.new(), units: [], rng: random.new(seed) }
}

fn Pair.any_point(edit self) -> (Axis, Int) {
  axis = Axis.all[@rng.below(2)]
  (axis, @rng.below(@size.along(axis) + 1))
}

fn Pair.insert(edit self, axis: Axis, offset: Int, length: Int) {
  from = units_before(@units, axis, offset, :earliest)
  to = units_before(@units, axis, offset, :latest)
  if axis == :slope {
    expect @stairs.insert(:slope, offset, length) == (from - offset, to - offset)
    @size.run += length
  } else {
    @stairs.insert(:position, offset, length)
    @size.rise += length
  }

  for _ in 0..length { @units.insert(from, axis.other()) }
}

fn Pair.grow(edit self, pieces: Int) {
  for _ in 0..pieces {
    (axis, offset) = @any_point()
    @insert(axis, offset, 1 + @rng.below(4))
  }
}

fn Pair.keep_before(edit self, axis: Axis, offset: Int) {
  if offset == 0 { return }

  removed = @units.split_off(units_before(@units, axis, offset, :earliest))
  expect @stairs.trim_end(axis, @size.along(axis) - offset) == span_of(removed)
  @size = span_of(@units).size()
}

fn Pair.keep_after(edit self, axis: Axis, offset: Int) {
  if offset == @size.along(axis) { return }

  at = units_before(@units, axis, offset, :latest)
  expect @stairs.trim_start(axis, offset) == span_of(@units[..at])
  @units.remove_range(0, at)
  @size = span_of(@units).size()
}

fn Pair.trim(edit self) {
  (axis, offset) = @any_point()
  if @rng.below(2) == 0 { @keep_before(axis, offset) } else { @keep_after(axis, offset) }
}

fn Pair.expect_agreement(edit self) {
  steps = @stairs.steps()
  whole = span_of(@units)
  expect steps == steps_of(@units)
  expect steps.size <= @stairs.rough_step_count() <= 2 * steps.size + 2 * max_steps
  match @stairs {
    :few(_) => expect @stairs.rough_step_count() == steps.size
    :leaf(_) => expect @stairs.rough_step_count() == max_steps
    :long(_) => {}  // long_stairs.tests counts its leaves.
  }

  first = Point { position: 3, slope: -5, cost: 7 }
  for _ in 0..10 {
    (axis, reach) = @any_point()
    if reach == 0 { continue }

    // The step that reaches so far is the last one of the units up to there.
    at = steps_of(@units[..units_before(@units, axis, reach, :earliest)]).size - 1
    start = span_of(@units[..steps[..at].sum(step => step.run + step.rise)])
    expect @stairs.find(axis, reach) == (start.size(), steps[at])
    if axis == :position and reach < whole.run {
      point = first.after(span_of(@units[..units_before(@units, axis, reach, :earliest)]))
      expect @stairs.cost_at(first, first.after(whole), point.position) == point.cost
    }
  }
}

fn Pair.has_both_sides(self) -> Bool {
  @stairs is :long(long) and min(long.leaf_counts().0, long.leaf_counts().1) > 0
}

test "a short staircase agrees with the list after each piece" (seed: Int) {
  var pair = Pair.new(seed)
  for _ in 0..20 {
    pair.expect_agreement()
    pair.grow(1)
  }
}

test "a staircase with a tree on each side agrees with the list" {
  var pair = Pair.new(each(1, 2))
  for _ in 0..25 {
    pair.grow(100)
    pair.expect_agreement()
  }

  expect pair.has_both_sides()
}

test "the window follows the changes to either end" {
  var pair = Pair.new(1)
  pair.grow(1000)
  for is_forward in [true, false, true] {
    for at in 0..600 {
      axis = Axis.all[at % 2]
      margin = pair.rng.below(9)
      pair.insert(axis, if is_forward { pair.size.along(axis) - margin } else { margin }, 2)
    }

    pair.expect_agreement()
    :long(long) = pair.stairs else panic("it's too long for a leaf")
    (before, after) = long.leaf_counts()
    expect (if is_forward { after } else { before }) < 4
  }
}

test "a batch of runs agrees with putting them in one at a time" {
  var pair = Pair.new(each(1..4))
  pair.grow(each(5, 250, 1500))
  var batched = copy pair.stairs, pieces = List<Piece>()
  for offset in 0..=pair.size.rise {
    if pair.rng.below(3) == 0 { pieces.push(Piece { offset, length: 1 + pair.rng.below(3) }) }
  }

  batched.insert_runs(edit pieces)
  for piece in pieces {
    shared = pair.stairs.insert(:slope, piece.offset, piece.length)
    expect shared == piece.shared
  }

  expect batched.runs(0) == pair.stairs.runs(0)
}

test "a staircase can be trimmed and grown again" {
  var pair = Pair.new(each(1..4))
  pieces = each(3, 60, 1500)
  for _ in 0..4 {
    pair.grow(pieces)
    for _ in 0..3 {
      pair.trim()
      pair.expect_agreement()
    }
  }
}

test "a trim at any offset agrees with the list, even between two nodes" {
  var whole = Pair.new(1)
  while not whole.has_both_sides() { whole.grow(50) }

  axis = each(Axis.all)
  for offset in 0..=whole.size.along(axis) {
    var head = copy whole, tail = copy whole
    head.keep_before(axis, offset)
    head.expect_agreement()
    tail.keep_after(axis, offset)
    tail.expect_agreement()
  }
}

test "a staircase isn't long until it has filled a leaf" (seed: Int) {
  var pair = Pair.new(seed)
  while steps_of(pair.units).size < max_steps {
    pair.grow(1)
    expect pair.stairs is not :long(_)
  }
}
