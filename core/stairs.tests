// Compares the tree with a plain list that has one entry for each unit of run or rise.
import random

// Returns how many units come before a point.
fn units_before(units: [Axis], axis: Axis, offset: Int, end: End) -> Int {
  var at = 0, passed = 0
  while passed < offset {
    if units[at] == axis { passed += 1 }
    at += 1
  }

  while end == :latest and at < units.size and units[at] != axis { at += 1 }
  at
}

fn span_of(units: [Axis]) -> Span {
  var span = Span {}
  for unit in units {
    if unit == :slope {
      span.rise += 1
    } else {
      span.run += 1
      span.area += span.rise
    }
  }

  span
}

fn steps_of(units: [Axis]) -> List<Step> {
  var steps = List<Step>()
  for at, unit in units {
    if at == 0 or (unit == :position and units[at - 1] == :slope) {
      steps.push(Step { run: 0, rise: 0 })
    }

    edit step = steps[steps.size - 1]
    if unit == :position { step.run += 1 } else { step.rise += 1 }
  }

  steps
}

fn Stairs.height(self) -> Int {
  if @node is :branch(children) { 1 + children[0].height() } else { 1 }
}

type Pair { stairs: Stairs, units: List<Axis>, rng: random.Rng }

fn Pair.new(seed: Int) -> Pair {
  Pair { stairs: Stairs.new(), units: [], rng: random.new(seed) }
}

fn Pair.any_point(edit self) -> (Axis, Int) {
  axis = Axis.all[@rng.below(2)]
  (axis, @rng.below(@stairs.span.along(axis) + 1))
}

fn Pair.grow(edit self, pieces: Int) {
  for _ in 0..pieces {
    (axis, offset) = @any_point()
    length = 1 + @rng.below(4)
    @stairs.insert(axis, offset, length)
    at = units_before(@units, axis, offset, :earliest)
    for _ in 0..length { @units.insert(at, axis.other()) }
  }
}

fn Pair.keep_before(edit self, axis: Axis, offset: Int) {
  @stairs.keep_before(axis, offset)
  @units.truncate(units_before(@units, axis, offset, :earliest))
}

fn Pair.keep_after(edit self, axis: Axis, offset: Int) {
  @stairs.keep_after(axis, offset)
  @units.remove_range(0, units_before(@units, axis, offset, :latest))
}

fn Pair.trim(edit self) {
  (axis, offset) = @any_point()
  if @rng.below(2) == 0 { @keep_before(axis, offset) } else { @keep_after(axis, offset) }
}

fn Pair.expect_agreement(edit self) {
  var steps = List<Step>()
  @stairs.each_step(step => steps.push(step))
  expect steps == steps_of(@units)
  expect @stairs.step_count == steps.size and @stairs.span == span_of(@units)

  for _ in 0..10 {
    (axis, offset) = @any_point()
    for end in End.all {
      before = @units[..units_before(@units, axis, offset, end)]
      expect @stairs.span_to(axis, offset, end) == span_of(before)
    }
  }
}

test "a short staircase agrees with the list after each piece" (seed: Int) {
  var pair = Pair.new(seed)
  for _ in 0..20 {
    pair.expect_agreement()
    pair.grow(1)
  }
}

test "a staircase of three levels agrees with the list" {
  var pair = Pair.new(each(1, 2))
  while pair.stairs.height() < 3 {
    pair.grow(100)
    pair.expect_agreement()
  }
}

test "a staircase can be trimmed and grown again" {
  var pair = Pair.new(each(1..4))
  pieces = each(3, 60, 1500)
  for _ in 0..4 {
    pair.grow(pieces)
    for _ in 0..3 {
      pair.trim()
      pair.expect_agreement()
    }
  }
}

test "a trim at any offset agrees with the list, even between two nodes" {
  var whole = Pair.new(1)
  whole.grow(150)
  expect whole.stairs.height() == 2

  axis = each(Axis.all)
  for offset in 0..=whole.stairs.span.along(axis) {
    var head = copy whole, tail = copy whole
    head.keep_before(axis, offset)
    head.expect_agreement()
    tail.keep_after(axis, offset)
    tail.expect_agreement()
  }
}
