// Compares a tree with a plain list of its steps.
import random { Rng }
import ./corners { max_steps }

// `scale` bounds each run and rise, and so decides how wide the leaves' lanes are.
type Pair { tree: Tree, steps: List<Step>, rng: Rng, scale: Int }

fn Pair.new(seed: Int, scale: Int) -> Pair {
  Pair { tree: Tree.new(), steps: [], rng: random.new(seed), scale }
}

fn span_of(steps: [Step]) -> Span {
  var span = Span {}
  for step in steps {
    span.area += i128(span.rise) * step.run
    (span.run, span.rise) = (span.run + step.run, span.rise + step.rise)
  }

  span
}

// Returns the first step that reaches so far, or else the last, and where that step starts.
fn locate(steps: [Step], axis: Axis, reach: Int) -> (Int, Step) {
  var at = 0, start = Step {}
  while at < steps.size - 1 and start.along(axis) + steps[at].along(axis) < reach {
    start = start.plus(steps[at])
    at += 1
  }

  (at, start)
}

fn Pair.length(edit self) -> Int { @rng.between(1, @scale) }

// Half of the offsets are at a corner, where a new piece joins an old one.
fn Pair.any_offset(edit self, axis: Axis) -> Int {
  offset = @rng.between(0, @tree.span.along(axis))
  if @rng.below(2) == 0 { offset } else { locate(@steps, axis, offset).1.along(axis) }
}

fn Pair.push(edit self, leaves: Int, most_steps: Int) {
  for _ in 0..leaves {
    count = @rng.between(1, most_steps)
    steps = List.filled_by(count, _ => Step { run: @length(), rise: @length() })
    end = End.all[@rng.below(2)]
    @tree.push(end, steps)
    if end == :earliest { @steps.replace_range(0, 0, steps) } else { @steps.append(steps) }
  }
}

fn Pair.pop(edit self, end: End) {
  popped = @tree.pop(end)
  from = if end == :earliest { 0 } else { @steps.size - popped.size }
  expect popped == @steps[from..from + popped.size]
  @steps.remove_range(from, from + popped.size)
}

fn Pair.insert(edit self, axis: Axis, count: Int) {
  var offsets = List.filled_by(count, _ => @any_offset(axis)).sorted()
  offsets.dedup()
  origin = Step { run: 5, rise: 9 }
  var pieces =
    offsets.map(offset => Piece { offset: origin.along(axis) + offset, length: @length() })
  @tree.insert(axis, edit pieces, origin)
  for at, piece in pieces {
    (from, to) = @insert_in_list(axis, offsets[at], piece.length)
    if axis == :slope { expect piece.shared == (5 + from, 5 + to) }
  }
}

fn Pair.insert_in_list(edit self, axis: Axis, offset: Int, length: Int) -> (Int, Int) {
  (at, start) = locate(@steps, axis, axis.joining_end().reach(offset))
  (head, tail) = @steps[at].cut(axis, offset - start.along(axis))
  steps: List<Step> = match axis {
    :position if tail.run == 0 => [Step { ..head, rise: tail.rise + length }]
    :position => [Step { ..head, rise: length }, tail]
    :slope if head.rise == 0 => [Step { ..tail, run: head.run + length }]
    :slope => [head, Step { ..tail, run: length }]
  }

  @steps.replace_range(at, at + 1, steps)
  (start.run + if head.rise == 0 { 0 } else { head.run }, start.run + head.run)
}

// Removes up to a tenth of the staircase from each end.
fn Pair.trim(edit self, axis: Axis) {
  if @tree.span.along(axis) < 20 { return }

  offset = @any_offset(axis) / 10
  (first, start) = locate(@steps, axis, offset + 1)
  (head, tail) = @steps[first].cut(axis, offset - start.along(axis))
  expect @tree.trim_start(axis, offset) == span_of(@steps[..first].list() + [head])
  @steps.replace_range(0, first + 1, [tail])

  distance = @any_offset(axis) / 10
  reach = @tree.span.along(axis) - distance
  (last, last_start) = locate(@steps, axis, reach)
  (kept, lost) = @steps[last].cut(axis, reach - last_start.along(axis))
  var removed = @steps.split_off(last)
  removed[0] = lost
  expect @tree.trim_end(axis, distance) == span_of(removed)
  @steps.push(kept)
}

fn Pair.expect_agreement(edit self) {
  var steps = List<Step>()
  @tree.append_steps(edit steps)
  expect steps == @steps and @tree.span == span_of(steps)
  if steps.is_empty() { return }

  root = @tree.root else panic("it has steps")
  expect @tree.height == @height() - 1
  expect @tree.leaf_count() == depths_of_leaves(root).size
  expect depths_of_leaves(root).all(depth => depth == @height())
  if root is :branch(branch) { expect branch.children.size >= 2 }
  expect_half_full(root, is_first: true, is_last: true)
  for axis in Axis.all {
    for reach in [0, @any_offset(axis), @any_offset(axis) + 1, @tree.span.along(axis) + 1] {
      (at, _) = locate(steps, axis, reach)
      expect @tree.find(axis, reach) == (span_of(steps[..at]).size(), steps[at])
    }
  }

  position = @any_offset(:position)
  (at, start) = locate(steps, :position, position)
  expect @tree.area_to(position)
    == span_of(steps[..at]).area + i128(start.rise) * (position - start.run)
}

fn depths_of_leaves(node: Node) -> List<Int> {
  :branch(branch) = node else return [1]
  branch.children.flat_map(child => depths_of_leaves(child)).map(depth => depth + 1)
}

// Only a branch along one of the tree's two edges may have fewer than 16 children. With leaves that
// are all at one depth, that keeps the height logarithmic.
fn expect_half_full(node: Node, is_first: Bool, is_last: Bool) {
  :branch(branch) = node else return
  expect is_first or is_last or branch.children.size >= 16
  for at, child in branch.children {
    expect_half_full(child, is_first and at == 0, is_last and at == branch.children.size - 1)
  }
}

fn Pair.height(self) -> Int {
  var height = 1, node: read Node = @tree.root else return 0
  while node is :branch(branch) {
    height += 1
    node = branch.children[0]
  }

  height
}

fn each_scale() -> Int { each(3, 2000, 130_000_000, 1_000_000_000_000) }

test "a leaf agrees with the list as it fills, widens and splits" (seed: Int) {
  var pair = Pair.new(seed, each_scale())
  pair.push(leaves: 1, most_steps: max_steps)
  for _ in 0..12 {
    pair.insert(Axis.all[pair.rng.below(2)], count: pair.rng.between(1, 20))
    pair.expect_agreement()
  }
}

test "a leaf widens at exactly the size that its lanes can't hold" {
  most = each(Int(u16.max_value()), Int(u32.max_value()))
  var pair = Pair.new(1, scale: 1)
  pair.steps = [Step { run: 1, rise: most - 3 }, Step { run: most - 3, rise: 1 }]
  pair.tree.push(:latest, pair.steps)
  for at in 0..8 {
    pair.insert(Axis.all[at % 2], count: 1)
    pair.expect_agreement()
  }
}

test "a tree that grows to three levels by insertions agrees with the list" {
  var pair = Pair.new(1, each(100, 1_000_000_000))
  pair.push(leaves: 1, most_steps: 3)
  while pair.height() < 3 {
    pair.insert(:slope, count: 200)
    pair.insert(:position, count: 200)
    pair.expect_agreement()
  }
}

test "a tree of four levels agrees with the list as it's changed, trimmed and taken apart" {
  var pair = Pair.new(1, each(3, 1_000_000_000))
  pair.push(leaves: 1200, most_steps: 2)
  expect pair.height() == 4

  for round in 0..6 {
    pair.insert(Axis.all[round % 2], count: 40)
    pair.expect_agreement()
    pair.trim(Axis.all[round / 3])
    pair.expect_agreement()
  }

  while not pair.tree.is_empty() {
    pair.pop(End.all[pair.rng.below(2)])
    if pair.rng.below(40) == 0 { pair.expect_agreement() }
  }

  pair.expect_agreement()
}

test "a tree that's used as a queue stays as low as its size allows" {
  var pair = Pair.new(1, scale: 3)
  (back, front) = each((End.latest, End.earliest), (End.earliest, End.latest))
  for at in 0..3000 {
    pair.tree.push(back, [Step { run: 1, rise: 1 }])
    if at >= 40 { _ = pair.tree.pop(front) }
    expect pair.height() <= 3
  }
}
