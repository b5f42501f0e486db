// Checks that a long staircase stays compact, wherever its changes fall. stairs.tests checks what
// it holds.
import random { Rng }

type Pattern = scattered | at_start | at_end | in_middle | sweeping

fn Pattern.offset(self, edit rng: Rng, size: Int, at: Int) -> Int {
  match self {
    :scattered => rng.below(size + 1)
    :at_start => min(1, size)
    :at_end => size - 1
    :in_middle => size / 2
    :sweeping => size * (at % 2000) / 2000
  }
}

fn leaf_sizes(take tree: Tree) -> List<Int> {
  var sizes = List<Int>()
  while not tree.is_empty() { sizes.push(tree.pop(:earliest).size) }
  sizes
}

fn LongStairs.expect_compact(self) {
  var leaves = List<Int>()
  if @sides is some(sides) {
    for tree in [sides.before, sides.after] {
      leaves.append(leaf_sizes(tree))

      // A root only gets a parent when it's full, and then 30 of its children are half full.
      expect tree.height <= 1 or 30 * 16.pow(tree.height - 2) < max_leaves
    }
  }

  expect @window.step_count() <= max_slots + 1
  expect @window.step_count() + leaves.sum() == @steps().size
  expect @rough_step_count() == @window.step_count() + leaves.size * max_steps

  // Only a trim leaves a leaf less than half full, and only the first or the last.
  expect every at in 1..leaves.size - 1 { leaves[at] >= max_steps / 2 }
}

const rounds = 6
const pieces_per_round = 1000
const max_leaves = rounds * pieces_per_round / (max_steps / 2) + 2

test "the leaves stay half full, and the trees low" {
  pattern = each(Pattern.all)
  is_trimmed = each(false, true)
  var rng = random.new(1), size = Step { run: 5, rise: 5 }
  var long = LongStairs.ending_with(Tree.new(), [size])
  for round in 0..rounds {
    for at in round * pieces_per_round..(round + 1) * pieces_per_round {
      axis = Axis.all[at % 2]
      _ = long.insert(axis, pattern.offset(edit rng, size.along(axis), at), 1000)
      if axis == :position { size.rise += 1000 } else { size.run += 1000 }
    }

    if is_trimmed {
      size = size.minus(long.trim_start(:position, rng.below(size.run / 4)).size())
      size = size.minus(long.trim_end(:slope, rng.below(size.rise / 4)).size())
    }

    long.expect_compact()
  }

  expect long.sides is not none
}
