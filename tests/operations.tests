// Runs the same operations on a curve and on a full table.
import convex { Curve }
import ./full_table { FullTable }
import ./samples { Bounds, Shape, expect_same }

type Operation = add(Shape) | restrict(Bounds)
type Operations = List<Operation> where it.size <= 10

data Pair { curve: Curve, full: FullTable }

fn Pair.new(shape: Shape) -> Pair { Pair { curve: shape.curve(), full: shape.full_table() } }

fn apply(edit curve: Curve, operation: Operation) {
  match operation {
    :add(shape) => curve.add(shape.curve())
    :restrict(bounds) => curve.restrict(bounds.in_order().0, bounds.in_order().1)
  }
}

fn Pair.apply(edit self, operation: Operation) {
  expected = match operation {
    :add(shape) => @full.plus(shape.full_table())
    :restrict(bounds) => @full.plus(Shape.between(bounds).full_table())
  }

  if expected is some(full) {
    apply(edit @curve, operation)
    @full = full
  } else {
    expect apply(edit @curve, operation) fails :infeasible
  }

  expect_same(@curve, @full)
}

test "a curve agrees with a full table after each operation" (
  start: Shape,
  operations: Operations,
) {
  var pair = Pair.new(start)
  for operation in operations { pair.apply(operation) }
}

test "the sum of distances is lowest between the two middle targets" {
  var curve = Curve.flat()
  for target in [9, 1, 4, 6] { curve.add(Curve.distance(target)) }
  expect curve.lowest().cost == 10 and "{curve.lowest().positions}" == "4 to 6"
}
