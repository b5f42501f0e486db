// Runs the same operations on a curve and on a full table.
import convex { Curve }
import ./support/full_table { FullTable }
import ./support/samples { Operation, Shape, each_shape, expect_same }

type Operations = List<Operation> where it.size <= 10

data Pair { curve: Curve, full: FullTable }

fn Pair.new(shape: Shape) -> Pair { Pair { curve: shape.curve(), full: shape.full_table() } }

fn apply(edit curve: Curve, operation: Operation) {
  match operation {
    :add(shape) => curve.add(shape.curve())
    :restrict(bounds) => curve.restrict(bounds.in_order().0, bounds.in_order().1)
    :combine(shape) => curve.combine(shape.curve())
    :allow_move(bounds) => curve.allow_move(bounds.in_order().0, bounds.in_order().1)
    :shift(amount) => curve.shift(amount)
  }
}

fn Pair.apply(edit self, operation: Operation) {
  expected = match operation {
    :add(shape) => @full.plus(shape.full_table())
    :restrict(bounds) => @full.plus(Shape.between(bounds).full_table())
    :combine(shape) => @full.after_move(shape.full_table())
    :allow_move(bounds) => @full.after_move(Shape.between(bounds).full_table())
    :shift(amount) => FullTable.new(@full.radius + amount.abs(), x => @full.at(x - amount))
  }

  if expected is some(full) {
    apply(edit @curve, operation)
    @full = full
  } else if operation is :add(_) | :restrict(_) {
    expect apply(edit @curve, operation) fails :infeasible
  } else {
    expect apply(edit @curve, operation) fails :unbounded
  }

  expect_same(@curve, @full)
}

test "a curve agrees with a full table after each operation" (
  start: Shape,
  operations: Operations,
) {
  var pair = Pair.new(start)
  for operation in operations { pair.apply(operation) }
}

test "every three shapes, merged in either way, agree with a full table" {
  var pair = Pair.new(each_shape())
  for _ in 0..2 {
    shape = each_shape()
    pair.apply(each(:add(shape), :combine(shape)))
  }
}

test "the sum of distances is lowest between the two middle targets" {
  var curve = Curve.flat()
  for target in [9, 1, 4, 6] { curve.add(Curve.distance(target)) }
  expect curve.lowest().cost == 10 and "{curve.lowest().positions}" == "4 to 6"
}
