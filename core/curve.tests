type Slope = Int where -5 <= it <= 5

fn expect_mirrored(curve: Curve) {
  mirrored = curve.mirrored()
  expect mirrored.bends().size == curve.bends().size
  for x in curve.bends().map(bend => bend.position) + [0] {
    for near in x - 1..=x + 1 { expect mirrored.cost_at(-near) == curve.cost_at(near) }
  }
}

test "a mirrored curve has the same costs on the other side of 0" (
  slope: Slope,
  targets: List<i8>,
  below: u8?,
  above: u8?,
) {
  var curve = Curve.linear(slope, 7)
  for target in targets { curve.add(Curve.excess(target)) }
  curve.restrict(below.map(room => 3 - Int(room)), above.map(room => 3 + Int(room)))
  expect_mirrored(curve)
}

test "a curve can be mirrored with thousands of bends, or with bends at the limits" {
  expect_mirrored(
    each(
      Curve.from_table(-9, List.filled_by(3000, at => at * at)),
      Curve.between(-max_coordinate, max_coordinate),
      Curve.distance(max_coordinate, max_coordinate),
      Curve.only_at(-max_coordinate, max_cost),
    )
  )
}
