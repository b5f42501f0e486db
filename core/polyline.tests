fn line_of(points: [(Int, i128)], before: Int? = none, after: Int? = none) -> Polyline {
  Polyline.through(points, before, after) else panic("each position has one cost")
}

test "points are sorted, and a repeat counts once" {
  line = line_of([(6, 4), (2, 4), (0, 10), (4, 4), (2, 4)], after: 1)
  expect line.knots.map(knot => knot.position) == [0, 2, 4, 6]
  expect line.first_fall() is none
  expect line.whole_slopes() == [none, -3, 0, 0, 1]
}

test "there's no line through no points, or through two costs at one position" {
  expect Polyline.through([], 1, 2) is none
  expect Polyline.through([(3, 1), (0, 0), (3, 2), (3, 1)], none, none) is none
}

test "slopes are compared as exact fractions, however large" {
  expect line_of([(0, 0), (2, 1), (5, 2)]).first_fall() == 1
  expect line_of([(0, 0), (3, 1), (5, 2)]).first_fall() is none
  expect line_of([(0, 0), (2, -1)], before: 0).first_fall() == 0
  expect line_of([(0, 0), (2, 1)], after: 0).first_fall() == 1

  (far, huge, middle) = (Int.max_value(), i128.max_value(), each(-1, 0, 1))
  line = line_of([(-far, -huge), (0, middle), (far, huge)])
  expect line.first_fall() == if middle > 0 { 1 } else { none }
}

test "the first slope that isn't whole is refused" {
  line = line_of([(0, 0), (1, -9), (4, -19), (6, -18)])
  expect line.whole_slopes() fails FractionalSlope { from: 1, to: 4 }
  expect "{FractionalSlope { from: 1, to: 4 }}"
    == "the slope from position 1 to 4 isn't a whole number"
}
