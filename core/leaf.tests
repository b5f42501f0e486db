test "a leaf that's only a rise can be lengthened to take a run" {
  var leaf = Leaf.of([Step { rise: 1 }])
  expect leaf.insert(:slope, 2, 1) == (0, 0)
  expect leaf.steps() == [Step { rise: 2 }, Step { run: 1 }]
}
