test "made-up land fills its rectangle" (seed: Int) {
  made = land(5, 3, seed)
  expect made.parcels().size == 15 and made.doubled_area() == 2 * 15 * spacing * spacing
}

test "made-up edits repeat for a seed, and are all accepted in order" {
  var made = land(each(1, 6), 4, 1)
  changes = edits(made, 300, 2)
  expect changes.size == 300 and changes == edits(made, 300, 2)
  for change in changes { expect made.apply(change) succeeds }
}

test "made-up edits are of all three kinds, where there are inner corners to move" {
  changes = edits(land(6, 4, 1), 300, 2)
  expect changes.count(change => change is :split(_)) > 30
  expect changes.count(change => change is :merge(_)) > 30
  expect changes.count(change => change is :move_corner(_)) > 30
}

test "an empty map gets no edits" { expect edits(Land.of([]), 5, 1) == [] }
