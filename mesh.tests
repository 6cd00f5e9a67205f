import ./samples { shape, square, squares }

test "a map gives back the parcels that it was built from" {
  parcels = squares(each(1, 2, 20), each(0, 1, 13))
  expect Mesh.of(parcels.reversed()).parcels() == parcels
}

test "corners come back counterclockwise from the least" {
  mesh = Mesh.of([shape(-7, [(4, 4), (4, 0), (0, 0), (0, 4)])])
  expect mesh.parcel(-7) == square(-7, 0, 0) and mesh.parcel(7) is none
}

test "a bad parcel is named" {
  expect Mesh.of([square(1, 0, 0), square(1, 4, 0)]) fails :repeated_id(1)
  expect Mesh.of([square(1, 0, 0), shape(2, [])]) fails :not_simple(2)
  expect Mesh.of([shape(3, [(0, 0), (4, 4), (4, 0), (0, 4)])]) fails :not_simple(3)
}

test "parcels may not overlap" {
  expect Mesh.of([square(1, 0, 0), square(2, 0, 0)]) fails :not_one_piece
  expect Mesh.of([square(1, 0, 0), square(2, 2, 2)]) fails :not_one_piece
  expect Mesh.of([square(1, 0, 0), square(2, 1, 1, side: 2)]) fails :not_one_piece
  expect Mesh.of(squares(3, 3) + [square(10, 4, 4)]) fails :not_one_piece

  // The third parcel shares a side with the second, and curls back over the first.
  hook = shape(3, [(8, 0), (9, 0), (9, 6), (2, 6), (2, 2), (3, 5), (8, 5), (8, 4)])
  expect Mesh.of(squares(2, 1) + [hook]) fails :not_one_piece
}

test "a map has no islands or holes" {
  expect Mesh.of([square(1, 0, 0), square(2, 9, 0)]) fails :not_one_piece
  expect Mesh.of([square(1, 0, 0), square(2, 4, 4)]) fails :not_one_piece
  expect Mesh.of(squares(3, 3).filter(parcel => parcel.id != 5)) fails :not_one_piece
}

test "neighbors have to list the same corners" {
  expect Mesh.of([square(1, 0, 0), square(2, 4, 0, side: 2)]) fails :not_one_piece
}
