import ./samples { square, squares }

test "a map can be read and measured" {
  land = Land.of(squares(3, 2))
  expect land.parcel(5) == square(5, 4, 4) and land.parcels() == squares(3, 2)
  expect land.doubled_area() == 2 * 12 * 8
}
