import ./model
import ./samples { at, shape }

// A square, with a corner partway along its right side.
const lot = [(0, 0), (4, 0), (4, 1), (4, 4), (0, 4)]

fn fits_lot(corners: [(i32, i32)]) -> Bool {
  boundary = lot.map(((x, y)) => at(i32(x), i32(y)))
  fits(Survey { parcel: 1, corners: shape(1, corners).corners }, boundary, is_exact: false)
}

test "a survey may start anywhere, run either way, and have other corners along straight sides" {
  corners: List<(i32, i32)> = [(0, 0), (1, 0), (3, 0), (4, 0), (4, 4), (0, 4), (0, 2)]
  first = each(0..7)
  turned = corners[first..] + corners[..first]
  expect fits_lot(turned) and fits_lot(turned.reversed())
}

test "a survey doesn't fit if it has another shape or order, or repeats a corner" {
  expect not fits_lot([]) and not fits_lot([(0, 0)]) and not fits_lot([(0, 0), (4, 0), (4, 4)])
  expect not fits_lot([(0, 0), (4, 0), (5, 1), (4, 4), (0, 4)])
  expect not fits_lot([(0, 0), (4, 4), (4, 0), (0, 4)])
  expect not fits_lot([(0, 0), (4, 0), (4, 4), (0, 4), (0, 0)])
  expect not fits_lot([(0, 0), (2, 0), (2, 0), (4, 0), (4, 4), (0, 4)])
  expect not fits_lot([(0, 0), (3, 0), (1, 0), (4, 0), (4, 4), (0, 4)])
  expect not fits_lot([(0, 0), (5, 0), (4, 0), (4, 4), (0, 4)])
  expect not fits_lot([(0, 0), (4, 0), (4, 4), (0, 4), (0, 0), (4, 0), (4, 4), (0, 4)])
}

test "every short list of a triangle's points is judged as the model judges it" {
  points = [at(0, 0), at(1, 0), at(2, 0), at(1, 1), at(0, 2)]
  boundary = [points[0], points[2], points[3], points[4]]
  (size, is_exact) = (each(0..=6), each(false, true))
  var fitting = 0
  for number in 0..5.pow(size) {
    corners = List.filled_by(size, k => points[number / 5.pow(k) % 5])
    is_fit = fits(Survey { parcel: 1, corners }, boundary, is_exact)
    expect is_fit == model.is_as_surveyed(boundary, corners, has_move: is_exact)
    fitting += Int(is_fit)
  }

  // A list may start anywhere and run either way. Unless it's exact, two points are optional.
  expect fitting
    == if is_exact { [0, 0, 0, 0, 8, 0, 0][size] } else { [0, 0, 0, 6, 16, 10, 0][size] }
}

test "an area includes both of its bounds, and allows nothing if they're the wrong way around" {
  actual = each(0..=9)
  expect allows(Area { parcel: 1, least: 3, most: 5 }, actual) == [3, 4, 5].has(actual)
  expect not allows(Area { parcel: 1, least: 5, most: 3 }, actual)
}
