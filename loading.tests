import random { Rng }
import ./mesh { expect_sound }
import ./model
import ./samples { at, shape, square, squares }

test "a map gives back the parcels that it was built from" {
  parcels = squares(each(1, 2, 20, 80), each(0, 1, 13))
  mesh = link(parcels.reversed())
  expect mesh.parcels() == parcels and mesh.doubled_area() == 32 * parcels.size
  expect_sound(mesh)
}

test "corners come back counterclockwise from the least" {
  mesh = link([shape(-7, [(4, 4), (4, 0), (0, 0), (0, 4)])])
  expect mesh.parcel(-7) == square(-7, 0, 0) and mesh.parcel(7) is none
}

test "a bad parcel is named" {
  expect link([square(1, 0, 0), square(1, 4, 0)]) fails :repeated_id(1)
  expect link([square(1, 0, 0), shape(2, [])]) fails :not_simple(2)
  expect link([shape(3, [(0, 0), (4, 4), (4, 0), (0, 4)])]) fails :not_simple(3)
}

test "parcels may not overlap" {
  expect link([square(1, 0, 0), square(2, 0, 0)]) fails :not_one_piece
  expect link([square(1, 0, 0), square(2, 2, 2)]) fails :not_one_piece
  expect link([square(1, 0, 0), square(2, 1, 1, side: 2)]) fails :not_one_piece
  expect link(squares(3, 3) + [square(10, 4, 4)]) fails :not_one_piece

  // The third parcel shares a side with the second, and curls back over the first.
  hook = shape(3, [(8, 0), (9, 0), (9, 6), (2, 6), (2, 2), (3, 5), (8, 5), (8, 4)])
  expect link(squares(2, 1) + [hook]) fails :not_one_piece
}

test "a map has no islands or holes" {
  expect link([square(1, 0, 0), square(2, 9, 0)]) fails :not_one_piece
  expect link([square(1, 0, 0), square(2, 4, 4)]) fails :not_one_piece
  expect link(squares(3, 3).filter(parcel => parcel.id != 5)) fails :not_one_piece
}

test "neighbors have to list the same corners" {
  expect link([square(1, 0, 0), square(2, 4, 0, side: 2)]) fails :not_one_piece
}

fn damage(edit parcels: List<Parcel>, edit rng: Rng) {
  (k, other) = (rng.below(parcels.size), rng.below(parcels.size))
  corner = rng.below(parcels[k].corners.size)
  match rng.below(7) {
    0 => parcels[k].id = parcels[other].id
    1 => parcels.push(Parcel { ..parcels[k], id: rng.between(1, 20) })
    2 => parcels.remove(k)
    3 => parcels[k].corners[corner] = at(i32(rng.below(12)), i32(rng.below(12)))
    4 => parcels[k].corners.reverse()
    5 => parcels[k].corners.rotate_left(corner)
    else => rng.shuffle(edit parcels)
  }
}

test "a damaged map is judged as the plain model judges it" (seed: Int) {
  var rng = random.new(seed), parcels = squares(3, 3)
  for _ in 0..6 {
    damage(edit parcels, edit rng)
    expected = model.load(parcels) catch problem {
      expect fault_of(parcels) == problem
      continue
    }

    mesh = link(parcels, rng.between(1, 2))
    expect mesh.parcels() == expected
    expect_sound(mesh)
  }
}

fn fault_of(parcels: [Parcel]) -> BadMap? {
  _ = link(parcels) catch problem { return problem }
  none
}

test "a road whose long side streets run diagonally is loaded promptly" {
  var corners = List<Point>()
  for street in 0..10_000 {
    (x, length) = (i32(4 * street), i32(100_000))
    corners.extend([at(x, 0), at(x, length), at(x + 2, length), at(x + 2, 0)])
  }

  corners.extend([at(40_000, -5), at(0, -5)])
  road = Parcel { id: 1, corners: corners.map(p => at(p.x + p.y, p.y - p.x)) }
  expect link([road]).doubled_area() == road.doubled_area()
}
