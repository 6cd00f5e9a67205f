import random
import ./piece { nowhere }
import ./samples { at, enlarged }

fn sides_through(corners: [Point]) -> List<Side> {
  corners.map(start => Side { start, across: nowhere })
}

test "a lane holds its stretch's corners with their margin, and no line's turns leave one out" (
  seed: Int,
  is_large: Bool,
) {
  var rng = random.new(seed)
  small =
    List.filled_by(rng.between(4, 7), _ => at(i32(rng.between(-3, 19)), i32(rng.between(-3, 19))))
  points = if is_large { small.map(point => enlarged(point)) } else { small }
  (a, b, corners) = (points[0], points[1], points[2..])
  if corners[0] == corners[corners.size - 1] { return }

  lane = Lane(sides_through(corners))
  (least, most) = lane.turns(a, b)
  for corner in corners {
    for (x, y) in [(1, 1), (1, -1), (-1, 1), (-1, -1)] {
      expect lane.has(at(i32(corner.x + x * margin), i32(corner.y + y * margin)))
      outside = at(i32(corner.x + x * (margin + 1)), i32(corner.y + y * (margin + 1)))
      expect least <= turn(a, b, outside) <= most
    }
  }
}

test "a lane's turns are just those of the points in it or a unit outside it" {
  grid = List.filled_by(19 * 19, k => at(i32(k % 19 - 9), i32(k / 19 - 9)))
  (from, to) = (at(-1, 0), at(i32(each(0..=4)), i32(each(-4..=4))))
  lane = Lane { from, to, reach: each(0, 2) }
  inside = grid.filter(point => Lane { ..lane, reach: lane.reach + 1 }.has(point))
  for b in [at(1, 0), at(0, -1), at(3, 2), at(-2, 5), at(7, -7)] {
    turns = inside.map(point => turn(at(1, 1), b, point))
    (least, most) = lane.turns(at(1, 1), b)
    expect turns.min() == least and turns.max() == most
  }
}

test "a deep bay on one side of a stretch doesn't widen its lane on the other" {
  bay = each([at(3000, -17_000), at(4000, -16_000)], [at(13_000, -7000), at(14_000, -6000)])
  corners = [at(0, 0), at(3000, 3000)].list() + bay.list() + [at(4000, 4000), at(16_000, 16_000)]
  lane = Lane(sides_through(each(corners, corners.reversed())))
  expect lane.has(at(3000, 3000)) and not lane.has(at(3000, 3010))
}
