import random
import ./model

fn polygon_of(pairs: [(i32, i32)]) -> List<Point> { pairs.map(((x, y)) => Point { x, y }) }

test "area is positive counterclockwise, and negative clockwise" {
  triangle = polygon_of([(0, 0), (3, 0), (0, 1)])
  expect doubled_area(triangle) == 3 and doubled_area(triangle.reversed()) == -3
}

test "the largest square is measured exactly" {
  (low, high) = (i32.min_value(), i32.max_value())
  square = polygon_of([(low, low), (high, low), (high, high), (low, high)])
  expect is_simple(square)
  expect doubled_area(square) == i128(2) * 0xffff_ffff * 0xffff_ffff
}

test "a simple polygon may have dents, and corners on a straight side" {
  expect is_simple(polygon_of([(0, 0), (2, 0), (4, 0), (4, 4), (2, 1), (0, 4)]))
}

test "a polygon that crosses or touches itself isn't simple" {
  expect not is_simple(polygon_of([(0, 0), (4, 4), (4, 0), (0, 4)]))
  expect not is_simple(polygon_of([(0, 0), (4, 0), (4, 4), (2, 0), (0, 4)]))
  expect not is_simple(polygon_of([(0, 0), (6, 0), (4, 0), (4, 4)]))
  expect not is_simple(polygon_of([(0, 0), (4, 0), (4, 0), (4, 4)]))
}

test "a star that goes twice around its middle isn't simple" {
  expect not is_simple(polygon_of([(0, 10), (-6, -8), (10, 3), (-10, 3), (6, -8)]))
}

test "a line or a point isn't a polygon" {
  expect not is_simple(polygon_of([(0, 0), (1, 1), (2, 2)]))
  expect not is_simple(polygon_of([(0, 0), (1, 1)]))
  expect not is_simple([])
}

test "the model agrees on which polygons are simple" (seed: Int) {
  var rng = random.new(seed)
  for _ in 0..100 {
    polygon =
      List.filled_by(rng.between(3, 7), _ => Point { x: i32(rng.below(5)), y: i32(rng.below(5)) })
    expect is_simple(polygon) == (model.is_proper(polygon) or model.is_proper(polygon.reversed()))
  }
}

test "a boundary with many corners in line is checked without comparing every pair" {
  var polygon = List.filled_by(50_000, k => Point { x: 0, y: i32(k) })
  polygon.push(Point { x: -5, y: 0 })
  expect is_simple(polygon)
  polygon[20_000].x = -5
  expect not is_simple(polygon)
}
