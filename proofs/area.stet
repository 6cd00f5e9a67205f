// What area means, for claims. It's always doubled, and it's added up edge by edge, by the shoelace
// formula.
import ../geometry { Point }
import ../ring { Cornered }

// One edge's share of the area on its left. Its twin has the opposite share.
pub spec fn share(a: Point, b: Point) -> Int { a.x * b.y - b.x * a.y }

// What an edge from `fixed` gains when its other end moves. Its twin loses as much.
pub spec fn swept(fixed: Point, from: Point, to: Point) -> Int {
  share(fixed, to) - share(fixed, from)
}

// The shares of the edges from the first corner to corner `last`.
pub spec fn up_to<T: Cornered>(ring: [T], last: Int) -> Int {
  if not (0 < last < ring.size) { return 0 }
  up_to(ring, last - 1) + share(ring[last - 1].corner(), ring[last].corner())
}

// The shares of the edges between the corners, with none from the last back to the first.
pub spec fn along<T: Cornered>(path: [T]) -> Int { up_to(path, path.size - 1) }

// The same, with one more edge that leads on to `end`.
pub spec fn leading_to<T: Cornered>(path: [T], end: Point) -> Int {
  if path.size == 0 { 0 } else { along(path) + share(path[path.size - 1].corner(), end) }
}

// The area of a polygon, which is negative if it's clockwise.
pub spec fn inside<T: Cornered>(ring: [T]) -> Int {
  if ring.size == 0 { return 0 }
  leading_to(ring, ring[0].corner())
}

// The shares of the edges from one corner around to another.
pub spec fn between<T: Cornered>(ring: [T], first: Int, last: Int) -> Int {
  up_to(ring, last) - up_to(ring, first) + if last < first { inside(ring) } else { 0 }
}

// The same corners in a row have the same shares, wherever they are in their rings.
pub proof fn same_corners<T: Cornered>(a: [T], i: Int, b: [T], j: Int, edge_count: Int) {
  require 0 <= i
    and 0 <= j
    and 0 <= edge_count
    and i + edge_count < a.size
    and j + edge_count < b.size
  require every k in i..=i + edge_count { a[k].corner() == b[k - i + j].corner() }

  claim up_to(a, i + edge_count) - up_to(a, i) == up_to(b, j + edge_count) - up_to(b, j)

  if edge_count > 0 { same_corners(a, i, b, j, edge_count - 1) }
}

// One more corner adds the share of the edge to it.
pub proof fn pushed<T: Cornered>(path: [T], longer: [T]) {
  require path.is_prefix_of(longer) and longer.size == path.size + 1

  claim along(longer) == leading_to(path, longer[path.size].corner())
}
