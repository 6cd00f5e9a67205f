// Makes up a county's map: a grid of uneven lots, with long roads through it.
import parcels { Parcel, Point }
import random { Rng }

const spacing = 1024

// Corners are on multiples of this, so most sides have whole-number points to cut from.
pub const grain = 16

// The cells of the grid from (west, south) up to (east, north).
data Block { west: Int, south: Int, east: Int, north: Int }

type Grid {
  side: Int,
  crossings: List<Point>,

  // The corners partway along the line that leads east or north from each crossing.
  eastward: List<List<Point>> = [],
  northward: List<List<Point>> = [],
}

// Returns the parcels of a grid that's `side` cells square. A side of 518 gives 250,000 lots with 4
// to 12 corners, and 100 roads with 200 to 2,000.
pub fn county(side: Int, edit rng: Rng) -> List<Parcel> {
  roads = plan_roads(side, edit rng)
  var paved = Set<(Int, Int)>()
  for road in roads {
    for y in road.south..road.north {
      for x in road.west..road.east { paved.add((x, y)) }
    }
  }

  var blocks = List<Block>()
  for y in 0..side {
    for x in 0..side {
      if not paved.has((x, y)) {
        blocks.push(Block { west: x, south: y, east: x + 1, north: y + 1 })
      }
    }
  }

  blocks.append(roads)
  grid = Grid(side, paved, edit rng)

  // A registry's numbers have gaps, and say little about where a parcel is.
  var ids = List.filled_by(blocks.size, k => 10_000_000 + 37 * k)
  rng.shuffle(edit ids)
  List.filled_by(blocks.size, k => Parcel { id: ids[k], corners: grid.boundary(blocks[k]) })
}

// Half of the roads run north in the west of the county, and half run east in the rest of it.
fn plan_roads(side: Int, edit rng: Rng) -> List<Block> {
  (count, longest) = (side / 10 - 1, side * 9 / 14)
  divide = side - longest - 2
  var roads = List<Block>()
  for k in 0..count {
    length = rng.between(longest / 10 + 1, longest)
    (west, south) = (1 + k * (divide - 1) / count, rng.between(1, side - 1 - length))
    roads.push(Block { west, south, east: west + 1, north: south + length })
  }

  for k in 0..count {
    length = rng.between(longest / 10 + 1, longest)
    (west, south) = (rng.between(divide + 1, side - 1 - length), 1 + k * (side - 2) / count)
    roads.push(Block { west, south, east: west + length, north: south + 1 })
  }

  roads
}

fn Grid.new(side: Int, paved: Set<(Int, Int)>, edit rng: Rng) -> Grid {
  width = side + 1
  crossings = List.filled_by(width * width, k => {
    Point { x: grid_line(k % width, side, edit rng), y: grid_line(k / width, side, edit rng) }
  })

  var grid = Grid { side, crossings }
  for k, start in grid.crossings {
    (x, y) = (k % width, k / width)
    var east = List<Point>(), north = List<Point>()
    if x < side and 0 < y < side {
      east = corners_between(
        start,
        grid.crossings[k + 1],
        paved.has((x, y)) or paved.has((x, y - 1)),
        edit rng,
      )
    }

    if y < side and 0 < x < side {
      is_frontage = paved.has((x, y)) or paved.has((x - 1, y))
      north = corners_between(start, grid.crossings[k + width], is_frontage, edit rng)
    }

    grid.eastward.push(east)
    grid.northward.push(north)
  }

  grid
}

// The outermost lines are straight, and the others waver.
fn grid_line(line: Int, last: Int, edit rng: Rng) -> i32 {
  i32(line * spacing + if 0 < line < last { rng.between(-10, 10) * grain } else { 0 })
}

fn corners_between(start: Point, end: Point, is_frontage: Bool, edit rng: Rng) -> List<Point> {
  count = if is_frontage { 2 } else { [0, 0, 1, 2][rng.below(4)] }
  List.filled_by(count, k => {
    Point {
      x: i32(
        ((start.x + (end.x - start.x) * (k + 1) / (count + 1)) / grain + rng.between(-2, 2)) * grain
      ),
      y: i32(
        ((start.y + (end.y - start.y) * (k + 1) / (count + 1)) / grain + rng.between(-2, 2)) * grain
      ),
    }
  })
}

fn Grid.at(self, x: Int, y: Int) -> Int { y * (@side + 1) + x }

fn Grid.boundary(self, block: Block) -> List<Point> {
  var corners = List<Point>()
  for x in block.west..block.east {
    corners.push(@crossings[@at(x, block.south)])
    corners.extend(@eastward[@at(x, block.south)])
  }

  for y in block.south..block.north {
    corners.push(@crossings[@at(block.east, y)])
    corners.extend(@northward[@at(block.east, y)])
  }

  for x in reverse block.west..block.east {
    corners.push(@crossings[@at(x + 1, block.north)])
    corners.extend(@eastward[@at(x, block.north)].reversed())
  }

  for y in reverse block.south..block.north {
    corners.push(@crossings[@at(block.west, y + 1)])
    corners.extend(@northward[@at(block.west, y)].reversed())
  }

  corners
}
