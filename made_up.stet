// Made-up land and edits, for trying the package out. A seed always gives the same ones.

pub module

import random { Rng }
import ./geometry { after }
import ./parcels { Edit, Land, Merge, Move, Parcel, Point, Split }

const spacing = 1024

// Corners start on multiples of this, so most sides have whole-number points to cut from.
const grain = 16

// A parcel with more corners has more neighbors to absorb, so with no limit a few would take over.
const max_corners_to_grow = 12

// A number of columns or rows whose coordinates fit in 32 bits.
pub type Extent = Int where 1 <= it < (1 << 31) / spacing

// Returns a rectangle of uneven four-sided parcels, numbered from 1 in rows from the southwest.
pub fn land(columns: Extent, rows: Extent, seed: Int) -> Land uses nothing {
  var rng = random.new(seed)
  width = columns + 1
  points = List.filled_by(width * (rows + 1), k => {
    Point { x: grid_line(edit rng, k % width, columns), y: grid_line(edit rng, k / width, rows) }
  })

  Land.of(List.filled_by(columns * rows, k => {
    at = k / columns * width + k % columns
    Parcel { id: k + 1, corners: [at, at + 1, at + width + 1, at + width].map(i => points[i]) }
  })) catch problem {
    panic("a grid is a valid map, but {problem}")
  }
}

// The outermost lines are straight, and the others waver.
fn grid_line(edit rng: Rng, line: Int, last: Int) -> i32 {
  i32(line * spacing + if 0 < line < last { offset(edit rng) } else { 0 })
}

// It's under a quarter of the spacing, which keeps the grid's parcels convex.
fn offset(edit rng: Rng) -> Int { rng.between(-15, 15) * grain }

// Returns a mix of splits, merges and moves, all of which `start` accepts in the order given. A map
// with no parcels accepts no edits, so it gets none.
pub fn edits(start: Land, count: Size, seed: Int) -> List<Edit> uses nothing {
  all = start.parcels()
  if all.is_empty() { return [] }

  var surveyor = Surveyor { land: copy start, rng: random.new(seed), ids: all.map(each => each.id) }
  for parcel in all { surveyor.note_sides(parcel.id) }

  var accepted = List<Edit>(), new_id = 1
  while accepted.size < count {
    while start.parcel(new_id) is not none { new_id += 1 }
    change = surveyor.try_edit(new_id) else continue
    if change is :split(_) { new_id += 1 }
    accepted.push(change)
  }

  accepted
}

// Tries random edits on its own copy of the map.
type Surveyor {
  land: Land,
  rng: Rng,
  ids: List<Int>,
  owners: Map<(Point, Point), Int> = Map(),  // The parcel that was last seen left of each side.
}

fn Surveyor.try_edit(edit self, new_id: Int) -> Edit? {
  place = @rng.below(@ids.size)
  id = @ids[place]
  corners = @corners_of(id)
  k = @rng.below(corners.size)

  // Splits and merges are each tried more often than moves, since more of them are refused.
  change: Edit = match @rng.below(8) {
    0..=2 => :split(Split {
      parcel: id,
      from: @point_on(corners, k),
      to: @point_on(corners, @rng.below(corners.size)),
      new_parcel: new_id,
    })
    3..=5 => {
      neighbor = try @owners.get((corners[after(k, corners.size)], corners[k]))
      if (try @land.parcel(neighbor)).corners.size > max_corners_to_grow { return none }
      :merge(Merge { parcel: neighbor, absorbed: id })
    }
    else => :move_corner(Move { parcel: id, from: corners[k], to: try @near(corners[k]) })
  }

  @land.apply(change) catch _ { return none }
  match change {
    :split(_) => {
      @ids.push(new_id)
      @note_sides(id)
      @note_sides(new_id)
    }
    :merge(merge) => {
      _ = @ids.swap_remove(place)
      @note_sides(merge.parcel)
    }
    :move_corner(_) => @note_sides(id)
    :deed(_) => panic("the surveyor only makes plain edits")
  }

  change
}

fn Surveyor.corners_of(self, id: Int) -> List<Point> {
  (@land.parcel(id) else panic("the surveyor's ids are in use")).corners
}

fn Surveyor.note_sides(edit self, id: Int) {
  corners = @corners_of(id)
  for k, corner in corners { @owners[(corner, corners[after(k, corners.size)])] = id }
}

// Returns a whole-number point of side k, which may be the corner that it starts at.
fn Surveyor.point_on(edit self, corners: [Point], k: Int) -> Point {
  (a, b) = (corners[k], corners[after(k, corners.size)])
  (dx, dy) = (Int(b.x) - a.x, Int(b.y) - a.y)
  steps = dx.gcd(dy)
  step = if @rng.chance(0.5) { 0 } else { @rng.below(steps) }
  Point { x: i32(a.x + dx / steps * step), y: i32(a.y + dy / steps * step) }
}

fn Surveyor.near(edit self, point: Point) -> Point? {
  Point { x: try i32.of(point.x + offset(edit @rng)), y: try i32.of(point.y + offset(edit @rng)) }
}
