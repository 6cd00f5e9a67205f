// The pieces that a map is stored in. A piece has a parcel's corners side by side in memory, and
// links each edge to the piece across it, so an edit takes a few trips to memory and not one for
// each corner.
import ./geometry { Bounds, Point }
import ./proofs/area { share }
import ./ring { Cornered }

// Where a piece is stored. The top byte names a strip of the map, and the rest is an index in it.
pub type Slot = distinct u32

pub const max_strips = 254
pub const max_pieces_in_strip = 1 << 24

// What lies across an edge of the map's outline. Its strip is always empty.
pub const nowhere = Slot(0xffff_ffff)

pub fn Slot.at(strip: Int, index: Size) -> Slot {
  require index < max_pieces_in_strip

  Slot(u32(strip * max_pieces_in_strip + index))
}

// The directory lists a long parcel under a slot of the strip after the last, which holds no
// pieces. The slot's index is the parcel's place in the list of long ones.
pub fn Slot.of_long(index: Size) -> Slot { Slot.at(max_strips, index) }
pub fn Slot.is_long(self) -> Bool { @strip() == max_strips }

pub fn Slot.strip(self) -> Int { Int(u32(self) >> 24) }
pub fn Slot.index(self) -> Size { Int(u32(self) & 0xff_ffff) }

// A corner, and the edge that runs from it to the next one with the parcel on its left. The piece
// across has the same edge running the other way, which is its *twin*.
pub data Side { start: Point, across: Slot }

pub Side is Cornered {
  fn corner(self) -> Point { @start }
}

// An edit's age among all that a map has been given. A lower one is older.
pub type Stamp = u32

// A whole parcel, whose last side leads back to its first, or else a stretch of the parcel `long`.
// A stretch has one more item in `sides` than it has edges, for the corner where it ends.
//
// `holder` is the last edit to have claimed it, so checking for a conflict is one comparison.
pub data Piece { sides: List<Side> = [], long: Slot = nowhere, holder: Stamp = 0 }

pub fn Piece.is_vacant(self) -> Bool { @sides.is_empty() }
pub fn Piece.is_stretch(self) -> Bool { @long != nowhere }

// Its edges' share of twice the map's area.
pub spec fn Piece.area(self) -> Int {
  if @long == nowhere { area.inside(@sides) } else { area.along(@sides) }
}

pub fn Piece.doubled_area(self) -> i128 {
  claim result == @area()

  var total: i128 = 0
  for k in 1..@sides.size {
    invariant total == area.up_to(@sides, k - 1)

    total += geometry.edge_share(@sides[k - 1].start, @sides[k].start)
  }

  if @is_stretch() or @is_vacant() { return total }
  total + geometry.edge_share(@sides[@sides.size - 1].start, @sides[0].start)
}

// Returns the sides that stand for edges.
pub fn Piece.edges(self) -> [Side] { @sides[..@sides.size - Int(@is_stretch())] }

// Returns the side that starts at a corner which the piece is known to have.
pub inline fn Piece.side_from(self, corner: Point) -> Size {
  ring.find_corner(@sides, corner) else panic("an edge has its twin")
}

pub fn bounds(sides: [Side]) -> Bounds {
  claim every side in sides { result.holds(side.start) }

  var box = Bounds.of(sides[0].start, sides[0].start)
  for side in sides { box = box.union(Bounds.of(side.start, side.start)) }
  box
}

// Returns twice the area inside a closed run of sides.
pub fn doubled_area(sides: [Side]) -> i128 {
  claim result == area.inside(sides)

  var total: i128 = 0
  for k in 2..sides.size {
    invariant sides.size < 2
      or total == area.up_to(sides, k - 1) + share(sides[k - 1].start, sides[0].start)

    total += geometry.turn(sides[0].start, sides[k - 1].start, sides[k].start)
  }

  total
}
