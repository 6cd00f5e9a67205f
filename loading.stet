// Checks that polygons make a map, and links them into one.
import ./directory { ParcelId }
import ./geometry { Point, after }
import ./mesh { Mesh, Parcel }
import ./piece { Side, Slot, nowhere }
import ./strips { Strips }

// Why some parcels don't make a map.
pub type BadMap =
  | repeated_id(ParcelId)
  | not_simple(ParcelId)  // It has under three corners, or it crosses or touches itself.
  | not_one_piece  // The parcels overlap, leave a gap, or don't list the same corners along a side.

pub BadMap is Shown {
  fn text(self) -> Text uses nothing {
    match self {
      :repeated_id(id) => "there is more than one parcel {id}"
      :not_simple(id) => "parcel {id} isn't a simple polygon"
      :not_one_piece => "the parcels don't fit together, corner to corner, with no gap or overlap"
    }
  }
}

// Simple counterclockwise polygons tile a region exactly if their sides pair off, apart from one
// simple outline. So there's no need to compare each parcel with the others.
pub fn link(parcels: [Parcel], stretch_size: Size = 16) -> Mesh fails BadMap {
  if parcels.first_where(parcel => not geometry.is_simple(parcel.corners)) is some(parcel) {
    fail :not_simple(parcel.id)
  }

  strips = Strips(parcels.map(parcel => parcel.corners[0]))
  var mesh = Mesh(strips, parcels.size, stretch_size)
  for parcel in parcels { mesh.add(parcel.id, unlinked_sides(parcel.corners)) }
  if mesh.directory.size < parcels.size { fail first_fault(parcels) }
  outline = pair_sides(edit mesh)
  if not parcels.is_empty() and not is_simple_loop(outline) { fail :not_one_piece }
  mesh
}

fn unlinked_sides(corners: [Point]) -> List<Side> {
  var sides = corners.map(start => Side { start, across: nowhere })
  if geometry.doubled_area(corners) < 0 { sides.reverse() }
  sides
}

// Links each edge to its twin, and returns the ends of those that have none.
fn pair_sides(edit mesh: Mesh) -> List<(Point, Point)> fails BadMap {
  edit store = mesh.editor.store
  var unpaired = Map<(Point, Point), (Slot, Int)>()
  for strip in 0..mesh.strips.count() {
    for index in 0..store.strips[strip].size {
      slot = Slot.at(strip, index)
      size = store.piece(slot).sides.size
      for k in 0..store.piece(slot).edges().size {
        (start, end) =
          (store.piece(slot).sides[k].start, store.piece(slot).sides[after(k, size)].start)
        if unpaired.swap_remove((end, start)) is some((twin_slot, twin)) {
          store.piece(slot).sides[k].across = twin_slot
          store.piece(twin_slot).sides[twin].across = slot
        } else if unpaired.put((start, end), (slot, k)) is not none {
          fail :not_one_piece
        }
      }
    }
  }

  unpaired.keys()
}

fn is_simple_loop(edges: [(Point, Point)]) -> Bool {
  var successors = Map.of(edges, edge => edge), corners = List<Point>(), corner = edges[0].0
  while successors.swap_remove(corner) is some(next) {
    corners.push(corner)
    corner = next
  }

  corners.size == edges.size and geometry.is_simple(corners)
}

// Parcels that repeat an id may overlap too. The fault to report is the first that's met in the
// Z-order of their first corners.
fn first_fault(parcels: [Parcel]) -> BadMap {
  var ids = Set<ParcelId>(), unpaired = Set<(Point, Point)>()
  for parcel in parcels.sorted_by(parcel => z_order(parcel.corners[0])) {
    if ids.has(parcel.id) { return :repeated_id(parcel.id) }
    ids.add(parcel.id)

    sides = unlinked_sides(parcel.corners)
    for k, side in sides {
      (start, end) = (side.start, sides[after(k, sides.size)].start)
      if unpaired.has((end, start)) {
        unpaired.swap_remove((end, start))
      } else if unpaired.has((start, end)) {
        return :not_one_piece
      } else {
        unpaired.add((start, end))
      }
    }
  }

  panic("an id is repeated")
}

// Interleaves the bits of x and y.
fn z_order(point: Point) -> u64 { spread_bits(point.x) | (spread_bits(point.y) << 1) }

fn spread_bits(coordinate: i32) -> u64 {
  var bits = u64(Int(coordinate) - i32.min_value())
  bits = (bits | (bits << 16)) & 0x0000_ffff_0000_ffff
  bits = (bits | (bits << 8)) & 0x00ff_00ff_00ff_00ff
  bits = (bits | (bits << 4)) & 0x0f0f_0f0f_0f0f_0f0f
  bits = (bits | (bits << 2)) & 0x3333_3333_3333_3333
  (bits | (bits << 1)) & 0x5555_5555_5555_5555
}
