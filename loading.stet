// Checks that polygons make a map, and links them into one.
import parallel
import ./directory { Directory, ParcelId }
import ./geometry { Point, after }
import ./mesh { Mesh, Parcel }
import ./pairing
import ./piece { Piece, Side, Slot, nowhere }
import ./store { Store }
import ./strips { Strips }

// Why some parcels don't make a map.
pub type BadMap =
  | repeated_id(ParcelId)
  | not_simple(ParcelId)  // It has under three corners, or it crosses or touches itself.
  | not_one_piece  // The parcels overlap, leave a gap, or don't list the same corners along a side.

pub BadMap is Shown {
  fn text(self) -> Text uses nothing {
    match self {
      :repeated_id(id) => "there is more than one parcel {id}"
      :not_simple(id) => "parcel {id} isn't a simple polygon"
      :not_one_piece => "the parcels don't fit together, corner to corner, with no gap or overlap"
    }
  }
}

// Simple counterclockwise polygons tile a region exactly if their sides pair off, apart from one
// simple outline. So there's no need to compare each parcel with the others.
pub fn link(
  parcels: [Parcel],
  stretch_size: Size = 16,
  strip_size: Size = piece.max_pieces_in_strip,
) -> Mesh fails BadMap {
  if parcels.any(parcel => parcel.corners.is_empty()) { fail first_fault(parcels) }
  step = parcels.size / sample_size + 1
  strips = Strips(List.filled_by(parcels.size.ceil_div(step), k => parcels[k * step].corners[0]))
  var mesh = Mesh(strips, parcels.size, stretch_size, strip_size)

  homes = choose_strips(parcels, mesh.strips, mesh.editor.most_sides_in_piece(), strip_size)
  var groups = List.filled(mesh.strips.count() + 1, List<u32>())
  for k, home in homes { groups[home].push(u32(k)) }
  others = groups.pop() else panic("there's a last group")

  var pieces = store.no_pieces()
  _ = parallel.both_complete(
    () => list_pieces(parcels, homes, edit mesh.directory, groups.size),
    () => fill_strips(parcels, groups, edit pieces[..groups.size]),
  ) catch _ {
    fail first_fault(parcels)
  }

  if parallel.find_where(others, k => not geometry.is_simple(parcels[k].corners)) is not none {
    fail first_fault(parcels)
  }

  mesh.editor.store = Store(pieces)
  for k in others { mesh.add(parcels[k].id, unlinked_sides(parcels[k].corners)) }
  if mesh.directory.size < parcels.size { fail first_fault(parcels) }

  pieces = replace(edit mesh.editor.store, Store()).into_pieces()
  outline = pairing.pair_edges(edit pieces[..mesh.strips.count()]) catch _ { fail :not_one_piece }
  if not parcels.is_empty() and not is_simple_loop(outline) { fail :not_one_piece }
  mesh.editor.store = Store(pieces)
  mesh
}

// The strips' borders are chosen from about this many parcels.
const sample_size = 8192

// Returns each parcel's strip. That's one past the last if it's too long for one piece, or if its
// own strip is full.
fn choose_strips(
  parcels: [Parcel],
  strips: Strips,
  most_sides: Size,
  strip_size: Size,
) -> List<u8> {
  var homes = parallel.map(parcels, parcel => {
    u8(if parcel.corners.size > most_sides { strips.count() } else { strips.of(parcel.corners[0]) })
  })

  var sizes = [0; 256]
  for edit home in homes {
    sizes[home] += 1
    if sizes[home] > strip_size { home = u8(strips.count()) }
  }

  homes
}

// Each strip's pieces are in the same order as their parcels.
fn list_pieces(parcels: [Parcel], homes: [u8], edit directory: Directory, strip_count: Size) {
  var sizes = [0; 256]
  for k, home in homes {
    if parcels.get(k + 16) is some(later) { directory.prefetch(later.id) }
    if home < strip_count { directory.set(parcels[k].id, Slot.at(home, sizes[home])) }
    sizes[home] += 1
  }
}

data NotSimple {}

fn fill_strips(parcels: [Parcel], groups: [List<u32>], edit strips: [List<Piece>]) fails NotSimple {
  strips.parallel_each((strip, edit pieces) => {
    group = groups[strip]

    // A little spare room saves the first splits from doubling the list.
    pieces.reserve_exact(group.size + group.size / 8)
    for turn, k in group {
      if group.get(turn + 16) is some(later) { parcels.prefetch(later) }
      if group.get(turn + 8) is some(later) { parcels[later].corners.prefetch(0) }
      if not geometry.is_simple(parcels[k].corners) { fail NotSimple {} }
      pieces.push(Piece { sides: unlinked_sides(parcels[k].corners) })
    }
  })
}

fn unlinked_sides(corners: [Point]) -> List<Side> {
  var sides = corners.map(start => Side { start, across: nowhere })
  if geometry.doubled_area(corners) < 0 { sides.reverse() }
  sides
}

fn is_simple_loop(edges: [(Point, Point)]) -> Bool {
  var successors = Map.of(edges, edge => edge), corners = List<Point>(), corner = edges[0].0
  while successors.swap_remove(corner) is some(next) {
    corners.push(corner)
    corner = next
  }

  corners.size == edges.size and geometry.is_simple(corners)
}

// Chooses what to report of parcels that aren't all simple, or repeat an id. That's the first that
// isn't simple, or else the first fault that's met in the Z-order of their first corners.
fn first_fault(parcels: [Parcel]) -> BadMap {
  if parcels.first_where(parcel => not geometry.is_simple(parcel.corners)) is some(parcel) {
    return :not_simple(parcel.id)
  }

  var ids = Set<ParcelId>(), unpaired = Set<(Point, Point)>()
  for parcel in parcels.sorted_by(parcel => z_order(parcel.corners[0])) {
    if ids.has(parcel.id) { return :repeated_id(parcel.id) }
    ids.add(parcel.id)

    sides = unlinked_sides(parcel.corners)
    for k, side in sides {
      (start, end) = (side.start, sides[after(k, sides.size)].start)
      if unpaired.has((end, start)) {
        unpaired.swap_remove((end, start))
      } else if unpaired.has((start, end)) {
        return :not_one_piece
      } else {
        unpaired.add((start, end))
      }
    }
  }

  panic("an id is repeated")
}

// Interleaves the bits of x and y.
fn z_order(point: Point) -> u64 { spread_bits(point.x) | (spread_bits(point.y) << 1) }

fn spread_bits(coordinate: i32) -> u64 {
  var bits = u64(Int(coordinate) - i32.min_value())
  bits = (bits | (bits << 16)) & 0x0000_ffff_0000_ffff
  bits = (bits | (bits << 8)) & 0x00ff_00ff_00ff_00ff
  bits = (bits | (bits << 4)) & 0x0f0f_0f0f_0f0f_0f0f
  bits = (bits | (bits << 2)) & 0x3333_3333_3333_3333
  (bits | (bits << 1)) & 0x5555_5555_5555_5555
}
