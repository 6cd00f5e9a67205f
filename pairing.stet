// Links each edge of a new map to its twin.
import parallel
import ./geometry { Point, after }
import ./piece { Piece, Slot }

// Two edges run the same way between the same corners, so their parcels overlap.
pub data Overlap {}

// The edges whose twins haven't been found yet, by their ends. Each is a side of a piece.
type Unpaired = Map<(Point, Point), (Slot, u32)>

// Each band of this many strips is paired on one thread, and the edges between bands afterward.
const band_size = 32

// Returns the ends of the edges that have no twin.
pub fn pair_edges(edit strips: [List<Piece>]) -> List<(Point, Point)> fails Overlap {
  var leftovers = List.filled(strips.size.ceil_div(band_size), Unpaired())
  parallel.each_index(leftovers.size, band => {
    leftovers[band] = pair_band(edit strips.chunk_up_to(band, band_size), band * band_size)
  })

  var unpaired = Unpaired()
  for band in leftovers {
    for ends, (slot, k) in band { pair(edit strips, 0, edit unpaired, ends, slot, k) }
  }

  unpaired.keys()
}

fn pair_band(edit strips: [List<Piece>], first_strip: Int) -> Unpaired fails Overlap {
  var unpaired = Unpaired()
  for strip in 0..strips.size {
    for index in 0..strips[strip].size {
      slot = Slot.at(first_strip + strip, index)
      for k in 0..strips[strip][index].edges().size {
        sides = strips[strip][index].sides[..]
        ends = (sides[k].start, sides[after(k, sides.size)].start)
        pair(edit strips, first_strip, edit unpaired, ends, slot, u32(k))
      }
    }
  }

  unpaired
}

inline fn pair(
  edit strips: [List<Piece>],
  first_strip: Int,
  edit unpaired: Unpaired,
  ends: (Point, Point),
  slot: Slot,
  k: u32,
) fails Overlap {
  if unpaired.swap_remove((ends.1, ends.0)) is some((twin_slot, twin)) {
    strips[slot.strip() - first_strip][slot.index()].sides[k].across = twin_slot
    strips[twin_slot.strip() - first_strip][twin_slot.index()].sides[twin].across = slot
  } else if unpaired.put(ends, (slot, k)) is not none {
    fail Overlap {}
  }
}
