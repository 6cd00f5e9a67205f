// The whole map: its pieces, and which parcel each one belongs to.
import ./directory { Directory, ParcelId }
import ./editor { Edit, Editor, Merge, Refusal, Split, read_ring, write_ring }
import ./geometry { Point }
import ./piece { Piece, Slot, nowhere }
import ./strips { Strips }

pub data Parcel { id: ParcelId, corners: List<Point> }

// Returns twice the parcel's area, which is always a whole number.
pub fn Parcel.doubled_area(self) -> i128 uses nothing { geometry.doubled_area(@corners).abs() }

pub type Mesh {
  pub editor: Editor,
  pub directory: Directory,
  pub strips: Strips,
  pub vacant: List<List<Slot>>,  // The slots that can be used again, in each strip.
}

pub fn Mesh.parcel(self, id: ParcelId) -> Parcel? {
  slot = @directory.get(id)
  if slot == nowhere { none } else { @parcel_at(id, slot) }
}

pub fn Mesh.parcels(self) -> List<Parcel> {
  var listings = @directory.listings()
  listings.sort_by_int(listing => listing.id)
  listings.map(listing => @parcel_at(listing.id, listing.slot))
}

// The corners run counterclockwise from the least, so the result doesn't depend on how the parcel
// happens to be stored.
fn Mesh.parcel_at(self, id: ParcelId, slot: Slot) -> Parcel {
  var corners = @editor.store.piece(slot).sides.map(side => side.start)
  corners.rotate_left(corners.find_min_by(point => point) else panic("a parcel has corners"))
  Parcel { id, corners }
}

// Applies one edit. If it's refused, the map is as it was.
pub fn Mesh.apply(edit self, change: Edit) fails Refusal {
  match change {
    :split(split) => @split(split)
    :merge(merge) => @merge(merge)
    :move_corner(move) => @editor.move_corner(move, @find(move.parcel))
  } catch refusal {
    @editor.store.undo()
    fail refusal
  }

  @editor.store.commit()
}

fn Mesh.find(self, id: ParcelId) -> Slot fails Refusal {
  slot = @directory.get(id)
  if slot == nowhere { fail :no_such_parcel }
  slot
}

fn Mesh.split(edit self, split: Split) fails Refusal {
  slot = @find(split.parcel)
  if @directory.get(split.new_parcel) != nowhere { fail :id_in_use }
  read_ring(@editor.store, slot, edit @editor.first)
  @editor.cut(split)

  new_slot = @allocate(@strips.of(split.from))
  @directory.set(split.new_parcel, new_slot)
  write_ring(edit @editor.store, slot, @editor.left)
  @editor.right[@editor.right.size - 1].across = slot
  write_ring(edit @editor.store, new_slot, @editor.right)
}

fn Mesh.merge(edit self, merge: Merge) fails Refusal {
  (slot, absorbed) = (@find(merge.parcel), @find(merge.absorbed))
  read_ring(@editor.store, slot, edit @editor.first)
  read_ring(@editor.store, absorbed, edit @editor.second)
  @editor.join(@editor.first.find_where(edge => edge.across == absorbed) else fail :not_neighbors)

  write_ring(edit @editor.store, slot, @editor.left)
  @directory.remove(merge.absorbed)
  @free(absorbed)
}

// Returns the slot of a vacant piece.
pub fn Mesh.allocate(edit self, strip: Int) -> Slot {
  if @vacant[strip].pop() is some(slot) { return slot }
  edit pieces = @editor.store.strips[strip]
  pieces.push(Piece {})
  Slot.at(strip, pieces.size - 1)
}

fn Mesh.free(edit self, slot: Slot) {
  @editor.store.piece(slot).sides.clear()
  @vacant[slot.strip()].push(slot)
}
