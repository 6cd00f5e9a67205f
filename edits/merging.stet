// Merging two parcels, by leaving out the boundary between them.
part of editor

// If either parcel or their union is long, this is out of reach, and changes nothing.
pub fn Editor.merge_pieces(edit self, slot: Slot, absorbed: Slot) fails Refusal | OutOfReach {
  claim if succeeds { @store.own_area() == old @store.own_area() }

  @claim_parcel(slot)
  @claim_parcel(absorbed)
  if slot == absorbed { fail Refusal.not_neighbors }
  (sides, other_sides) = (@store.piece(slot).sides[..], @store.piece(absorbed).sides[..])
  shared_edge = sides.find_where(side => side.across == absorbed) else fail Refusal.not_neighbors
  (kept, gained) = ring.join(sides, other_sides, shared_edge) else fail Refusal.would_enclose
  size = kept.size + gained.size
  if size > @most_sides_in_piece() { fail OutOfReach {} }

  (own, other) = (@store.take_out(slot), @store.take_out(absorbed))
  @store.make_room(slot, size)
  @store.put_back(slot, own, kept)
  @store.put_back(slot, other, gained)
  @relink(slot, kept.size, size)
}
