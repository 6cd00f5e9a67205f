// Merging two parcels, by leaving out the boundary between them.
part of editor

fn Editor.merge_pieces(edit self, slot: Slot, absorbed: Slot) fails Refusal | OutOfReach {
  @claim_parcel(slot)
  @claim_parcel(absorbed)
  shared_edge = @store.piece(slot).sides.find_where(side => side.across == absorbed)
    else fail Refusal.not_neighbors

  @first.clear()
  read_edges(@store, slot, edit @first)
  @second.clear()
  read_edges(@store, absorbed, edit @second)
  @join(shared_edge)
  if @left.size > @most_sides_in_piece() { fail OutOfReach {} }

  write_ring(edit @store, slot, @left)
  @store.rewrite(absorbed, 0, _ => panic("it has no sides"))
}

// Joins `first` and `second` into `left`. They share the edge `shared_edge` of `first`.
pub fn Editor.join(edit self, shared_edge: Int) fails Refusal {
  (size, other_size) = (@first.size, @second.size)

  // The *seam* is the run of edges that they share. It goes from `start` to `end` in `first`, and
  // the opposite way in `second`.
  var start = shared_edge, end = after(start, size)
  var other_end = ring.find_corner(@second, @first[start].start) else panic("an edge has its twin")
  var other_start = before(other_end, other_size)
  while @first[before(start, size)].start == @second[after(other_end, other_size)].start {
    (start, other_end) = (before(start, size), after(other_end, other_size))
  }

  while @first[after(end, size)].start == @second[before(other_start, other_size)].start {
    (end, other_start) = (after(end, size), before(other_start, other_size))
  }

  @left.clear()
  ring.copy_run(@first, end, start, edit @left)
  kept = @left.size
  ring.copy_run(@second, other_end, other_start, edit @left)

  // If the parcels meet anywhere else too, then together they surround something.
  if ring.share_a_corner(@left[1..kept], @left[kept + 1..]) { fail :would_enclose }
}
