// Merging two parcels, by unlinking the boundary between them.
part of editor

fn Editor.merge(edit self, merge: Merge) fails Refusal | S.Failure {
  @load_parcel(merge.absorbed)
  swap(edit @ring, edit @other_ring)
  @load_parcel(merge.parcel)
  seam = @find_seam()

  for step in 0..seam.length {
    k = (seam.start + step) % @ring.size()
    @removed.push(:edge(@ring.ids[k]))
    @removed.push(:edge(@ring.edges[k].twin else panic("a shared edge has a twin")))

    // The corners at the seam's two ends are still on the boundary.
    if step > 0 { @removed.push(:corner(@ring.edges[k].corner)) }
  }

  // Where each ring reaches the seam, it now carries on along the other.
  @redirect(before(seam.start, @ring.size()), @other_ring.ids[seam.other_end])
  past_seam = @ring.ids[(seam.start + seam.length) % @ring.size()]
  swap(edit @ring, edit @other_ring)
  @redirect((seam.other_end - seam.length - 1).floor_mod(@ring.size()), past_seam)

  @write(:parcel(merge.parcel, past_seam))
  @write(:parcel(merge.absorbed, none))
}

// The run of sides that two rings share. It begins at corner `start` of `ring`. `other_ring` runs
// along it the opposite way, so there that corner is its end.
data Seam { start: Int, other_end: Int, length: Int }

fn Editor.find_seam(edit self) -> Seam fails Refusal {
  @positions.clear()
  for k, edge in @other_ring.edges { @positions[edge.corner] = k }

  var seam = Seam { start: 0, other_end: 0, length: 0 }, shared_corners = 0
  for k, edge in @ring.edges {
    other = @positions.get(edge.corner) else continue
    shared_corners += 1
    if edge.twin != @other_ring.ids[before(other, @other_ring.size())] { continue }

    seam.length += 1
    if @ring.edges[before(k, @ring.size())].twin != @other_ring.ids[other] {
      seam.start = k
      seam.other_end = other
    }
  }

  if seam.length == 0 { fail :not_neighbors }

  // One run has one more corner than it has sides. If the parcels meet anywhere else too, then
  // together they surround something.
  if shared_corners != seam.length + 1 { fail :would_enclose }
  seam
}
