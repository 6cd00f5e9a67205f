// Splitting and merging where a parcel is long, or becomes so. These work on a copy of the
// boundary, and then lay it out again.
part of mesh

fn Mesh.split_long(edit self, split: Split, listed: Slot) fails Refusal | OutOfReach {
  // A side that an end is near has that end in its box, so it's among those that are read.
  var reading = Reading {}
  var edges = @read(listed, edit reading, (_, box) => box.meets(Bounds.of(split.from, split.to)))
  (first, second) = editor.find_ends(edges, split)
  @make_corner(edit edges, first)
  @make_corner(edit edges, second)
  from = ring.find_corner(edges, split.from) else panic("the cut starts at a corner")
  to = ring.find_corner(edges, split.to) else panic("the cut ends at a corner")
  if not ring.is_diagonal(edges, from, to) { fail Refusal.cut_not_inside }

  @vacate(edit reading)
  var left = copy_of(edges, Run.between(to, from, edges.size))
  left.push(Edge { start: split.from, across: nowhere, home: nowhere })
  left_of_cut = @lay_out(split.parcel, left, edit reading)

  var right = copy_of(edges, Run.between(from, to, edges.size))
  right.push(Edge { start: split.to, across: left_of_cut, home: nowhere })
  @lay_out(split.new_parcel, right, edit reading)
  @finish_layout(reading)
}

// A new corner goes in the pieces as well as the copy, so that the two go on agreeing.
fn Mesh.make_corner(edit self, edit edges: List<Edge>, end: End) fails Refusal | OutOfReach {
  if not end.is_new { return }
  edge = edges[end.edge]
  k = @editor.store.piece(edge.home).side_from(edge.start)
  @editor.add_corner(edge.home, k, end.point, @longs.all)
  edges.insert(end.edge + 1, Edge { ..edge, start: end.point })
}

fn Mesh.merge_long(edit self, merge: Merge, listed: Slot, absorbed: Slot)
    fails Refusal | OutOfReach {
  var reading = Reading {}
  (bounds, other_bounds) = (@bounds(listed), @bounds(absorbed))
  edges = @read(listed, edit reading, (_, box) => box.meets(other_bounds))
  others = @read(absorbed, edit reading, (_, box) => box.meets(bounds))
  shared_edge =
    edges.find_where(edge => @is_in(edge.across, absorbed)) else fail Refusal.not_neighbors
  (kept, gained) = ring.join(edges, others, shared_edge) else fail Refusal.would_enclose

  @vacate(edit reading)
  @lay_out(merge.parcel, copy_of(edges, kept) + copy_of(others, gained), edit reading)
  @finish_layout(reading)
  @unlist(merge.absorbed)
}

fn Mesh.bounds(self, listed: Slot) -> Bounds {
  if listed.is_long() { return @longs.all[listed.index()].bounds() }
  piece.bounds(@editor.store.piece(listed).sides)
}

// Whether what lies across an edge is a piece of this parcel. That piece needs no claim, since a
// worker's edit never changes which parcel a stretch belongs to.
fn Mesh.is_in(self, across: Slot, listed: Slot) -> Bool {
  if not listed.is_long() { return across == listed }
  across != nowhere and across != unread and @editor.store.peek(across).long == listed
}

fn copy_of(edges: [Edge], run: Run) -> List<Edge> {
  List.filled_by(run.size, k => edges[run.at(k, edges.size)])
}
