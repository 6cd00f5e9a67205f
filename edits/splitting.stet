// Splitting a parcel along a straight cut. Each end of the cut is made a corner first, so that the
// cut is a diagonal. If it turns out not to be one, the undo log takes those corners away again.
part of editor

fn Editor.split_piece(edit self, split: Split, slot: Slot, new_slot: Slot)
    fails Refusal | OutOfReach {
  @claim_parcel(slot)
  @store.claim(new_slot)
  if not @store.piece(new_slot).is_vacant() { fail Refusal.id_in_use }

  @first.clear()
  read_edges(@store, slot, edit @first)
  @cut(split)
  if max(@left.size, @right.size) > @most_sides_in_piece() { fail OutOfReach {} }

  @left[@left.size - 1] = Edge { start: split.from, across: new_slot, home: slot }
  @right[@right.size - 1] = Edge { start: split.to, across: slot, home: new_slot }
  write_ring(edit @store, slot, @left)
  write_ring(edit @store, new_slot, @right)
}

// Cuts `first` into `left` and `right`. The cut is the last edge of each, and isn't linked yet.
pub fn Editor.cut(edit self, split: Split) fails Refusal | OutOfReach {
  var from = @make_corner(split.from)
  size = @first.size
  to = @make_corner(split.to)
  from += Int(@first.size > size and to <= from)
  if not ring.is_diagonal(@first, from, to) { fail Refusal.cut_not_inside }

  @left.clear()
  ring.copy_run(@first, to, from, edit @left)
  @left.push(Edge { start: split.from, across: nowhere, home: nowhere })

  @right.clear()
  ring.copy_run(@first, from, to, edit @right)
  @right.push(Edge { start: split.to, across: nowhere, home: nowhere })
}

// Makes a point on the ring a corner, for the neighbor too, unless it's one already.
fn Editor.make_corner(edit self, point: Point) -> Int fails Refusal | OutOfReach {
  if ring.find_corner(@first, point) is some(k) { return k }
  k = ring.find_side(@first, point) else fail Refusal.not_on_boundary
  edge = @first[k]
  if edge.across != nowhere {
    @store.divide(edge.across, @first[after(k, @first.size)].start, point)
    if @is_crowded(edge.across) { @crowded.push(edge.across) }
  }

  @first.insert(k + 1, Edge { ..edge, start: point })
  k + 1
}
