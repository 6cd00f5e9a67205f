// Splitting a parcel along a straight cut. Each end of the cut is made a corner first, so that the
// cut is a diagonal. If it turns out not to be one, the undo log takes those corners away again.
part of editor

// Cuts `first` into `left` and `right`. The cut is the last edge of each, and isn't linked yet.
pub fn Editor.cut(edit self, split: Split) fails Refusal {
  var from = @make_corner(split.from)
  size = @first.size
  to = @make_corner(split.to)
  from += Int(@first.size > size and to <= from)
  if not ring.is_diagonal(@first, from, to) { fail :cut_not_inside }

  @left.clear()
  ring.copy_run(@first, to, from, edit @left)
  @left.push(Edge { start: split.from, across: nowhere, home: nowhere })

  @right.clear()
  ring.copy_run(@first, from, to, edit @right)
  @right.push(Edge { start: split.to, across: nowhere, home: nowhere })
}

// Makes a point on the ring a corner, for the neighbor too, unless it's one already.
fn Editor.make_corner(edit self, point: Point) -> Int fails Refusal {
  if ring.find_corner(@first, point) is some(k) { return k }
  k = ring.find_side(@first, point) else fail :not_on_boundary
  edge = @first[k]
  if edge.across != nowhere {
    @store.divide(edge.across, @first[after(k, @first.size)].start, point)
    if @is_crowded(edge.across) { @crowded.push(edge.across) }
  }

  @first.insert(k + 1, Edge { ..edge, start: point })
  k + 1
}
