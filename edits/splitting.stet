// Splitting a parcel along a straight cut. Each end of the cut is made a corner first, so that the
// cut is a diagonal. If it turns out not to be one, the undo log takes those corners away again.
part of editor

fn Editor.split(edit self, split: Split) fails Refusal | S.Failure {
  @load_parcel(split.parcel)
  if @store.read_parcel(split.new_parcel) is not none { fail Refusal.id_in_use }

  @make_corner(split.from)
  @make_corner(split.to)
  from = @ring.points.find(split.from) else panic("the cut starts at a corner")
  to = @ring.points.find(split.to) else panic("the cut ends at a corner")
  if not geometry.is_diagonal(@ring.points, from, to) { fail Refusal.cut_not_inside }

  near = @ring.ids[from].shard()
  cut = Edge { corner: @ring.edges[from].corner, next: @ring.ids[to], twin: none }
  left = @add_edge(near, cut)
  right =
    @add_edge(near, Edge { corner: @ring.edges[to].corner, next: @ring.ids[from], twin: left })
  @write(:edge(left, Edge { ..cut, twin: right }))

  @redirect(before(from, @ring.size()), left)
  @redirect(before(to, @ring.size()), right)
  @write(:parcel(split.parcel, left))
  @write(:parcel(split.new_parcel, right))
}

// Makes a point on the ring a corner, for the neighbor too, unless it's one already.
fn Editor.make_corner(edit self, point: Point) fails Refusal | S.Failure {
  if @ring.points.has(point) { return }
  k = geometry.find_side(@ring.points, point) else fail Refusal.not_on_boundary
  (id, edge) = (@ring.ids[k], @ring.edges[k])

  // The edge now ends at the new corner, and `rest` goes on from there. Its twin is cut in the same
  // way, so each old edge is paired with the other's new one.
  corner = @add_corner(id.shard(), point)
  rest = Edge { ..edge, corner }
  rest_id = @add_edge(id.shard(), rest)
  var shortened = Edge { ..edge, next: rest_id }
  if edge.twin is some(twin_id) {
    twin = @store.read_edge(twin_id)
    twin_rest_id = @add_edge(twin_id.shard(), Edge { ..twin, corner })
    @write(:edge(twin_id, Edge { ..twin, next: twin_rest_id, twin: rest_id }))
    shortened.twin = twin_rest_id
  }

  @write(:edge(id, shortened))
  @ring.edges[k] = shortened
  @ring.insert(k + 1, rest_id, rest, point)
}
