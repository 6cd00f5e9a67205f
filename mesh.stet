// The whole map, as linked corners and edges, and how it's built from polygons and read back.
import ./geometry { Point, after }
import ./shard { CornerId, Edge, EdgeId, ParcelId, Shard, ShardIndex, parcel_shard, shard_count }

pub data Parcel { id: ParcelId, corners: List<Point> }

// Returns twice the parcel's area, which is always a whole number.
pub fn Parcel.doubled_area(self) -> i128 uses nothing { geometry.doubled_area(@corners).abs() }

// Why some parcels don't make a map.
pub type BadMap =
  | repeated_id(ParcelId)
  | not_simple(ParcelId)  // It has under three corners, or it crosses or touches itself.
  | not_one_piece  // The parcels overlap, leave a gap, or don't list the same corners along a side.

pub BadMap is Shown {
  fn text(self) -> Text uses nothing {
    match self {
      :repeated_id(id) => "there is more than one parcel {id}"
      :not_simple(id) => "parcel {id} isn't a simple polygon"
      :not_one_piece => "the parcels don't fit together, corner to corner, with no gap or overlap"
    }
  }
}

pub type Mesh { pub shards: List<Shard> }

pub fn Mesh.corner(self, id: CornerId) -> Point { @shards[id.shard()].corner(id) }
pub fn Mesh.edge(self, id: EdgeId) -> Edge { @shards[id.shard()].edge(id) }
pub fn Mesh.first_edge(self, id: ParcelId) -> EdgeId? { @shards[parcel_shard(id)].parcel(id) }

// The corners run counterclockwise from the least, so the result doesn't depend on how the parcel
// happens to be stored.
pub fn Mesh.parcel(self, id: ParcelId) -> Parcel? {
  first = try @first_edge(id)
  var corners = List<Point>(), at = first
  loop {
    edge = @edge(at)
    corners.push(@corner(edge.corner))
    at = edge.next
    if at == first { break }
  }

  least = corners.find_min_by(point => point) else panic("a parcel has corners")
  Parcel { id, corners: corners[least..] + corners[..least] }
}

pub fn Mesh.parcels(self) -> List<Parcel> {
  var ids = @shards.flat_map(each => each.parcel_ids())
  ids.sort()
  ids.map(id => @parcel(id) else panic("a listed parcel exists"))
}

// Simple counterclockwise polygons tile a region exactly if their sides pair off, apart from one
// simple outline. So there's no need to compare each parcel with the others.
pub fn Mesh.of(parcels: [Parcel]) -> Mesh fails BadMap {
  if parcels.first_where(parcel => not geometry.is_simple(parcel.corners)) is some(parcel) {
    fail :not_simple(parcel.id)
  }

  // Each shard gets a compact region, so that an edit usually finds what it needs in one of them.
  var order = List.filled_by(parcels.size, k => k)
  order.sort_by(k => z_order(parcels[k].corners[0]))

  var builder = Builder { mesh: Mesh { shards: List.filled_by(shard_count, k => Shard(k)) } }
  for rank, k in order { builder.add(parcels[k], rank * shard_count / parcels.size) }
  if not parcels.is_empty() and not builder.has_simple_outline() { fail :not_one_piece }
  builder.mesh
}

// Interleaves the bits of x and y, so that points that are close tend to sort together.
fn z_order(point: Point) -> u64 { spread_bits(point.x) | (spread_bits(point.y) << 1) }

fn spread_bits(coordinate: i32) -> u64 {
  var bits = u64(Int(coordinate) - i32.min_value())
  bits = (bits | (bits << 16)) & 0x0000_ffff_0000_ffff
  bits = (bits | (bits << 8)) & 0x00ff_00ff_00ff_00ff
  bits = (bits | (bits << 4)) & 0x0f0f_0f0f_0f0f_0f0f
  bits = (bits | (bits << 2)) & 0x3333_3333_3333_3333
  (bits | (bits << 1)) & 0x5555_5555_5555_5555
}

type Builder {
  mesh: Mesh,
  corner_ids: Map<Point, CornerId> = Map(),
  unpaired: Map<(CornerId, CornerId), EdgeId> = Map(),  // Edges with no twin yet, by their ends.
}

fn Builder.add(edit self, parcel: Parcel, home: ShardIndex) fails BadMap {
  if @mesh.first_edge(parcel.id) is not none { fail :repeated_id(parcel.id) }

  var corners = parcel.corners.map(point => {
    @corner_ids.get_or_insert_by(point, () => @mesh.shards[home].add_corner(point))
  })

  if geometry.doubled_area(parcel.corners) < 0 { corners.reverse() }

  // The links are filled in once all of the edges have ids.
  edges = corners.map(corner => @mesh.shards[home].add_edge(Edge { corner, next: 0, twin: none }))
  for k, id in edges {
    next = after(k, edges.size)
    twin = @pair(id, corners[k], corners[next])
    @mesh.shards[home].write(:edge(id, Edge { corner: corners[k], next: edges[next], twin }))
  }

  @mesh.shards[parcel_shard(parcel.id)].write(:parcel(parcel.id, edges[0]))
}

// Returns the edge's twin, and links that back to it, if the twin has been added already.
fn Builder.pair(edit self, id: EdgeId, start: CornerId, end: CornerId) -> EdgeId? fails BadMap {
  if @unpaired.swap_remove((end, start)) is some(twin) {
    @mesh.shards[twin.shard()].write(:edge(twin, Edge { ..@mesh.edge(twin), twin: id }))
    return twin
  }

  if @unpaired.has((start, end)) { fail :not_one_piece }
  @unpaired[(start, end)] = id
  none
}

// Whether the edges that have no twin make one simple loop.
fn Builder.has_simple_outline(self) -> Bool {
  var successors = Map.of_pairs(@unpaired.keys()), outline = List<Point>()
  var corner = @unpaired.keys()[0].0
  while successors.swap_remove(corner) is some(next) {
    outline.push(@mesh.corner(corner))
    corner = next
  }

  outline.size == @unpaired.size and geometry.is_simple(outline)
}
