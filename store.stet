// How an edit reaches the map's elements.
import ./geometry { Point }
import ./mesh { Mesh }
import ./ring { Ring }
import ./shard { CornerId, Edge, EdgeId, Element, Entry, ParcelId, ShardIndex }

// An edit reads an element before it writes it, and any read may fail.
pub trait Store {
  type Failure
  read_edge(edit self, id: EdgeId) -> Edge fails Self.Failure
  read_parcel(edit self, id: ParcelId) -> EdgeId? fails Self.Failure

  // Fills an empty ring with the boundary that starts with this edge.
  read_ring(edit self, first: EdgeId, edit ring: Ring) fails Self.Failure

  // Returns the entry that was replaced.
  write(edit self, entry: Entry) -> Entry

  add_corner(edit self, home: ShardIndex, point: Point) -> CornerId
  add_edge(edit self, home: ShardIndex, edge: Edge) -> EdgeId
  free(edit self, element: Element)
}

// An edit that has the map to itself uses it directly.
pub Mesh is Store {
  fn read_edge(edit self, id: EdgeId) -> Edge { @edge(id) }
  fn read_parcel(edit self, id: ParcelId) -> EdgeId? { @first_edge(id) }

  fn read_ring(edit self, first: EdgeId, edit ring: Ring) {
    var id = first
    while not ring.is_closed() {
      edge = @edge(id)
      ring.push(id, edge, @corner(edge.corner))
      id = edge.next
    }
  }

  fn write(edit self, entry: Entry) -> Entry { @shards[entry.shard()].write(entry) }

  fn add_corner(edit self, home: ShardIndex, point: Point) -> CornerId {
    @shards[home].add_corner(point)
  }

  fn add_edge(edit self, home: ShardIndex, edge: Edge) -> EdgeId { @shards[home].add_edge(edge) }
  fn free(edit self, element: Element) { @shards[element.shard()].free(element) }
}
