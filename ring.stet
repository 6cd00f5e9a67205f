// An edit's copy of one parcel's boundary, so that it only has to read each element once.
import ./geometry { Point }
import ./shard { Edge, EdgeId }

// Side k is the edge `ids[k]`, whose value is `edges[k]`, and which starts at `points[k]`.
pub data Ring { ids: List<EdgeId> = [], edges: List<Edge> = [], points: List<Point> = [] }

pub fn Ring.size(self) -> Size { @ids.size }

// Whether the last side leads back to the first.
pub fn Ring.is_closed(self) -> Bool { @edges.last() is some(last) and last.next == @ids[0] }

pub fn Ring.clear(edit self) {
  @ids.clear()
  @edges.clear()
  @points.clear()
}

pub fn Ring.push(edit self, id: EdgeId, edge: Edge, point: Point) {
  @ids.push(id)
  @edges.push(edge)
  @points.push(point)
}

pub fn Ring.insert(edit self, k: Int, id: EdgeId, edge: Edge, point: Point) {
  @ids.insert(k, id)
  @edges.insert(k, edge)
  @points.insert(k, point)
}
