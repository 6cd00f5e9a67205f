// Cuts the plane into parallel strips that hold about as many parcels each. A piece is stored with
// the others of its strip, so a run of strips is a compact region of the map. Where a piece is
// stored only affects speed.
import ./geometry { Bounds, Point }
import ./piece { max_strips }

// Strip k lies between `borders[k - 1]` and `borders[k]`.
pub type Strips { are_rows: Bool, borders: List<i32> }

// The strips run the short way across the map, so that few parcels are near a border.
pub fn Strips.new(sample: [Point]) -> Strips {
  first = sample.first() else return Strips { are_rows: true, borders: [] }
  var box = Bounds.of(first, first)
  for point in sample { box = box.union(Bounds.of(point, point)) }

  are_rows = box.height() >= box.width()
  positions = sample.map(point => if are_rows { point.y } else { point.x }).sorted()
  count = min(sample.size, max_strips)
  Strips {
    are_rows,
    borders: List.filled_by(count - 1, k => positions[(k + 1) * sample.size / count]),
  }
}

pub fn Strips.count(self) -> Size { @borders.size + 1 }

// Adds a strip at the far edge of the plane, for pieces that the others have no room for. Returns
// none if there are as many as a slot can name.
pub fn Strips.add_spare(edit self) -> Int? {
  if @count() == max_strips { return none }
  @borders.push(i32.max_value())
  @count() - 1
}

pub fn Strips.of(self, point: Point) -> Int {
  position = if @are_rows { point.y } else { point.x }
  @borders.partition_point(border => border <= position)
}
