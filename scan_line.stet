// Finds whether a boundary crosses or touches itself, by Shamos and Hoey's method. A line passes
// over the corners in order of x and then y. The first two sides to meet are next to each other on
// that line just before they do, so no others have to be compared.
part of geometry

// Whether no two sides meet, apart from each with the next at the corner that joins them.
fn stays_clear(polygon: [Point], group_size: Size = 256) -> Bool {
  size = polygon.size
  var joints = List.filled_by(size, k => {
    Joint { previous: polygon[before(k, size)], corner: polygon[k], next: polygon[after(k, size)] }
  })

  joints.sort_by_int(joint => joint.corner.rank())

  // After these two tests, sides that have an end in common meet nowhere else.
  if joints.any(joint => doubles_back(joint.previous, joint.corner, joint.next)) { return false }
  for k in 1..size {
    if joints[k - 1].corner == joints[k].corner { return false }
  }

  var line = ScanLine { group_size }
  for joint in joints {
    if not line.pass(joint) { return false }
  }

  true
}

// A corner, and the two beside it on the boundary.
data Joint { previous: Point, corner: Point, next: Point }

// A side, with its ends in the order that the line reaches them.
data Span { start: Point, end: Point }

fn Span.is_below(self, point: Point) -> Bool { side_of(@start, @end, point) > 0 }

fn spans_clash(lower: Span?, upper: Span?) -> Bool {
  (some(a), some(b)) = (lower, upper) else return false
  a.start != b.start
    and a.start != b.end
    and a.end != b.start
    and a.end != b.end
    and segments_meet(a.start, a.end, b.start, b.end)
}

// The sides that the line crosses, from south to north. They're in groups, so that adding or
// removing one moves few others. Only the first group may be empty.
type ScanLine { group_size: Size, groups: List<List<Span>> = [[]] }

// Moves past a corner. Returns false if that brings two sides together which clash.
fn ScanLine.pass(edit self, joint: Joint) -> Bool {
  Joint { previous, corner, next } = joint
  number = @groups[1..].partition_point(group => group[0].is_below(corner))
  at = @groups[number].partition_point(span => span.is_below(corner))

  // The sides that end here are the first that aren't below it.
  for other in [previous, next] {
    if other < corner { @remove(number, at) }
  }

  // Those that start here go in their place, the upper one first.
  below = copy @groups[number].get(at - 1)
  above = copy @get(number, at)
  for end in if side_of(corner, previous, next) > 0 { [next, previous] } else { [previous, next] } {
    if end < corner { continue }
    span = Span { start: corner, end }
    if spans_clash(below, span) or spans_clash(span, above) { return false }
    @groups[number].insert(at, span)
  }

  if @groups[number].size > 2 * @group_size {
    @groups.insert(number + 1, @groups[number].split_off(@group_size))
  }

  not spans_clash(below, above)
}

// In these two, the place after a group's last side is the start of the next group.
fn ScanLine.get(self, number: Int, at: Int) -> Span? {
  @groups[number].get(at) else @groups.get(number + 1)?.first()
}

fn ScanLine.remove(edit self, number: Int, at: Int) {
  if at < @groups[number].size {
    @groups[number].remove(at)
  } else {
    @groups[number + 1].remove(0)
    if @groups[number + 1].is_empty() { @groups.remove(number + 1) }
  }
}
