// A slow, plain version of the map, as a list of polygons with no links. It calls none of the
// package's code, apart from naming a refusal's cause. It makes each change and then judges the
// result.
import ./editor { Deed, Edit, Merge, Move, Refusal, Split }
import ./geometry { Point }
import ./loading { BadMap }
import ./mesh { Parcel }
import ./referee { Refused, Report }

// Returns the parcels after the edit, in the form that `Land.parcels` has.
pub fn apply(parcels: [Parcel], change: Edit) -> List<Parcel> fails Refusal {
  changed = match change {
    :split(split) => after_split(parcels, split)
    :merge(merge) => after_merge(parcels, merge)
    :move_corner(move) => after_move(parcels, move)
    :deed(deed) => after_deed(parcels, deed.value)
  }

  normalized(changed)
}

// Returns the parcels after all of the edits, and what became of each.
pub fn apply_all(start: [Parcel], edits: [Edit]) -> (List<Parcel>, Report) {
  var parcels = load(start), report = Report {}
  for k, change in edits {
    parcels = apply(parcels, change) catch reason {
      report.refused.push(Refused {
        index: u32(k),
        reason,
        commits_before: report.commit_order.size,
      })

      continue
    }

    report.commit_order.push(u32(k))
  }

  (parcels, report)
}

fn normalized(parcels: [Parcel]) -> List<Parcel> {
  parcels.sorted_by(parcel => parcel.id).map(parcel => {
    corners = counterclockwise(parcel.corners)
    Parcel { id: parcel.id, corners: starting_at(corners, corners.sorted()[0]) }
  })
}

// Returns the map that the parcels make. Of several faults, the one that's reported is the first
// parcel that isn't simple, or else the first that's met in the Z-order of their first corners.
pub fn load(parcels: [Parcel]) -> List<Parcel> fails BadMap {
  for parcel in parcels {
    if not is_proper(counterclockwise(parcel.corners)) { fail :not_simple(parcel.id) }
  }

  var ids = List<Int>(), outline = List<(Point, Point)>()
  for parcel in parcels.sorted_by(parcel => z_order(parcel.corners[0])) {
    if ids.has(parcel.id) { fail :repeated_id(parcel.id) }
    ids.push(parcel.id)
    for (a, b) in sides(counterclockwise(parcel.corners)) {
      if outline.find((b, a)) is some(k) {
        outline.remove(k)
      } else if outline.has((a, b)) {
        fail :not_one_piece
      } else {
        outline.push((a, b))
      }
    }
  }

  if not parcels.is_empty() and not is_proper(chained(outline)) { fail :not_one_piece }
  normalized(parcels)
}

fn z_order(point: Point) -> u64 {
  (x, y) = (u64(Int(point.x) + (1 << 31)), u64(Int(point.y) + (1 << 31)))
  var bits: u64 = 0
  for k in reverse 0..32 { bits = bits * 4 + ((y >> k) & 1) * 2 + ((x >> k) & 1) }
  bits
}

fn counterclockwise(corners: [Point]) -> List<Point> {
  if signed_area(corners) < 0 { corners.reversed() } else { corners.list() }
}

// Follows the sides for as many steps as there are of them. If they aren't one loop, a corner
// comes up twice.
fn chained(outer: [(Point, Point)]) -> List<Point> {
  var corners: List<Point> = [outer[0].0]
  while corners.size < outer.size {
    onward = outer.filter(side => side.0 == corners[corners.size - 1])
    corners.push(onward[0].1)
  }

  corners
}

fn after_split(parcels: [Parcel], split: Split) -> List<Parcel> fails Refusal {
  before = corners_of(parcels, split.parcel)
  if parcels.any(parcel => parcel.id == split.new_parcel) { fail :id_in_use }

  (from_side, to_side) = (side_for(before, split.from), side_for(before, split.to))
  if from_side is not none and from_side == to_side { fail :cut_not_inside }

  half_marked = with_corner(parcels, from_side, split.from)
  marked = with_corner(half_marked, to_side, split.to)
  if bends_outline(parcels, from_side, split.from) { fail :changes_outline }
  if bends_outline(parcels, to_side, split.to) {
    fail if stay_proper(parcels, half_marked) { :changes_outline } else { :would_overlap }
  }

  if not stay_proper(parcels, marked) { fail :would_overlap }

  whole = corners_of(marked, split.parcel)
  halves = [
    Parcel { id: split.parcel, corners: path_between(whole, split.to, split.from) },
    Parcel { id: split.new_parcel, corners: path_between(whole, split.from, split.to) },
  ]

  if not halves.all(half => is_proper(half.corners)) { fail :cut_not_inside }
  marked.filter(parcel => parcel.id != split.parcel) + halves.list()
}

// Returns the side that an end of a cut adds a corner to, or none if it's a corner already.
fn side_for(corners: [Point], end: Point) -> (Point, Point)? fails Refusal {
  if corners.has(end) { return none }
  if sides(corners).first_where(((a, b)) => is_between(end, a, b)) is some(side) { return side }
  [side] = sides(corners).filter(((a, b)) => is_near(end, a, b)) else fail :not_on_boundary
  side
}

fn bends_outline(parcels: [Parcel], side: (Point, Point)?, end: Point) -> Bool {
  (a, b) = side else return false
  not is_between(end, a, b) and not parcels.any(parcel => sides(parcel.corners).has((b, a)))
}

fn stay_proper(before: [Parcel], after: [Parcel]) -> Bool {
  after.all(parcel => before.has(parcel) or is_proper(parcel.corners))
}

fn after_merge(parcels: [Parcel], merge: Merge) -> List<Parcel> fails Refusal {
  pair = [merge.parcel, merge.absorbed]
  both = pair.flat_map(id => sides(corners_of(parcels, id)))
  outer = unshared(both)
  if outer.size == both.size { fail :not_neighbors }

  corners = chained(outer)
  if not is_proper(corners) { fail :would_enclose }
  parcels.filter(parcel => not pair.has(parcel.id)) + [Parcel { id: merge.parcel, corners }]
}

fn after_move(parcels: [Parcel], move: Move) -> List<Parcel> fails Refusal {
  if not corners_of(parcels, move.parcel).has(move.from) { fail :no_such_corner }

  moved = parcels.map(parcel => {
    Parcel {
      id: parcel.id,
      corners: parcel.corners.map(p => if p == move.from { move.to } else { p }),
    }
  })

  if not moved.all(parcel => is_proper(parcel.corners)) { fail :would_overlap }
  if outline_turns(moved) != outline_turns(parcels) { fail :changes_outline }
  moved
}

fn after_deed(parcels: [Parcel], deed: Deed) -> List<Parcel> fails Refusal {
  has_move = deed.steps.any(step => step is :move_corner(_))
  for k, survey in deed.surveys {
    corners = corners_of(parcels, survey.parcel) catch _ { fail :at_survey(k, :no_such_parcel) }
    if not is_as_surveyed(corners, survey.corners, has_move) {
      fail :at_survey(k, :not_as_surveyed)
    }
  }

  var changed = copy parcels
  for k, step in deed.steps {
    changed = match step {
      :split(split) => after_split(changed, split)
      :merge(merge) => after_merge(changed, merge)
      :move_corner(move) => after_move(changed, move)
    } catch refusal {
      fail :at_step(k, refusal.cause())
    }
  }

  for k, area in deed.areas {
    corners = corners_of(changed, area.parcel) catch _ { fail :at_area(k, :no_such_parcel) }
    if signed_area(corners) < area.least or signed_area(corners) > area.most {
      fail :at_area(k, :area_out_of_bounds)
    }
  }

  changed
}

pub fn is_as_surveyed(corners: [Point], surveyed: [Point], has_move: Bool) -> Bool {
  (actual, given) = if has_move {
    (corners.list(), surveyed.list())
  } else {
    (without_straight(corners), without_straight(surveyed))
  }

  Set.of(surveyed).size == surveyed.size and given.any(first => {
    actual == starting_at(given, first) or actual == starting_at(given.reversed(), first)
  })
}

fn without_straight(corners: [Point]) -> List<Point> {
  all = sides(corners)
  corners.filter(point => {
    not all.any(((a, b)) => b == point and all.any(((c, d)) => c == b and is_between(point, a, d)))
  })
}

fn corners_of(parcels: [Parcel], id: Int) -> List<Point> fails Refusal {
  (parcels.first_where(parcel => parcel.id == id) else fail :no_such_parcel).corners
}

fn sides(corners: [Point]) -> List<(Point, Point)> {
  List.filled_by(corners.size, k => (corners[k], corners[(k + 1) % corners.size]))
}

fn unshared(all: [(Point, Point)]) -> List<(Point, Point)> {
  all.filter(((a, b)) => not all.has((b, a)))
}

fn outline_turns(parcels: [Parcel]) -> Set<Point> {
  outline = unshared(parcels.flat_map(parcel => sides(parcel.corners)))
  turns = outline.filter(((a, b)) => outline.any(((c, d)) => b == c and side_of(a, b, d) != 0))
  Set.of(turns.map(side => side.1))
}

fn starting_at(corners: [Point], first: Point) -> List<Point> {
  k = corners.find(first) else panic("it's a corner")
  corners[k..] + corners[..k]
}

fn path_between(corners: [Point], first: Point, last: Point) -> List<Point> {
  turned = starting_at(corners, first)
  copy turned[..(turned.find(last) else panic("it's a corner")) + 1]
}

// Puts a corner between the side's two corners, in each parcel that has that side.
fn with_corner(parcels: [Parcel], side: (Point, Point)?, point: Point) -> List<Parcel> {
  parcels.map(parcel => {
    var corners = List<Point>()
    for (a, b) in sides(parcel.corners) {
      corners.push(a)
      if side == (a, b) or side == (b, a) { corners.push(point) }
    }

    Parcel { id: parcel.id, corners }
  })
}

// Whether the polygon is simple and counterclockwise.
pub fn is_proper(corners: [Point]) -> Bool {
  all = sides(corners)
  Set.of(corners).size == corners.size
    and signed_area(corners) > 0
    and not all.any(((a, b)) => corners.any(point => is_between(point, a, b)))
    and not all.any(((a, b)) => all.any(((c, d)) => {
      side_of(a, b, c) * side_of(a, b, d) < 0 and side_of(c, d, a) * side_of(c, d, b) < 0
    }))
}

fn is_between(point: Point, a: Point, b: Point) -> Bool {
  side_of(a, b, point) == 0 and (a < point < b or b < point < a)
}

// Whether some point of the side from a to b is less than one unit away in x, and also in y. Places
// along the side are counted from 0 to `whole`, and each of those holds between two of them.
pub fn is_near(point: Point, a: Point, b: Point) -> Bool {
  whole = max((i128(b.x) - a.x).abs(), 1) * max((i128(b.y) - a.y).abs(), 1)
  (x_from, x_to) = close_places(point.x, a.x, b.x, whole) else return false
  (y_from, y_to) = close_places(point.y, a.y, b.y, whole) else return false
  (from, to) = (max(x_from, y_from), min(x_to, y_to))
  from < to and from < whole and to > 0
}

// Returns the places between which a number that runs from a to b is less than one from p.
fn close_places(p: i128, a: i128, b: i128, whole: i128) -> (i128, i128)? {
  if a == b {
    return if p == a { (i128(-1), whole + 1) } else { none }
  }

  (below, above) = ((p - 1 - a) * (whole / (b - a)), (p + 1 - a) * (whole / (b - a)))
  (min(below, above), max(below, above))
}

fn signed_area(corners: [Point]) -> i128 {
  sides(corners).sum(((a, b)) => i128(a.x) * b.y - i128(b.x) * a.y)
}

// Returns 1 if c is left of the line from a to b, -1 if it's right of it, and 0 if it's on it.
fn side_of(a: Point, b: Point, c: Point) -> Int {
  cross = (i128(b.x) - a.x) * (i128(c.y) - a.y) - (i128(b.y) - a.y) * (i128(c.x) - a.x)
  Int(cross > 0) - Int(cross < 0)
}
