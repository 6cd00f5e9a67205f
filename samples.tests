// Small maps and edits that the tests share.
import random { Rng }
import ./checks { Area, Survey }
import ./editor { Deed, Edit, Merge, Move, Split }
import ./geometry { Point }
import ./loading
import ./mesh { Mesh, Parcel }

pub fn at(x: i32, y: i32) -> Point { Point { x, y } }

pub fn shape(id: Int, corners: [(i32, i32)]) -> Parcel {
  Parcel { id, corners: corners.map(((x, y)) => at(x, y)) }
}

pub fn square(id: Int, x: i32, y: i32, side: i32 = 4) -> Parcel {
  shape(id, [(x, y), (x + side, y), (x + side, y + side), (x, y + side)])
}

// Squares that are 4 wide, numbered from 1 in rows from the southwest.
pub fn squares(columns: Size, rows: Size) -> List<Parcel> {
  List.filled_by(columns * rows, k => square(k + 1, i32(k % columns * 4), i32(k / columns * 4)))
}

pub fn two_lots() -> List<Parcel> { [square(1, 0, 0, side: 10), square(2, 10, 0, side: 10)] }

// A road, parcel -1, with a row of lots to the north of it. They're 10 wide, and numbered from 0.
pub fn street(lots: Size) -> List<Parcel> {
  curb = List.filled_by(lots + 1, k => at(i32(10 * k), 0))
  road = Parcel { id: -1, corners: curb.map(corner => at(corner.x, -10)) + curb.reversed() }
  [road] + List.filled_by(lots, k => square(k, i32(10 * k), 0, side: 10))
}

// Makes a map of squares this many times as large, with a corner at each whole-number point of each
// side.
pub fn finely_surveyed(parcels: [Parcel], scale: i32) -> List<Parcel> {
  parcels.map(parcel => {
    var corners = List<Point>()
    for k, a in parcel.corners {
      b = parcel.corners[(k + 1) % parcel.corners.size]
      for step in 0..4 * scale {
        corners.push(
          at(a.x * scale + (b.x - a.x) / 4 * i32(step), a.y * scale + (b.y - a.y) / 4 * i32(step))
        )
      }
    }

    Parcel { id: parcel.id, corners }
  })
}

// Loads a map whose stretches are so large that no parcel of under 3,000 corners needs any.
pub fn without_long_parcels(start: [Parcel]) -> Mesh { loading.link(start, stretch_size: 1000) }

pub fn move(parcel: Int, from: Point, to: Point) -> Edit { :move_corner(Move { parcel, from, to }) }

pub fn split(parcel: Int, from: Point, to: Point, new_parcel: Int) -> Edit {
  :split(Split { parcel, from, to, new_parcel })
}

pub fn merge(parcel: Int, absorbed: Int) -> Edit { :merge(Merge { parcel, absorbed }) }

pub fn deed(plain: [Edit], take areas: List<Area> = [], take surveys: List<Survey> = []) -> Edit {
  steps = plain.map(change => editor.as_step(change))
  :deed(Box.of(Deed { surveys, steps, areas }))
}

pub fn area(parcel: Int, least: i128, most: i128) -> Area { Area { parcel, least, most } }

pub fn survey(parcel: Int, corners: [(i32, i32)]) -> Survey {
  Survey { parcel, corners: shape(parcel, corners).corners }
}

// Makes up an edit that may well be refused. Its points are on or near the parcel's corners and
// sides, so on a small map they often line up exactly with others.
pub fn rough_edit(edit rng: Rng, parcels: [Parcel], reach: Int = 3, id_count: Int = 40) -> Edit {
  parcel = parcels[rng.below(parcels.size)]
  from = near_boundary(edit rng, parcel)
  match rng.below(5) {
    0 | 1 => split(parcel.id, from, near_boundary(edit rng, parcel), rng.between(1, id_count))
    2 => {
      touching = parcels.filter(other => other.corners.has(from))
      merge(parcel.id, rng.choice(touching)?.id else rng.between(1, id_count))
    }
    else => move(parcel.id, from, nudged(edit rng, from, reach))
  }
}

// Returns edits that are mostly deeds. A worker sees none of the older edits that are left for the
// whole map, so each is made up for one of the last few maps.
pub fn rough_batch(edit rng: Rng, start: [Parcel], count: Size, id_count: Int) -> List<Edit> {
  var mesh = without_long_parcels(start), maps: List<Mesh> = [mesh]
  List.filled_by(count, _ => {
    back = if rng.chance(0.7) { 0 } else { rng.below(min(maps.size, 4)) }
    seen = maps[maps.size - 1 - back]
    change = if rng.chance(0.6) {
      rough_deed(edit rng, seen, 4, id_count)
    } else {
      rough_edit(edit rng, seen.parcels(), 4, id_count)
    }

    mesh.apply(change) catch _ {}
    maps.push(mesh)
    change
  })
}

// Makes up a deed whose steps follow on from each other. Most of its clauses hold on this map.
pub fn rough_deed(edit rng: Rng, start: Mesh, reach: Int = 3, id_count: Int = 40) -> Edit {
  var mesh = copy start, parcels = mesh.parcels(), steps = List<Edit>()
  surveys = List.filled_by(rng.below(3), _ => rough_survey(edit rng, parcels, id_count))

  // Half of the deeds keep to the neighbors of one parcel, so that a worker can often make them.
  (is_local, center) = (rng.chance(0.5), parcels[rng.below(parcels.size)].corners[0])
  for _ in 0..rng.below(12) {
    near = parcels.filter(parcel => is_local and parcel.corners.has(center))
    step = rough_edit(edit rng, if near.is_empty() { parcels } else { near }, reach, id_count)
    mesh.apply(step) catch _ {
      if rng.chance(0.9) { continue }
    }

    steps.push(step)
    parcels = mesh.parcels()
  }

  near = parcels.filter(parcel => not is_local or parcel.corners.has(center))
  areas = List.filled_by(
    rng.below(3),
    _ => rough_area(edit rng, if near.is_empty() { parcels } else { near }, id_count),
  )
  deed(steps, areas, surveys)
}

fn rough_survey(edit rng: Rng, parcels: [Parcel], id_count: Int) -> Survey {
  parcel = parcels[rng.below(parcels.size)]
  k = rng.below(parcel.corners.size)
  var corners = parcel.corners[k..] + parcel.corners[..k]
  if rng.chance(0.5) { corners.reverse() }
  if rng.chance(0.15) { corners[0] = near_boundary(edit rng, parcel) }

  // A corner that's left out or added may well be on a straight side.
  if rng.chance(0.1) { corners.remove(0) }
  if rng.chance(0.1) {
    corners.insert(1, at((corners[0].x + corners[1].x) / 2, (corners[0].y + corners[1].y) / 2))
  }

  Survey { parcel: if rng.chance(0.05) { rng.between(1, id_count) } else { parcel.id }, corners }
}

fn rough_area(edit rng: Rng, parcels: [Parcel], id_count: Int) -> Area {
  parcel = parcels[rng.below(parcels.size)]
  id = if rng.chance(0.1) { rng.between(1, id_count) } else { parcel.id }
  exact = parcel.doubled_area()
  area(id, exact + Int(rng.chance(0.1)), exact - Int(rng.chance(0.1)))
}

fn near_boundary(edit rng: Rng, parcel: Parcel) -> Point {
  k = rng.below(parcel.corners.size)
  (a, b) = (parcel.corners[k], parcel.corners[(k + 1) % parcel.corners.size])
  match rng.below(8) {
    0 => nudged(edit rng, a, 1)
    1 | 2 => at((a.x + b.x) / 2, (a.y + b.y) / 2)
    else => a
  }
}

fn nudged(edit rng: Rng, point: Point, reach: Int) -> Point {
  at(point.x + i32(rng.between(-reach, reach)), point.y + i32(rng.between(-reach, reach)))
}

// Stretches the points from -4 to 20 over nearly the whole range of coordinates.
pub fn enlarged(point: Point) -> Point {
  at((point.x - 8) * 178_956_970, (point.y - 8) * 178_956_970)
}

pub fn enlarged_map(parcels: [Parcel]) -> List<Parcel> {
  parcels.map(parcel => Parcel { id: parcel.id, corners: parcel.corners.map(p => enlarged(p)) })
}

pub fn enlarged_edit(change: Edit) -> Edit {
  match change {
    :split(cut) => split(cut.parcel, enlarged(cut.from), enlarged(cut.to), cut.new_parcel)
    :merge(_) => change
    :deed(_) => panic("only a plain edit is enlarged")
    :move_corner(step) => move(step.parcel, enlarged(step.from), enlarged(step.to))
  }
}
