// Cuts that end just off a side, as a caller sees them.
import random { Rng }
import ./batch { Crew }
import ./editor { Edit, Refusal }
import ./geometry { Point }
import ./loading
import ./mesh { Parcel, expect_sound, road_of }
import ./model
import ./outcomes {
  areas_by_id, committed, expect_outcome, made_in_order, outcome, refusal_of, total_area,
}
import ./parcels { Land }
import ./referee { Collision, Refused, Report }
import ./samples {
  area, at, deed, merge, move, rough_edit, shape, split, square, squares, survey,
  without_long_parcels,
}

fn three_lots() -> List<Parcel> {
  [
    shape(1, [(0, 0), (10, 0), (13, 10), (0, 10)]),
    shape(2, [(10, 0), (20, 0), (23, 10), (13, 10)]),
    shape(3, [(20, 0), (30, 0), (30, 10), (23, 10)]),
  ]
}

test "a side bends to meet a cut that ends just inside it, or just outside" {
  inside = committed(three_lots(), split(1, at(0, 5), at(11, 5), 4))
  expect inside == [
    shape(1, [(0, 5), (11, 5), (13, 10), (0, 10)]),
    shape(2, [(10, 0), (20, 0), (23, 10), (13, 10), (11, 5)]),
    three_lots()[2],
    shape(4, [(0, 0), (10, 0), (11, 5), (0, 5)]),
  ]

  expect areas_by_id(inside) == [(1, 120), (2, 205), (3, 170), (4, 105)]
  outside = committed(three_lots(), split(1, at(0, 5), at(12, 5), 4))
  expect areas_by_id(outside) == [(1, 125), (2, 195), (3, 170), (4, 110)]
}

test "a cut may bend a side at each of its ends" {
  parcels = committed(three_lots(), split(2, at(11, 5), at(22, 5), 4))
  expect parcels[0].corners.has(at(11, 5)) and parcels[2].corners.has(at(22, 5))
  expect areas_by_id(parcels) == [(1, 225), (2, 105), (3, 165), (4, 105)]
}

test "a cut is refused if an end is near no side, or both are near the same one" {
  expect refusal_of(three_lots(), split(1, at(0, 5), at(11, 8), 4)) == :not_on_boundary
  expect refusal_of(three_lots(), split(1, at(11, 5), at(1, 5), 4)) == :not_on_boundary
  expect refusal_of(three_lots(), split(1, at(11, 3), at(12, 7), 4)) == :cut_not_inside
}

test "an end that's exactly on one side bends nothing, though it's near another" {
  expect committed(three_lots(), split(1, at(0, 5), at(12, 10), 4)) == [
    shape(1, [(0, 5), (12, 10), (0, 10)]),
    three_lots()[1],
    three_lots()[2],
    shape(4, [(0, 0), (10, 0), (13, 10), (12, 10), (0, 5)]),
  ]
}

test "a deed's areas and surveys see a bend, and a refused deed leaves none" {
  cut = split(1, at(0, 5), at(11, 5), 4)
  surveyed = deed([], surveys: [survey(2, [(10, 0), (20, 0), (23, 10), (13, 10)])])
  edits = [deed([cut], [area(2, 200, 200)]), surveyed, cut, surveyed]
  expect outcome(three_lots(), edits).1 == Report {
    commit_order: [1, 2],
    refused: [
      Refused { index: 0, reason: :at_area(0, :area_out_of_bounds), commits_before: 0 },
      Refused { index: 3, reason: :at_survey(0, :not_as_surveyed), commits_before: 2 },
    ],
  }
}

test "an end that's near two sides isn't on the boundary" {
  start = [
    shape(1, [(0, 0), (20, 0), (20, 4), (0, 5)]),
    shape(2, [(0, 5), (20, 4), (20, 6)]),
    shape(3, [(0, 5), (20, 6), (20, 10), (0, 10)]),
  ]
  expect refusal_of(start, split(2, at(10, 5), at(20, 5), 4)) == :not_on_boundary
}

test "an end is judged exactly against a side that is billions of units long" {
  n: i32 = 2_000_000_000
  start = [
    shape(1, [(-n, -n), (n, -n), (n, n - 1)]),
    shape(2, [(-n, -n), (n, n - 1), (n, n), (-n, n)]),
  ]
  expect refusal_of(start, split(1, at(0, -n), at(0, 2), 3)) == :not_on_boundary
  expect committed(start, split(1, at(0, -n), at(0, 1), 3))[1].doubled_area()
    == 15_999_999_998_000_000_000

  parcels = committed(start, split(1, at(0, -n), at(0, 0), 3))
  expect parcels[0] == shape(1, [(-n, -n), (0, -n), (0, 0)])
  expect parcels[1].doubled_area() == 16_000_000_002_000_000_000
}

test "an end is near a side if it's less than one unit off in x, and in y" {
  expect areas_by_id(committed(three_lots(), split(1, at(0, 5), at(11, 7), 4)))
    == [(1, 94), (2, 211), (3, 170), (4, 125)]
}

fn slanted_field() -> List<Parcel> {
  [shape(1, [(0, -10), (32, -10), (32, 18), (0, 0)]), shape(2, [(0, 0), (32, 18), (0, 18)])]
}

test "two cuts that are rounded from one side are both committed" {
  (parcels, report) = outcome(slanted_field(), [
    split(1, at(10, 5), at(10, -10), 3),
    split(1, at(13, 8), at(13, -10), 4),
  ])
  expect report.commit_order == [0, 1]
    and areas_by_id(parcels) == [(1, 874), (2, 569), (3, 250), (4, 99)]
}

test "an end is measured against the side as last bent" {
  (first, second) = (split(1, at(7, 3), at(7, -10), 3), split(1, at(9, 6), at(9, -10), 4))
  expect areas_by_id(committed(slanted_field(), second)).has((2, 546))

  (parcels, report) = outcome(slanted_field(), [first, second, split(1, at(9, 5), at(9, -10), 4)])
  expect report.refused == [Refused { index: 1, reason: :not_on_boundary, commits_before: 1 }]
  expect areas_by_id(parcels) == [(1, 989), (2, 586), (3, 161), (4, 56)]
}

test "a bend outlasts its cut" {
  (parcels, _) = outcome(three_lots(), [split(1, at(0, 5), at(11, 5), 4), merge(1, 4)])
  expect parcels[0] == shape(1, [(0, 0), (10, 0), (11, 5), (13, 10), (0, 10), (0, 5)])
  expect areas_by_id(parcels) == [(1, 225), (2, 205), (3, 170)]
}

// Returns why a cut is refused, which has to be the same in both directions.
fn refusal_either_way(start: [Parcel], parcel: Int, a: Point, b: Point) -> Refusal? {
  reason = refusal_of(start, split(parcel, a, b, 9))
  expect refusal_of(start, split(parcel, b, a, 9)) == reason
  reason
}

test "the map's outline isn't bent, even by two slivers that cancel out" {
  alone = [three_lots()[1]]
  expect refusal_either_way(alone, 2, at(15, 0), at(each(21, 22), 5)) == :changes_outline
  expect refusal_either_way(alone, 2, at(11, 5), at(21, 5)) == :changes_outline
}

test "a bend may not run into the neighbor's other sides, or pass over it" {
  // Parcel 2 is a sliver. The end is on one of its other sides, at its tip, across a side, or so
  // far out that the bend would take in all of it.
  (tip, end) = each(
    (at(13, 9), at(12, 6)),
    (at(12, 5), at(12, 5)),
    (at(13, 9), at(12, 5)),
    (at(11, 3), at(12, 5)),
  )

  lot = three_lots()[0]
  sliver = Parcel { id: 2, corners: [at(10, 0), tip, at(13, 10)] }
  beyond = Parcel { id: 3, corners: [at(10, 0), at(30, 0), at(30, 10), at(13, 10), tip] }
  start = [lot, sliver, beyond]
  expect refusal_either_way(start[..each(2, 3)], 1, at(0, 5), end) == :would_overlap
}

// The side from (0,0) to (1000,1) has a parcel each way. The upper one has a spike that comes down
// to (900,1), a tenth of a unit from that side.
fn spiked() -> List<Parcel> {
  [
    shape(1, [(0, 0), (1000, 1), (1000, 50), (910, 50), (900, 1), (890, 50), (0, 50)]),
    shape(2, [(0, -50), (1000, -50), (1000, 1), (0, 0)]),
  ]
}

test "a bend may not touch a corner that's far from the cut, whichever parcel is split" {
  expect refusal_either_way(spiked(), 1, at(100, 1), at(100, 50)) == :would_overlap
  expect refusal_either_way(spiked(), 2, at(100, 1), at(100, -50)) == :would_overlap
  expect committed(spiked(), split(1, at(100, 0), at(100, 50), 3)).size == 3
  expect committed(spiked(), split(2, at(100, 0), at(100, -50), 3)).size == 3
}

test "a cut along a bent side doesn't stay inside" {
  start = [shape(1, [(0, 0), (20, 2), (0, 9)]), shape(2, [(0, 0), (20, -9), (20, 2)])]
  other = each(at(0, 0), at(20, 2), at(10, 1), at(5, 0), at(5, 1), at(15, 1))
  expect refusal_either_way(start, 1, at(5, each(0, 1)), other) == :cut_not_inside
}

test "the second end is measured against the side as it was before the first bent it" {
  // (6,2) isn't near the side, but is once that's bent to (5,1).
  start = [shape(1, [(0, 0), (20, 2), (0, 9)]), shape(2, [(0, 0), (20, -9), (20, 2)])]
  expect refusal_either_way(start, 1, at(5, 1), at(6, 2)) == :not_on_boundary
}

test "a split with a fault at each end is refused for the one at `from`" {
  (overlapping, on_outline) = (at(100, 1), at(895, 25))
  expect refusal_of(spiked(), split(1, overlapping, on_outline, 3)) == :would_overlap
  expect refusal_of(spiked(), split(1, on_outline, overlapping, 3)) == :changes_outline
}

// Returns a point along one of the parcel's sides, rounded up or down as a surveyor might.
fn rounded_end(edit rng: Rng, parcel: Parcel) -> Point {
  k = rng.below(parcel.corners.size)
  (a, b, share) = (parcel.corners[k], parcel.corners[(k + 1) % parcel.corners.size], rng.below(100))
  at(
    i32(a.x + ((Int(b.x) - a.x) * share + rng.below(100)).floor_div(100)),
    i32(a.y + ((Int(b.y) - a.y) * share + rng.below(100)).floor_div(100)),
  )
}

fn rounded_split(edit rng: Rng, parcels: [Parcel]) -> Edit {
  parcel = parcels[rng.below(parcels.size)]
  split(parcel.id, rounded_end(edit rng, parcel), rounded_end(edit rng, parcel), rng.below(200))
}

// Runs edits that are made up for one of the last few maps, alone and in batches, and compares them
// with the model. Returns the report.
fn batch_against_model(
  edit rng: Rng,
  start: [Parcel],
  count: Size,
  make_up: fn(edit Rng, [Parcel]) -> Edit,
) -> Report {
  var plain = without_long_parcels(start), maps: List<List<Parcel>> = [plain.parcels()]
  edits = List.filled_by(count, _ => {
    recent = maps.last_items(3)
    step = make_up(edit rng, recent[rng.below(recent.size)])
    change = if rng.chance(0.2) { deed([step, make_up(edit rng, plain.parcels())]) } else { step }
    plain.apply(change) catch _ {}
    maps.push(plain.parcels())
    change
  })

  expected = model.apply_all(start, edits)
  expect outcome(start, edits) == expected

  var mesh = loading.link(start, rng.between(1, 2)), crew = Crew()
  report = crew.run(edit mesh, edits, rng.between(2, 4), round_size: rng.between(5, 60))
  expect_outcome(mesh, report, expected)

  // Whatever the model says, the parcels have to fit together and cover as much land as before.
  expect loading.link(mesh.parcels()) succeeds
  expect total_area(mesh.parcels()) == total_area(start)
  report
}

// Every side of this map is slanted, the outline's too. It's small, so slivers are often in the
// way.
fn slanted_map() -> List<Parcel> {
  squares(3, 3).map(each => {
    Parcel { ..each, corners: each.corners.map(p => at(2 * p.x + p.y / 4, 2 * p.y + p.x / 4)) }
  })
}

fn mostly_splits(edit rng: Rng, parcels: [Parcel]) -> Edit {
  if rng.chance(0.6) { rounded_split(edit rng, parcels) } else { rough_edit(edit rng, parcels, 6) }
}

test "rounded cuts agree with the model, alone and in batches, and lose no land" (seed: Int) {
  var rng = random.new(seed)
  _ = batch_against_model(edit rng, slanted_map(), 50, mostly_splits)
}

test "rounded cuts agree with the model at the largest coordinates too" (seed: Int) {
  var rng = random.new(seed)
  _ = batch_against_model(
    edit rng,
    samples.enlarged_map([square(1, -4, -4, side: 24)]),
    25,
    rounded_split,
  )
}

// Parcel 0 is cut into twelve lots, in any order. Each cut runs due south from a point of its
// slanted side as surveyed, which is rounded to the nearest whole numbers.
test "every cut that's rounded from a side as surveyed is committed" (seed: Int) {
  var rng = random.new(seed)
  for _ in 0..20 {
    width = i32(rng.between(50, [100, 500_000][rng.below(2)]))
    (rise, edge) = (i32(rng.between(-2 * width, 2 * width)), 3 * width)
    var land = Land.of([
      shape(0, [(0, -edge), (width, -edge), (width, rise), (0, 0)]),
      shape(-1, [(0, 0), (width, rise), (width, edge), (0, edge)]),
    ])

    var lots = List.filled_by(11, k => k + 1), ids: List<Int> = [0]
    rng.shuffle(edit lots)
    for lot in lots {
      share = 1000 * lot + rng.below(500)
      end = at(nearest(width * share, 12_000), nearest(rise * share, 12_000))
      parent = ids.filter(id => id < lot).max() else panic("parcel 0 is to the west")
      expect land.apply(split(parent, at(end.x, -edge), end, lot)) succeeds
      ids.push(lot)
    }
  }
}

fn nearest(dividend: Int, divisor: Int) -> i32 {
  i32((2 * dividend + divisor).floor_div(2 * divisor))
}

test "a long run of rounded cuts meets every reason to refuse a parcel's split" {
  var rng = random.new(1)
  report = batch_against_model(edit rng, slanted_map(), 300, rounded_split)
  expect report.commit_order.size > 40
  expect Set.of(report.refused.map(each => each.reason.cause()))
    == Set.of([:id_in_use, :not_on_boundary, :cut_not_inside, :would_overlap, :changes_outline])
}

// Parcel 2 is long, and its top side is slanted. The stretches along its bottom are far from that.
fn lot_above_road() -> List<Parcel> {
  curb = List.filled_by(101, k => at(i32(10 * k), -50))
  [
    shape(1, [(0, 0), (1000, -1), (1000, 50), (0, 50)]),
    Parcel { id: 2, corners: curb + [at(1000, -1), at(0, 0)] },
    Parcel { id: 3, corners: curb.reversed() + [at(0, -99), at(1000, -99)] },
  ]
}

test "of a bend and a move of a far stretch that are only sound apart, the older is made" {
  (bend, spike) = (split(1, at(100, -1), at(100, 50), 4), move(2, at(500, -50), at(500, -1)))
  expect outcome(lot_above_road(), each([bend, spike], [spike, bend])).1 == Report {
    commit_order: [0],
    refused: [Refused { index: 1, reason: :would_overlap, commits_before: 1 }],
  }
}

test "a worker bends a road, and backs off if an older edit needs that stretch" {
  edits = [move(2, at(500, -50), at(500, -1)), split(1, at(100, -1), at(100, 50), 4)]
  var mesh = loading.link(lot_above_road()), crew = Crew()
  report = crew.run(edit mesh, edits, 1)
  expect crew.workers[0].standings == [:undone, :made]
  expect report.collisions == [Collision { winner: 0, loser: 1 }]
  expect mesh.parcels() == committed(lot_above_road(), edits[0])
}

test "a road that's split bends a side that reaches far past the cut" {
  (cut, spike) = (split(2, at(100, -1), at(100, -50), 4), move(2, at(900, -50), at(900, -1)))
  expect areas_by_id(committed(lot_above_road(), cut))[0] == (1, 101_000 + 900)
  expect refusal_of(committed(lot_above_road(), spike), cut) == :would_overlap
}

test "a bend may not pass over a thin neighbor that has many corners" {
  // They all lie between the side and the bend, so no boundary is crossed.
  hair = List.filled_by(60, k => at(i32(100 + k), i32(100 + k)))
  start = [
    shape(1, [(0, 0), (2000, 2001), (0, 2001)]),
    Parcel { id: 2, corners: [at(0, 0)] + hair + [at(2000, 2001)] },
  ]
  expect refusal_either_way(start, 1, at(0, 500), at(200, 199)) == :would_overlap
}

// A road that passes `lots` places, each a `step` on from the last. Its south side has a corner at
// each. Its north side has none, and climbs one unit more.
data Highway { lots: Size, step: Point, width: i32 }

fn Highway.at(self, k: Int, north: Int) -> Point { at(i32(@step.x * k), i32(@step.y * k + north)) }

fn Highway.parcels(self) -> List<Parcel> {
  (start, end) = (@at(0, 0), @at(@lots, 1))
  curb = List.filled_by(@lots + 1, k => @at(k, -@width))
  [
    Parcel { id: -1, corners: curb + [end, start] },
    Parcel { id: -2, corners: [start, end, @at(@lots, 50_000), @at(0, 50_000)] },
    Parcel { id: -3, corners: curb + [@at(@lots, -50_000), @at(0, -50_000)] },
  ]
}

// Cuts a lot off the west of parcel -2, which bends the road's north side.
fn Highway.cut(self, k: Int) -> Edit { split(-2, @at(k, 50_000), @at(k, 0), k) }

// Returns how many sides and boxes are read to cut the first few lots.
fn Highway.effort(self) -> Int {
  var mesh = loading.link(@parcels())
  mesh.editor.store.effort = 0
  for k in 1..40 { mesh.apply(@cut(k)) }
  mesh.editor.store.effort
}

test "bending a slanted road's long side reads about as much as if the road ran due east" {
  due_east = Highway { lots: 4000, step: at(1000, 0), width: 5000 }
  expect Highway { ..due_east, step: at(1000, 1000) }.effort() <= 2 * due_east.effort()
}

test "bending a slanted road reads little, even if its long side's box only holds a part of it" {
  due_east = Highway { lots: 2000, step: at(39, 0), width: 4779 }
  expect Highway { ..due_east, step: at(39, -3) }.effort() <= 2 * due_east.effort()
}

test "bending a road of any slope and width reads about as much as if it ran due east" (seed: Int) {
  var rng = random.new(seed)
  (run, width) = (rng.between(10, 2000), rng.between(1, 5000))
  rise = rng.between(-run, run) * [1, 1, 5, 20][rng.below(4)]
  due_east = Highway { lots: 2000, step: at(i32(run), 0), width: i32(width + 200) }
  expect Highway { ..due_east, step: at(i32(run), i32(rise)) }.effort() <= 2 * due_east.effort()
}

test "a road only has lanes while it has a long slanted side" {
  road = Highway { lots: 2000, step: at(1000, 1000), width: 5000 }
  var mesh = loading.link(road.parcels()), crew = Crew()
  expect road_of(mesh).has_lanes()

  _ = crew.run(edit mesh, List.filled_by(1999, k => road.cut(k + 1)), 2)
  expect not road_of(mesh).has_lanes()

  // This cut runs the length of the road, just south of the bent side.
  mesh.apply(split(-1, road.at(2000, -10), road.at(0, -10), -4))
  expect road_of(mesh).has_lanes()
  expect_sound(mesh)
}

test "a stretch that's bent a little further by each cut gets a new lane" {
  road = Highway { lots: 2000, step: at(1000, 1000), width: 5000 }
  corners = [road.at(20, -5000), road.at(21, -5000), at(21_000, 0), at(20_000, 0)]
  cuts = List.filled_by(8, k => {
    x = i32(20_010 + 10 * k)
    split(0, at(x, x - 5001 - i32(k)), at(x, 0), k + 1)
  })

  start = [road.parcels()[0], Parcel { id: 0, corners: corners.list() }]
  expect outcome(start, cuts).1.commit_order.size == 8
  expect outcome(start, [deed(cuts)]).0 == outcome(start, cuts).0
}

// The road is so narrow that its south side is often in the way, once that has been moved or bent.
test "a slanted road's long side is checked against each far corner that it could hit" (seed: Int) {
  var rng = random.new(seed), crew = Crew()
  step = at(i32(rng.between(2, 9)), i32(rng.between(-20, 20)))
  road = Highway { lots: 80, step, width: i32(rng.between(1, 12)) }
  var plain = without_long_parcels(road.parcels())
  var mesh = loading.link(road.parcels(), rng.between(1, 2))
  for _ in 0..3 {
    (edits, expected) = made_in_order(edit plain, 40, map => across_road(edit rng, map))
    report = crew.run(edit mesh, edits, rng.between(1, 3), round_size: rng.between(5, 60))
    expect_outcome(mesh, report, expected)
  }
}

// Returns a move of one of the road's corners, or a cut that may well bend one of its sides.
fn across_road(edit rng: Rng, parcels: [Parcel]) -> Edit {
  road = parcels.first_where(parcel => parcel.id == -1) else panic("nothing absorbs the road")
  corner = road.corners[rng.below(road.corners.size)]
  if rng.chance(0.3) {
    return move(-1, corner, at(corner.x, corner.y + i32(rng.between(-6, 6))))
  }

  rounded_split(edit rng, parcels)
}
