import random
import tasks
import ./mesh { expect_sound }
import ./model
import ./outcomes { areas_by_id, outcome, refusal_of, total_area }
import ./samples { at, merge, move, rough_edit, shape, split, square, squares, two_lots }

test "a map can be read and measured" {
  land = Land.of(squares(3, 2))
  expect land.parcel(5) == square(5, 4, 4) and land.parcels() == squares(3, 2)
  expect land.doubled_area() == 2 * 12 * 8
}

test "a corner moves for every parcel that shares it" {
  var land = Land.of(squares(2, 2))
  land.apply(move(each(1..=4), at(4, 4), at(5, 6)))
  expect land.parcels() == [
    shape(1, [(0, 0), (4, 0), (5, 6), (0, 4)]),
    shape(2, [(4, 0), (8, 0), (8, 4), (5, 6)]),
    shape(3, [(0, 4), (5, 6), (4, 8), (0, 8)]),
    shape(4, [(4, 8), (5, 6), (8, 4), (8, 8)]),
  ]
}

test "a move has to name a parcel and one of its corners" {
  expect refusal_of(squares(2, 2), move(9, at(4, 4), at(5, 5))) == :no_such_parcel
  expect refusal_of(squares(2, 2), move(1, at(8, 8), at(5, 5))) == :no_such_corner
}

test "a move that suits the named parcel is refused if it would ruin a neighbor" {
  to = each(at(8, 8), at(8, 6), at(9, 9))
  expect refusal_of(squares(3, 3), move(1, at(4, 4), to)) == :would_overlap
}

test "a corner may slide along the outline, but not change it" {
  expect refusal_of(squares(2, 1), move(each(1, 2), at(4, 0), at(7, 0))) is none
  expect refusal_of(squares(2, 1), move(each(1, 2), at(4, 0), at(8, 0))) == :would_overlap
  expect refusal_of(squares(2, 1), move(1, at(4, 0), at(4, each(-1, 1)))) == :changes_outline
  expect refusal_of(squares(2, 1), move(1, at(0, 0), at(1, 0))) == :changes_outline
  expect refusal_of(squares(2, 1), move(1, at(0, 0), at(0, 0))) is none
}

test "a split gives its right side to the new parcel, and a corner to the neighbor" {
  var land = Land.of(squares(2, 1))
  land.apply(split(1, at(0, 1), at(4, 3), 7))
  expect_sound(land.mesh)
  expect land.parcels() == [
    shape(1, [(0, 1), (4, 3), (4, 4), (0, 4)]),
    shape(2, [(4, 0), (8, 0), (8, 4), (4, 4), (4, 3)]),
    shape(7, [(0, 0), (4, 0), (4, 3), (0, 1)]),
  ]
}

test "a split needs a parcel, an unused id, and two points of the boundary" {
  expect refusal_of(squares(2, 1), split(3, at(0, 0), at(4, 4), 7)) == :no_such_parcel
  expect refusal_of(squares(2, 1), split(1, at(0, 0), at(4, 4), each(1, 2))) == :id_in_use
  expect refusal_of(squares(2, 1), split(1, at(4, 1), at(2, 2), 7)) == :not_on_boundary
}

test "a split's ids are judged before its ends" {
  expect refusal_of(two_lots(), split(9, at(5, 5), at(6, 6), 2)) == :no_such_parcel
  expect refusal_of(two_lots(), split(1, at(5, 5), at(6, 6), 2)) == :id_in_use
  expect refusal_of(two_lots(), split(1, at(5, 5), at(6, 6), 3)) == :not_on_boundary
}

test "a parcel may have the least id, or the greatest" {
  (least, greatest) = (Int.min_value(), Int.max_value())
  start = [square(least, 0, 0, side: 10), square(0, 10, 0, side: 10)]
  (parcels, report) =
    outcome(start, [split(least, at(3, 0), at(3, 10), greatest), merge(greatest, 0)])
  expect report.commit_order == [0, 1] and areas_by_id(parcels) == [(least, 60), (greatest, 340)]
}

test "a cut may not run along the boundary, touch it or leave the parcel" {
  dented = [shape(1, [(0, 0), (8, 0), (8, 8), (4, 4), (0, 8)])]
  for (from, to) in [
    (at(1, 0), at(1, 0)),
    (at(1, 0), at(5, 0)),
    (at(0, 4), at(8, 4)),
    (at(0, 6), at(8, 6)),
    (at(0, 8), at(8, 8)),
    (at(0, 0), at(6, 6)),
  ] {
    expect refusal_of(dented, split(1, from, to, 2)) == :cut_not_inside
    expect refusal_of(dented, split(1, to, from, 2)) == :cut_not_inside
  }

  expect refusal_of(dented, split(1, at(4, 4), at(8, 6), 2)) is none
}

test "a merge removes the shared boundary, and keeps the corners at its ends" {
  var land = Land.of(squares(2, 2))
  for change in [merge(1, 2), merge(4, 3), merge(4, 1)] { land.apply(change) }
  expect_sound(land.mesh)
  expect land.parcels()
    == [shape(4, [(0, 0), (4, 0), (8, 0), (8, 4), (8, 8), (4, 8), (0, 8), (0, 4)])]
}

test "a merge undoes a split, and frees the id" {
  var land = Land.of(squares(2, 1))
  for _ in 0..2 {
    land.apply(split(1, at(0, 0), at(4, 4), 3))
    land.apply(merge(1, 3))
    expect land.parcels() == squares(2, 1)
  }
}

test "only parcels that share a side can merge" {
  expect refusal_of(squares(2, 2), merge(1, 5)) == :no_such_parcel
  expect refusal_of(squares(2, 2), merge(5, 1)) == :no_such_parcel
  expect refusal_of(squares(2, 2), merge(1, each(1, 4))) == :not_neighbors
}

test "a merge may not surround a parcel, even by closing at one corner" {
  var land = Land.of(each(squares(3, 3), samples.finely_surveyed(squares(3, 3), 8)))
  for absorbed in [2, 3, 4, 6, 7] { land.apply(merge(1, absorbed)) }
  expect refusal_of(land.parcels(), merge(1, 8)) == :would_enclose
  land.apply(merge(8, 9))
  expect refusal_of(land.parcels(), merge(1, 8)) == :would_enclose
}

fn answer_to(edit land: Land, change: Edit) -> Refusal? {
  land.apply(change) catch refusal { return refusal }
  none
}

// Runs random edits on a map and on the model, and returns the refusals that came up.
fn edits_against_model(seed: Int, edit_count: Size, stretch_size: Size = 16) -> Set<Refusal> {
  var rng = random.new(seed), expected = squares(4, 4)
  var land = Land { mesh: loading.link(expected, stretch_size) }
  var refusals = Set<Refusal>()
  for _ in 0..edit_count {
    change = rough_edit(edit rng, expected)
    answer = answer_to(edit land, change)
    expected = model.apply(expected, change) catch refusal {
      expect answer == refusal
      refusals.add(refusal)
      continue
    }

    expect answer is none and land.parcels() == expected
  }

  expect land.parcels() == expected and land.doubled_area() == 2 * 16 * 16
  expect total_area(expected) == 2 * 16 * 16
  expect Land.of(expected) succeeds
  expect_sound(land.mesh)
  refusals
}

test "edits agree with a plain model, and lose no land" (seed: Int) {
  _ = edits_against_model(seed, 150)
}

// With stretches this short, most parcels are stored as long ones.
test "edits of long parcels agree with the model" (seed: Int, is_shortest: Bool) {
  _ = edits_against_model(seed, 150, if is_shortest { 1 } else { 2 })
}

test "a long parcel can't be turned inside out" {
  base = List.filled_by(101, x => at(i32(x), 0))
  sliver = Parcel { id: 1, corners: base + [at(50, 1)] }
  above = shape(2, [(0, 0), (50, 1), (100, 0), (50, 9)])
  expect refusal_of([sliver, above], move(each(1, 2), at(50, 1), at(50, -1))) == :would_overlap
  expect refusal_of([sliver, above], move(each(1, 2), at(50, 1), at(70, 2))) is none
}

test "a long run agrees with the model too, and meets every kind of refusal" {
  expect edits_against_model(1, 3000, each(2, 16)) == Set.of(plain_refusals)
}

const plain_refusals: List<Refusal> = [
  :no_such_parcel,
  :id_in_use,
  :not_on_boundary,
  :cut_not_inside,
  :not_neighbors,
  :would_enclose,
  :no_such_corner,
  :would_overlap,
  :changes_outline,
]

test "a refusal says why, and for a deed, where" {
  expect plain_refusals.map(refusal => refusal.cause()) + [:not_as_surveyed, :area_out_of_bounds]
    == Cause.all
  expect "{Refusal.not_neighbors}" == "the parcels don't share a side"
  expect "{Refusal.at_survey(0, :not_as_surveyed)}" == "survey 0: not as surveyed"
  expect "{Refusal.at_step(1, :no_such_parcel)}" == "step 1: there is no such parcel"
  expect "{Refusal.at_area(2, :area_out_of_bounds)}" == "area 2: area out of bounds"
}

test "edits agree with the model at the largest coordinates too" (seed: Int) {
  var rng = random.new(seed), small = squares(4, 4)
  var land = Land { mesh: loading.link(samples.enlarged_map(small), [1, 2, 16][rng.below(3)]) }
  for _ in 0..60 {
    change = rough_edit(edit rng, small)
    answer = answer_to(edit land, samples.enlarged_edit(change))

    // A point that's just off a side of the small map is far from it on the large one.
    _ = model.apply(samples.enlarged_map(small), samples.enlarged_edit(change)) catch refusal {
      expect answer == refusal
      continue
    }

    expect answer is none
    small = model.apply(small, change)
  }

  expect land.parcels() == samples.enlarged_map(small)
}

test "a batch on one thread goes in the list's order" {
  var land = Land.of(squares(2, 1))
  report =
    land.apply_all([split(1, at(0, 0), at(4, 4), 3), merge(1, 2), merge(1, 3)], max_threads: 1)
  expect report.commit_order == [0, 2] and land.parcels() == squares(2, 1)
  expect report.refused == [Refused { index: 1, reason: :not_neighbors, commits_before: 1 }]
}

test "a batch or a map may be empty" {
  var land = Land.of([])
  expect land.apply_all([]) == Report {}
  expect land.apply_all([merge(1, 2)]).refused[0].reason == :no_such_parcel
}

test "a batch that's out of time fails, and reports what it did" {
  var land = Land.of(squares(2, 1))
  expect tasks.limit_waits(1s, () => {
    _ = tasks.sleep(2s)
    land.apply_all([merge(1, 2)])
  }) fails Canceled { report: Report { commit_order: [], .. } }

  expect land.parcels() == squares(2, 1)
  expect land.apply_all([merge(1, 2)]).commit_order == [0]
}

test "a map that began as one parcel can outgrow its one strip" {
  var land = Land { mesh: loading.link([square(0, 0, 0, side: 10)], strip_size: 4) }
  cuts = List.filled_by(9, k => split(0, at(0, i32(k + 1)), at(10, i32(k + 1)), k + 1))
  expect land.apply_all(cuts).commit_order.size == 9 and land.parcels().size == 10
  expect_sound(land.mesh)
}
