// Deeds, as a caller sees them.
import random { Rng }
import ./batch { Crew }
import ./checks { Survey }
import ./editor { Edit, Refusal }
import ./loading
import ./mesh { Parcel, expect_sound }
import ./model
import ./outcomes { areas_by_id, committed, expect_outcome, outcome, refusal_of, total_area }
import ./parcels { Land }
import ./referee { Collision, Refused, Report }
import ./samples {
  area, at, deed, finely_surveyed, merge, move, rough_batch, rough_edit, shape, split, square,
  squares, street, survey, two_lots,
}

test "a deed subdivides a parcel, and then checks the areas of its lots" {
  steps = [split(1, at(3, 0), at(3, 10), 3), split(3, at(6, 0), at(6, 10), 4)]
  parcels = committed(two_lots(), deed(steps, [area(1, 60, 60), area(4, 80, 100)]))
  expect areas_by_id(parcels) == [(1, 60), (2, 200), (3, 60), (4, 80)]
}

test "a deed is refused at the step that fails, before its areas are checked" {
  change = deed([split(1, at(0, 5), at(10, 5), 3), merge(2, 9)], [area(1, 0, 0)])
  expect refusal_of(two_lots(), change) == :at_step(1, :no_such_parcel)
}

fn swap_to(x: i32) -> Edit {
  steps = [
    split(1, at(10, 5), at(8, 10), 3),
    merge(2, 3),
    split(2, at(10, 5), at(x, 0), 3),
    merge(1, 3),
  ]
  deed(steps, [area(1, 200, 200), area(2, 200, 200)])
}

test "a deed that bounds both areas swaps land only if the swap is even" {
  expect committed(two_lots(), swap_to(12)) == [
    shape(1, [(0, 0), (10, 0), (12, 0), (10, 5), (8, 10), (0, 10)]),
    shape(2, [(8, 10), (10, 5), (12, 0), (20, 0), (20, 10), (10, 10)]),
  ]

  expect refusal_of(two_lots(), swap_to(13)) == :at_area(0, :area_out_of_bounds)
}

test "a survey outlasts a new corner on a straight side, but not a move of that corner" {
  surveyed = deed([], surveys: [survey(2, [(20, 10), (20, 0), (15, 0), (10, 0), (10, 10)])])
  edits = [split(1, at(0, 5), at(10, 5), 3), surveyed, move(2, at(10, 5), at(11, 5)), surveyed]
  expect outcome(two_lots(), edits).1 == Report {
    commit_order: [0, 1, 2],
    refused: [Refused { index: 3, reason: :at_survey(0, :not_as_surveyed), commits_before: 3 }],
  }
}

test "nothing builds on a refused deed" {
  (parcels, report) = outcome(two_lots(), [
    deed([merge(1, 2), split(1, at(5, 0), at(5, 10), 3)], [area(3, 300, 300), area(2, 0, 400)]),
    merge(1, 3),
    split(2, at(15, 0), at(15, 10), 3),
    deed([]),
  ])

  expect report.commit_order == [2, 3] and areas_by_id(parcels) == [(1, 200), (2, 100), (3, 100)]
  expect report.refused.map(each => each.reason) == [:at_area(1, :no_such_parcel), :no_such_parcel]
}

test "a deed that splits a road and adds a lot to it is made or refused whole" {
  top = List.filled_by(1001, k => at(i32(10_000 - 10 * k), 10))
  road = Parcel { id: 0, corners: [at(0, 0), at(10_000, 0)] + top }
  start = [road] + List.filled_by(1000, k => square(k + 1, i32(10 * k), 10, side: 10))
  steps = [split(0, at(5000, 0), at(5000, 10), 2000), merge(2000, 1000), merge(1, 3)]
  expect refusal_of(start, deed(steps)) == :at_step(2, :not_neighbors)

  (parcels, report) = outcome(start, [deed(steps), deed(steps[..2])])
  expect report.commit_order == [1]
  expect areas_by_id(parcels).has((0, 100_000)) and areas_by_id(parcels).has((2000, 100_200))
}

// Parcel 2 has been split and merged back, which leaves a corner at (10,1) on a straight side.
fn worked_lots() -> List<Parcel> {
  outcome(two_lots(), [split(2, at(10, 1), at(20, 1), 3), merge(2, 3)]).0
}

fn surveys_as_loaded() -> List<Survey> {
  two_lots().map(lot => Survey { parcel: lot.id, corners: lot.corners })
}

test "a deed with a move is refused if a parcel has a corner that its survey doesn't" {
  change = deed([move(1, at(10, 0), at(16, 0))], surveys: surveys_as_loaded())
  expect areas_by_id(committed(two_lots(), change)) == [(1, 260), (2, 140)]
  expect refusal_of(worked_lots(), change) == :at_survey(0, :not_as_surveyed)
}

test "a deed with a move is refused if its survey has a corner that the parcel doesn't" {
  surveys = [survey(1, [(0, 10), (10, 10), (10, 1), (10, 0), (0, 0)])]
  change = deed([move(1, at(10, 0), at(16, 0))], surveys: surveys.list())
  expect areas_by_id(committed(worked_lots(), change)) == [(1, 206), (2, 194)]
  expect refusal_of(two_lots(), change) == :at_survey(0, :not_as_surveyed)
}

test "a deed with no move ignores a corner on a straight side" {
  change = deed([split(1, at(3, 0), at(3, 10), 3)], surveys: surveys_as_loaded())
  expect areas_by_id(committed(worked_lots(), change)) == [(1, 60), (2, 200), (3, 140)]
}

test "a move makes a deed's surveys exact, even if it goes nowhere or is never reached" {
  surveys: List<Survey> = [survey(1, [(0, 0), (5, 0), (10, 0), (10, 10), (0, 10)])]
  (idle_move, bad_merge) = (move(1, at(0, 0), at(0, 0)), merge(1, 9))
  expect committed(two_lots(), deed([], surveys: surveys)) == two_lots()
  expect refusal_of(two_lots(), deed([idle_move], surveys: surveys))
    == :at_survey(0, :not_as_surveyed)
  expect refusal_of(two_lots(), deed([bad_merge], surveys: surveys)) == :at_step(0, :no_such_parcel)
  expect refusal_of(two_lots(), deed([bad_merge, idle_move], surveys: surveys))
    == :at_survey(0, :not_as_surveyed)
}

test "a survey of a road only has to list all of its corners if the deed has a move" {
  (start, nudge) = (street(30), move(5, at(50, 0), at(50, 1)))
  ends = survey(-1, [(0, -10), (300, -10), (300, 0), (0, 0)])
  expect committed(start, deed([], surveys: [ends])) == start
  expect refusal_of(start, deed([nudge], surveys: [ends])) == :at_survey(0, :not_as_surveyed)

  clockwise = Survey { parcel: -1, corners: start[0].corners.reversed() }
  areas = areas_by_id(committed(start, deed([nudge], surveys: [clockwise])))
  expect areas.has((-1, 6020)) and areas.has((4, 190)) and areas.has((5, 190))
}

// Cuts a few parcels and merges each back, which moves no land but may leave corners.
fn reworked(edit rng: Rng, start: [Parcel]) -> List<Parcel> {
  var land = Land.of(start)
  for _ in 0..6 {
    :split(cut) = rough_edit(edit rng, start) else continue
    land.apply(deed([:split(cut), merge(cut.parcel, cut.new_parcel)])) catch _ {}
  }

  land.parcels()
}

test "a deed that surveys every parcel gives each the area that it was drawn up to" (seed: Int) {
  var rng = random.new(seed), maps = [squares(2, 2), reworked(edit rng, squares(2, 2))]
  rng.shuffle(edit maps)
  (drawn_on, filed_on) = (maps[0], maps[1])
  surveys = drawn_on.map(each => Survey { parcel: each.id, corners: each.corners })
  for _ in 0..20 {
    steps = List.filled_by(rng.between(1, 2), _ => rough_edit(edit rng, drawn_on))
    change = deed(steps, surveys: surveys)
    var intended = Land.of(drawn_on)
    intended.apply(change) catch _ { continue }
    (parcels, report) = outcome(filed_on, [change])
    expect report.commit_order.is_empty() or areas_by_id(parcels) == areas_by_id(intended.parcels())
  }
}

test "deeds agree with the model, alone and in batches, and lose no land" (seed: Int) {
  var rng = random.new(seed), crew = Crew(), start = squares(rng.between(1, 3), rng.between(2, 5))
  if rng.chance(0.3) { start = finely_surveyed(squares(1, rng.between(2, 4)), 1) }
  edits = rough_batch(edit rng, start, 25, id_count: [7, 40][rng.below(2)])
  expected = model.apply_all(start, edits)
  expect outcome(start, edits) == expected

  var mesh = loading.link(start, rng.between(1, 3), strip_size: rng.between(3, 30))
  (mesh.editor.most_crowding, mesh.log_slack) = (rng.below(3), rng.below(500))
  report = crew.run(edit mesh, edits, rng.between(2, 4), round_size: rng.between(5, 100))
  expect_outcome(mesh, report, expected)
  expect mesh.doubled_area() == total_area(start)
}

test "a long run of deeds meets every cause of refusal, in each list that has it" {
  var rng = random.new(1), seen = Set<Refusal>()

  // A random deed is seldom long enough to surround a parcel.
  surrounding = deed([2, 3, 7, 5, 9, 10].map(id => merge(1, id)))
  for _ in 0..20 {
    edits = [surrounding] + rough_batch(edit rng, squares(4, 4), 50, id_count: 40)
    for refused in outcome(squares(4, 4), edits).1.refused {
      match refused.reason {
        :at_survey(_, cause) => seen.add(:at_survey(0, cause))
        :at_step(_, cause) => seen.add(:at_step(0, cause))
        :at_area(_, cause) => seen.add(:at_area(0, cause))
        else => {}
      }
    }
  }

  expect seen.size == 2 + 9 + 2
}

test "every three deeds that give out, use and free the same ids go as they would in order" {
  // Each row has its own worker. A deed with this area makes all of its steps, and is then refused.
  never_holds = area(1, 1, 0)
  (lower, upper) = (split(1, at(0, 0), at(4, 4), 3), split(2, at(0, 4), at(4, 8), 3))
  menu = [
    upper,
    merge(1, 3),
    deed([lower]),
    deed([lower], [never_holds]),
    deed([lower, merge(3, 1)]),
    deed([upper, merge(2, 3), lower]),
    deed([merge(1, 2), split(1, at(0, 4), at(4, 4), 2)], [never_holds]),
    deed([merge(2, 1), split(2, at(0, 6), at(4, 6), 1)]),
    deed([], [area(3, 16, 16)]),
    deed([], surveys: [survey(2, [(0, 4), (4, 4), (4, 8), (0, 8)])]),
  ]

  (first, second) = (menu[each(0..10)], menu[each(0..10)])
  for third in menu {
    edits = [first, second, third]
    expect outcome(squares(1, 2), edits) == model.apply_all(squares(1, 2), edits)
  }
}

test "a worker makes a deed, which then backs off as a whole" {
  // Each row goes to its own worker, and the merge needs both. The move builds on the second step.
  steps = [split(2, at(4, 6), at(0, 6), 3), split(3, at(4, 7), at(0, 7), 4)]
  edits = [merge(1, 2), deed(steps), move(4, at(0, 7), at(0, 7))]
  var mesh = loading.link(squares(1, 2)), crew = Crew()
  report = crew.run(edit mesh, edits, 2)
  expect report.collisions == [Collision { winner: 0, loser: 1 }, Collision { winner: 0, loser: 2 }]
  expect report.refused.map(each => each.reason) == [:at_step(0, :no_such_parcel), :no_such_parcel]
  expect mesh.parcels() == model.apply(squares(1, 2), edits[0])
  expect_sound(mesh)
}

test "bounds that are the wrong way around never hold, but a missing parcel is reported first" {
  expect refusal_of(two_lots(), deed([], [area(9, 5, 3)])) == :at_area(0, :no_such_parcel)
  expect refusal_of(two_lots(), deed([], [area(1, 201, 199)])) == :at_area(0, :area_out_of_bounds)
}

test "an area is exact at the largest coordinates" {
  (low, high) = (i32.min_value(), i32.max_value())
  start = [shape(1, [(low, low), (high, low), (high, high), (low, high)])]
  exact = 2 * i128((1 << 32) - 1) * i128((1 << 32) - 1)
  expect committed(start, deed([], [area(1, exact, exact)])) == start
  expect refusal_of(start, deed([], [area(1, 0, exact), area(1, 0, exact - 1)]))
    == :at_area(1, :area_out_of_bounds)
}

// Cuts a strip of land into lots, each of which adds a corner to the road above it.
fn lots_along_road(count: Size) -> (List<Parcel>, List<Edit>) {
  end = i32(count)
  start = [
    shape(0, [(0, 0), (end, 0), (end, 9), (0, 9)]),
    shape(-1, [(0, 9), (end, 9), (end, 19), (0, 19)]),
  ]
  (start, List.filled_by(count - 1, k => split(k, at(i32(k + 1), 0), at(i32(k + 1), 9), k + 1)))
}

test "a deed that adds many corners to a road is made or refused whole" {
  (start, cuts) = lots_along_road(each(100, 1200))
  expect refusal_of(start, deed(cuts + [merge(0, 2)])) == :at_step(cuts.size, :not_neighbors)
  expect committed(start, deed(cuts)) == outcome(start, cuts).0
}

test "a refused deed doesn't lose track of a piece that an older edit has crowded" {
  (start, cuts) = lots_along_road(100)

  // A worker can't split the road, so the deed is tried on the whole map, where it divides it.
  refused = deed(cuts[80..] + [split(-1, at(0, 9), at(1, 19), -2)], [area(0, 1, 0)])
  expect outcome(start, cuts[..80] + [refused]).0 == outcome(start, cuts[..80]).0
}

test "a batch of plain edits may follow a shorter one of deeds" {
  var land = Land.of(two_lots())
  (cut, rejoin) = (split(1, at(0, 0), at(10, 10), 3), merge(1, 3))
  expect land.apply_all([deed([cut, rejoin])]).commit_order == [0]
  expect land.apply_all([cut, rejoin, cut, rejoin]).commit_order == [0, 1, 2, 3]
  expect land.parcels() == two_lots()
}
