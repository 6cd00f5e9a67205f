import random
import ./geometry { Point }
import ./loading
import ./mesh { expect_sound, leave_stamps }
import ./model
import ./outcomes { expect_fair, expect_outcome, made_in_order, total_area }
import ./referee { Collision }
import ./samples {
  area, at, deed, finely_surveyed, merge, move, rough_batch, rough_edit, shape, split, squares,
  street, survey, without_long_parcels,
}

// Checks a report against the model, which takes the edits one at a time.
fn expect_replays(start: [Parcel], edits: [Edit], report: Report, mesh: Mesh) {
  var history: List<List<Parcel>> = [copy start]
  for k, index in report.commit_order { history.push(model.apply(history[k], edits[index])) }
  expect mesh.parcels() == history[report.commit_order.size]
  expect total_area(mesh.parcels()) == total_area(start)
  expect_sound(mesh)

  for refused in report.refused {
    expect model_refusal(history[refused.commits_before], edits[refused.index]) == refused.reason
  }

  expect report.commit_order.is_sorted()
  expect Set.of(finished(report)).size == finished(report).size
  expect_fair(report.collisions)
}

fn finished(report: Report) -> List<Age> { report.commit_order + report.refused.map(r => r.index) }

fn model_refusal(parcels: [Parcel], change: Edit) -> Refusal? {
  _ = model.apply(parcels, change) catch refusal { return refusal }
  none
}

// Runs the edits on any number of workers up to four.
fn race(start: [Parcel], edits: [Edit]) {
  var mesh = loading.link(start, each(1, 16)), crew = Crew()
  report = crew.run(edit mesh, edits, each(1..=4))
  expect_replays(start, edits, report, mesh)
  expect finished(report).size == edits.size
}

test "edits that claim the same parcels in opposite orders all finish" {
  race(squares(2, 2), [merge(1, 2), merge(2, 1), move(4, at(4, 4), at(5, 5)), merge(3, 4)])
}

test "splits that cut the same side from both sides both take effect" {
  race(squares(2, 2), [
    split(1, at(0, 1), at(4, 1), 5),
    split(2, at(4, 3), at(6, 4), 6),
    split(3, at(2, 4), at(4, 6), 7),
  ])
}

test "only one of two splits far apart gets the same new id" {
  race(squares(4, 1), [split(1, at(0, 0), at(4, 4), 9), split(4, at(12, 0), at(16, 4), 9)])
}

test "two moves that are only sound apart aren't both committed" {
  race(squares(3, 2), [move(1, at(4, 4), at(7, 4)), move(3, at(8, 4), at(5, 4))])
}

test "random edits replay in their commit order" (seed: Int) {
  var rng = random.new(seed)
  start = squares(3, 2)
  race(start, List.filled_by(8, _ => rough_edit(edit rng, start)))
}

test "a younger edit that has made all its changes still gives way to an older one" {
  // Each row goes to its own worker. The merge needs both, and the others have built on each other.
  start = squares(1, 2)
  edits = [merge(1, 2), split(2, at(4, 6), at(0, 6), 3), split(3, at(4, 7), at(0, 7), 4)]

  var mesh = loading.link(start), crew = Crew()
  report = crew.run(edit mesh, edits, 2)
  expect report.commit_order == [0]
  expect report.collisions == [Collision { winner: 0, loser: 1 }, Collision { winner: 0, loser: 2 }]
  expect_replays(start, edits, report, mesh)
}

test "a refusal is taken back if an older edit changes what it saw" {
  start = squares(1, 2)
  edits = [move(1, at(0, 4), at(0, 5)), split(2, at(0, 5), at(4, 8), 3), merge(2, 3)]
  var mesh = loading.link(start), crew = Crew()
  report = crew.run(edit mesh, edits, 2)
  expect report.commit_order == [0, 1, 2]
  expect_replays(start, edits, report, mesh)
}

// Runs two edits on parcels with 400 corners, and returns why the second is refused.
fn second_refusal(first: Edit, second: Edit) -> Refusal? {
  var mesh = loading.link(finely_surveyed(squares(1, 2), 25)), crew = Crew()
  report = crew.run(edit mesh, [first, second], 1)
  expect report.commit_order[0] == 0
  expect_sound(mesh)
  report.refused.first()?.reason
}

test "a move sees an older edit to a far stretch of its parcel" {
  expect second_refusal(move(1, at(50, 100), at(50, 50)), move(1, at(50, 0), at(50, 60)))
    == :would_overlap
  expect second_refusal(move(1, at(50, 100), at(50, 50)), move(1, at(50, 50), at(50, 60))) is none
}

test "a far stretch can't be moved in the name of a parcel that has given it up" {
  cut = split(1, at(0, 2), at(2, 0), 3)
  keeps_tip = split(1, at(2, 0), at(0, 2), 3)
  expect second_refusal(cut, move(1, at(50, 100), at(50, 101))) is none
  expect second_refusal(keeps_tip, move(1, at(50, 100), at(50, 101))) == :no_such_corner
}

test "a batch does just what its edits would do one at a time" (seed: Int) {
  var rng = random.new(seed), crew = Crew()
  var start = squares(rng.between(2, 5), rng.between(3, 7))
  if rng.chance(0.25) { start = finely_surveyed(start, 1) }
  var plain = loading.link(start), mesh = loading.link(start, [1, 2, 3, 16][rng.below(4)])

  // The stamps run out, and begin again, along the way.
  leave_stamps(edit mesh, u32(rng.below(200)))
  for _ in 0..4 {
    (edits, expected) = made_in_order(edit plain, 50, map => rough_edit(edit rng, map))
    report = crew.run(edit mesh, edits, rng.between(1, 4), round_size: rng.between(5, 60))
    expect_outcome(mesh, report, expected)
  }
}

// Runs a batch, and compares it with its edits one at a time on a map that has no long parcels.
fn expect_as_in_order(start: [Parcel], edits: [Edit], stretch_size: Size, worker_count: Size) {
  var mesh = loading.link(start, stretch_size), crew = Crew()
  report = crew.run(edit mesh, edits, worker_count)
  expect_outcome(mesh, report, one_at_a_time(without_long_parcels(start), edits))
}

test "every three edits that give out, use and free the same ids go as they would in order" {
  // Each row has its own worker, so an id can be reserved in one and then given out in the other.
  menu = [
    split(1, at(0, 0), at(4, 4), 3),
    split(2, at(0, 4), at(4, 8), 3),
    split(2, at(0, 4), at(4, 8), 1),
    split(1, at(0, 0), at(4, 0), 3),
    split(3, at(4, 4), at(4, 8), 4),
    split(3, at(2, 2), at(4, 2), 2),
    merge(1, 2),
    merge(2, 1),
    merge(1, 3),
    merge(3, 2),
    move(3, at(4, 4), at(4, 5)),
  ]

  (first, stretch_size) = (menu[each(0..11)], each(1, 16))
  for second in menu {
    for third in menu {
      expect_as_in_order(squares(1, 2), [first, second, third], stretch_size, 2)
    }
  }
}

test "a split doesn't see a younger move at the start of a stretch that it leaves unread" {
  // The corner starts the parcel's first stretch, and ends its last. Only the last is near the cut.
  start = finely_surveyed(squares(2, 2), 8)
  edits = [split(4, at(32, 40), at(64, 40), 5), move(1, at(32, 32), at(31, 31))]
  var mesh = loading.link(start), crew = Crew()
  report = crew.run(edit mesh, edits, 1)
  expect report == Report { commit_order: [0, 1], collisions: [Collision { winner: 0, loser: 1 }] }
  expect_replays(start, edits, report, mesh)
}

// A worker sees none of the older edits that are left for the whole map. So each edit here is made
// up for one of the last few maps, and may be sound only before those edits, or only after them.
test "far-reaching edits of long parcels go as they would in order" (seed: Int) {
  var rng = random.new(seed)
  start = finely_surveyed(squares(2, 2), 2)
  var plain = without_long_parcels(start), maps: List<List<Parcel>> = [start], edits = List<Edit>()
  for _ in 0..40 {
    recent = maps.last_items(4)
    change = rough_edit(edit rng, recent[rng.below(recent.size)], reach: 8, id_count: 7)
    edits.push(change)
    plain.apply(change) catch _ { continue }
    maps.push(plain.parcels())
  }

  for stretch_size in [1, 2, 4] {
    expect_as_in_order(start, edits, stretch_size, rng.between(1, 3))
  }
}

test "the edits that a full log has no room for are still made in their turn" (seed: Int) {
  var rng = random.new(seed), plain = loading.link(squares(3, 4))
  (edits, expected) = made_in_order(edit plain, 40, map => rough_edit(edit rng, map))
  var mesh = loading.link(squares(3, 4)), crew = Crew { workers: [Worker(16), Worker(16)] }
  crew.workers[0].most_claims = 5
  report = crew.run(edit mesh, edits, 2)
  expect_outcome(mesh, report, expected)
}

test "a cancel keeps the edits that were committed, and no trace of the others" {
  var rng = random.new(1), plain = loading.link(squares(3, 3)), crew = Crew()
  (edits, _) = made_in_order(edit plain, 20, map => rough_edit(edit rng, map))
  counts = List.filled_by(13, asks => {
    var mesh = loading.link(squares(3, 3)), asked = 0
    report = crew.run(edit mesh, edits, 2, round_size: 5, should_go_on: () => {
      asked += 1
      asked <= asks
    })

    expect finished(report).sorted() == List.filled_by(finished(report).size, k => Age(k))
    expect_replays(squares(3, 3), edits, report, mesh)
    finished(report).size
  })

  // It can stop after each round, and within one.
  expect counts.is_sorted() and [0, 1, 5, 10, 15, 20].all(count => counts.has(count))
}

// Even two pieces to a strip leave room for 508, which is more than these maps can need.
test "a map works just the same when its strips fill up" (seed: Int) {
  var rng = random.new(seed), crew = Crew()
  var start = squares(rng.between(1, 2), rng.between(1, 3))
  if rng.chance(0.5) { start = finely_surveyed(start, 1) }
  var plain = loading.link(start)
  var mesh = loading.link(start, [1, 2, 16][rng.below(3)], strip_size: rng.between(2, 3))
  for _ in 0..3 {
    (edits, expected) = made_in_order(edit plain, 30, map => rough_edit(edit rng, map))
    report = crew.run(edit mesh, edits, rng.between(1, 3))
    expect_outcome(mesh, report, expected)
  }
}

test "a road that has gained its corners from the lots along it is edited a stretch at a time" {
  bands = List.filled_by(3, k => {
    y = i32(10 * k)
    shape(k, [(0, y), (2000, y), (2000, y + 10), (0, y + 10)])
  })

  var mesh = loading.link(bands), crew = Crew(), cuts = List<Edit>()
  for lot in 1..200 {
    x = i32(10 * lot)
    cuts.extend([split(0, at(x, 10), at(x, 0), -lot), split(2, at(x, 30), at(x, 20), 2 + lot)])
  }

  expect crew.run(edit mesh, cuts, 1).refused.is_empty()

  // These are far apart along the road, so the split has no need of what the move holds.
  edits = [split(1, at(50, 20), at(50, 10), 999), move(1, at(1500, 10), at(1500, 11))]
  var reloaded = loading.link(mesh.parcels())
  expect crew.run(edit reloaded, edits, 1) == Report { commit_order: [0, 1] }
  expect crew.run(edit mesh, edits, 1) == Report { commit_order: [0, 1] }
}

// Returns a deed that cuts a square's corner off, and joins it on again, this many times.
fn busy_deed(id: Int, corner: Point, times: Size) -> Edit {
  there_and_back = [
    split(id, at(corner.x + 1, corner.y), at(corner.x, corner.y + 1), -id),
    merge(id, -id),
  ]
  deed(List.filled_by(2 * times, k => there_and_back[k % 2]))
}

test "a round is measured in clauses, but has enough deeds to share out" {
  edits = List.filled(100, busy_deed(1, at(0, 0), 5))
  expect next_round(edits, 200, 2).size == 20 and next_round(edits, 20, 2).size == 8
  expect next_round(List.filled(100, each(merge(1, 2), deed([]))), 20, 2).size == 20
}

test "a round stops at about a million clauses, once it has a deed for each worker" {
  edits = List.filled(4, busy_deed(1, at(0, 0), 1 << 18))
  expect next_round(edits, 200, 1).size == 2 and next_round(edits, 200, 3).size == 3
}

test "deeds that lie apart are each made once, by different workers" {
  start = squares(1, 9)
  edits = [busy_deed(1, at(0, 0), 50), busy_deed(5, at(0, 16), 50), busy_deed(9, at(0, 32), 50)]
  var mesh = loading.link(start), crew = Crew()
  report = crew.run(edit mesh, edits, 3)
  expect report == Report { commit_order: [0, 1, 2] }
  expect crew.workers.all(each => each.standings == [:made])
  expect_replays(start, edits, report, mesh)
}

test "a cancel comes between deeds, however long they are" {
  start = squares(1, 9)
  edits = List.filled_by(9, k => busy_deed(k + 1, at(0, i32(4 * k)), 5))
  var mesh = loading.link(start), crew = Crew(), rounds = 0
  report = crew.run(edit mesh, edits, 1, round_size: 5, should_go_on: () => {
    rounds += 1
    rounds <= 1
  })

  expect report.commit_order == [0, 1, 2, 3]
  expect_replays(start, edits, report, mesh)
}

// Runs a batch that's canceled once it has asked this many times whether to go on.
fn run_until_canceled(
  edit mesh: Mesh,
  edits: [Edit],
  worker_count: Size,
  asks: Size,
  take crew: Crew = Crew(),
) -> Report {
  var asked = 0
  crew.run(edit mesh, edits, worker_count, should_go_on: () => {
    asked += 1
    asked <= asks
  })
}

test "a batch of merges into a road stops at the first one after a cancel" {
  edits = List.filled_by(40, i => merge(-1, 7919 * i % 40))
  var mesh = loading.link(street(40))
  report = run_until_canceled(edit mesh, edits, each(1, 4), asks: 4)
  expect report == Report { commit_order: [0, 1, 2] }
  expect_replays(street(40), edits, report, mesh)
}

test "a batch that's canceled at any point leaves just its oldest edits, and can go on" (
  seed: Int,
) {
  var rng = random.new(seed), start = squares(rng.between(1, 3), rng.between(3, 5))
  if rng.chance(0.3) { start = finely_surveyed(squares(1, 3), 1) }
  edits = rough_batch(edit rng, start, 25, id_count: [7, 40][rng.below(2)])
  var mesh = loading.link(start, [1, 2, 16][rng.below(3)]), plain = without_long_parcels(start)
  var done = 0
  while done < edits.size {
    // Shifts this short let a cancel come while the workers still have edits to try.
    var crew = Crew { workers: List.filled(4, Worker(mesh.editor.stretch_size)) }
    for edit each in crew.workers { each.shift_effort = rng.between(1, 500) }
    report =
      run_until_canceled(edit mesh, edits[done..], rng.between(1, 4), rng.between(1, 12), crew)
    count = finished(report).size
    expect_outcome(mesh, report, one_at_a_time(plain, edits[done..done + count]))
    expect report.collisions.all(collision => collision.loser < count)

    for index in report.commit_order { plain.apply(edits[done + index]) }
    done += count
  }
}

// Edits that leave the road as it was. Each clause at least glances at all of its stretches.
type Chore = rejoin | measure | survey | nudge | many_nudges

// Returns a thousand clauses or more.
fn Chore.edits(self, road: Parcel) -> List<Edit> {
  nudge: List<Edit> = [move(5, at(50, 0), at(50, 1)), move(5, at(50, 1), at(50, 0))]
  match self {
    :rejoin => List.filled(500, [merge(-1, 5), split(-1, at(60, 0), at(50, 0), 5)].list()).flatten()
    :measure => List.filled(1000, deed([], [area(-1, 0, road.doubled_area())]))
    :survey => List.filled(1000, deed([], surveys: [survey(-1, [])]))
    :nudge => List.filled(500, nudge).flatten()
    :many_nudges => List.filled(8, deed(List.filled(400, nudge).flatten()))
  }
}

test "a batch of any slow edits asks whether to go on before it has done much" {
  start = street(12_000)
  var mesh = loading.link(start)
  edits = each(Chore.all).edits(start[0])
  report = run_until_canceled(edit mesh, edits, each(1, 2), asks: 1)
  expect editor.total_work(edits[..finished(report).size]) <= 800
  expect_sound(mesh)
}
