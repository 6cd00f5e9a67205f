// Ways to run edits and to check what became of them, which the tests share.
import ./batch { Crew, one_at_a_time }
import ./editor { Edit, Refusal }
import ./loading
import ./mesh { Mesh, Parcel, expect_sound }
import ./referee { Collision, Report }

// The map that some edits leave, and their report with no collisions in it.
pub type Outcome = (List<Parcel>, Report)

// Checks the map and the report that a batch has left. Its collisions depend on its workers, so
// they only have to be fair.
pub fn expect_outcome(mesh: Mesh, report: Report, expected: Outcome) {
  expect (mesh.parcels(), Report { ..report, collisions: [] }) == expected
  expect_fair(report.collisions)
  expect_sound(mesh)
}

// The older edit wins, and none loses twice.
pub fn expect_fair(collisions: [Collision]) {
  expect collisions.all(collision => collision.winner < collision.loser)
  expect Set.of(collisions.map(collision => collision.loser)).size == collisions.size
}

// Applies edits one at a time, and checks that batches give the same however the map is stored.
pub fn outcome(start: [Parcel], edits: [Edit]) -> Outcome {
  expected = one_at_a_time(loading.link(start), edits)
  for (stretch_size, worker_count) in [(1, 1), (16, 1), (16, 2)] {
    var mesh = loading.link(start, stretch_size), crew = Crew()
    if worker_count == 1 { (mesh.editor.most_crowding, mesh.log_slack) = (0, 0) }
    report = crew.run(edit mesh, edits, worker_count)
    expect_outcome(mesh, report, expected)
  }

  expected
}

// Makes up edits that follow on from each other, and applies them. Returns them with their outcome.
pub fn made_in_order(
  edit mesh: Mesh,
  count: Size,
  make_up: fn([Parcel]) -> Edit,
) -> (List<Edit>, Outcome) {
  start = copy mesh
  edits = List.filled_by(count, _ => {
    change = make_up(mesh.parcels())
    mesh.apply(change) catch _ {}
    change
  })

  (edits, one_at_a_time(start, edits))
}

pub fn committed(start: [Parcel], change: Edit) -> List<Parcel> {
  (parcels, report) = outcome(start, [change])
  expect report.commit_order == [0]
  parcels
}

// Returns why an edit is refused, alone and in batches, and checks that the map is then as it was
// loaded.
pub fn refusal_of(start: [Parcel], change: Edit) -> Refusal? {
  (after_batch, _) = outcome(start, [change])
  var mesh = loading.link(start)
  before = mesh.parcels()
  mesh.apply(change) catch refusal {
    expect mesh.parcels() == before and after_batch == before
    expect_sound(mesh)
    return refusal
  }

  none
}

pub fn areas_by_id(parcels: [Parcel]) -> List<(Int, i128)> {
  parcels.map(each => (each.id, each.doubled_area()))
}

pub fn total_area(parcels: [Parcel]) -> i128 { parcels.sum(parcel => parcel.doubled_area()) }
