// Deeds, as a caller sees them. The numbered cases are the owner's.
import ./batch { Crew }
import ./editor { Edit, Refusal }
import ./loading
import ./mesh { Parcel, expect_sound }
import ./parcels { Land }
import ./referee { Refused, Report }
import ./samples { area, at, deed, merge, move, shape, split, square, survey }

fn two_lots() -> List<Parcel> { [square(1, 0, 0, side: 10), square(2, 10, 0, side: 10)] }

// Applies edits one at a time, and checks that batches give the same however the map is stored.
fn outcome(start: [Parcel], edits: [Edit]) -> (List<Parcel>, Report) {
  var land = Land.of(start), report = Report {}
  for k, change in edits {
    land.apply(change) catch reason {
      report.refused.push(Refused {
        index: u32(k),
        reason,
        commits_before: report.commit_order.size,
      })

      continue
    }

    report.commit_order.push(u32(k))
  }

  for (stretch_size, worker_count) in [(1, 1), (16, 1), (16, 2)] {
    var mesh = loading.link(start, stretch_size), crew = Crew()
    expect Report { ..crew.run(edit mesh, edits, worker_count), collisions: [] } == report
    expect mesh.parcels() == land.parcels()
    expect_sound(mesh)
  }

  (land.parcels(), report)
}

fn committed(start: [Parcel], change: Edit) -> List<Parcel> {
  (parcels, report) = outcome(start, [change])
  expect report.commit_order == [0]
  parcels
}

// Returns why an edit is refused, and checks that the map is as it was loaded.
fn refusal_of(start: [Parcel], change: Edit) -> Refusal {
  (parcels, report) = outcome(start, [change])
  expect parcels == Land.of(start).parcels()
  report.refused[0].reason
}

fn areas(parcels: [Parcel]) -> List<(Int, i128)> {
  parcels.map(each => (each.id, each.doubled_area()))
}

test "case 1: a subdivision" {
  steps = [split(1, at(3, 0), at(3, 10), 3), split(3, at(6, 0), at(6, 10), 4)]
  parcels = committed(two_lots(), deed(steps, [area(1, 60, 60), area(4, 80, 100)]))
  expect areas(parcels) == [(1, 60), (2, 200), (3, 60), (4, 80)]
}

test "case 2: a step fails" {
  change = deed([split(1, at(0, 5), at(10, 5), 3), merge(2, 9)], [area(1, 0, 0)])
  expect refusal_of(two_lots(), change) == :at_step(1, :no_such_parcel)
}

fn swap_to(x: i32) -> Edit {
  steps = [
    split(1, at(10, 5), at(8, 10), 3),
    merge(2, 3),
    split(2, at(10, 5), at(x, 0), 3),
    merge(1, 3),
  ]
  deed(steps, [area(1, 200, 200), area(2, 200, 200)])
}

test "case 3: an even swap" {
  expect committed(two_lots(), swap_to(12)) == [
    shape(1, [(0, 0), (10, 0), (12, 0), (10, 5), (8, 10), (0, 10)]),
    shape(2, [(8, 10), (10, 5), (12, 0), (20, 0), (20, 10), (10, 10)]),
  ]

  expect refusal_of(two_lots(), swap_to(13)) == :at_area(0, :area_out_of_bounds)
}

test "case 4: a survey goes stale" {
  surveyed = deed([], surveys: [survey(2, [(20, 10), (20, 0), (15, 0), (10, 0), (10, 10)])])
  edits = [split(1, at(0, 5), at(10, 5), 3), surveyed, move(2, at(10, 5), at(11, 5)), surveyed]
  expect outcome(two_lots(), edits).1 == Report {
    commit_order: [0, 1, 2],
    refused: [Refused { index: 3, reason: :at_survey(0, :not_as_surveyed), commits_before: 3 }],
  }
}

test "case 5: nothing builds on a refused deed" {
  (parcels, report) = outcome(two_lots(), [
    deed([merge(1, 2), split(1, at(5, 0), at(5, 10), 3)], [area(3, 300, 300), area(2, 0, 400)]),
    merge(1, 3),
    split(2, at(15, 0), at(15, 10), 3),
    deed([]),
  ])

  expect report.commit_order == [2, 3] and areas(parcels) == [(1, 200), (2, 100), (3, 100)]
  expect report.refused.map(each => each.reason) == [:at_area(1, :no_such_parcel), :no_such_parcel]
}

test "case 6: a road" {
  top = List.filled_by(1001, k => at(i32(10_000 - 10 * k), 10))
  road = Parcel { id: 0, corners: [at(0, 0), at(10_000, 0)] + top }
  start = [road] + List.filled_by(1000, k => square(k + 1, i32(10 * k), 10, side: 10))
  steps = [split(0, at(5000, 0), at(5000, 10), 2000), merge(2000, 1000), merge(1, 3)]
  expect refusal_of(start, deed(steps)) == :at_step(2, :not_neighbors)

  (parcels, report) = outcome(start, [deed(steps), deed(steps[..2])])
  expect report.commit_order == [1]
  expect areas(parcels).has((0, 100_000)) and areas(parcels).has((2000, 100_200))
}
