import random
import ./loading
import ./mesh { Parcel, expect_sound }
import ./model
import ./referee { Age }
import ./samples { at, merge, move, rough_edit, split, squares }

// Checks a report against the model, which takes the edits one at a time.
fn expect_replays(start: [Parcel], edits: [Edit], report: Report, mesh: Mesh) {
  var history: List<List<Parcel>> = [copy start]
  for k, index in report.commit_order { history.push(model.apply(history[k], edits[index])) }
  expect mesh.parcels() == history[report.commit_order.size]
  expect area(mesh.parcels()) == area(start)
  expect_sound(mesh)

  for refused in report.refused {
    expect model_refusal(history[refused.commits_before], edits[refused.index]) == refused.reason
  }

  expect Set.of(finished(report)).size == finished(report).size
  expect report.collisions.all(collision => collision.winner < collision.loser)
  expect Set.of(report.collisions).size == report.collisions.size
}

fn area(parcels: [Parcel]) -> i128 { parcels.sum(parcel => parcel.doubled_area()) }

fn finished(report: Report) -> List<Age> { report.commit_order + report.refused.map(r => r.index) }

fn model_refusal(parcels: [Parcel], change: Edit) -> Refusal? {
  _ = model.apply(parcels, change) catch refusal { return refusal }
  none
}

// Runs the edits on three workers, which the simulation interleaves in many ways.
fn race(start: [Parcel], edits: [Edit]) {
  var mesh = loading.link(start)
  report = simulate(only: [], () => run(edit mesh, edits, 3))
  expect_replays(start, edits, report, mesh)
  expect finished(report).size == edits.size
}

test "edits that claim the same parcels in opposite orders all finish" {
  race(squares(2, 2), [merge(1, 2), merge(2, 1), move(4, at(4, 4), at(5, 5)), merge(3, 4)])
}

test "splits that cut the same side from both sides both take effect" {
  race(squares(2, 2), [
    split(1, at(0, 1), at(4, 1), 5),
    split(2, at(4, 3), at(6, 4), 6),
    split(3, at(2, 4), at(4, 6), 7),
  ])
}

test "only one of two splits far apart gets the same new id" {
  race(squares(4, 1), [split(1, at(0, 0), at(4, 4), 9), split(4, at(12, 0), at(16, 4), 9)])
}

test "two moves that are only sound apart aren't both committed" {
  race(squares(3, 2), [move(1, at(4, 4), at(7, 4)), move(3, at(8, 4), at(5, 4))])
}

test "random edits replay in their commit order" (seed: Int) {
  var rng = random.new(seed)
  start = squares(3, 2)
  race(start, List.filled_by(8, _ => rough_edit(edit rng, start)))
}
