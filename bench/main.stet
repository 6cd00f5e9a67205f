// Times batches on real threads, and checks each one against a replay on one thread.
//
//     bench SIDE EDITS ROUNDS
//
// The map is SIDE parcels square. Each round makes up EDITS edits, and applies them to the map that
// the round before left. A small map has many collisions, and a large one has few.
import cores
import parcels { Edit, Land, Refusal, Report }
import parcels/made_up { Extent }

data Totals {
  committed: Int = 0,
  refused: Int = 0,
  collisions: Int = 0,
  batch_time: Duration = 0s,
  plain_time: Duration = 0s,
}

fn main() -> u8 {
  (side, edit_count, rounds) = read_arguments() else {
    Log.line("usage: bench SIDE EDITS ROUNDS")
    return 2
  }

  var land = made_up.land(side, side, seed: 0), totals = Totals {}
  area = land.doubled_area()
  for round in 0..rounds {
    run_round(edit land, made_up.edits(land, edit_count, round), edit totals)
  }

  if land.doubled_area() != area { panic("the total area changed") }
  _ = Land.of(land.parcels())

  Console.print(
    "{totals.committed} committed, {totals.refused} refused, {totals.collisions} collisions"
  )
  Console.print("apply_all on {cores.count()} threads: {totals.batch_time}")
  Console.print("apply, one at a time: {totals.plain_time}")
  0
}

fn read_arguments() -> (Extent, Size, Size)? {
  [side, edit_count, rounds] = Env.args() else return none
  (
    try Extent.of(try side.to_int()),
    try Size.of(try edit_count.to_int()),
    try Size.of(try rounds.to_int()),
  )
}

fn run_round(edit land: Land, edits: [Edit], edit totals: Totals) {
  var replayed = copy land
  start = Clock.monotonic()
  report = land.apply_all(edits)
  middle = Clock.monotonic()
  replay(edit replayed, edits, report)
  totals.plain_time += Clock.monotonic() - middle
  totals.batch_time += middle - start

  if replayed.parcels() != land.parcels() { panic("the replay gave another map") }
  finished = report.commit_order + report.refused.map(refused => refused.index)
  if finished.sorted() != List.filled_by(edits.size, k => u32(k)) {
    panic("an edit was lost or repeated")
  }

  if not report.commit_order.is_sorted() { panic("an edit was committed before an older one") }
  if report.collisions.any(each => each.winner >= each.loser) { panic("a younger edit won") }
  totals.committed += report.commit_order.size
  totals.refused += report.refused.size
  totals.collisions += report.collisions.size
}

// Applies the commits in order, and tries each refused edit at its place among them.
fn replay(edit land: Land, edits: [Edit], report: Report) {
  var done = 0
  for refused in report.refused {
    for index in report.commit_order[done..refused.commits_before] { land.apply(edits[index]) }
    done = refused.commits_before
    if refusal_of(edit land, edits[refused.index]) != refused.reason {
      panic("the replay didn't repeat a refusal")
    }
  }

  for index in report.commit_order[done..] { land.apply(edits[index]) }
}

fn refusal_of(edit land: Land, change: Edit) -> Refusal? {
  land.apply(change) catch refusal { return refusal }
  none
}
