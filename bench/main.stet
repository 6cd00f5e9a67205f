// Times batches on real threads, and checks each one against a replay on one thread.
//
//     bench SIDE EDITS ROUNDS
//
// The map is SIDE parcels square. Each round makes up EDITS edits, and applies them to the map that
// the round before left. A small map has many collisions, and a large one has few.
import cores
import parcels { Edit, Land }
import parcels/made_up { Extent }
import ./harness

data Totals {
  committed: Int = 0,
  refused: Int = 0,
  collisions: Int = 0,
  batch_time: Duration = 0s,
  plain_time: Duration = 0s,
}

fn main() -> u8 {
  (side, edit_count, rounds) = read_arguments() else {
    Log.line("usage: bench SIDE EDITS ROUNDS")
    return 2
  }

  var land = made_up.land(side, side, seed: 0), totals = Totals {}
  for round in 0..rounds {
    run_round(edit land, made_up.edits(land, edit_count, round), edit totals)
  }

  Console.print(
    "{totals.committed} committed, {totals.refused} refused, {totals.collisions} collisions"
  )
  Console.print("apply_all on {cores.count()} threads: {totals.batch_time}")
  Console.print("apply, one at a time: {totals.plain_time}")
  0
}

fn read_arguments() -> (Extent, Size, Size)? {
  [side, edit_count, rounds] = Env.args() else return none
  (
    try Extent.of(try side.to_int()),
    try Size.of(try edit_count.to_int()),
    try Size.of(try rounds.to_int()),
  )
}

fn run_round(edit land: Land, edits: [Edit], edit totals: Totals) {
  (batch, plain_time) = harness.time_and_check(edit land, edits)
  totals.batch_time += batch.time
  totals.plain_time += plain_time
  totals.committed += batch.report.commit_order.size
  totals.refused += batch.report.refused.size
  totals.collisions += batch.report.collisions.size
}
