// Applies thousands of made-up boundary changes on all cores, and then replays them one at a time.
import parcels/made_up

fn main() {
  start = made_up.land(columns: 100, rows: 100, seed: 1)
  edits = made_up.edits(start, count: 5000, seed: 2)

  var land = copy start
  report = land.apply_all(edits)
  Console.print(
    "{report.commit_order.size} edits were committed, and {report.refused.size} refused"
  )
  Console.print("The commit order begins {report.commit_order.first_items(12)}")
  Console.print("There were {report.collisions.size} collisions")

  for collision in report.collisions.first_items(3) {
    Console.print("  edit {collision.loser} backed off for edit {collision.winner}")
  }

  for refused in report.refused.first_items(3) {
    Console.print("Edit {refused.index} was refused: {refused.reason}")
  }

  var replayed = copy start
  for index in report.commit_order { replayed.apply(edits[index]) }
  Console.print("A replay gives the same map: {replayed.parcels() == land.parcels()}")
  Console.print("The total area is unchanged: {land.doubled_area() == start.doubled_area()}")
}
