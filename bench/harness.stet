// What the benchmarks share: timing a batch, and checking it against a replay on one thread.
import parcels { Canceled, Edit, Land, Point, Report }
import tasks

pub fn at(x: Int, y: Int) -> Point { Point { x: i32(x), y: i32(y) } }

pub data Limits { threads: Size? = none, time: Duration? = none }

pub data Batch { report: Report, time: Duration, is_canceled: Bool }

pub fn time_batch(edit land: Land, edits: [Edit], limits: Limits = Limits {}) -> Batch {
  began = Clock.monotonic()
  report = apply_within(edit land, edits, limits) catch Canceled(stop) {
    return Batch { report: stop.report, time: Clock.monotonic() - began, is_canceled: true }
  }

  Batch { report, time: Clock.monotonic() - began, is_canceled: false }
}

fn apply_within(edit land: Land, edits: [Edit], limits: Limits) -> Report fails Canceled {
  time = limits.time else return land.apply_all(edits, limits.threads)
  tasks.limit_waits(time, () => land.apply_all(edits, limits.threads))
}

// Times a batch, and panics if its report or its map is wrong. Also returns how long its edits took
// one at a time.
pub fn time_and_check(
  edit land: Land,
  edits: [Edit],
  limits: Limits = Limits {},
) -> (Batch, Duration) {
  var replayed = copy land
  batch = time_batch(edit land, edits, limits)
  area_before = replayed.doubled_area()

  began = Clock.monotonic()
  replay(edit replayed, edits, batch.report)
  replay_time = Clock.monotonic() - began

  if batch.is_canceled and limits.time is none { panic("a batch with no time limit was canceled") }
  check_report(batch, edits.size)
  parcels = land.parcels()
  if replayed.parcels() != parcels { panic("the replay gave another map") }
  if land.doubled_area() != area_before { panic("the total area changed") }
  _ = Land.of(parcels) catch problem { panic("after the batch, {problem}") }
  (batch, replay_time)
}

fn check_report(batch: Batch, edit_count: Size) {
  report = batch.report
  finished = report.commit_order + report.refused.map(refused => refused.index)
  expected_count = if batch.is_canceled { finished.size } else { edit_count }
  if finished.sorted() != List.filled_by(expected_count, k => u32(k)) {
    panic("an edit was lost or repeated")
  }

  if not report.commit_order.is_sorted() { panic("an edit was committed before an older one") }
  if report.collisions.any(each => each.winner >= each.loser) { panic("a younger edit won") }
}

// Applies the commits in order, and tries each refused edit at its place among them.
fn replay(edit land: Land, edits: [Edit], report: Report) {
  var done = 0
  for refused in report.refused {
    for index in report.commit_order[done..refused.commits_before] { land.apply(edits[index]) }
    done = refused.commits_before
    land.apply(edits[refused.index]) catch reason {
      if reason == refused.reason { continue }
    }

    panic("the replay didn't repeat a refusal")
  }

  for index in report.commit_order[done..] { land.apply(edits[index]) }
}
