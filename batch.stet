// Runs a batch of edits on worker threads, in rounds.
//
// In a round, each worker is lent a region of the map, and makes the edits that start there. An
// edit claims pieces as it finds them, and keeps its claims and its undo log until it's committed.
// One that needs more than its region is undone, and tried again on the whole map once all older
// edits have been committed. Any younger edit that holds a piece which it needs then backs off, and
// is tried again in its own turn. So the map ends up just as if the edits had been made in order.
import ./editor { Edit, Refusal }
import ./mesh { Mesh }
import ./piece { Slot, max_strips, nowhere }
import ./referee { Age, Referee, Report, Standing }
import ./worker { Job, Worker }

// A longer round would have logs that don't fit in a core's cache, and be slower to notice a
// cancel.
const default_round_size = 8192

// No worker is lent this strip.
const no_strip: u8 = max_strips

// The lists are kept from one batch to the next, so that their memory is used again.
pub type Crew { workers: List<Worker> = [], jobs: List<Job> = [] }

pub fn Crew.new() -> Crew { Crew {} }

// It stops between rounds if `should_go_on` is false, and the report then leaves out the rest.
pub fn Crew.run(
  edit self,
  edit mesh: Mesh,
  edits: [Edit],
  worker_count: Size,
  round_size: Size = default_round_size,
  should_go_on: fn() -> Bool = always_go_on,
) -> Report {
  while @workers.size < worker_count { @workers.push(Worker(mesh.editor.stretch_size)) }

  var referee = Referee()
  for round in edits.chunks(round_size) {
    if not should_go_on() { break }
    run_round(edit mesh, edit @workers[..worker_count], edit @jobs, edit referee, round)
  }

  referee.report
}

pub fn always_go_on() -> Bool { true }

fn run_round(
  edit mesh: Mesh,
  edit workers: [Worker],
  edit jobs: List<Job>,
  edit referee: Referee,
  edits: [Edit],
) {
  (first_age, first_stamp) = (referee.finished, mesh.take_stamps(edits.size))
  referee.admit(edits.size)
  plan_jobs(edit mesh, edits, edit jobs)
  for k, job in jobs {
    if job.strip == no_strip {
      referee.record(Age(first_age + k), :refused(:no_such_parcel))
    }
  }

  divide_strips(jobs, mesh.strips.count(), edit workers)
  for number, edit each in workers {
    mesh.editor.store.lend(each.first_strip, each.end_strip, number, edit each.editor.store)
  }

  workers.parallel_each((_, edit each) => each.run(edits, jobs, first_stamp, mesh.longs))

  for number, edit each in workers {
    mesh.editor.store.take_back(each.first_strip, each.end_strip, number, edit each.editor.store)
    mesh.editor.crowded.append(each.editor.crowded.take())
    for (k, standing) in each.setbacks { referee.record(Age(first_age + k), standing) }
  }

  while referee.next_retry() is some(age) {
    k = age - first_age
    var standing = Standing.made
    mesh.apply_as(first_stamp + u32(k), edits[k]) catch reason { standing = :refused(reason) }
    referee.record(age, standing)
    while mesh.editor.store.beaten.pop() is some(loser) {
      referee.back_off(Age(first_age + (loser - first_stamp)))
    }
  }

  for change in edits {
    match change {
      :split(split) => mesh.unlist_if_vacant(split.new_parcel)
      :merge(merge) => mesh.unlist_if_vacant(merge.absorbed)
      :move_corner(_) => {}
    }
  }

  mesh.divide_crowded()
}

// Looks up the parcels that each edit names, since workers can't change the directory. During a
// round, an id that a split asks for or a merge gives up stays listed with a vacant piece, and
// claiming that piece claims the id.
fn plan_jobs(edit mesh: Mesh, edits: [Edit], edit jobs: List<Job>) {
  jobs.clear()
  for change in edits {
    first = mesh.directory.get(editor.parcel_of(change))
    var job = Job { first, second: first, strip: u8(first.strip()) }
    if first != nowhere {
      match change {
        :split(split) => {
          if first.is_long() { job.strip = u8(mesh.strips.of(split.from)) }
          job.second = mesh.reserve(split.new_parcel, job.strip)
        }
        :merge(merge) => {
          if first.is_long() { job.strip = 0 }
          job.second = mesh.directory.get(merge.absorbed)
        }
        :move_corner(move) => if first.is_long() { job.strip = u8(mesh.strips.of(move.from)) }
      }
    }

    if job.second == nowhere { job.strip = no_strip }
    jobs.push(job)
  }
}

// How many edits of imbalance it's worth to have one edit fewer beside a border. That one is likely
// to be tried again on one thread, along with others that it beats.
const border_weight = 4

// Gives each worker a run of strips with about as many jobs, and keeps borders away from busy ones.
fn divide_strips(jobs: [Job], strip_count: Size, edit workers: [Worker]) {
  var counts = [0; 256]
  for job in jobs { counts[job.strip] += 1 }

  var start = 0, remaining = counts[..strip_count].sum()
  for number in 0..workers.size {
    workers_left = workers.size - number
    var end = strip_count
    var taken = remaining
    var least_cost = remaining - remaining / workers_left
    var sum = 0
    for border in start + 1..strip_count {
      sum += counts[border - 1]
      cost = (sum - remaining / workers_left).abs()
        + border_weight * (counts[border - 1] + counts[border])
      if cost < least_cost or (end == strip_count and workers_left > 1) {
        (end, taken, least_cost) = (border, sum, cost)
      }
    }

    (workers[number].first_strip, workers[number].end_strip) = (start, end)
    (start, remaining) = (end, remaining - taken)
  }
}
