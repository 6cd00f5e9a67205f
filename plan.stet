// Does a round's work on the directory, which workers can't change, and shares out the strips.
//
// During a round, an id that a split asks for or a merge gives up stays listed with a vacant piece.
// So claiming that piece claims the id.
import parallel
import ./directory { ParcelId }
import ./editor { Clause, Deed, Edit }
import ./mesh { Mesh }
import ./piece { Slot, max_strips, nowhere }
import ./referee { Standing }

// No worker is lent this strip. It's for the edits that name a parcel which can't exist.
pub const no_strip: u8 = max_strips

pub type Kind = split | merge | move_corner | check

// What has been looked up for one clause. A move or a check names the same parcel twice.
pub data Job {
  first_id: ParcelId,
  second_id: ParcelId,
  first: Slot = nowhere,
  second: Slot = nowhere,
  owner: u32,  // This is its edit's place in the round.
  kind: Kind,
  strip: u8 = no_strip,
}

inline fn Job.new(owner: u32, clause: Clause) -> Job {
  (kind, first_id, second_id) = match clause {
    :step(:split(split)) => (Kind.split, split.parcel, split.new_parcel)
    :step(:merge(merge)) => (Kind.merge, merge.parcel, merge.absorbed)
    :step(:move_corner(move)) => (Kind.move_corner, move.parcel, move.parcel)
    :check(id) => (Kind.check, id, id)
  }

  Job { kind, owner, first_id, second_id }
}

pub inline fn Job.lacks_slot(self) -> Bool { (@first == nowhere) | (@second == nowhere) }

// The lists are kept from one round to the next, so that their memory is used again.
pub type Plan {
  // Edit k has the jobs from `starts[k]` up to `starts[k + 1]`, and starts in `strips[k]`.
  jobs: List<Job> = [],
  starts: List<u32> = [],
  pub readonly strips: List<u8> = [],

  deeds: List<u32> = [],  // The places of the edits that are deeds.
  picked: List<u32> = [],
}

pub fn Plan.new() -> Plan { Plan {} }

// A deed has one for each of its surveys, steps and areas, in that order.
pub inline fn Plan.jobs_of(self, k: Int) -> [Job] {
  // Most rounds have no deed, and then a worker is spared a trip to memory for `starts`.
  if @deeds.is_empty() { @jobs[k..k + 1] } else { @jobs[@starts[k]..@starts[k + 1]] }
}

pub inline fn Plan.prefetch_jobs(self, k: Int) { @jobs_of(k).prefetch(0) }

// How many lookups are on their way from memory at once.
const lead = 16

pub fn Plan.make(edit self, edit mesh: Mesh, edits: [Edit], thread_count: Size) {
  claim @strips.size == edits.size

  @make_room(edits)
  starts = @starts[..edits.size + 1]
  edit jobs = @jobs[..]
  share = jobs.size / thread_count + 1
  parallel.each_index(jobs.size.ceil_div(share), part => {
    look_up(mesh, edits, starts, part * share, edit jobs.chunk_up_to(part, share))
  })

  @reserve_ids(edit mesh)
  @choose_strips(edits.size)
}

// Gives each edit its place in `jobs`, which `look_up` then fills.
fn Plan.make_room(edit self, edits: [Edit]) {
  @starts.grow_to(edits.size + 1, 0)
  @deeds.clear()
  var count: Size = 0
  for k, change in edits {
    if change is :deed(deed) {
      @deeds.push(u32(k))
      count += editor.clause_count(deed.value)
    } else {
      count += 1
    }

    @starts[k + 1] = u32(count)
  }

  @jobs.grow_to(count, Job(0, :check(0)))
  @jobs.truncate(count)
}

// Fills in some of the round's jobs, which begin at `first` among all of them.
fn look_up(mesh: Mesh, edits: [Edit], starts: [u32], first: Int, edit jobs: [Job]) {
  var owner = starts.partition_point(start => start <= first) - 1
  for k in 0..jobs.size + lead {
    if k < jobs.size {
      while starts[owner + 1] <= first + k {
        owner += 1
        if edits.get(owner + lead) is some(:deed(later)) { prefetch_lists(later.value) }
      }

      jobs[k] = Job(u32(owner), editor.clause_at(edits[owner], first + k - starts[owner]))
      mesh.directory.prefetch(jobs[k].first_id)
      mesh.directory.prefetch(jobs[k].second_id)
    }

    if k >= lead {
      (place, its_owner) = (first + k - lead, jobs[k - lead].owner)
      find_slots(
        mesh,
        edit jobs[k - lead],
        () => editor.clause_at(edits[its_owner], place - starts[its_owner]),
      )
    }
  }
}

pub inline fn prefetch_lists(deed: Deed) {
  deed.surveys.prefetch(0)
  deed.steps.prefetch(0)
  deed.areas.prefetch(0)
}

// A long parcel isn't in any one strip, so there a job goes by where its clause is.
inline fn find_slots(mesh: Mesh, edit job: Job, clause_of: fn() -> Clause) {
  job.first = mesh.directory.get(job.first_id)
  job.second = mesh.directory.get(job.second_id)
  job.strip = u8(job.first.strip())
  if not job.first.is_long() { return }
  job.strip = match clause_of() {
    :step(:split(split)) => u8(mesh.strips.of(split.from))
    :step(:merge(_)) => 0  // No worker can make it anyway.
    :step(:move_corner(move)) => u8(mesh.strips.of(move.from))
    :check(_) => no_strip
  }
}

// An id that isn't listed yet may be given out by a split, so those jobs are taken in order.
fn Plan.reserve_ids(edit self, edit mesh: Mesh) {
  pick(@jobs.size, k => @jobs[k].lacks_slot(), edit @picked)
  for turn, k in @picked {
    if @picked.get(turn + lead) is some(later) { mesh.directory.prefetch(@jobs[later].second_id) }

    reserve_for(edit mesh, edit @jobs[k])
  }
}

inline fn reserve_for(edit mesh: Mesh, edit job: Job) {
  // An id that has only been listed since the round began has a vacant piece, so it isn't long.
  if job.first == nowhere {
    job.first = mesh.directory.get(job.first_id)
    job.strip = u8(job.first.strip())
  }

  if job.first != nowhere and job.second == nowhere {
    job.second = if job.kind is :split {
      mesh.reserve(job.second_id, job.strip)
    } else {
      mesh.directory.get(job.second_id)
    }
  }

  if job.lacks_slot() { job.strip = no_strip }
}

// An edit starts where the first of its jobs that has a strip does. A plain edit with none names a
// parcel that can't exist. A deed with none still has to be tried, and any worker will do.
fn Plan.choose_strips(edit self, edit_count: Size) {
  @strips.clear()
  @strips.grow_to(edit_count, no_strip)
  for k in @deeds { @strips[k] = 0 }
  for job in reverse @jobs {
    if job.strip != no_strip { @strips[job.owner] = job.strip }
  }
}

// Takes the ids of absorbed parcels and refused splits out of the directory, unless a later edit
// has used them. The edits that a cancel has left out of `standings` weren't made either.
pub fn Plan.unlist_vacant(edit self, edit mesh: Mesh, standings: [Standing]) {
  pick(@jobs.size, k => @jobs[k].may_leave_vacant(standings), edit @picked)
  for turn, k in @picked {
    if @picked.get(turn + lead) is some(later) {
      mesh.directory.prefetch(@jobs[later].second_id)
      mesh.editor.store.prefetch_piece(@jobs[later].second)
    }

    mesh.unlist_if_vacant(@jobs[k].second_id)
  }
}

inline fn Job.may_leave_vacant(self, standings: [Standing]) -> Bool {
  is_made = standings.get(@owner) is some(:made)
  ((@kind is :merge) & is_made) | ((@kind is :split) & (not is_made))
}

// Lists the numbers below `count` that pass a test, without a branch that could be mispredicted.
pub inline fn pick(count: Size, test: fn(Int) -> Bool, edit picked: List<u32>) {
  claim every k in picked { k < count and test(k) }
  claim every k in 0..count {
    if test(k) {
      any each in picked { each == k }
    }
  }

  claim is_rising(picked)

  picked.grow_to(count, 0)
  var size = 0
  for k in 0..count {
    invariant every i in 0..size { picked[i] < k and test(picked[i]) }

    picked[size] = u32(k)
    size += Int(test(k))
  }

  picked.truncate(size)
}

pub spec fn is_rising(numbers: [u32]) -> Bool {
  every k in 1..numbers.size { numbers[k - 1] < numbers[k] }
}

// How many edits of imbalance it's worth to have one edit fewer beside a border. That one is likely
// to be tried again on one thread, along with others that it beats.
const border_weight = 4

// Returns the borders of a run of strips for each worker, from 0 to `strip_count`. The runs have
// about as many jobs and deeds each, and their borders keep away from busy strips.
pub fn Plan.borders(self, strip_count: Size, worker_count: Size) -> List<Int> {
  require worker_count > 0

  claim result.size == worker_count + 1 and result[0] == 0 and result[worker_count] == strip_count
  claim every j in 0..result.size {
    every i in 0..j { result[i] <= result[j] }
  }

  var counts = [0; 256]
  for job in @jobs { counts[job.strip] += 1 }
  for k in @deeds { counts[@strips[k]] += 1 }

  var borders: List<Int> = [0]
  for workers_left in reverse 2..worker_count + 1 {
    start = borders[borders.size - 1]
    fair_share = counts[start..strip_count].sum() / workers_left
    var best = strip_count, least_cost = Int.max_value(), share = 0
    for border in start + 1..strip_count {
      share += counts[border - 1]
      cost = (share - fair_share).abs() + border_weight * (counts[border - 1] + counts[border])
      if cost < least_cost { (best, least_cost) = (border, cost) }
    }

    borders.push(best)
  }

  borders.push(strip_count)
  borders
}
