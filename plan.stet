// Does a round's work on the directory, which workers can't change, and shares out the strips.
//
// During a round, an id that a split asks for or a merge gives up stays listed with a vacant piece.
// So claiming that piece claims the id.
import parallel
import ./directory { ParcelId }
import ./editor { Edit }
import ./mesh { Mesh }
import ./piece { Slot, max_strips, nowhere }
import ./referee { Standing }

// No worker is lent this strip. It's for the edits that name a parcel which can't exist.
pub const no_strip: u8 = max_strips

pub type Kind = split | merge | move_corner

// The slots of the parcels that an edit names, and the strip that it starts in. A move names the
// same parcel twice.
pub data Job {
  first: Slot = nowhere,
  second: Slot = nowhere,
  strip: u8 = no_strip,
  kind: Kind = :merge,
}

// The lists are kept from one round to the next, so that their memory is used again.
pub type Plan { pub readonly jobs: List<Job> = [], names: List<Names> = [], picked: List<u32> = [] }

data Names { first: ParcelId = 0, second: ParcelId = 0 }

pub fn Plan.new() -> Plan { Plan {} }

// How many lookups are on their way from memory at once.
const lead = 16

pub fn Plan.make(edit self, edit mesh: Mesh, edits: [Edit], thread_count: Size) {
  @jobs.grow_to(edits.size, Job {})
  @jobs.truncate(edits.size)
  @names.grow_to(edits.size, Names {})
  edit jobs = @jobs[..]
  edit names = @names[..edits.size]
  share = edits.size.ceil_div(thread_count)
  parallel.each_index(edits.size.ceil_div(share), part => {
    look_up(
      mesh,
      edits.chunk_up_to(part, share),
      edit jobs.chunk_up_to(part, share),
      edit names.chunk_up_to(part, share),
    )
  })

  @reserve_ids(edit mesh, edits)
}

// An id that isn't listed yet may be given out by a split, so those edits are taken in order.
fn Plan.reserve_ids(edit self, edit mesh: Mesh, edits: [Edit]) {
  pick(@jobs.size, k => (@jobs[k].first == nowhere) | (@jobs[k].second == nowhere), edit @picked)
  for turn, k in @picked {
    if @picked.get(turn + 2 * lead) is some(later) { @names.prefetch(later) }
    if @picked.get(turn + lead) is some(later) { mesh.directory.prefetch(@names[later].second) }

    edit job = @jobs[k]
    if job.first == nowhere {
      job.first = mesh.directory.get(@names[k].first)
      job.strip = starting_strip(mesh, job.first, edits[k])
    }

    if job.first != nowhere and job.second == nowhere {
      id = @names[k].second
      job.second = if job.kind is :split {
        mesh.reserve(id, job.strip)
      } else {
        mesh.directory.get(id)
      }
    }

    if job.first == nowhere or job.second == nowhere { job.strip = no_strip }
  }
}

fn look_up(mesh: Mesh, edits: [Edit], edit jobs: [Job], edit names: [Names]) {
  for k in 0..edits.size + lead {
    if k < edits.size {
      (jobs[k].kind, names[k]) = match edits[k] {
        :split(split) => (Kind.split, Names { first: split.parcel, second: split.new_parcel })
        :merge(merge) => (Kind.merge, Names { first: merge.parcel, second: merge.absorbed })
        :move_corner(move) => (Kind.move_corner, Names { first: move.parcel, second: move.parcel })
      }

      mesh.directory.prefetch(names[k].first)
      mesh.directory.prefetch(names[k].second)
    }

    if k >= lead {
      edit job = jobs[k - lead]
      job.first = mesh.directory.get(names[k - lead].first)
      job.second = mesh.directory.get(names[k - lead].second)
      job.strip = starting_strip(mesh, job.first, edits[k - lead])
    }
  }
}

inline fn starting_strip(mesh: Mesh, listed: Slot, change: Edit) -> u8 {
  if not listed.is_long() { return u8(listed.strip()) }
  match change {
    :split(split) => u8(mesh.strips.of(split.from))
    :merge(_) => 0  // No worker can make it anyway.
    :move_corner(move) => u8(mesh.strips.of(move.from))
  }
}

// Takes the ids of absorbed parcels and refused splits out of the directory, unless a later edit
// has used them.
pub fn Plan.unlist_vacant(edit self, edit mesh: Mesh, standings: [Standing]) {
  pick(@jobs.size, k => {
    is_made = standings[k] is :made
    ((@jobs[k].kind is :merge) & is_made) | ((@jobs[k].kind is :split) & (not is_made))
  }, edit @picked)

  for turn, k in @picked {
    if @picked.get(turn + lead) is some(later) {
      mesh.directory.prefetch(@names[later].second)
      mesh.editor.store.prefetch_piece(@jobs[later].second)
    }

    mesh.unlist_if_vacant(@names[k].second)
  }
}

// Lists the numbers below `count` that pass a test, without a branch that could be mispredicted.
pub inline fn pick(count: Size, test: fn(Int) -> Bool, edit picked: List<u32>) {
  claim every k in picked { k < count and test(k) }
  claim every k in 0..count {
    if test(k) {
      any each in picked { each == k }
    }
  }

  claim is_rising(picked)

  picked.grow_to(count, 0)
  var size = 0
  for k in 0..count {
    invariant every i in 0..size { picked[i] < k and test(picked[i]) }

    picked[size] = u32(k)
    size += Int(test(k))
  }

  picked.truncate(size)
}

pub spec fn is_rising(numbers: [u32]) -> Bool {
  every k in 1..numbers.size { numbers[k - 1] < numbers[k] }
}

// How many edits of imbalance it's worth to have one edit fewer beside a border. That one is likely
// to be tried again on one thread, along with others that it beats.
const border_weight = 4

// Returns the borders of a run of strips for each worker, from 0 to `strip_count`. The runs have
// about as many jobs each, and their borders keep away from busy strips.
pub fn Plan.borders(self, strip_count: Size, worker_count: Size) -> List<Int> {
  require worker_count > 0

  claim result.size == worker_count + 1 and result[0] == 0 and result[worker_count] == strip_count
  claim every j in 0..result.size {
    every i in 0..j { result[i] <= result[j] }
  }

  var counts = [0; 256]
  for job in @jobs { counts[job.strip] += 1 }

  var borders: List<Int> = [0]
  for workers_left in reverse 2..worker_count + 1 {
    start = borders[borders.size - 1]
    fair_share = counts[start..strip_count].sum() / workers_left
    var best = strip_count, least_cost = Int.max_value(), share = 0
    for border in start + 1..strip_count {
      share += counts[border - 1]
      cost = (share - fair_share).abs() + border_weight * (counts[border - 1] + counts[border])
      if cost < least_cost { (best, least_cost) = (border, cost) }
    }

    borders.push(best)
  }

  borders.push(strip_count)
  borders
}
