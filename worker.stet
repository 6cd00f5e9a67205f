// One thread's share of a batch: the edits that start in the strips that it has been lent.
import ./editor { Edit, Editor, Refusal }
import ./long { Long }
import ./piece { Slot, Stamp }
import ./referee { Standing }
import ./store { OutOfReach }

// The slots of the one or two parcels that an edit names, and the strip that it starts in.
pub data Job { first: Slot, second: Slot, strip: u8 }

pub type Worker {
  pub editor: Editor,
  pub first_strip: Int = 0,
  pub end_strip: Int = 0,
  pub readonly setbacks: List<(Int, Standing)> = [],  // These edits weren't made.
  queue: List<u32> = [],
}

pub fn Worker.new(stretch_size: Size) -> Worker { Worker { editor: Editor { stretch_size } } }

// Tries its edits from the oldest to the youngest, and commits none of them.
pub fn Worker.run(edit self, edits: [Edit], jobs: [Job], first_stamp: Stamp, longs: [Long]) {
  @fill_queue(jobs)
  @setbacks.clear()
  for k in @queue {
    @editor.store.begin(first_stamp + k)
    @editor.attempt(edits[k], jobs[k].first, jobs[k].second, longs) catch halt {
      match halt {
        Refusal(reason) => {
          @editor.store.undo_changes()
          @setbacks.push((k, :refused(reason)))
        }
        OutOfReach(_) => {
          @editor.store.abandon()
          @setbacks.push((k, :undone))
        }
      }
    }
  }
}

fn Worker.fill_queue(edit self, jobs: [Job]) {
  @queue.grow_to(jobs.size, 0)
  var count = 0
  for k, job in jobs {
    @queue[count] = u32(k)
    count += Int((@first_strip <= job.strip) & (job.strip < @end_strip))
  }

  @queue.truncate(count)
}
