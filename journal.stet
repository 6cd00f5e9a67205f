// Takes back what an edit has done outside the store: to the directory, the vacant slots and the
// long parcels. A plain edit has no need of that, since it changes those once it can't be refused.
part of mesh

type Journal {
  is_open: Bool = false,
  entries: List<Entry> = [],
  shortened_log_size: Int = 0,  // The size of the store's log when it was last shortened.
}

type Entry =
  | listed(ParcelId, Slot)  // This has the id's previous slot, which may be nowhere.
  | allocated(Slot)
  | freed(Slot)

inline fn Journal.note(edit self, entry: Entry) {
  if @is_open { @entries.push(entry) }
}

fn Mesh.open_journal(edit self) {
  (@journal.is_open, @journal.shortened_log_size) = (true, 0)
  @longs.begin()
}

fn Mesh.close_journal(edit self) {
  @journal.is_open = false
  @journal.entries.clear()
  @longs.commit()
}

// Undoes all that the journal has, and closes it. The pieces themselves are for the store to undo.
fn Mesh.undo_journal(edit self) {
  for entry in reverse @journal.entries {
    match entry {
      :listed(id, previous) => if previous == nowhere {
        @directory.remove(id)
      } else {
        @directory.set(id, previous)
      }
      :allocated(slot) => @vacancies(slot).push(slot)
      :freed(slot) => if @vacancies(slot).pop() != slot {
        panic("vacant slots are taken from the end")
      }
    }
  }

  @longs.undo()
  @close_journal()
}

fn Mesh.vacancies(self, slot: Slot) -> edit List<Slot> {
  if slot.is_long() { @vacant_longs } else { @vacant[slot.strip()] }
}
