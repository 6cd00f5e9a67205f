// Finds a parcel's slot from its id, and its id from its slot. Unlike in a Map, a lookup usually
// reads one line of memory, and that line can be fetched ahead of time.
import ./piece { Slot, nowhere }

// A parcel's number, which the registry chooses.
pub type ParcelId = Int

// The id is in two halves, so that an entry takes 12 bytes and not 16.
data Entry { low: u32, high: u32, slot: Slot }

const empty = Entry { low: 0, high: 0, slot: nowhere }

fn Entry.id(self) -> ParcelId { Int.wrap((u64(@high) << 32) | @low) }

// A hash table with linear probing, which is at most three eighths full. Each search that goes past
// its first entry costs a mispredicted branch, and at half full a batch was a tenth slower.
pub type Directory {
  entries: List<Entry>,
  pub readonly size: Size = 0,
  ids: List<List<ParcelId>> = [],  // The id that was last listed under each slot of each strip.
}

pub fn Directory.new(expected_size: Size) -> Directory {
  Directory { entries: List.filled(4 * expected_size + 8, empty) }
}

fn Directory.home(self, id: ParcelId) -> Int {
  mixed = u64.wrap(id) *% 0x9e37_79b9_7f4a_7c15
  Int(((mixed ^ (mixed >> 32)) *% 0xd6e8_feb8_6659_fd93).mul_high(u64(@entries.size)))
}

fn Directory.after(self, k: Int) -> Int {
  if k + 1 == @entries.size { 0 } else { k + 1 }
}

// Returns the entry that has this id, or else the empty one where it would go.
inline fn Directory.position(self, id: ParcelId) -> Int {
  var k = @home(id)
  while (@entries[k].id() != id) & (@entries[k].slot != nowhere) { k = @after(k) }
  k
}

// A search often goes a few entries past its home, and so into the next line of memory.
pub inline fn Directory.prefetch(self, id: ParcelId) {
  home = @home(id)
  @entries.prefetch(home)
  @entries.prefetch(home + 3)
}

// Returns `nowhere` for an id that isn't listed.
pub inline fn Directory.get(self, id: ParcelId) -> Slot { @entries[@position(id)].slot }

// An id has to be listed under this slot.
pub fn Directory.id_at(self, slot: Slot) -> ParcelId { @ids[slot.strip()][slot.index()] }

// This and `remove` return what was listed before.
pub fn Directory.set(edit self, id: ParcelId, slot: Slot) -> ignorable Slot {
  require slot != nowhere

  @ids.grow_to(slot.strip() + 1, [])
  edit ids = @ids[slot.strip()]
  ids.grow_to(slot.index() + 1, 0)
  ids[slot.index()] = id

  edit entry = @entries[@position(id)]
  previous = entry.slot
  entry = Entry { low: u32.wrap(id), high: u32.wrap(id >> 32), slot }
  @size += Int(previous == nowhere)
  if @size * 8 > @entries.size * 3 { @grow() }
  previous
}

fn Directory.grow(edit self) {
  for entry in take replace(edit @entries, List.filled(4 * @size, empty)) {
    if entry.slot != nowhere { @entries[@position(entry.id())] = entry }
  }
}

pub fn Directory.remove(edit self, id: ParcelId) -> ignorable Slot {
  var gap = @position(id)
  previous = @entries[gap].slot
  if previous == nowhere { return nowhere }

  // An entry further on moves back into the gap, unless its home lies between the two.
  var k = @after(gap)
  while @entries[k].slot != nowhere {
    home = @home(@entries[k].id())
    if Int(gap < home) + Int(home <= k) + Int(k < gap) != 2 {
      @entries[gap] = @entries[k]
      gap = k
    }

    k = @after(k)
  }

  @entries[gap] = empty
  @size -= 1
  previous
}

pub data Listing { id: ParcelId, slot: Slot }

// Returns every id with its slot, in no particular order.
pub fn Directory.listings(self) -> List<Listing> {
  var all = List.filled(@size + 1, Listing { id: 0, slot: nowhere }), count = 0
  for entry in @entries {
    all[count] = Listing { id: entry.id(), slot: entry.slot }
    count += Int(entry.slot != nowhere)
  }

  all.truncate(count)
  all
}
