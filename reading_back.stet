// Reads parcels back out of the map.
part of mesh

pub fn Mesh.parcel(self, id: ParcelId) -> Parcel? {
  listed = @directory.get(id)
  if listed == nowhere { none } else { @parcel_at(id, listed) }
}

// Fewer parcels than this are read sooner than a thread wakes.
const least_parcels_for_threads = 1000

pub fn Mesh.parcels(self) -> List<Parcel> {
  var listings = @directory.listings()
  parallel.sort_by_int(edit listings, listing => listing.id)
  if listings.size < least_parcels_for_threads {
    return listings.map(listing => @parcel_at(listing.id, listing.slot))
  }

  parallel.filled_by(listings.size, k => {
    if listings.get(k + 16) is some(later) { @editor.store.prefetch_piece(later.slot) }
    if listings.get(k + 8) is some(later) { @editor.store.prefetch_sides(later.slot) }
    @parcel_at(listings[k].id, listings[k].slot)
  })
}

fn Mesh.parcel_at(self, id: ParcelId, listed: Slot) -> Parcel {
  if not listed.is_long() {
    return Parcel { id, corners: from_least(@editor.store.peek(listed).sides) }
  }

  var sides = List<Side>()
  for slot in @longs.all[listed.index()].stretches {
    sides.extend(@editor.store.peek(slot).edges())
  }

  Parcel { id, corners: from_least(sides) }
}

// The corners run counterclockwise from the least, so they don't depend on how the parcel happens
// to be stored.
fn from_least(sides: [Side]) -> List<Point> {
  var first = 0, least = Int.max_value()
  for k, side in sides {
    rank = side.start.rank()
    first = if rank < least { k } else { first }
    least = min(least, rank)
  }

  List.filled_by(
    sides.size,
    k => sides[first + k - sides.size * Int(first + k >= sides.size)].start,
  )
}

// Returns twice the total area of the parcels.
pub fn Mesh.doubled_area(self) -> i128 {
  claim result == @editor.store.area()

  var total: i128 = 0
  strips = @editor.store.peek_all()
  for strip, pieces in strips {
    invariant total == strips[..strip].sum(done => done.sum(each => each.area()))

    spec before = total
    for k, each in pieces {
      invariant total == before + pieces[..k].sum(done => done.area())

      total += each.doubled_area()
    }
  }

  total
}
