import random { Rng }
import ./piece { nowhere }
import ./samples { at }

fn any_sides(edit rng: Rng) -> [Side; 2] {
  [
    Side { start: at(0, 0), across: nowhere },
    Side { start: at(i32(rng.between(1, 99)), 0), across: nowhere },
  ]
}

// Changes or adds a few parcels, each of which has one stretch.
fn scribble(edit longs: Longs, edit rng: Rng) {
  stretch = Slot.at(0, 0)
  for _ in 0..rng.below(8) {
    index = rng.below(longs.all.size + 1)
    if index < longs.all.size and rng.chance(0.5) {
      longs.refit(Slot.of_long(index), stretch, any_sides(edit rng))
    } else {
      listed = if index < longs.all.size { Slot.of_long(index) } else { longs.add() }
      var parcel = Long()
      parcel.add(stretch, Envelope(any_sides(edit rng), has_lane: true))
      longs.set(listed, parcel)
    }
  }
}

test "long parcels go back to how they were at the last `begin`" (seed: Int) {
  var rng = random.new(seed), longs = Longs()
  for _ in 0..5 {
    scribble(edit longs, edit rng)
    expect longs.originals.is_empty()

    before = copy longs.all
    longs.begin()
    scribble(edit longs, edit rng)
    longs.undo()
    expect longs.all == before

    longs.begin()
    scribble(edit longs, edit rng)
    longs.commit()
  }
}
