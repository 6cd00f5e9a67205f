import random

test "a directory agrees with a Map" (seed: Int, others: List<Int>) {
  var rng = random.new(seed), directory = Directory(0), plain = Map<Int, Slot>()
  ids = others + [0, -1, Int.min_value(), Int.max_value()] + List.filled_by(20, k => k << 31)
  for step in 0..200 {
    id = ids[rng.below(ids.size)]
    if rng.chance(0.6) {
      directory.set(id, Slot.at(3, step))
      plain[id] = Slot.at(3, step)
    } else {
      directory.remove(id)
      plain.swap_remove(id)
    }

    expect ids.all(each => directory.get(each) == (plain.get(each) else nowhere))
    expect plain.all((each, slot) => directory.id_at(slot) == each)
  }

  expect directory.size == plain.size
  expect Map.of(directory.listings(), listing => (listing.id, listing.slot)) == plain
}
