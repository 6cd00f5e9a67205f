#!/bin/sh
# Bends a road at every lot along it, on real threads. The benchmark fails if a replay differs.
set -e
stet build bench/bends.stet -o tmp/bends

# Takes the lots, the way to round, the threads, and the area that the road should end up with.
bend() {
  output=$(STET_CORES=$3 timeout 120 tmp/bends "$1" "$2" "$3")
  echo "$output" | grep "^$1 committed, $((2 * $1 + 1)) parcels$"
  echo "$output" | grep "^the road has $((2 * $1 + 3)) corners and area $4$"
}

# Rounding up gives each sliver to the road, and rounding down takes it from the road.
for threads in 1 2 4; do
  bend 1000 up $threads 120050000
  bend 1000 down $threads 119950000
done

bend 100000 up 4 1002005000000
bend 100000 down 4 1001995000000
