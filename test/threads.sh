#!/bin/sh
# Runs the optimized package on real threads. The benchmark fails if a replay differs.
set -e
stet build bench/main.stet -o tmp/bench

# Runs the benchmark on this many cores, and fails unless its edits collided.
race() {
  cores=$1
  shift
  output=$(STET_CORES=$cores tmp/bench "$@")
  echo "$output" | grep ' [1-9][0-9]* collisions$'
}

# A batch this small gets one worker, however many cores there are.
tmp/bench 3 30 1000
STET_CORES=8 tmp/bench 3 30 300

# There's a worker for each 250 edits, and one more. So these batches are just large enough for
# every core, on a map so small that edits keep crossing the borders between workers.
race 2 3 250 200
race 4 3 750 100
race 8 3 1750 50

race 4 3 1000 50
race 8 20 2000 50

# This is a registry's worth of land, with a hundred thousand changes.
race 4 400 100000 1
