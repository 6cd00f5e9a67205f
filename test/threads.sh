#!/bin/sh
# Runs the optimized package on real threads. The benchmark fails if a replay differs.
set -e
stet build bench/main.stet -o tmp/bench

# Nearly every pair of edits on this map overlaps, and eight threads keep preempting each other.
tmp/bench 3 30 1000
STET_CORES=8 tmp/bench 3 30 300

# A batch has to be larger than those to be shared among threads.
tmp/bench 3 1000 50
STET_CORES=8 tmp/bench 20 2000 50

# This is a registry's worth of land, with a hundred thousand changes.
tmp/bench 400 100000 1
