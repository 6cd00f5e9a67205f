#!/bin/sh
# Holds long roads to their times. Run it alone, on a machine that isn't busy.
set -e
stet build bench/roads.stet -o tmp/roads

# Runs the benchmark, and fails if it prints no ratio, or one that's above the limit.
within() {
  limit=$1
  shift
  output=$(tmp/roads "$@")
  echo "$output"
  echo "$output" | awk -v limit="$limit" '
    / a ratio of / { seen = 1; if ($NF > limit) over = 1 }
    END { exit over || !seen }'
}

within 2 widen 20000
within 2 rejoin 20000
within 6 cancel 100000
within 3 slant 40000
