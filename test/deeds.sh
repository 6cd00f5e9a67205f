#!/bin/sh
# Runs large batches of deeds on real threads. The benchmark fails if a replay differs, or if a deed
# is refused that shouldn't be.
set -e
stet build bench/deeds.stet -o tmp/deeds

# Each of 10,000 fields is cut into six lots, row by row and with the deeds scattered.
for threads in 1 2 4; do
  for order in rows shuffled; do
    STET_CORES=$threads tmp/deeds 100 6 $order $threads |
      grep '^9000 committed, 1000 refused, 55000 parcels$'
  done
done

# These deeds are few and long, and crowd their neighbors with corners.
STET_CORES=4 tmp/deeds 10 300 shuffled 4 | grep '^90 committed, 10 refused, 27010 parcels$'

# Each refused deed is also tried alone. That would take minutes if a refusal cost as much as the map.
STET_CORES=4 timeout 120 tmp/deeds 500 3 shuffled 4 |
  grep '^225000 committed, 25000 refused, 700000 parcels$'
