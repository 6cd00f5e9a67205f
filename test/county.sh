#!/bin/sh
# Runs a small county's load through the optimized package, on real threads and one edit at a time.
set -e
stet build bench/county/main.stet -o tmp/county
rm -rf tmp/small-county
tmp/county make tmp/small-county 150 10
tmp/county replay tmp/small-county > tmp/small-county/expected

# The digest covers the refusals and the final map. It's what the first, plain linked mesh gave.
grep '^47500 committed, 2500 refused, digest 13677286728334886724$' tmp/small-county/expected

for cores in 1 4 8; do
  STET_CORES=$cores tmp/county run tmp/small-county | cmp - tmp/small-county/expected
done
