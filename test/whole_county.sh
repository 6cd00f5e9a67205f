#!/bin/sh
# Runs the whole county's load, and logs its times.
set -e
stet build bench/county/main.stet -o tmp/county
rm -rf tmp/whole-county
tmp/county make tmp/whole-county 518 400

# The digest covers the refusals and the final map. It's what the first, plain linked mesh gave.
for way in run replay; do
  tmp/county $way tmp/whole-county |
    grep '^1900000 committed, 100000 refused, digest 6100070985802268427$'
done

rm -rf tmp/whole-county
