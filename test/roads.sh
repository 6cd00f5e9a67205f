#!/bin/sh
# Runs long roads through the optimized package, and checks the maps that they give.
# Their times are for slow/road_times.sh, since these scripts run side by side.
set -e
stet build bench/roads.stet -o tmp/roads

output=$(timeout 300 tmp/roads widen 20000)
echo "$output" | grep '^the road has 40004 corners and area 4400000$'
echo "$output" | grep '^the road has 42004 corners and area 4420000$'

timeout 300 tmp/roads rejoin 5000
timeout 300 tmp/roads cancel 100000

# The road has the same area at each of the five slopes.
output=$(timeout 300 tmp/roads slant 40000)
test "$(echo "$output" | grep -c '^the road has 80002 corners and area 400000001000$')" = 5
