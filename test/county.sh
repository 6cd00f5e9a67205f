#!/bin/sh
# Runs a small county's load through the optimized package.
set -e
stet build bench/county/main.stet -o tmp/county
rm -rf tmp/small-county
tmp/county make tmp/small-county 150 10
tmp/county run tmp/small-county
tmp/county replay tmp/small-county | grep '^47500 committed, 2500 refused'
