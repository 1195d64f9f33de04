#!/bin/sh
# Runs tests/added_plants.stet as an optimized build.
set -e
mkdir -p tmp
stet build tests/added_plants.stet -o tmp/added_plants
tmp/added_plants
