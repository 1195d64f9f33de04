#!/bin/sh
# Runs tests/slow_ramps.stet as an optimized build.
set -e
mkdir -p tmp
stet build tests/slow_ramps.stet -o tmp/slow_ramps
tmp/slow_ramps
