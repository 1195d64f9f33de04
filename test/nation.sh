#!/bin/sh
# Runs tests/nation.stet as an optimized build.
set -e
mkdir -p tmp
stet build tests/nation.stet -o tmp/nation
tmp/nation
