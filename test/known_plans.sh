#!/bin/sh
# Runs tests/known_plans.stet as an optimized build.
set -e
mkdir -p tmp
stet build tests/known_plans.stet -o tmp/known_plans
tmp/known_plans
