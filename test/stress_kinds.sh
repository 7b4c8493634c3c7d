#!/bin/sh
# The time limits are for an optimized build, so this builds one.
set -e
mkdir -p tmp
stet build stress/main.stet -o tmp/stress_kinds
tmp/stress_kinds kinds
