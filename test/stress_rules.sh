#!/bin/sh
# Tests and .stet scripts have a far larger stack than a user's program, so this builds one.
set -e
mkdir -p tmp
stet build stress/main.stet -o tmp/stress_rules
tmp/stress_rules rules
