#!/bin/sh
# Times the models whose limits are too close for the gate. Run it from the project's top.
set -e
mkdir -p tmp
stet build stress/main.stet -o tmp/stress
tmp/stress dependent
