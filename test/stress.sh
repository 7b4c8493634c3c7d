#!/bin/sh
# Runs each family of models in stress/, side by side. Their time limits are for an optimized build,
# and tests and .stet scripts have a far larger stack than a user's program, so this builds one.
set -e
mkdir -p tmp
stet build stress/main.stet -o tmp/stress
families=$(tmp/stress)

jobs=
for family in $families; do
  log=tmp/stress_$family.log
  { tmp/stress "$family" >"$log" 2>&1 || { echo "$family failed:"; tail -n 20 "$log"; exit 1; }; } &
  jobs="$jobs $!"
done

status=0
for job in $jobs; do wait "$job" || status=1; done
exit $status
