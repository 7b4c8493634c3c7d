#!/bin/sh
# Runs README.md's first example in a new project, and compares what it prints with what's shown.
set -e
package=$PWD
scratch=$(mktemp -d)
trap 'rm -rf "$scratch"' EXIT

# Prints the first block of README.md that's in this language.
block() {
  awk -v fence="\`\`\`$1" 'inside && /^```/ { exit } inside; $0 == fence { inside = 1 }' \
    "$package/README.md"
}

cd "$scratch"
stet new builds tool empty
cd builds
stet add "$package" local/covering
block stet >src/main.stet
stet run >"$scratch/printed"
block text | diff - "$scratch/printed"
