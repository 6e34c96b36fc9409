#!/bin/sh
# Checks that README.md shows demo/first.stet as it is, and what it prints.
set -eu

# Prints the lines of README.md from after the first one that matches, to the end of that block.
block_after() {
  awk -v start="$1" 'is_inside && /^```/ { exit } is_inside; $0 == start { is_inside = 1 }' README.md
}

mkdir -p tmp
block_after '```stet' | diff - demo/first.stet
stet run demo/first.stet > tmp/first.txt
block_after '$ stet run demo/first.stet' | diff - tmp/first.txt
