#!/bin/sh
# Questions explained plans with large tables at full size, in an optimized build. The program
# panics if an answer is wrong, or takes too much time or memory.
set -eu

folder=$(mktemp -d)
trap 'rm -rf "$folder"' EXIT
stet build bench/large_tables.stet -o "$folder/large_tables"
"$folder/large_tables"
