#!/bin/sh
# Makes curves from a million points, in an optimized build. The program panics if a curve doesn't
# match its points.
set -eu

folder=$(mktemp -d)
trap 'rm -rf "$folder"' EXIT
stet build bench/points.stet -o "$folder/points"
"$folder/points"
