#!/bin/sh
# Asks explained plans their questions at full size, in an optimized build. The program panics if
# its answers disagree.
set -eu

folder=$(mktemp -d)
trap 'rm -rf "$folder"' EXIT
stet build bench/questions.stet -o "$folder/questions"
"$folder/questions"
