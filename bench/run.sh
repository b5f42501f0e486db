#!/bin/sh
# Makes an optimized build of one benchmark and runs it, as in `bench/run.sh planners stock`.
set -eu

name=$1
shift
folder=$(mktemp -d)
trap 'rm -rf "$folder"' EXIT
stet build "$(dirname "$0")/$name.stet" -o "$folder/$name" >&2
"$folder/$name" "$@"
