#!/bin/sh
# Runs the benchmarks that check themselves, side by side. Each panics if an answer is wrong, and
# large_tables also does if it takes too much time or memory.
#
# The scripts in test/ are for what needs an optimized build. The other tests are in tests/.
set -eu

started=
for name in large_tables points questions; do
  sh bench/run.sh "$name" || { echo "bench/$name.stet failed"; exit 1; } &
  started="$started $!"
done

status=0
for job in $started; do wait "$job" || status=1; done
exit "$status"
