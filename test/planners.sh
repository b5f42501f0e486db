#!/bin/sh
# Runs every job of the benchmark at full size, in an optimized build. The checksums cover all the
# answers, and are those that the package gave before it was tuned.
set -eu

folder=$(mktemp -d)
trap 'rm -rf "$folder"' EXIT

cat > "$folder/expected" <<'END'
stock 6571778127632771723
signal 11991672187540159809
order 7068248707163409261
huge_warehouse 6571778127632771723
wild_signal 5276159577105144633
close_prices 11131287180977811750
scattered_prices 12836426325942515625
tiny 5988118402776416384
END

sh bench/run.sh planners $(cut -d ' ' -f 1 "$folder/expected") > "$folder/actual"
diff "$folder/expected" "$folder/actual"
