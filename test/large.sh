#!/bin/sh
# Checks the counts of walks that are too large for an ordinary test.
set -eu

work=$(mktemp -d)
trap 'rm -r "$work"' EXIT
stet build bench/main.stet -o "$work/bench"
"$work/bench" > "$work/actual"

diff - "$work/actual" <<'END'
bushy: nodes=11111110 events=22222220 levels=6
flat: nodes=10000000 events=20000000 levels=0
deep: nodes=5000 events=10000 levels=4999
END
