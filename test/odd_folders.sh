#!/bin/sh
# Runs the demo on folders that anyone who can write to the scanned tree could make.
set -eu

work=$(mktemp -d)
trap 'rm -r "$work"' EXIT
stet build demo/main.stet -o "$work/scan"
cd "$work"

# A path of 6,000 bytes is longer than the system takes in one call, so it's made from the inside.
long=$(printf '%0200d' 0)
mkdir deep
printf 1 > deep/file
for _ in $(seq 30); do
  mkdir outer
  mv deep "outer/$long"
  mv outer deep
done

printf 22 > deep/last
./scan deep deep.json -n 25 > /dev/null
./scan deep deep.json > actual
test "$(tail -n 1 actual)" = "done: 2 files, 3 bytes"
