#!/bin/sh
# Runs the demo on folders that anyone who can write to the scanned tree could make.
set -eu

work=$(mktemp -d)
trap 'rm -r "$work"' EXIT
stet build demo/main.stet -o "$work/scan"
cd "$work"

# A path of 6,000 bytes is longer than the system takes in one call, so it's made from the inside.
long=$(printf '%0200d' 0)
mkdir deep
printf 1 > deep/file
for _ in $(seq 30); do
  mkdir outer
  mv deep "outer/$long"
  mv outer deep
done

printf 22 > deep/last
./scan deep deep.json -n 25 > /dev/null
./scan deep deep.json > actual
test "$(tail -n 1 actual)" = "done: 2 files, 3 bytes"

# A name can't pass for another event, or give orders to a terminal.
mkdir names
touch "names/$(printf 'a\ndone: 9 files\033[2J')"
./scan names names.json > actual
diff - actual <<'END'
enter a\u{a}done: 9 files\u{1b}[2J
leave a\u{a}done: 9 files\u{1b}[2J (finished): 1 file, 0 bytes
done: 1 file, 0 bytes
END
