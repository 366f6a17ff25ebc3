#!/bin/sh
# Runs the demo on a folder that another takes the place of, as a mount point does its disk's.
set -eu

work=$(mktemp -d)
trap 'rm -r "$work"' EXIT
stet build demo/main.stet -o "$work/scan"
cd "$work"

mkdir -p disk/a disk/b
for file in a/1 a/2 b/1 b/2; do printf 0123456789 > "disk/$file"; done
./scan disk begun.json -n 2 > /dev/null

is_refused() {
  cp begun.json bookmark.json
  status=0
  ./scan "$1" bookmark.json > actual 2> said || status=$?
  diff /dev/null actual
  test "$status" = 1
  cmp bookmark.json begun.json
  grep "$1.*--accept-top" said
}

# The scan waits for the real folder.
mv disk aside
mkdir disk
is_refused disk
rmdir disk
mv aside disk
./scan disk bookmark.json > actual
test "$(tail -n 1 actual)" = "done: 4 files, 40 bytes"

# Another folder isn't mixed into the total.
mkdir other
printf 1 > other/c
is_refused other
