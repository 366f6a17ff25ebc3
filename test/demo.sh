#!/bin/sh
# Runs the demo on a real folder that changes between its runs.
set -eu
. test/built_demo.sh

mkdir -p top/docs/old top/music
printf 1 > top/docs/old/a
printf 22 > top/docs/old/b
printf 333 > top/docs/plan
printf 4444 > top/music/one
printf 55555 > top/music/two

./scan top bookmark.json -n 3 > actual
mv top/docs/old top/docs/archive
./scan top bookmark.json -n 3 >> actual

# The files keep their paths and inodes, while their folder is swapped for another.
mkdir top/new
ln top/music/one top/music/two top/new
rm -r top/music
mv top/new top/music

# Neither a missing top nor output that's lost moves the bookmark.
cp bookmark.json before.json
if ./scan unmounted bookmark.json 2> /dev/null; then exit 1; fi
if ./scan top bookmark.json > /dev/full 2> /dev/null; then exit 1; fi
cmp bookmark.json before.json

./scan top bookmark.json -n 3 >> actual

diff - actual <<'END'
enter docs
enter docs/old
enter docs/old/a
leave docs/old/a (finished): 1 file, 1 byte
leave docs/old (vanished): 1 file, 1 byte
enter docs/plan
leave docs/plan (finished): 1 file, 3 bytes
leave docs (finished): 2 files, 4 bytes
enter music
enter music/one
leave music/one (finished): 1 file, 4 bytes
leave music (replaced): 1 file, 4 bytes
enter music
enter music/two
leave music/two (finished): 1 file, 5 bytes
leave music (remainder): 1 file, 5 bytes
done: 4 files, 13 bytes; 1 vanished, 1 replaced
END

# On a real disk, folders and links have sizes too. Only files are charged.
mkdir -p sized/a
printf 12 > sized/a/file
ln -s a/file sized/link
printf 1 > sized/z
./scan sized sized.json --bytes 2 > actual
test "$(tail -n 1 actual)" = "leave link (finished): 0 files, 0 bytes"
