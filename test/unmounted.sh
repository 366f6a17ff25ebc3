#!/bin/sh
# Runs the demo on a folder that another takes the place of, as a mount point does its disk's.
set -eu
. test/built_demo.sh

mkdir -p disk/a disk/b
for file in a/1 a/2 b/1 b/2; do printf 0123456789 > "disk/$file"; done
./scan disk begun.json -n 2 > /dev/null

is_refused() {
  cp begun.json bookmark.json
  status=0
  ./scan "$1" bookmark.json > actual 2> said || status=$?
  diff /dev/null actual
  test "$status" = 1
  cmp bookmark.json begun.json
  grep "$1.*--accept-top" said
}

# The scan waits for the real folder.
mv disk aside
mkdir disk
is_refused disk
rmdir disk
mv aside disk
./scan disk bookmark.json > actual
test "$(tail -n 1 actual)" = "done: 4 files, 40 bytes"

# Another folder isn't mixed into the total.
mkdir other
printf 1 > other/c
is_refused other

# A copy is refused too, until the user accepts it.
cp -al disk copy
mv disk aside
mv copy disk
is_refused disk
./scan disk bookmark.json --accept-top > actual
diff - actual <<'END'
leave a (replaced): 1 file, 10 bytes
enter a
enter a/2
leave a/2 (finished): 1 file, 10 bytes
leave a (remainder): 1 file, 10 bytes
enter b
enter b/1
leave b/1 (finished): 1 file, 10 bytes
enter b/2
leave b/2 (finished): 1 file, 10 bytes
leave b (finished): 2 files, 20 bytes
done: 4 files, 40 bytes; 0 vanished, 1 replaced
END

# A scan that's done answers only for its own folder, which is now the copy.
test "$(./scan disk bookmark.json)" = "done: 4 files, 40 bytes; 0 vanished, 1 replaced"
if ./scan aside bookmark.json 2> /dev/null; then exit 1; fi
if ./scan missing bookmark.json 2> /dev/null; then exit 1; fi

# A link stands for the folder that it leads to.
ln -s aside link
cp begun.json bookmark.json
./scan link bookmark.json -n 1 > /dev/null
ln -sfn other link
is_refused link
