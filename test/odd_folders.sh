#!/bin/sh
# Runs the demo on folders that anyone who can write to the scanned tree could make.
set -eu
. test/built_demo.sh

# A path of 6,000 bytes is longer than the system takes in one call, so it's made from the inside.
long=$(printf '%0200d' 0)
mkdir deep
printf 1 > deep/file
for _ in $(seq 30); do
  mkdir outer
  mv deep "outer/$long"
  mv outer deep
done

printf 22 > deep/last
./scan deep deep.json -n 25 > /dev/null
./scan deep deep.json > actual
test "$(tail -n 1 actual)" = "done: 2 files, 3 bytes"

# A name can't pass for another event, or give orders to a terminal.
mkdir names
touch "names/$(printf 'a\ndone: 9 files\033[2J')"
./scan names names.json > actual
diff - actual <<'END'
enter a\u{a}done: 9 files\u{1b}[2J
leave a\u{a}done: 9 files\u{1b}[2J (finished): 1 file, 0 bytes
done: 1 file, 0 bytes
END

# Symbolic links and pipes are leaves with no size, and each name of a file is counted.
mkdir -p kinds/a
printf 0123456789 > kinds/a/1
ln -s .. kinds/a/up
ln -s nothing kinds/broken
mkfifo kinds/pipe
ln kinds/a/1 kinds/twin
./scan kinds kinds.json > actual
diff - actual <<'END'
enter a
enter a/1
leave a/1 (finished): 1 file, 10 bytes
enter a/up
leave a/up (finished): 0 files, 0 bytes
leave a (finished): 1 file, 10 bytes
enter broken
leave broken (finished): 0 files, 0 bytes
enter pipe
leave pipe (finished): 0 files, 0 bytes
enter twin
leave twin (finished): 1 file, 10 bytes
done: 2 files, 20 bytes
END

# A bookmark tells apart two names that aren't UTF-8.
fe=$(printf '\376')
ff=$(printf '\377')
mkdir -p "raw/$fe" "raw/$ff"
for file in "$fe/1" "$fe/2" "$ff/1"; do printf 0123456789 > "raw/$file"; done
./scan raw raw.json -n 2 > actual
test "$(tail -n 1 actual)" = 'leave \x{fe}/1 (finished): 1 file, 10 bytes'
./scan raw raw.json > actual
test "$(head -n 1 actual)" = 'enter \x{fe}/2'
test "$(tail -n 1 actual)" = "done: 3 files, 30 bytes"
