#!/bin/sh
# Tries the package from another project. slow/types.sh tries many more types.
set -eu
. test/user_program.sh

# A tree may have no ids, no info and nothing to sum up.
releases 'Text = "a"' '() = ()' '() = ()' '() = ()'

# It may still have costs.
(has_budget=yes; releases 'Text = "a"' '() = ()' '() = ()' '() = ()')

refuses() {
  part=$1
  shift
  write_program "$@"
  if stet run src/main.stet > said 2>&1; then
    echo "accepted: $*: $(cat said)"
    exit 1
  fi

  grep "doesn't meet what .Tree. asks of .$part." said
}

# A NaN isn't equal to itself, or before or after anything, so a bookmark can't find it again.
refuses Key 'F64 = 0.0 / 0.0' 'Int = 0' 'Int = 0' 'Int = 0'
refuses Key '(Int, F32) = (1, 0.0 / 0.0)' 'Int = 0' 'Int = 0' 'Int = 0'
refuses Id 'Int = 0' 'F64 = 0.0 / 0.0' 'Int = 0' 'Int = 0'
