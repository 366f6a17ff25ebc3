#!/bin/sh
# Tries the package from another project. slow/types.sh tries many more types.
set -eu
. test/user_program.sh

# A tree may have no ids, no info and nothing to sum up.
releases 'Text = "a"' '() = ()' '() = ()' '() = ()'
