#!/bin/sh
# Runs README.md's example in another project, and checks that it prints what README.md shows.
set -eu
. test/user_program.sh

sed -n '/^```stet$/,/^```$/p' "$package/README.md" | sed '1d;$d' > src/main.stet
sed -n '/^It prints:$/,/^[A-Z#]/s/^    //p' "$package/README.md" > expected
stet build src/main.stet -o example
./example > actual
test -s expected
diff expected actual
