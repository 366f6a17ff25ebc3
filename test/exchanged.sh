#!/bin/sh
# Runs the demo on a real folder of 50,000 files, which is exchanged with a hard-linked copy while
# it's being listed. demo/listing.tests tries every moment, on a fake disk.
set -eu
. test/built_demo.sh

cat > exchange.stet <<'END'
import io

fn main() {
  if not io.swap("top/a", "spare", durable: false) { panic("this disk can't exchange folders") }

  // In the disk's own order, the removal would only follow behind the listing.
  for name in 1..=50_000 { io.remove("spare/{name}", durable: false) }
  io.remove("spare", durable: false)
}
END
stet build exchange.stet -o exchange

mkdir -p top/a
(cd top/a && touch $(seq 50000))

# One of these delays should fall in the listing, and the total has to be right with any.
for delay in 0 0.01 0.03; do
  cp -al top/a spare
  rm -f bookmark.json
  ./scan top bookmark.json -n 100000 > actual &
  sleep "$delay"
  ./exchange
  wait $!
  test "$(tail -n 1 actual)" = "done: 50,000 files, 0 bytes"
done
