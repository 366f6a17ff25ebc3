# treewalk

Walks a large hierarchy in slices from a small saved bookmark, and carries on when branches were
added, removed or renamed in between.
