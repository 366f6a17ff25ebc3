// Walks of a tree that doesn't change.

import treewalk { EventOf, start, walk }
import ./outline { Outline, outline, rest, shown, stopped }

const sample = "a/ a/b/ a/b/x a/b/y a/c/ a/d e"

test "a walk is depth first, and sums up each branch as it leaves" {
  tree = outline(sample)
  expect rest(tree, start(tree, 0))
    == "+a +a/b +a/b/x -a/b/x=1 +a/b/y -a/b/y=1 -a/b=3 +a/c -a/c=1 +a/d -a/d=1 -a=6 +e -e=1"
}

test "slices of any size add up to one long walk" {
  tree = outline(sample)
  limit = each(1..=8)
  var bookmark = start(tree, 0), events = List<EventOf<Outline>>()
  while not bookmark.is_finished {
    progress = walk(tree, bookmark, limit)
    entered = progress.events.count(event => event is :enter(_))
    expect entered == limit or (entered < limit and progress.bookmark.is_finished)
    events += progress.events
    bookmark = progress.bookmark
  }

  expect shown(events) == rest(tree, start(tree, 0))
  expect bookmark.total == 7 and bookmark.levels.is_empty()
}

test "the bookmark holds the open branches and their partial summaries" {
  bookmark = stopped(outline(sample), 4)
  expect bookmark.levels.map(level => (level.key[..], level.summary)) == [("a", 1), ("b", 3)]
  expect bookmark.after == "y" and bookmark.total == 0
}

test "an empty tree is finished by its first slice" {
  bookmark = stopped(outline(""), 1)
  expect bookmark.is_finished and bookmark.total == 0
}

test "a finished walk stays finished when the tree grows" {
  bookmark = stopped(outline("a"), 9)
  progress = walk(outline("a b"), bookmark, 9)
  expect progress.events.is_empty() and progress.bookmark == bookmark
}

test "a leaf isn't asked for children" {
  tree = outline("a a/x")
  expect rest(tree, start(tree, 0)) == "+a -a=1"
}

test "an enter says whether its node is a branch, even an empty one" {
  tree = outline("a/ a/x b/ c")
  kinds = walk(tree, start(tree, 0), 9).events.filter_map(event => {
    if event is :enter(node) { node.is_branch } else { none }
  })

  expect kinds == [true, false, true, false]
}
