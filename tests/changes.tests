// Walks of a tree that changes between two slices.

import treewalk { Ending, From, Page, Tree, walk }
import ./outline { Outline, outline, rest, shown, stopped }

// Stops just after a/b/m, and shows the rest of the walk once the tree has become `changed`.
fn resumed_in(changed: Str) -> Text {
  rest(outline(changed), stopped(outline("a/ a/b/ a/b/m a/b/y a/d e"), 3))
}

test "a node that's added ahead of the bookmark is entered, and one behind it isn't" {
  expect resumed_in("A a/ a/a a/b/ a/b/c a/b/m a/b/n a/c")
    == "+a/b/n -a/b/n=1 -a/b=3 +a/c -a/c=1 -a=5"
}

test "the walk carries on when the last child that it left is removed" {
  expect resumed_in("a/ a/b/ a/b/y") == "+a/b/y -a/b/y=1 -a/b=3 -a=4"
}

test "a branch that vanished is left with its partial summary" {
  expect resumed_in("a/ a/d e") == "-a/b=2(vanished) +a/d -a/d=1 -a=4 +e -e=1"
}

test "branches that vanished together are left innermost first" {
  expect resumed_in("e") == "-a/b=2(vanished) -a=3(vanished) +e -e=1"
  expect resumed_in("") == "-a/b=2(vanished) -a=3(vanished)"
}

test "a branch that's renamed to a later key is walked again under that name" {
  expect resumed_in("a/ a/c/ a/c/m") == "-a/b=2(vanished) +a/c +a/c/m -a/c/m=1 -a/c=2 -a=5"
}

test "a branch that's renamed to an earlier key waits for the next walk" {
  expect resumed_in("a/ a/a/ a/a/m a/a/y a/d") == "-a/b=2(vanished) +a/d -a/d=1 -a=4"
}

test "a branch that can no longer have children is just finished" {
  expect resumed_in("a a/b/ a/b/y e") == "-a/b=2(vanished) -a=3 +e -e=1"
}

test "a replaced branch is closed, and its replacement is walked from the same place" {
  expect resumed_in("a/ a/b/#2 a/b/c a/b/m a/b/y")
    == "-a/b=2(replaced) *a/b +a/b/y -a/b/y=1 -a/b=2(remainder) -a=5"
}

test "nested branches that were replaced are all closed before any is entered" {
  expect resumed_in("a/#2 a/b/#2 a/b/y")
    == "-a/b=2(replaced) -a=3(replaced) *a *a/b +a/b/y -a/b/y=1 -a/b=2(remainder) -a=3(remainder)"
}

test "a branch that survives inside a replaced one isn't entered twice" {
  expect resumed_in("a/#2 a/b/ a/b/m a/b/y a/d")
    == "+a/b/y -a/b/y=1 -a/b=3 -a=4(replaced) *a +a/d -a/d=1 -a=2(remainder)"
}

test "a replacement that goes again before a surviving branch is finished has no events" {
  progress = walk(outline("a/#2 a/b/ a/b/x"), stopped(outline("a/ a/b/ a/b/x"), 2), 1)
  expect shown(progress.events) == "+a/b/x -a/b/x=1"
  expect rest(outline(""), progress.bookmark) == "-a/b=2(vanished) -a=3(vanished)"
  expect rest(outline("a/ a/b/ a/b/x"), progress.bookmark) == "-a/b=2 -a=3"
}

test "a branch that's renamed to a later key before every slice keeps the walk going" {
  var bookmark = stopped(outline("0/"), 1)
  for name in 1..=9 {
    progress = walk(outline("{name}/"), bookmark, 1)
    expect shown(progress.events) == "-{name - 1}=1(vanished) +{name}"
    bookmark = progress.bookmark
  }

  expect rest(outline("9/"), bookmark) == "-9=1"
}

test "a branch can be replaced by a leaf" {
  expect resumed_in("a#2 e") == "-a/b=2(vanished) -a=3(replaced) *a -a=1(remainder) +e -e=1"
}

test "a branch that's replaced before every slice doesn't hold the walk up" {
  var bookmark = stopped(outline("a/ a/x a/y"), 1), slices = List<Text>()
  for id in 2..=4 {
    progress = walk(outline("a/#{id} a/x a/y"), bookmark, 1)
    slices.push(shown(progress.events))
    bookmark = progress.bookmark
  }

  expect bookmark.is_finished
  expect slices == [
    "-a=1(replaced) *a +a/x -a/x=1",
    "-a=2(replaced) *a +a/y -a/y=1",
    "-a=2(replaced) *a -a=1(remainder)",
  ]
}

test "a leaf that was left isn't entered again when it becomes a branch" {
  expect resumed_in("a/ a/b/ a/b/m/ a/b/m/x") == "-a/b=2 -a=3"
}

// A tree that counts a summary only if its ending is one of `counted`.
data Selective { tree: Outline, counted: List<Ending> }

Selective is Tree {
  fn children(self, path: [Text], from: From<Text>) -> Page<Text, Int, Int> {
    @tree.children(path, from)
  }

  fn summarize(self, _path: [Text], weight: Int) -> Int { weight }
  fn merge(self, edit parent: Int, child: Int, ending: Ending) {
    if @counted.has(ending) { parent += child }
  }
}

// Stops just after a/b/m, and finishes the walk once the tree has become `changed`.
fn total_in(changed: Str, counted: List<Ending>) -> Int {
  bookmark = stopped(outline("a/ a/b/ a/b/m"), 3)
  walk(Selective { tree: outline(changed), counted }, bookmark, 99).bookmark.total
}

test "a tree can decide by the ending whether a partial summary counts in its parent" {
  expect total_in("a/", [:finished]) == 1
  expect total_in("a/", [:finished, :vanished]) == 3
  expect total_in("a/ a/b/#2 a/b/x a/b/y", [:finished]) == 1
  expect total_in("a/ a/b/#2 a/b/x a/b/y", [:finished, :replaced]) == 3
  expect total_in("a/ a/b/#2 a/b/x a/b/y", [:finished, :remainder]) == 4
}

test "a tree can decide by the ending whether a partial summary counts in the total" {
  expect total_in("", [:finished]) == 0
  expect total_in("", [:vanished]) == 3
  expect total_in("a/#2 a/c", [:finished, :replaced]) == 1
  expect total_in("a/#2 a/c", [:finished, :remainder]) == 2
}
