// Listings that are refused, and trees that fail.

import treewalk { Ending, From, OutOfOrder, Page, Tree, start, walk }
import ./outline { Outline, outline, stopped }

test "children that are out of order are refused" {
  tree = outline("a/ a/y a/x")
  expect walk(tree, start(tree, 0), 9) fails OutOfOrder { path: ["a"], key: "x" }
}

test "a repeated key is refused" {
  tree = outline("a b b#2")
  expect walk(tree, start(tree, 0), 9) fails OutOfOrder { path: [], key: "b" }
}

test "a branch isn't taken to have vanished because its siblings are out of order" {
  expect walk(outline("c b/"), stopped(outline("b/ c"), 1), 9) fails OutOfOrder { key: "b", .. }
}

test "a refusal says where the trouble is" {
  failure = OutOfOrder<Int> { path: [1, 2], key: 7 }
  expect "{failure}" == "the children of [1, 2] are out of order or repeated at 7"
}

// A tree that can't list or summarize one path.
data Damaged { tree: Outline, path: Text }
data Unreadable { path: Text }

Damaged is Tree {
  fn children(self, path: [Text], from: From<Text>) -> Page<Text, Int, Int> fails Unreadable {
    if path.join("/") + "/" == @path { fail Unreadable { path: @path } }
    @tree.children(path, from)
  }

  fn summarize(self, path: [Text], weight: Int) -> Int fails Unreadable {
    if path.join("/") == @path { fail Unreadable { path: @path } }
    weight
  }

  fn merge(self, edit parent: Int, child: Int, _ending: Ending) { parent += child }
}

test "the tree's own failure is passed on, and the slice can be tried again" {
  tree = outline("a/ a/b a/c/ a/c/x")
  bookmark = stopped(tree, 1)
  path = each("/", "a/", "a/c/", "a/b", "a/c/x")
  expect walk(Damaged { tree, path }, bookmark, 9) fails Unreadable { path }

  retried = walk(Damaged { tree, path: "elsewhere" }, bookmark, 9)
  expect retried.events == walk(tree, bookmark, 9).events and retried.bookmark.total == 4
}
