// Listings that are refused, and trees that fail.

import treewalk { Bookmark, Child, EmptyPage, Ending, From, OutOfOrder, Page, Tree, start, walk }
import ./outline { Outline, outline, stopped }

test "children that are out of order are refused" {
  tree = outline("a/ a/y a/x")
  expect walk(tree, start(tree, 0), 9) fails OutOfOrder { path: ["a"], key: "x" }
}

test "a repeated key is refused" {
  tree = outline("a b b#2")
  expect walk(tree, start(tree, 0), 9) fails OutOfOrder { path: [], key: "b" }
}

test "a branch isn't taken to have vanished because its siblings are out of order" {
  expect walk(outline("c b/"), stopped(outline("b/ c"), 1), 9) fails OutOfOrder { key: "b", .. }
}

test "a refusal says where the trouble is" {
  failure = OutOfOrder<Int> { path: [1, 2], key: 7 }
  expect "{failure}" == "the children of [1, 2] are out of order or repeated at 7"
}

// Gives the same page of leaves whatever it's asked.
data OnePage { keys: List<Int>, has_more: Bool }

OnePage is Tree {
  fn children(self, _path: [Int], _from: From<Int>) -> Page<Int, Int, Int> {
    children = @keys.map(key => Child { key, id: 0, info: 0, is_branch: false })
    Page { children, has_more: @has_more }
  }

  fn summarize(self, _path: [Int], _info: Int) -> Int { 1 }
  fn merge(self, edit parent: Int, child: Int, _ending: Ending) { parent += child }
}

test "every small page is refused if it's bad, and only then" {
  keys = List.filled_by(each(0..=3), _ => each(0..3))
  tree = OnePage { keys, has_more: each(false, true) }
  passed = each(-1..3)
  bookmark = Bookmark<Int, Int, Int> {
    levels: [],
    after: if passed < 0 { none } else { passed },
    total: 0,
    is_finished: false,
  }

  next = keys.first_where(key => key > passed)
  if keys != Set.of(keys).keys().sorted() {
    expect walk(tree, bookmark, 1) fails OutOfOrder { path: [], .. }
  } else if next is some(key) {
    expect walk(tree, bookmark, 1).bookmark.after == key
  } else if tree.has_more {
    expect walk(tree, bookmark, 1) fails EmptyPage { path: [] }
  } else {
    expect walk(tree, bookmark, 1).bookmark.is_finished
  }
}

// A tree that can't list or summarize one path. The empty path stands for the top's id.
data Damaged { tree: Outline, path: Text }
data Unreadable { path: Text }

Damaged is Tree {
  fn children(self, path: [Text], from: From<Text>) -> Page<Text, Int, Int> fails Unreadable {
    if path.join("/") + "/" == @path { fail Unreadable { path: @path } }
    @tree.children(path, from)
  }

  fn summarize(self, path: [Text], weight: Int) -> Int fails Unreadable {
    if path.join("/") == @path { fail Unreadable { path: @path } }
    weight
  }

  fn top_id(self) -> Int? fails Unreadable {
    if @path.is_empty() { fail Unreadable { path: @path } }
    7
  }

  fn merge(self, edit parent: Int, child: Int, _ending: Ending) { parent += child }
}

test "the tree's own failure is passed on, and the slice can be tried again" {
  tree = outline("a/ a/b a/c/ a/c/x")
  bookmark = stopped(tree, 1)
  path = each("", "/", "a/", "a/c/", "a/b", "a/c/x")
  expect walk(Damaged { tree, path }, bookmark, 9) fails Unreadable { path }

  retried = walk(Damaged { tree, path: "elsewhere" }, bookmark, 9)
  expect retried.events == walk(tree, bookmark, 9).events and retried.bookmark.total == 4
}

// Pages file1 to file12 in the order of their numbers, which isn't that of their keys.
data Numbered { page_size: Int }

Numbered is Tree {
  fn children(self, _path: [Text], from: From<Text>) -> Page<Text, Int, Int> {
    keys = List.filled_by(12, at => "file{at + 1}")
    rest = keys[if from is :after(key) and keys.find(key) is some(at) { at + 1 } else { 0 }..]
    Page {
      children: rest.first_items(@page_size)
        .map(key => Child { key, id: 0, info: 0, is_branch: false }),
      has_more: rest.size > @page_size,
    }
  }

  fn summarize(self, _path: [Text], _info: Int) -> Int { 1 }
  fn merge(self, edit parent: Int, child: Int, _ending: Ending) { parent += child }
}

test "only the order within each page is checked" {
  refused = Numbered { page_size: 5 }
  expect walk(refused, start(refused, 0), 100) fails OutOfOrder { path: [], key: "file10" }

  // Its last page is all before `from`, as an honest one may be.
  unnoticed = Numbered { page_size: 3 }
  bookmark = walk(unnoticed, start(unnoticed, 0), 100).bookmark
  expect bookmark.is_finished and bookmark.total == 9
}
