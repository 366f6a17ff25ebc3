// Branches that are listed a page at a time, and how often the tree is asked.

import treewalk { Child, EmptyPage, Ending, From, Page, Tree, start, walk }

port Requests {
  record(path: [Int], from: From<Int>)
}

// One branch, 0, whose leaves are the numbers below `width`.
data Wide { width: Int, page_size: Int, ignores_from: Bool = false }

Wide is Tree {
  fn children(self, path: [Int], from: From<Int>) -> Page<Int, Int, Int> {
    Requests.record(path, from)
    if path.is_empty() {
      return Page { children: [Child { key: 0, id: 0, info: 0, is_branch: true }] }
    }

    first = if @ignores_from { 0 } else { @width.partition_point(key => not from.includes(key)) }
    size = min(@page_size, @width - first)
    Page {
      children: List.filled_by(size, at => Child {
        key: first + at,
        id: 0,
        info: 1,
        is_branch: false,
      }),
      has_more: first + size < @width,
    }
  }

  fn summarize(self, _path: [Int], weight: Int) -> Int { weight }
  fn merge(self, edit parent: Int, child: Int, _ending: Ending) { parent += child }
}

test "from says which keys are wanted" {
  expect [4, 5, 6].map(key => From<Int>.first.includes(key)) == [true, true, true]
  expect [4, 5, 6].map(key => From<Int>.at(5).includes(key)) == [false, true, true]
  expect [4, 5, 6].map(key => From<Int>.after(5).includes(key)) == [false, false, true]
}

test "the size of a page makes no difference to the events" {
  whole = Wide { width: 6, page_size: 6 }
  paged = Wide { width: 6, page_size: each(1..=5) }
  bookmark = walk(whole, start(whole, 0), each(1..=7)).bookmark
  expect walk(paged, bookmark, 9).events == walk(whole, bookmark, 9).events
}

test "a slice in a huge branch asks only for its path and the pages that it walks" {
  tree = Wide { width: 1_000_000_000, page_size: 10 }
  bookmark = walk(tree, start(tree, 0), 6).bookmark
  expect walk(tree, bookmark, 20).bookmark.after == 24
  expect Requests.record.calls.map(call => call.args.from)
    == [:first, :first, :at(0), :after(4), :after(14)]
}

test "a whole listing is asked for once in a slice" {
  tree = Wide { width: 50, page_size: 50, ignores_from: true }
  bookmark = walk(tree, start(tree, 0), 6).bookmark
  expect walk(tree, bookmark, 99).bookmark.total == 50
  expect Requests.record.calls.size == 4
}

test "a finished walk asks the tree nothing" {
  tree = Wide { width: 2, page_size: 2 }
  bookmark = walk(tree, start(tree, 0), 9).bookmark
  asked = Requests.record.calls.size
  expect walk(tree, bookmark, 9).bookmark.is_finished and Requests.record.calls.size == asked
}

test "a page that gets no further is refused" {
  tree = Wide { width: 6, page_size: each(0, 3), ignores_from: true }
  expect walk(tree, start(tree, 0), 9) fails EmptyPage { path: [0] }
  expect "{EmptyPage<Int> { path: [0] }}"
    == "a page of the children of [0] has nothing new, and isn't the last"
}
