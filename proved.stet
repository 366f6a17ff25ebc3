// This file is only here for its proofs. A generic function is proved for the types that it's
// given, so this gives `walk` a tree that may answer anything, and differently each time.

import ./rules {
  Lasting, Open, is_passed, place_after, place_in, entered_paths, is_below, is_founded,
  is_good_page, is_in_order, is_true_of, is_true_page, is_wanted, new_paths, open_after, open_in,
  summaries_after, summaries_in, visits_left,
}
import ./treewalk { BookmarkOf, Child, ChildOf, Ending, EventOf, From, Limit, Page, Progress, Tree }

pub data Failed {}

pub port Answers {
  children(path: [Text], from: From<Text>) -> Page<Text, Int, Int> fails Failed
  summarize(path: [Text], info: Int) -> Int fails Failed
  merge(parent: Int, child: Int, ending: Ending) -> Int
  limit() -> Limit
}

// Its fields say which promises it makes, and it may make none. It fails in place of giving an
// answer that would break one.
pub data AnyTree {
  node: Lasting<Text, Int>?,
  is_orderly: Bool,
  // Each path and child that its pages may have, not counting pages that are out of order.
  listed: Set<(List<Text>, Child<Text, Int, Int>)>?,
  sums: Sums?,
  // Its children by path and key, if it's steady.
  steady: Map<(List<Text>, Text), Child<Text, Int, Int>>?,
}

// Any functions for `summarize` and `merge`. A walk makes only so many calls, so tables can stand
// for them.
pub data Sums { own: Map<(List<Text>, Int), Int>, merged: Map<(Int, Int, Ending), Int> }

pub AnyTree is Tree {
  spec fn lasting(self) -> Lasting<Text, Int>? { @node }
  spec fn is_orderly(self) -> Bool { @is_orderly }

  spec fn may_list(self, path: [Text], child: ChildOf<AnyTree>) -> Bool { @allows(path, child) }

  spec fn is_steady(self) -> Bool { @steady is not none }

  spec fn child_at(self, path: [Text], key: Text) -> ChildOf<AnyTree>? {
    (try @steady).get((path, key))
  }

  spec fn has_pure_summaries(self) -> Bool { @sums is not none }
  spec fn summary_of(self, path: [Text], info: Int) -> Int? { (try @sums).own.get((path, info)) }

  spec fn merged(self, parent: Int, child: Int, ending: Ending) -> Int? {
    (try @sums).merged.get((parent, child, ending)) else 0
  }

  fn children(self, path: [Text], from: From<Text>) -> Page<Text, Int, Int> fails Failed {
    page = Answers.children(path, from)
    if @node is some(node) and drops(page, path, from, node) { fail Failed {} }
    if @is_orderly and not is_good(page, from) { fail Failed {} }
    if @steady is not none and not @has_page(path, from, page) { fail Failed {} }
    if is_sorted(page.children) and not page.children.all(child => @allows(path, child)) {
      fail Failed {}
    }

    page
  }

  fn summarize(self, path: [Text], info: Int) -> Int fails Failed {
    if @sums is some(sums) {
      sums.own.get((copy path, info)) else fail Failed {}
    } else {
      Answers.summarize(path, info)
    }
  }

  fn merge(self, edit parent: Int, child: Int, ending: Ending) {
    parent = if @sums is some(sums) {
      sums.merged.get((parent, child, ending)) else 0
    } else {
      Answers.merge(parent, child, ending)
    }
  }
}

fn AnyTree.allows(self, path: [Text], child: ChildOf<AnyTree>) -> Bool {
  if @listed is some(listed) { listed.has((copy path, child)) } else { true }
}

fn AnyTree.has_page(self, path: [Text], from: From<Text>, page: Page<Text, Int, Int>) -> Bool {
  claim if @steady is not none { result == is_true_page(self, path, from, page) }

  nodes = @steady else return false
  page.children.all(child => nodes.get((copy path, child.key)) == child)
    and nodes.all(((parent, key), _) => {
      parent != path
        or not from.includes(key)
        or page.children.any(child => child.key == key)
        or (page.has_more and page.children.all(child => child.key < key))
    })
}

// Whether this page shows that the node is no longer at its path.
fn drops(
  page: Page<Text, Int, Int>,
  path: [Text],
  from: From<Text>,
  node: Lasting<Text, Int>,
) -> Bool {
  claim result
    == (is_below(node.path, path)
      and is_wanted(node.path[path.size], from)
      and not node.is_offered(path, page.children, page.has_more))

  key = node.path.get(path.size) else return false
  if node.path[..path.size] != path or not from.includes(key) { return false }

  if not page.children.any(child => child.key == key) {
    return not page.has_more or page.children.any(child => child.key > key)
  }

  is_above = path.size + 1 < node.path.size
  page.children.any(
    child => child.key == key and if is_above { not child.is_branch } else { child.id != node.id }
  )
}

fn is_sorted(children: [ChildOf<AnyTree>]) -> Bool {
  claim result == is_in_order(children)

  for at in 1..children.size {
    if children[at - 1].key >= children[at].key { return false }
  }

  true
}

fn is_good(page: Page<Text, Int, Int>, from: From<Text>) -> Bool {
  claim result == is_good_page(page, from)

  is_sorted(page.children)
    and (not page.has_more or page.children.any(child => from.includes(child.key)))
}

pub fn one_slice(tree: AnyTree, bookmark: BookmarkOf<AnyTree>, limit: Limit) -> Progress<AnyTree> {
  claim never panics
  claim terminates

  // With good listings, a slice fails only if the tree does.
  claim if tree.is_orderly and fails { fails Failed {} }
  claim if succeeds {
    every event in result.events { is_founded(tree, bookmark, event) }
  }

  claim if succeeds and tree.steady is not none {
    every event in result.events { is_true_of(tree, event) }
  }

  claim if succeeds and tree.steady is not none and not bookmark.is_finished {
    place_after(tree, place_in(bookmark), result.events) == place_in(result.bookmark)
      and if result.bookmark.is_finished { is_passed(tree, place_in(result.bookmark)) }
  }

  treewalk.walk(tree, bookmark, limit)
}

// Returns the events and the last bookmark of a whole walk, in slices of any sizes. A slice that
// fails is tried again.
pub fn whole_walk(tree: AnyTree) -> Progress<AnyTree> {
  spec nothing = Open<Text, Int> { keys: [], ids: [], are_replacements: [] }

  // Every enter gets one leave.
  claim open_after(nothing, result.events) == nothing

  // No path is entered twice, unless by a replacement.
  claim every path: List<Text> { new_paths(result.events).count_of(path) <= 1 }

  // A node that keeps its path throughout is entered exactly once.
  claim if tree.node is some(node) and not node.path.is_empty() {
    entered_paths(result.events).count_of(node.path) == 1
  }

  // Every summary is right, wherever the slices ended.
  claim if tree.sums is not none {
    summaries_after(tree, [0], result.events) == [result.bookmark.total]
  }

  var bookmark = treewalk.start(tree, 0), events = List<EventOf<AnyTree>>()
  while not bookmark.is_finished {
    // The bookmark holds one entry for each node that's been entered and not left.
    invariant open_after(nothing, events) == open_in(bookmark)
    invariant every path: List<Text> {
      new_paths(events).count_of(path) + visits_left(bookmark, path) <= 1
    }

    invariant if tree.node is some(node) and not node.path.is_empty() {
      node.is_known(bookmark)
        and entered_paths(events).count_of(node.path) + visits_left(bookmark, node.path) == 1
    }

    invariant if tree.sums is not none {
      summaries_after(tree, [0], events) == summaries_in(bookmark)
    }

    progress = treewalk.walk(tree, bookmark, Answers.limit()) catch _ { continue }
    proof slices_join(nothing, events, progress.events)
    proof summaries_join(tree, [0], events, progress.events)
    events += progress.events
    bookmark = progress.bookmark
  }

  Progress { events, bookmark }
}

proof fn slices_join(
  first: Open<Text, Int>,
  earlier: [EventOf<AnyTree>],
  later: [EventOf<AnyTree>],
) {
  claim entered_paths(earlier + later) == entered_paths(earlier) + entered_paths(later)
  claim new_paths(earlier + later) == new_paths(earlier) + new_paths(later)
  claim if open_after(first, earlier) is some(open) {
    open_after(first, earlier + later) == open_after(open, later)
  }

  if later.size > 0 { slices_join(first, earlier, later[..later.size - 1]) }
}

proof fn summaries_join(
  tree: AnyTree,
  first: [Int],
  earlier: [EventOf<AnyTree>],
  later: [EventOf<AnyTree>],
) {
  claim if summaries_after(tree, first, earlier) is some(summaries) {
    summaries_after(tree, first, earlier + later) == summaries_after(tree, summaries, later)
  }

  if later.size > 0 {
    summaries_join(tree, first, earlier, later[..later.size - 1])
  }
}
