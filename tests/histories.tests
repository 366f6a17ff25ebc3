// Whole walks of trees that keep changing, checked against the rules and against a plain model.

import bytes
import random
import treewalk { BookmarkOf, Ending, EventOf, From, Page, WrongTop, walk }
import ./generator { change, random_budget, random_tree }
import ./model { Slice, check_slice }
import ./observer { Observer }
import ./snapshots { Covered, Live, Node, Route, Snapshot, Source, first_bookmark, is_within }

fn restarted(bookmark: BookmarkOf<Live>) -> BookmarkOf<Live> {
  bytes.try_decode<BookmarkOf<Live>>(bytes.encode(bookmark)) else panic("it didn't read back")
}

test "the rules hold whatever changes between slices" (seed: u32) {
  var rng = random.new(seed)
  var tree = random_tree(edit rng), observer = Observer {}
  var bookmark = first_bookmark(), lasting = tree.nodes.filter(node => tree.keeps(node))
  var gone = tree.gone()
  has_budgets = each(false, true)
  while not bookmark.is_finished {
    limit = 1 + rng.below(4)
    budget = random_budget(has_budgets, edit rng)
    progress = tree.walk(bookmark, limit, budget)
    bookmark = restarted(progress.bookmark)

    before = observer
    observer.see(progress.events, bookmark)
    check_slice(tree, Slice { limit, budget, progress }, before, observer)

    for _ in 0..rng.below(4) { change(edit tree, observer.open_path(), edit rng) }
    lasting.retain(node => tree.keeps(node))
    gone.add_all(tree.gone())
  }

  observer.see_end(bookmark, lasting, gone)
}

test "slices of a tree that doesn't change add up to one long walk" (seed: u32) {
  var rng = random.new(seed)
  var tree = random_tree(edit rng)
  whole = tree.walk(first_bookmark(), Int.max_value())

  var bookmark = first_bookmark(), events = List<EventOf<Live>>()
  has_budgets = each(false, true)
  while not bookmark.is_finished {
    tree.page_size = 1 + rng.below(4)
    limit = 1 + rng.below(4)
    progress = tree.walk(bookmark, limit, random_budget(has_budgets, edit rng))
    events += progress.events
    bookmark = restarted(progress.bookmark)
  }

  expect events == whole.events and bookmark == whole.bookmark
}

// A source that may change each time that it's listed, as a real disk does.
data Restless {
  tree: Snapshot,
  lasting: List<Node>,
  rng: random.Rng,
  // The paths that it has said are unreadable, skipped or gone, in this slice.
  said: List<(Route, Ending)> = [],
}

Restless is Source {
  fn list(edit self, path: [Int], from: From<Int>) -> Page<Int, Int, Node> {
    if @rng.below(4) == 0 {
      change(edit @tree, path, edit @rng)
      @lasting.retain(node => @tree.keeps(node))
    }

    page = @tree.list(path, from)
    if page.is_unreadable { @said.push((copy path, :unreadable)) }
    if page.is_gone { @said.push((copy path, :vanished)) }
    for child in page.children {
      if child.is_branch and child.is_skipped { @said.push((child.info.path, :skipped)) }
    }

    page
  }

  fn top_id(self) -> Int? { none }
}

test "the rules hold when the tree changes in the middle of a slice" (seed: u32) {
  var rng = random.new(seed)
  tree = random_tree(edit rng)
  limit = 1 + rng.below(8)
  budget = random_budget(each(false, true), edit rng)
  var source = Restless { tree, lasting: tree.nodes.filter(node => tree.keeps(node)), rng }
  var bookmark = first_bookmark(), observer = Observer {}, gone = Set<Route>()
  while not bookmark.is_finished {
    progress = with Source = edit source { walk(Live {}, bookmark, limit, budget) }
    bookmark = progress.bookmark
    observer.see(progress.events, bookmark)
    for event in progress.events {
      if event is :leave(node) and node.ending is :unreadable | :skipped {
        expect source.said.any(
          ((path, ending)) => ending == node.ending and is_within(node.path, path)
        )
      }
    }

    // A branch that said it had gone is left in that slice, and never as finished or a remainder.
    for (path, ending) in source.said {
      if ending is not :vanished { continue }

      gone.add(path)
      endings = progress.events.filter_map(event => {
        if event is :leave(node) and node.path == path { node.ending } else { none }
      })

      expect endings == [:vanished] or endings == [:replaced, :vanished]
    }

    source.said.clear()
  }

  observer.see_end(bookmark, source.lasting, gone)
}

test "a branch that's removed during a slice, and listed as empty, is left as finished" {
  branch = Node { path: [0], id: 0, is_branch: true }
  before = Snapshot {
    nodes: [branch, Node { path: [0, 0], id: 0, is_branch: false }],
    page_size: 9,
  }

  Source.list.answer_next(before.list([], :first))
  Source.list.answer_next(Page { children: [] })

  progress = before.walk(first_bookmark(), 9)
  expect progress.bookmark.total == [Covered { path: [0], info: branch, ending: :finished }]
}

// A top that another may take the place of at any call, and that may be back for any listing.
data Unsteady { real: Snapshot, other: Snapshot, rng: random.Rng, is_away: Bool, has_gone: Bool }

fn Unsteady.may_go(edit self) {
  if @rng.below(12) == 0 {
    @is_away = true
    @has_gone = true
  }
}

Unsteady is Source {
  fn list(edit self, path: [Int], from: From<Int>) -> Page<Int, Int, Node> {
    if @rng.below(2) == 0 { @is_away = false }
    @may_go()
    if @is_away { @other.list(path, from) } else { @real.list(path, from) }
  }

  fn top_id(edit self) -> Int? {
    id = if @is_away { 8 } else { 7 }
    @may_go()
    id
  }
}

test "a top that goes and comes back, even within a slice, leaves no mark on the walk" (seed: u32) {
  var rng = random.new(seed)
  real = random_tree(edit rng)
  other = if rng.below(2) == 0 { random_tree(edit rng) } else { Snapshot { ..real, nodes: [] } }
  var source = Unsteady { real, other, rng: random.new(seed), is_away: false, has_gone: false }
  var bookmark = first_bookmark(), events = List<EventOf<Live>>()
  budget = random_budget(each(false, true), edit rng)
  while not bookmark.is_finished {
    // A walk can't tell that it began in the wrong top.
    source.is_away = bookmark.top_id is not none and rng.below(3) == 0
    source.has_gone = source.is_away
    limit = 1 + rng.below(4)
    progress = with Source = edit source {
      walk(Live {}, bookmark, limit, budget)
    } catch WrongTop {} {
      expect source.has_gone
      continue
    }

    events += progress.events
    bookmark = restarted(progress.bookmark)
  }

  whole = real.walk(first_bookmark(), Int.max_value())
  expect events == whole.events and bookmark.total == whole.bookmark.total
}
