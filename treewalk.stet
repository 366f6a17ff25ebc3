// Walks a large hierarchy in slices from a small saved bookmark.
//
// Describe your hierarchy as a Tree, make a Bookmark with `start`, and call `walk` until the
// bookmark that it returns is finished. The walk is depth first, and takes children in key order.

pub module

part top

import bytes { Bytes }
import json { Json }
import ./rules {
  Lasting, break_in, charged, has_allowed_cutoffs, has_allowed_ends, is_below, is_blocked,
  is_current, is_elsewhere, is_founded, is_good_page, is_in_order, is_passed, is_true_of,
  is_true_page, is_wanted, keeps_budget, may_cut_off_top, new_paths, open_after, open_in,
  place_after, place_in, summaries_after, summaries_in, visits_left,
}
import ./walker

// A hierarchy to walk. A path is the list of keys that leads from the top to a node. The top
// itself, whose path is empty, isn't a node and has no events.
pub trait Tree {
  // Names a child among its siblings, and puts it in order. Like an id, it has to be fit to be a
  // Map's key. That rules out floats, since a bookmark could never find a NaN again.
  type Key: Ordered + Key + Copy + Owned

  // Tells a node from another one that later takes its path, as an inode number does.
  type Id: Key + Copy + Owned

  // Anything else that a listing knows about a node, such as its size. It's not in a bookmark.
  type Info: Copy + Owned

  // What you want to know about a node together with everything below it.
  type Summary: Copy + Owned

  type Failure

  // Lists the present children of a branch, or of the top, in ascending order of key. That order is
  // checked only within a page. Those before `from` aren't needed, and are passed over if you list
  // them anyway. If the branch has just gone, answer `Page.gone()`. If it's there but can't be
  // read, and trying again won't help, answer `Page.unreadable()`. The claims ask nothing of a tree
  // that leaves out the spec members below.
  children(self, path: [Self.Key], from: From<Self.Key>) -> Page<Self.Key, Self.Id, Self.Info>
    fails Self.Failure
    claim if succeeds and @lasting() is some(node) and is_below(node.path, path) {
      if from.includes(node.path[path.size]) and not result.is_unreadable {
        not result.is_gone and node.is_offered(path, result.children, result.has_more)
      }
    }
    claim if succeeds and @is_orderly() { is_good_page(result, from) }
    claim if succeeds and break_in(result) is none and is_in_order(result.children) {
      every child in result.children { @may_list(path, child) }
    }
    claim if succeeds { has_allowed_cutoffs(self, path, result) }
    claim if succeeds { has_allowed_ends(self, path, result) }
    claim if succeeds and @is_steady() { is_true_page(self, path, from, result) }

  // Returns the summary of a node by itself. It's called when the node is entered.
  summarize(self, path: [Self.Key], info: Self.Info) -> Self.Summary fails Self.Failure
    claim if succeeds and @has_pure_summaries() { identical(@summary_of(path, info), result) }

  // Adds a child's summary to its parent's. It's called when the child is left.
  merge(self, edit parent: Self.Summary, child: Self.Summary, ending: Ending)
    claim if @has_pure_summaries() { identical(@merged(old parent, child, ending), parent) }

  // Returns the present id of the top, if it has one. A walk then refuses to go on in any other
  // top, such as the empty folder that's left where a disk was mounted.
  top_id(self) -> Self.Id? fails Self.Failure {
    claim if succeeds and @has_steady_top() { result == @steady_top_id() }

    none
  }

  // Returns what a slice that has a budget is charged for entering a node. It's called before the
  // node is entered, and the slice may then stop short of it.
  node_cost(self, path: [Self.Key], info: Self.Info) -> Cost fails Self.Failure {
    claim if succeeds and @has_steady_costs() { result == @steady_cost(path, info) }

    0
  }

  // The rest is only for proofs, and you can leave it out. Each is a promise that a tree may make.

  // Names a node that no page leaves out, unless it says unreadable. No branch above it has gone.
  spec lasting(self) -> Lasting<Self.Key, Self.Id>? { none }

  // Whether every page is in order, and gets further unless it's the last.
  spec is_orderly(self) -> Bool { false }

  // Whether a page of this branch that's in order may have this child.
  spec may_list(self, _path: [Self.Key], _child: Child<Self.Key, Self.Id, Self.Info>) -> Bool {
    true
  }

  // Whether the tree may say that this branch is `unreadable` or `vanished`, or mark it as
  // `skipped`.
  spec may_cut_off(self, _path: [Self.Key], _ending: Ending) -> Bool { true }

  // Whether the tree may list this node as a leaf, or give the last page of its children.
  spec may_finish(self, _path: [Self.Key]) -> Bool { true }

  // Whether the tree stays as it is while it's being walked, with the children that `child_at`
  // gives. It may still be another tree in the next slice.
  spec is_steady(self) -> Bool { false }

  spec child_at(self, _path: [Self.Key], _key: Self.Key) -> Child<Self.Key, Self.Id, Self.Info>? {
    none
  }

  // How a steady tree's branch breaks off beyond the children that `child_at` gives, if it does.
  spec break_at(self, _path: [Self.Key]) -> Break? { none }

  // Whether `top_id` gives what the next member does, throughout a slice.
  spec has_steady_top(self) -> Bool { false }
  spec steady_top_id(self) -> Self.Id? { none }

  // Whether `node_cost` gives what the next member does, throughout a slice.
  spec has_steady_costs(self) -> Bool { false }
  spec steady_cost(self, _path: [Self.Key], _info: Self.Info) -> Cost { 0 }

  // Whether `summarize` and `merge` always give what the next two members do.
  spec has_pure_summaries(self) -> Bool { false }
  spec summary_of(self, _path: [Self.Key], _info: Self.Info) -> Self.Summary? { none }
  spec merged(self, _parent: Self.Summary, _child: Self.Summary, _ending: Ending) -> Self.Summary? {
    none
  }
}

// A node, as its parent lists it. The walk asks only a branch for its children.
pub data Child<K, I, N> {
  key: K,
  id: I,
  info: N,
  is_branch: Bool,
  // A branch with this mark is left as `skipped`, without being asked. It means nothing on a leaf.
  is_skipped: Bool = false,
}

// All of a branch's children, or with `has_more`, the next few. The walk then asks for the rest.
pub data Page<K, I, N> {
  children: List<Child<K, I, N>>,
  has_more: Bool = false,
  // If this is set, the other fields are ignored.
  is_unreadable: Bool = false,
  // If this is set, `children` and `has_more` are ignored.
  is_gone: Bool = false,
}

// Says that the children which were asked for can't be read. The walk leaves their branch as
// `unreadable`, and goes on with its next sibling.
pub fn Page.unreadable() -> Page<K, I, N> { Page { children: [], is_unreadable: true } }

// Says that the branch is no longer there. The walk leaves it as `vanished`, and goes on with its
// next sibling.
pub fn Page.gone() -> Page<K, I, N> { Page { children: [], is_gone: true } }

// Where a listing has to begin. The key needn't be that of a child.
pub type From<K> = first | at(K) | after(K)

// Whether a child with this key is wanted.
pub fn From.includes<K: Ordered>(self, key: K) -> Bool {
  claim result == is_wanted(key, self)

  match self {
    :first => true
    :at(lowest) => key >= lowest
    :after(passed) => key > passed
  }
}

pub type Event<K, I, N, S> = enter(Enter<K, I, N>) | leave(Leave<K, I, S>)

// Events can be saved too, so that they and their bookmark can go in one write.
pub Event<K: Json, I: Json, N: Json, S: Json> is Json
pub Event<K: Bytes<For>, I: Bytes<For>, N: Bytes<For>, S: Bytes<For>> is Bytes

// A replacement has taken the path of a branch that was open. The walk goes on in it from the place
// that it had reached in that branch, so that nothing below is missed or entered twice.
pub data Enter<K, I, N> { path: List<K>, id: I, info: N, is_branch: Bool, is_replacement: Bool }

// The summary covers the node and all that was walked below it.
pub data Leave<K, I, S> { path: List<K>, id: I, ending: Ending, summary: S }

// Why a node was left.
pub type Ending =
  | finished    // The walk reached the end of its children.
  | vanished    // Nothing has its path any more, so its summary is partial.
  | replaced    // A node with another id has its path, so its summary is partial.
  | remainder   // It's a replacement that's now finished. Its summary covers what was left to walk.
  | unreadable  // It, or a branch above it, can't be read, so its summary is partial.
  | skipped     // It, or a branch above it, is marked as skipped, so its summary is partial.

// A branch *breaks off* when it answers unreadable or gone in place of a page. This is the ending
// that it then gets.
pub type Break = Ending where it is :unreadable | :vanished

// Where a walk has got to. It's plain data, which you can save as JSON or bytes.
pub data Bookmark<K, I, S> {
  // The branches that have been entered and not left, outermost first.
  levels: List<Level<K, I, S>>,
  // The last child that was left in the innermost of those, or at the top if there are none.
  after: K?,
  // The summaries of the top-level nodes that have been left.
  total: S,
  is_finished: Bool,
  // The id of the top that the walk is in, from the first slice whose tree gave one.
  top_id: I? = none,
} where not is_finished or levels.is_empty(), "a finished walk can't have open branches"

pub Bookmark<K: Json, I: Json, S: Json> is Json
pub Bookmark<K: Bytes<For>, I: Bytes<For>, S: Bytes<For>> is Bytes

// An open branch. Its summary covers itself and the children that have been left.
pub data Level<K, I, S> { key: K, id: I, summary: S, is_replacement: Bool }

pub type BookmarkOf<T: Tree> = Bookmark<T.Key, T.Id, T.Summary>
pub type ChildOf<T: Tree> = Child<T.Key, T.Id, T.Info>
pub type EventOf<T: Tree> = Event<T.Key, T.Id, T.Info, T.Summary>

// What happened in one slice of a walk, and the bookmark for the next.
pub data Progress<T: Tree> { events: List<EventOf<T>>, bookmark: BookmarkOf<T> }

// The children of `path` weren't in ascending order, since `key` isn't above the one before it. A
// bookmark says what's done by its keys alone, so walking them would miss nodes or repeat them.
pub data OutOfOrder<K> { path: List<K>, key: K }

pub OutOfOrder<K: Shown> is Shown {
  fn text(self) -> Text {
    "the children of {@path} are out of order or repeated at {@key}"
  }
}

// A page of the children of `path` said that there were more, and had none that was wanted. Asking
// for the same page again might never end.
pub data EmptyPage<K> { path: List<K> }

pub EmptyPage<K: Shown> is Shown {
  fn text(self) -> Text {
    "a page of the children of {@path} has nothing new, and isn't the last"
  }
}

// The tree answered that the top is unreadable, or has gone. The top has no leave to say so with,
// and finishing would miss the rest silently. The same bookmark carries on once it can be read.
pub data UnreadableTop {}

pub UnreadableTop is Shown {
  fn text(self) -> Text { "the top can't be read" }
}

// How many nodes a slice may enter.
pub type Limit = Int where it >= 1

// How much work a node is, in any unit, and how much of it a slice may take on.
pub type Cost = Int where it >= 0
pub type Budget = Int where it >= 1

// Returns the bookmark of a walk that hasn't begun. `empty` is the summary of no nodes.
pub fn start<T: Tree>(_tree: T, take empty: T.Summary) -> BookmarkOf<T> {
  Bookmark { levels: [], after: none, total: empty, is_finished: false }
}

// Walks on from a bookmark until `limit` nodes have been entered, or the tree ends. Replacements
// aren't counted, so a branch that's replaced before every slice can't hold the walk up. If this
// fails, no event has happened, and the same bookmark can be tried again.
//
// With a budget, it also stops just before the first node that would take it over that. But a
// slice that hasn't yet moved the walk forward enters its next node whatever that costs. A
// replacement is charged too, and is entered even if it doesn't fit.
pub fn walk<T: Tree>(
  tree: T,
  bookmark: BookmarkOf<T>,
  limit: Limit,
  budget: Budget? = none,
) -> Progress<T> fails T.Failure | OutOfOrder<T.Key> | EmptyPage<T.Key> | WrongTop | UnreadableTop {
  // Enters and leaves pair up, and the bookmark has one level for each enter that has no leave yet.
  // A replacement is never left as `finished`, and nothing else is left as a `remainder`.
  claim if succeeds {
    open_after(open_in(bookmark), result.events) == open_in(result.bookmark)
  }

  // A slice moves on by its whole limit, unless it finishes the walk or has a budget.
  claim if succeeds {
    entered = new_paths(result.events).size
    entered == limit or (entered < limit and (result.bookmark.is_finished or budget is not none))
  }

  // No budget holds a walk up. A slice enters a new node, gets out of a branch or finishes.
  claim if succeeds {
    new_paths(result.events).size > 0
      or result.bookmark.levels.size < bookmark.levels.size
      or result.bookmark.is_finished
  }

  // Once a slice has moved, each new node that it enters fits its budget.
  claim if succeeds and budget is some(most) and tree.has_steady_costs() {
    keeps_budget(tree, result.events, most)
  }

  // It stops for its budget only where the very next event would enter a node that doesn't fit.
  claim if succeeds and budget is some(most) and tree.has_steady_costs() and tree.is_steady() {
    new_paths(result.events).size == limit
      or result.bookmark.is_finished
      or is_blocked(tree, place_in(result.bookmark), most - charged(tree, result.events))
  }

  // Only a path that's ahead is entered, and then it's behind for good.
  claim if succeeds {
    every path: List<T.Key> {
      new_paths(result.events).count_of(path) + visits_left(result.bookmark, path)
        <= visits_left(bookmark, path)
    }
  }

  // A node that keeps its path is entered once as the walk passes it, and at no other time. It's
  // missed only below a branch that the slice leaves as `unreadable` or `skipped`.
  claim if succeeds and tree.lasting() is some(node) and node.is_known(bookmark) {
    node.is_known(result.bookmark)
      and node.is_accounted_for(visits_left(bookmark, node.path), result.events, result.bookmark)
  }

  // A node is entered only as it was listed, and as a replacement only if its path's id changed.
  // It's left as `unreadable` or `skipped` only if the tree said so, of its path or one above it.
  // It's left as `finished` or a `remainder` only if it was a leaf, or the tree gave its last page.
  claim if succeeds {
    every event in result.events { is_founded(tree, bookmark, event) }
  }

  // Each leave's ending says what's now at its path.
  claim if succeeds and tree.is_steady() {
    every event in result.events { is_true_of(tree, event) }
  }

  // No slice ends inside a leaf, a marked or vanished branch, or directly in a replaced one.
  claim if succeeds and tree.is_steady() { is_current(tree, result.bookmark) }

  // The walk takes the nodes that are ahead of it in order, misses none that the tree shows, and
  // doesn't finish early.
  claim if succeeds and tree.is_steady() and not bookmark.is_finished {
    place_after(tree, place_in(bookmark), result.events) == place_in(result.bookmark)
      and if result.bookmark.is_finished { is_passed(tree, place_in(result.bookmark)) }
  }

  // Each leave has its node's own summary merged with its children's, and the bookmark has all that
  // has been merged so far.
  claim if succeeds and tree.has_pure_summaries() {
    identical(
      summaries_after(tree, summaries_in(bookmark), result.events),
      summaries_in(result.bookmark),
    )
  }

  // A walk never moves on, or finishes, in another top, and is never refused in its own.
  claim if tree.has_steady_top() and not bookmark.is_finished {
    if is_elsewhere(bookmark, tree.steady_top_id()) { fails } else { never fails WrongTop {} }
  }

  // A bookmark keeps the top's id, and takes the tree's if it has none.
  claim if succeeds and bookmark.top_id is not none { result.bookmark.top_id == bookmark.top_id }
  claim if succeeds and bookmark.top_id is none and not bookmark.is_finished {
    if tree.has_steady_top() { result.bookmark.top_id == tree.steady_top_id() }
  }

  // A finished walk stays as it is.
  claim if bookmark.is_finished {
    succeeds and result.events.is_empty() and identical(result.bookmark, bookmark)
  }

  // Good listings are never refused.
  claim if tree.is_orderly() { never fails OutOfOrder { .. } | EmptyPage { .. } }
  claim if not may_cut_off_top(tree) { never fails UnreadableTop {} }

  if bookmark.is_finished { return Progress { events: [], bookmark } }

  top_id = check_top(tree, bookmark)
  var progress = walker.run(tree, top_id, bookmark, limit, budget)
  recheck_top(tree, top_id)
  progress.bookmark.top_id = bookmark.top_id else top_id
  progress
}
