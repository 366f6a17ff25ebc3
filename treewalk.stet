// Walks a large hierarchy in slices from a small saved bookmark.
//
// Describe your hierarchy as a Tree, make a Bookmark with `start`, and call `walk` until the
// bookmark that it returns is finished. The walk is depth first, and takes children in key order.

pub module

import ./siblings { Siblings }

// A hierarchy to walk. A path is the list of keys that leads from the top to a node. The top
// itself, whose path is empty, isn't a node and has no events.
pub trait Tree {
  // Names a child among its siblings, and puts it in order.
  type Key: Ordered + Copy + Owned

  // Tells a node from another one that later takes its path, as an inode number does.
  type Id: Equal + Copy + Owned

  // Anything else that a listing knows about a node, such as its size. It's never saved.
  type Info: Copy + Owned

  // What you want to know about a node together with everything below it.
  type Summary: Copy + Owned

  type Failure

  // Lists the present children of a branch, or of the top, in ascending order of key.
  children(self, path: [Self.Key]) -> List<Child<Self.Key, Self.Id, Self.Info>> fails Self.Failure

  // Returns the summary of a node by itself. It's called when the node is entered.
  summarize(self, path: [Self.Key], info: Self.Info) -> Self.Summary fails Self.Failure

  // Adds a child's summary to its parent's. It's called when the child is left.
  merge(self, edit parent: Self.Summary, child: Self.Summary, ending: Ending)
}

// A node, as its parent lists it. The walk asks only a branch for its children.
pub data Child<K, I, N> { key: K, id: I, info: N, is_branch: Bool }

pub type Event<K, I, N, S> = enter(Enter<K, I, N>) | leave(Leave<K, I, S>)

pub data Enter<K, I, N> { path: List<K>, id: I, info: N, is_branch: Bool }

// The summary covers the node and all that was walked below it.
pub data Leave<K, I, S> { path: List<K>, id: I, ending: Ending, summary: S }

// Why a node was left.
pub type Ending =
  | finished  // The walk reached the end of its children.
  | vanished  // Nothing has its path any more, so its summary is partial.

// Where a walk has got to.
pub data Bookmark<K, I, S> {
  // The branches that have been entered and not left, outermost first.
  levels: List<Level<K, I, S>>,
  // The last child that was left in the innermost of those, or at the top if there are none.
  after: K?,
  // The summaries of the top-level nodes that have been left.
  total: S,
  is_finished: Bool,
}

// An open branch. Its summary covers itself and the children that have been left.
pub data Level<K, I, S> { key: K, id: I, summary: S }

pub type BookmarkOf<T: Tree> = Bookmark<T.Key, T.Id, T.Summary>
pub type ChildOf<T: Tree> = Child<T.Key, T.Id, T.Info>
pub type EventOf<T: Tree> = Event<T.Key, T.Id, T.Info, T.Summary>

// What happened in one slice of a walk, and the bookmark for the next.
pub data Progress<T: Tree> { events: List<EventOf<T>>, bookmark: BookmarkOf<T> }

// How many nodes a slice may enter.
pub type Limit = Int where it >= 1

// Returns the bookmark of a walk that hasn't begun. `empty` is the summary of no nodes.
pub fn start<T: Tree>(_tree: T, take empty: T.Summary) -> BookmarkOf<T> {
  Bookmark { levels: [], after: none, total: empty, is_finished: false }
}

// Walks on from a bookmark until `limit` nodes have been entered, or the tree ends. If it fails,
// no event has happened, and the same bookmark can be tried again.
pub fn walk<T: Tree>(tree: T, bookmark: BookmarkOf<T>, limit: Limit) -> Progress<T>
    fails T.Failure {
  if bookmark.is_finished { return Progress { events: [], bookmark } }

  var walker = Walker<T> {
    bookmark,
    path: bookmark.levels.map(level => level.key),
    unvisited: [Siblings<T>.unread()],
    events: [],
  }

  walker.check_path(tree)

  var entered = 0
  while entered < limit and not walker.bookmark.is_finished {
    if walker.step(tree) { entered += 1 }
  }

  Progress { events: take walker.events, bookmark: take walker.bookmark }
}

// The state of one slice.
type Walker<T: Tree> {
  bookmark: BookmarkOf<T>,
  // The keys of the bookmark's levels.
  path: List<T.Key>,
  // The children of the top, and then those of each level.
  unvisited: List<Siblings<T>>,
  events: List<EventOf<T>>,
}

// Looks for the saved path in the present tree, and leaves the branches that are no longer there.
fn Walker.check_path(edit self, tree: T) {
  for depth, key in @path {
    node = @unvisited[depth].find(tree, @path[..depth], key) else break
    @unvisited.push(Siblings<T>.below(node))
  }

  while @path.size >= @unvisited.size { @leave(tree, :vanished) }
}

// Goes to the next child of the innermost branch, or out of that branch if it has no more. Returns
// true if it entered a node.
fn Walker.step(edit self, tree: T) -> Bool {
  if @unvisited[@path.size].next_after(tree, @path, @bookmark.after) is some(child) {
    @enter(tree, child)
    if child.is_branch { @unvisited.push(Siblings<T>.unread()) } else { @leave(tree, :finished) }
    return true
  }

  if @path.is_empty() {
    @bookmark.is_finished = true
  } else {
    _ = @unvisited.pop()
    @leave(tree, :finished)
  }

  false
}

fn Walker.enter(edit self, tree: T, child: ChildOf<T>) {
  @path.push(child.key)
  summary = tree.summarize(@path, child.info)
  @bookmark.levels.push(Level { key: child.key, id: child.id, summary })
  @bookmark.after = none
  @events.push(:enter(Enter {
    path: @path,
    id: child.id,
    info: child.info,
    is_branch: child.is_branch,
  }))
}

fn Walker.leave(edit self, tree: T, ending: Ending) {
  level = @bookmark.levels.pop() else panic("only an open node is left")
  if edit @bookmark.levels.last() is some(parent) {
    tree.merge(edit parent.summary, level.summary, ending)
  } else {
    tree.merge(edit @bookmark.total, level.summary, ending)
  }

  @events.push(:leave(Leave { path: @path, id: level.id, ending, summary: level.summary }))
  @bookmark.after = @path.pop()
}
