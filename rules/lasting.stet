// A node that keeps its path, and so has to be entered exactly once.

part of rules

// A node that keeps its path and its id throughout a walk. The branches above it may be replaced,
// marked or unreadable.
pub data Lasting<K, I> { path: List<K>, id: I }

// Whether the child of `branch` that has the right key is this node, or a branch above it.
pub spec fn Lasting.fits<K, I: Equal, N>(self, branch: [K], child: Child<K, I, N>) -> Bool {
  if @path.size == branch.size + 1 { child.id == @id } else { child.is_branch }
}

// Whether these children of `branch` lead to this node, or stop short of it with more to come.
pub spec fn Lasting.is_offered<K: Ordered, I: Equal, N>(
  self,
  branch: [K],
  children: [Child<K, I, N>],
  has_more: Bool,
) -> Bool {
  key = @path.get(branch.size) else return true
  (every child in children {
    if child.key == key { @fits(branch, child) }
  })
    and ((any child in children { child.key == key })
      or (has_more and every child in children { child.key < key }))
}

// Whether these events, and a walk on from the bookmark after them, enter this node as often as was
// `due`. If they don't, they never enter it, and they report that it's hidden.
pub spec fn Lasting.is_accounted_for<K: Ordered, I, N, S>(
  self,
  due: Int,
  events: [Event<K, I, N, S>],
  bookmark: Bookmark<K, I, S>,
) -> Bool {
  visits = entered_paths(events).count_of(@path) + visits_left(bookmark, @path)
  visits == due or (visits == 0 and is_hidden(@path, events))
}

// Whether the bookmark has this node's id, if it has its path open. A new bookmark does.
pub spec fn Lasting.is_known<K: Equal, I: Equal, S>(self, bookmark: Bookmark<K, I, S>) -> Bool {
  open = open_in(bookmark)
  depth = @path.size
  if 0 < depth <= open.keys.size and open.keys[..depth] == @path {
    open.visits[depth - 1].id == @id
  } else {
    true
  }
}
