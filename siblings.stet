// Reads the children of one branch during a slice, asking the tree for them only when needed.

import ./treewalk { ChildOf, Tree }

pub type Siblings<T: Tree> {
  // The children that have been listed and not yet passed, with the next one last.
  waiting: List<ChildOf<T>>,
  has_more: Bool,
}

pub fn Siblings.unread() -> Siblings<T> { Siblings { waiting: [], has_more: true } }

// Removes and returns the first child whose key is beyond `after`.
pub fn Siblings.next_after(edit self, tree: T, path: [T.Key], after: T.Key?) -> ChildOf<T>? {
  if @has_more {
    @waiting = tree.children(path)
    @waiting.reverse()
    @has_more = false
  }

  while @waiting.pop() is some(child) {
    if after is some(key) and child.key <= key { continue }
    return child
  }

  none
}
