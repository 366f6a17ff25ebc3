// Reads the children of one branch during a slice, asking the tree for them only when needed.

import ./treewalk { ChildOf, OutOfOrder, Tree }

pub type Siblings<T: Tree> {
  // The children that have been listed and not yet passed, with the next one last.
  waiting: List<ChildOf<T>>,
  has_more: Bool,
}

pub fn Siblings.unread() -> Siblings<T> { Siblings { waiting: [], has_more: true } }

pub fn Siblings.below(node: ChildOf<T>) -> Siblings<T> {
  Siblings { waiting: [], has_more: node.is_branch }
}

// Returns the child that has this key, if there is one, and passes those before it.
pub fn Siblings.find(edit self, tree: T, path: [T.Key], key: T.Key) -> ChildOf<T>? {
  if @has_more { @fetch(tree, path) }
  while @waiting.last() is some(child) and child.key <= key {
    if child.key == key { return @waiting.pop() }
    _ = @waiting.pop()
  }

  none
}

// Removes and returns the first child whose key is beyond `after`.
pub fn Siblings.next_after(edit self, tree: T, path: [T.Key], after: T.Key?) -> ChildOf<T>? {
  if @has_more { @fetch(tree, path) }
  while @waiting.pop() is some(child) {
    if after is some(key) and child.key <= key { continue }
    return child
  }

  none
}

fn Siblings.fetch(edit self, tree: T, path: [T.Key]) {
  children = tree.children(path)
  for at in 1..children.size {
    key = children[at].key
    if key <= children[at - 1].key { fail OutOfOrder<T.Key> { path, key } }
  }

  @waiting = children
  @waiting.reverse()
  @has_more = false
}
