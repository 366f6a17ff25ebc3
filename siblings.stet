// Reads the children of one branch during a slice, asking the tree for a page only when needed.

import ./treewalk { ChildOf, EmptyPage, From, OutOfOrder, Page, Tree }

pub type Siblings<T: Tree> {
  // The children that have been listed and not yet passed, with the next one last.
  waiting: List<ChildOf<T>>,
  has_more: Bool,
}

pub fn Siblings.unread() -> Siblings<T> { Siblings { waiting: [], has_more: true } }

pub fn Siblings.below(node: ChildOf<T>) -> Siblings<T> {
  Siblings { waiting: [], has_more: node.is_branch }
}

// Removes and returns the child that has this key, if there is one, and passes those before it.
pub fn Siblings.find(edit self, tree: T, path: [T.Key], key: T.Key) -> ChildOf<T>? {
  claim if succeeds and result is some(child) { child.key == key }

  @seek(tree, path, :at(key))
  if @waiting.last() is some(child) and child.key == key { @waiting.pop() } else { none }
}

// Removes and returns the first child whose key is beyond `after`.
pub fn Siblings.next_after(edit self, tree: T, path: [T.Key], after: T.Key?) -> ChildOf<T>? {
  claim if succeeds and result is some(child) and after is some(key) { child.key > key }

  @seek(tree, path, if after is some(key) { :after(key) } else { :first })
  @waiting.pop()
}

// Makes the first child that `from` includes the next one, or leaves none waiting if there's none.
fn Siblings.seek(edit self, tree: T, path: [T.Key], from: From<T.Key>) {
  @skip_to(from)
  if not @waiting.is_empty() or not @has_more { return }

  Page { children, has_more } = take tree.children(path, from)
  for at in 1..children.size {
    key = children[at].key
    if key <= children[at - 1].key { fail OutOfOrder<T.Key> { path, key } }
  }

  @waiting = children
  @waiting.reverse()
  @has_more = has_more
  @skip_to(from)
  if @waiting.is_empty() and @has_more { fail EmptyPage<T.Key> { path } }
}

fn Siblings.skip_to(edit self, from: From<T.Key>) {
  while @waiting.last() is some(child) and not from.includes(child.key) { _ = @waiting.pop() }
}
