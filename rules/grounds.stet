// What a tree may say, and which events that gives grounds for.

part of rules

// Whether the tree may give a child of `path` the mark that this one has.
pub spec fn may_mark<T: Tree>(tree: T, path: [T.Key], child: ChildOf<T>) -> Bool {
  not (child.is_branch and child.is_skipped) or tree.may_cut_off(path + [child.key], :skipped)
}

// Whether the tree may list this child of `path` as a leaf, if it is one.
pub spec fn may_be_leaf<T: Tree>(tree: T, path: [T.Key], child: ChildOf<T>) -> Bool {
  child.is_branch or tree.may_finish(path + [child.key])
}

// Whether the tree may give all that this child of `path` says.
pub spec fn is_allowed_child<T: Tree>(tree: T, path: [T.Key], child: ChildOf<T>) -> Bool {
  tree.may_list(path, child) and may_mark(tree, path, child) and may_be_leaf(tree, path, child)
}

// Whether the tree may cut off the branches that this page of `path` does.
pub spec fn has_allowed_cutoffs<T: Tree>(
  tree: T,
  path: [T.Key],
  page: Page<T.Key, T.Id, T.Info>,
) -> Bool {
  if break_in(page) is some(ending) { return tree.may_cut_off(path, ending) }
  every child in page.children { may_mark(tree, path, child) }
}

// Whether the tree may finish the nodes that this page of `path` does. Those are its leaves, and
// its own branch if it's the last page. An answer of unreadable or gone finishes none.
pub spec fn has_allowed_ends<T: Tree>(
  tree: T,
  path: [T.Key],
  page: Page<T.Key, T.Id, T.Info>,
) -> Bool {
  if break_in(page) is not none { return true }

  (page.has_more or tree.may_finish(path))
    and every child in page.children { may_be_leaf(tree, path, child) }
}

// Whether the tree may finish this path, if the ending says that it did. If it's an ending that
// hides, whether the tree may give it to this path or one above it.
pub spec fn is_allowed_ending<T: Tree>(tree: T, path: [T.Key], ending: Ending) -> Bool {
  if ending is :finished | :remainder { return tree.may_finish(path) }
  not is_hiding(ending) or any depth in 1..=path.size { tree.may_cut_off(path[..depth], ending) }
}

// The child that an enter describes. An enter doesn't say whether it was marked.
pub spec fn child_in<K, I, N>(node: Enter<K, I, N>, is_skipped: Bool) -> Child<K, I, N>? {
  key = try node.path.last()
  Child { key, id: node.id, info: node.info, is_branch: node.is_branch, is_skipped }
}

// Whether the tree gave grounds for an event, in a slice that began at `bookmark`.
pub spec fn is_founded<T: Tree>(tree: T, bookmark: BookmarkOf<T>, event: EventOf<T>) -> Bool {
  match event {
    :enter(node) => {
      plain = child_in(node, is_skipped: false) else return false
      marked = child_in(node, is_skipped: true) else return false
      parent = node.path[..node.path.size - 1]
      (tree.may_list(parent, plain) or tree.may_list(parent, marked))
        and (not node.is_replacement
          or (open_id(bookmark, node.path) is some(id) and id != node.id))
    }
    :leave(node) => is_allowed_ending(tree, node.path, node.ending)
  }
}
