// What a tree that stays as it is during a slice shows, and the way through it.

part of rules

// Whether this path is the top of a steady tree, or leads down from there through unmarked branches
// alone.
pub spec fn is_branch_at<T: Tree>(tree: T, path: [T.Key]) -> Bool {
  key = path.last() else return true
  parent = path[..path.size - 1]
  is_branch_at(tree, parent)
    and tree.child_at(parent, key) is some(child)
    and child.is_branch
    and not child.is_skipped
}

// A steady tree shows nothing below a leaf, a marked branch or a path that's missing.
pub spec fn child_of<T: Tree>(tree: T, path: [T.Key], key: T.Key) -> ChildOf<T>? {
  if is_branch_at(tree, path) { tree.child_at(path, key) } else { none }
}

pub spec fn node_at<T: Tree>(tree: T, path: [T.Key]) -> ChildOf<T>? {
  key = try path.last()
  child_of(tree, path[..path.size - 1], key)
}

// Whether a page has only a steady tree's children, and passes over none that was asked for. A
// branch that breaks off has no last page, and says why once it has no more to give.
pub spec fn is_true_page<T: Tree>(
  tree: T,
  path: [T.Key],
  from: From<T.Key>,
  page: Page<T.Key, T.Id, T.Info>,
) -> Bool {
  if break_in(page) is some(ending) {
    return tree.break_at(path) == ending and every key: T.Key {
      if is_wanted(key, from) { tree.child_at(path, key) is none }
    }
  }

  (page.has_more or tree.break_at(path) is none)
    and (every child in page.children { identical(tree.child_at(path, child.key), child) })
    and every key: T.Key {
      if tree.child_at(path, key) is not none and is_wanted(key, from) {
        reaches(page.children, page.has_more, key)
      }
    }
}

// Whether a steady tree has no more children in this place's branch.
pub spec fn is_passed<T: Tree>(tree: T, place: Place<T.Key>) -> Bool {
  every key: T.Key {
    if is_beyond(key, place.after) { child_of(tree, place.branch, key) is none }
  }
}

// Whether this key is beyond a place, and a steady tree has no child in between.
pub spec fn is_next<T: Tree>(tree: T, place: Place<T.Key>, next: T.Key) -> Bool {
  is_beyond(next, place.after) and every key: T.Key {
    if is_beyond(key, place.after) and key < next { child_of(tree, place.branch, key) is none }
  }
}

// Where a walk of a steady tree is after these events. It's none if one of them enters anything but
// the next child, or leaves a branch that has more. Swapping a branch for its replacement doesn't
// move the walk.
pub spec fn place_after<T: Tree>(
  tree: T,
  first: Place<T.Key>,
  events: [EventOf<T>],
) -> Place<T.Key>? {
  event = events.last() else return first
  place = try place_after(tree, first, events[..events.size - 1])
  match event {
    :enter(node) => {
      if node.is_replacement { return place }
      key = try node.path.last()
      if node.path != place.branch + [key] or not is_next(tree, place, key) { return none }
      Place { branch: node.path, after: none }
    }
    :leave(node) => {
      if node.ending is :replaced { return place }
      key = try node.path.last()
      if node.path != place.branch or not is_passed(tree, place) { return none }
      Place { branch: node.path[..node.path.size - 1], after: key }
    }
  }
}

// Whether a bookmark's path leads through a steady tree's unmarked branches alone, and the
// innermost of them is the very node that's open there.
pub spec fn is_current<T: Tree>(tree: T, bookmark: BookmarkOf<T>) -> Bool {
  level = bookmark.levels.last() else return true
  path = open_in(bookmark).keys
  is_branch_at(tree, path) and node_at(tree, path) is some(node) and node.id == level.id
}
