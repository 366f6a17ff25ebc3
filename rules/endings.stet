// Which ending each leave should have, in a steady tree.

part of rules

// How a steady tree cuts off the branch at this path, if it does.
pub spec fn cutoff_at<T: Tree>(tree: T, path: [T.Key]) -> Ending? {
  node = try node_at(tree, path)
  if not node.is_branch { return none }
  if node.is_skipped { return :skipped }
  tree.break_at(path)
}

// The ending for a path at which a steady tree shows nothing. It has vanished, unless the last
// branch on the way to it is cut off before it.
pub spec fn ending_of_missing<T: Tree>(tree: T, path: [T.Key]) -> Ending {
  key = path.last() else return :vanished
  parent = path[..path.size - 1]
  if node_at(tree, parent) is none { return ending_of_missing(tree, parent) }
  if not is_passed(tree, Place { branch: parent, after: key }) { return :vanished }
  cutoff_at(tree, parent) else :vanished
}

// Whether a node with this id may be left with this ending, given what's now at its path.
pub spec fn is_ending_for<T: Tree>(tree: T, path: [T.Key], id: T.Id, ending: Ending) -> Bool {
  now = node_at(tree, path) else return ending == ending_of_missing(tree, path)
  if now.id != id { return ending is :replaced }
  if cutoff_at(tree, path) is some(cutoff) { return ending == cutoff }
  ending is :finished | :remainder
}

// Whether an event agrees with what a steady tree has at its path.
pub spec fn is_true_of<T: Tree>(tree: T, event: EventOf<T>) -> Bool {
  match event {
    :enter(node) => {
      now = node_at(tree, node.path) else return false
      identical(child_in(node, now.is_skipped), now)
    }
    :leave(node) => is_ending_for(tree, node.path, node.id, node.ending)
  }
}
