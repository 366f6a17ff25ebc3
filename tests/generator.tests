// Makes random trees, changes and budgets for the histories.

import random
import treewalk { Budget }
import ./snapshots { BreakFrom, Node, Route, Snapshot, is_within }

// Keys and ids have few values, so that a path or an id often comes back.
fn grow(edit tree: Snapshot, parent: [Int], edit rng: random.Rng) {
  for key in 0..3 {
    path = copy parent + [key]
    if tree.id_at(path) is not none or rng.below(4) == 0 { continue }

    is_branch = path.size < 4 and rng.below(4) > 0
    tree.nodes.push(Node { path, id: rng.below(2), is_branch })
    if is_branch { grow(edit tree, path, edit rng) }
  }
}

// Half of the changes are to the path that the walk is on, where they matter most.
pub fn change(edit tree: Snapshot, open: [Int], edit rng: random.Rng) {
  path = if not open.is_empty() and rng.below(2) == 0 {
    copy open[..1 + rng.below(open.size)]
  } else {
    copy rng.choice(tree.nodes)?.path else [0]
  }

  if tree.has_cutoffs and rng.below(2) == 0 {
    change_cutoff(edit tree, path[..1 + rng.below(path.size)], edit rng)
  }

  if tree.has_cutoffs and rng.below(3) == 0 { return }

  depth = path.size - 1
  match rng.below(8) {
    0 => tree.nodes.retain(node => not is_within(node.path, path))
    1 | 2 => for edit node in tree.nodes {
      if node.path == path { node.id = rng.below(3) }
    }
    3 => for edit node in tree.nodes {
      if is_within(node.path, path) { node.id = rng.below(3) }
    }
    4 => {
      renamed = copy path[..depth] + [rng.below(4)]
      if renamed != path { tree.nodes.retain(node => not is_within(node.path, renamed)) }
      for edit node in tree.nodes {
        if is_within(node.path, path) { node.path[depth] = renamed[depth] }
      }
    }
    5 => {
      tree.nodes.retain(node => node.path == path or not is_within(node.path, path))
      for edit node in tree.nodes {
        if node.path == path { node.is_branch = not node.is_branch }
      }
    }
    else => if depth == 0 or tree.has_branch(path[..depth]) {
      grow(edit tree, path[..depth], edit rng)
    }
  }

  tree.nodes.sort_by(node => node.path[..])
}

fn change_cutoff(edit tree: Snapshot, path: Route, edit rng: random.Rng) {
  match rng.below(5) {
    0 => tree.marked.add(path)
    1 => tree.breaks[path] = BreakFrom { key: 0, ending: :unreadable }
    2 => tree.breaks[path] = BreakFrom { key: rng.below(4), ending: :unreadable }
    3 => tree.breaks[path] = BreakFrom { key: rng.below(4), ending: :vanished }
    else => {
      tree.marked.retain(other => not is_within(other, path))
      tree.breaks.retain((other, _) => not is_within(other, path))
    }
  }
}

pub fn random_tree(edit rng: random.Rng) -> Snapshot {
  var tree = Snapshot { nodes: [], page_size: 1 + rng.below(4), has_cutoffs: each(false, true) }
  tree.reports_missing = rng.below(2) == 0
  grow(edit tree, [], edit rng)
  for node in copy tree.nodes {
    if tree.has_cutoffs and rng.below(6) == 0 { change_cutoff(edit tree, node.path, edit rng) }
  }

  tree
}

// A quarter of the slices have none, even in a walk that has budgets.
pub fn random_budget(has_budgets: Bool, edit rng: random.Rng) -> Budget? {
  if has_budgets and rng.below(4) > 0 { 1 + rng.below(6) } else { none }
}
