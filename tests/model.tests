// A plain model of one slice, for a tree that changes only between slices. It works from the sorted
// list of all the nodes, and from what an Observer had seen before the slice and after it.

import treewalk { Budget, Ending, EventOf, Limit, Progress }
import ./observer { Observer }
import ./snapshots { Live, Node, Snapshot, is_within }

pub data Slice { limit: Limit, budget: Budget?, progress: Progress<Live> }

pub fn check_slice(tree: Snapshot, slice: Slice, before: Observer, after: Observer) {
  check_enters(tree, slice, before, after)
  check_endings(tree, slice.progress.events)

  // A replaced branch is closed before any more children are entered under its path.
  for visit in after.entered[before.entered.size..] {
    expect visit.parent_id == tree.id_at(visit.path[..visit.path.size - 1])
  }

  // No slice ends inside a node that has gone, or that's marked.
  if after.open.last() is some(visit) { expect tree.id_at(visit.path) == visit.id }
  expect after.open.all(visit => not tree.marked.has(visit.path))
}

// A slice enters the next few nodes that are ahead, in order.
fn check_enters(tree: Snapshot, slice: Slice, before: Observer, after: Observer) {
  ahead = nodes_ahead(tree, before)
  due = ahead.first_items(slice.limit)
  entered = copy after.new_paths()[before.new_paths().size..]
  expect entered == due.first_items(entered.size).map(node => node.path)
  expect slice.progress.bookmark.is_finished
    == (entered.size == ahead.size and ahead.size < slice.limit)

  // It stops early only for a node that doesn't fit, and after the leaves that come before that.
  if slice.budget is some(most) {
    spent = check_charges(slice.progress, most)
    if due.get(entered.size) is some(next) {
      expect spent + next.cost() > most
      expect after.open_path() == next.path[..next.path.size - 1]
    }
  } else {
    expect entered.size == due.size
  }
}

// The nodes that the tree now has beyond the last one entered. A walk can't go back into a node
// that it has left.
fn nodes_ahead(tree: Snapshot, seen: Observer) -> List<Node> {
  reached = seen.new_paths().last() else []
  open = seen.open_path()
  left = reached.first_items(open.size + 1)
  tree.nodes
    .filter(node => is_in_reach(tree, node.path) and node.path > reached)
    .filter(node => open == reached or not is_within(node.path, left))
}

// Whether no branch above this path keeps a walk from it.
fn is_in_reach(tree: Snapshot, path: [Int]) -> Bool {
  for depth in 1..path.size {
    if tree.marked.has(path[..depth]) or not tree.can_list(path[..depth], path[depth]) {
      return false
    }
  }

  true
}

// Checks that a slice entered a new node that didn't fit only if it hadn't yet moved, and that it
// did move. Returns the cost of all that it entered.
fn check_charges(progress: Progress<Live>, budget: Budget) -> Int {
  var spent = 0, has_moved = false
  for event in progress.events {
    match event {
      :enter(node) => {
        spent += node.info.cost()
        if node.is_replacement { continue }
        expect spent <= budget or not has_moved
        has_moved = true
      }
      :leave(node) => if node.ending is not :replaced { has_moved = true }
    }
  }

  expect has_moved or progress.bookmark.is_finished
  spent
}

// The ending that this path imposes, if it's a branch's and it's looked at from the key `lowest`
// on.
fn cutoff_from(tree: Snapshot, path: [Int], lowest: Int) -> Ending? {
  if not tree.has_branch(path) { return none }
  if tree.marked.has(path) { return :skipped }
  page = tree.list(path, :at(lowest))
  if page.is_unreadable { :unreadable } else if page.is_gone { :vanished } else { none }
}

// The ending of the first branch that's cut off on the way to this path, from the outside in.
fn cutoff_above(tree: Snapshot, path: [Int]) -> Ending? {
  for depth in 1..path.size {
    if cutoff_from(tree, path[..depth], path[depth]) is some(ending) { return ending }
  }

  none
}

fn check_endings(tree: Snapshot, events: [EventOf<Live>]) {
  for event in events {
    match event {
      :enter(node) => expect tree.nodes.has(node.info)
      :leave(node) if cutoff_above(tree, node.path) is some(ending) => expect node.ending == ending
      :leave(node) => match tree.id_at(node.path) {
        none => expect node.ending is :vanished
        some(id) if id != node.id => expect node.ending is :replaced
        _ if cutoff_from(tree, node.path, Int.max_value()) is some(ending) =>
          expect node.ending == ending
        else => expect node.ending is :finished | :remainder
      }
    }
  }
}
