// What a slice is charged, and where it has to stop.

part of rules

// Whether one of these events does more than swap a branch for its replacement.
pub spec fn has_move<K, I, N, S>(events: [Event<K, I, N, S>]) -> Bool {
  any event in events {
    (event is :enter(entered) and not entered.is_replacement)
      or (event is :leave(left) and left.ending is not :replaced)
  }
}

// The cost of all the nodes that these events enter, including replacements.
pub spec fn charged<T: Tree>(tree: T, events: [EventOf<T>]) -> Int {
  event = events.last() else return 0
  earlier = charged(tree, events[..events.size - 1])
  if event is :enter(node) { earlier + tree.steady_cost(node.path, node.info) } else { earlier }
}

// Whether these events are within the budget after each enter, unless it's of a replacement or
// nothing before it was a move.
pub spec fn keeps_budget<T: Tree>(tree: T, events: [EventOf<T>], budget: Int) -> Bool {
  event = events.last() else return true
  earlier = events[..events.size - 1]
  keeps_budget(tree, earlier, budget)
    and if event is :enter(node) and not node.is_replacement and has_move(earlier) {
      charged(tree, events) <= budget
    }
}

// Whether a steady tree has another child in this place's branch, and the next one costs more than
// `room`.
pub spec fn is_blocked<T: Tree>(tree: T, place: Place<T.Key>, room: Int) -> Bool {
  not is_passed(tree, place) and every key: T.Key {
    if is_next(tree, place, key) and child_of(tree, place.branch, key) is some(child) {
      tree.steady_cost(place.branch + [key], child.info) > room
    }
  }
}
