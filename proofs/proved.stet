// Lemmas about whole walks.

part of proved

proof fn slices_join(
  first: Open<Text, Int>,
  earlier: [EventOf<AnyTree>],
  later: [EventOf<AnyTree>],
) {
  claim entered_paths(earlier + later) == entered_paths(earlier) + entered_paths(later)
  claim new_paths(earlier + later) == new_paths(earlier) + new_paths(later)
  claim every path: List<Text> {
    is_hidden(path, earlier + later) == (is_hidden(path, earlier) or is_hidden(path, later))
  }

  claim if open_after(first, earlier) is some(open) {
    open_after(first, earlier + later) == open_after(open, later)
  }

  if later.size > 0 { slices_join(first, earlier, later[..later.size - 1]) }
}

proof fn summaries_join(
  tree: AnyTree,
  first: [Partial<Int>],
  earlier: [EventOf<AnyTree>],
  later: [EventOf<AnyTree>],
) {
  claim if summaries_after(tree, first, earlier) is some(summaries) {
    summaries_after(tree, first, earlier + later) == summaries_after(tree, summaries, later)
  }

  if later.size > 0 {
    summaries_join(tree, first, earlier, later[..later.size - 1])
  }
}

proof fn places_join(
  tree: AnyTree,
  first: Place<Text>,
  earlier: [EventOf<AnyTree>],
  later: [EventOf<AnyTree>],
) {
  claim if place_after(tree, first, earlier) is some(place) {
    place_after(tree, first, earlier + later) == place_after(tree, place, later)
  }

  if later.size > 0 { places_join(tree, first, earlier, later[..later.size - 1]) }
}

// In a tree that never changes, each open node is still there.
proof fn open_nodes_are_present(tree: AnyTree, events: [EventOf<AnyTree>]) {
  require every event in events { is_true_of(tree, event) }
  claim if open_after(nothing(), events) is some(open) {
    open.visits.size == open.keys.size and every depth in 1..=open.keys.size {
      node_at(tree, open.keys[..depth])?.id == open.visits[depth - 1].id
    }
  }

  if events.size > 0 { open_nodes_are_present(tree, events[..events.size - 1]) }
}

// So if there's no replacement, every leave is `finished` or as the tree asked.
proof fn leaves_are_ordinary(tree: AnyTree, events: [EventOf<AnyTree>]) {
  require open_after(nothing(), events) is not none
  require every event in events { is_true_of(tree, event) }
  require every event in events {
    if event is :enter(node) { not node.is_replacement }
  }

  claim every event in events { is_ordinary(tree, event) }
  claim open_after(nothing(), events) is some(open)
    and every visit in open.visits { not visit.is_replacement }

  if events.size > 0 {
    leaves_are_ordinary(tree, events[..events.size - 1])
    open_nodes_are_present(tree, events[..events.size - 1])
  }
}

// Whether a walk of a tree that never changes may begin with these events.
spec fn may_begin(tree: AnyTree, events: [EventOf<AnyTree>]) -> Bool {
  open_after(nothing(), events) is not none
    and summaries_after(tree, zero(), events) is not none
    and place_after(tree, top(), events) is not none
    and every event in events { is_true_of(tree, event) and is_ordinary(tree, event) }
}

spec fn is_complete(tree: AnyTree, events: [EventOf<AnyTree>]) -> Bool {
  place_after(tree, top(), events) is some(place)
    and place.branch.is_empty()
    and is_passed(tree, place)
}

proof fn prefix_may_begin(tree: AnyTree, events: [EventOf<AnyTree>], size: Int) {
  require may_begin(tree, events), 0 <= size <= events.size
  claim may_begin(tree, events[..size])

  if size < events.size { prefix_may_begin(tree, events[..events.size - 1], size) }
}

// The rules leave no choice of the next event.
proof fn next_event_is_fixed(tree: AnyTree, one: [EventOf<AnyTree>], other: [EventOf<AnyTree>]) {
  require one.size == other.size, one.size > 0, one[..one.size - 1] == other[..other.size - 1]
  require may_begin(tree, one), may_begin(tree, other)
  claim one == other
}

proof fn prefixes_agree(
  tree: AnyTree,
  one: [EventOf<AnyTree>],
  other: [EventOf<AnyTree>],
  size: Int,
) {
  require may_begin(tree, one), may_begin(tree, other), 0 <= size <= min(one.size, other.size)
  claim one[..size] == other[..size]

  if size > 0 {
    prefixes_agree(tree, one, other, size - 1)

    // Both prefixes keep the rules.
    prefix_may_begin(tree, one, size)
    prefix_may_begin(tree, other, size)

    // They agree before their last event, so they agree on that too.
    next_event_is_fixed(tree, one[..size], other[..size])
  }
}

// No event can follow the end of a walk.
proof fn end_is_final(tree: AnyTree, events: [EventOf<AnyTree>], size: Int) {
  require may_begin(tree, events), 0 <= size <= events.size, is_complete(tree, events[..size])
  claim size == events.size
}

proof fn whole_walks_agree(tree: AnyTree, one: [EventOf<AnyTree>], other: [EventOf<AnyTree>]) {
  require may_begin(tree, one), is_complete(tree, one)
  require may_begin(tree, other), is_complete(tree, other)
  claim one == other

  prefixes_agree(tree, one, other, min(one.size, other.size))
  if one.size <= other.size {
    end_is_final(tree, other, one.size)
  } else {
    end_is_final(tree, one, other.size)
  }
}
