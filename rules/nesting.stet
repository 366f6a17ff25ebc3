// Which nodes are open, and how enters and leaves pair up.

part of rules

// A list holds an id inside this record, since an id may be `()`, and the prover can't follow a
// `map` to that. A program that imports the package proves it for its own types.
pub spec data Visit<I> { id: I, is_replacement: Bool }

// The nodes that have been entered and not left, outermost first.
pub spec data Open<K, I> { keys: List<K>, visits: List<Visit<I>> }

pub spec fn open_in<K, I, S>(bookmark: Bookmark<K, I, S>) -> Open<K, I> {
  Open {
    keys: bookmark.levels.map(level => level.key),
    visits: bookmark.levels.map(level => Visit {
      id: level.id,
      is_replacement: level.is_replacement,
    }),
  }
}

// The id of the node that's open at this path, if there is one.
pub spec fn open_id<K: Equal, I, S>(bookmark: Bookmark<K, I, S>, path: [K]) -> I? {
  open = open_in(bookmark)
  if 0 < path.size <= open.keys.size and open.keys[..path.size] == path {
    open.visits[path.size - 1].id
  } else {
    none
  }
}

// What's open after these events. It's none if one of them enters anything but a child of the
// innermost open node, or leaves anything but that node. It's also none if a replacement is left as
// `finished`, or any other node as a `remainder`.
pub spec fn open_after<K: Equal, I: Equal, N, S>(
  first: Open<K, I>,
  events: [Event<K, I, N, S>],
) -> Open<K, I>? {
  event = events.last() else return first
  open = try open_after(first, events[..events.size - 1])
  depth = open.keys.size
  match event {
    :enter(node) => {
      if node.path.size != depth + 1 or node.path[..depth] != open.keys { return none }
      Open {
        keys: node.path,
        visits: open.visits + [Visit { id: node.id, is_replacement: node.is_replacement }],
      }
    }
    :leave(node) => {
      visit = try open.visits.last()
      if depth == 0 or node.path != open.keys or visit.id != node.id { return none }
      if node.ending is :finished and visit.is_replacement { return none }
      if node.ending is :remainder and not visit.is_replacement { return none }

      Open { keys: open.keys[..depth - 1], visits: open.visits[..open.visits.size - 1] }
    }
  }
}

// The paths that these events enter.
pub spec fn entered_paths<K, I, N, S>(events: [Event<K, I, N, S>]) -> [[K]] {
  event = events.last() else return []
  earlier = entered_paths(events[..events.size - 1])
  if event is :enter(node) { earlier + [node.path] } else { earlier }
}

// The paths that these events enter, apart from those of replacements.
pub spec fn new_paths<K, I, N, S>(events: [Event<K, I, N, S>]) -> [[K]] {
  event = events.last() else return []
  earlier = new_paths(events[..events.size - 1])
  if event is :enter(node) and not node.is_replacement { earlier + [node.path] } else { earlier }
}
