// The terms that the package's claims are written in. None of this is compiled.

pub module

import ./treewalk { Bookmark, Event }

// The nodes that have been entered and not left, outermost first.
pub spec data Open<K, I> { keys: List<K>, ids: List<I> }

pub spec fn open_in<K, I, S>(bookmark: Bookmark<K, I, S>) -> Open<K, I> {
  Open {
    keys: bookmark.levels.map(level => level.key),
    ids: bookmark.levels.map(level => level.id),
  }
}

// What's open after these events. It's none if one of them enters anything but a child of the
// innermost open node, or leaves anything but that node.
pub spec fn open_after<K: Equal, I: Equal, N, S>(
  first: Open<K, I>,
  events: [Event<K, I, N, S>],
) -> Open<K, I>? {
  event = events.last() else return first
  open = try open_after(first, events[..events.size - 1])
  depth = open.keys.size
  match event {
    :enter(node) => {
      if node.path.size != depth + 1 or node.path[..depth] != open.keys { return none }
      Open { keys: node.path, ids: open.ids + [node.id] }
    }
    :leave(node) => {
      if depth == 0 or node.path != open.keys or open.ids.last() != node.id { return none }
      Open { keys: open.keys[..depth - 1], ids: open.ids[..open.ids.size - 1] }
    }
  }
}

// The paths that these events enter, apart from those of replacements.
pub spec fn new_paths<K, I, N, S>(events: [Event<K, I, N, S>]) -> [[K]] {
  event = events.last() else return []
  earlier = new_paths(events[..events.size - 1])
  if event is :enter(node) and not node.is_replacement { earlier + [node.path] } else { earlier }
}

// Whether `path` leads to something below `branch`.
pub spec fn is_below<K: Equal>(path: [K], branch: [K]) -> Bool {
  path.size > branch.size and path[..branch.size] == branch
}

// Whether a walk that's in `branch`, and has passed its children up to `after`, has yet to come to
// `path`.
pub spec fn is_ahead<K: Ordered>(path: [K], branch: [K], after: K?) -> Bool {
  if is_below(path, branch) {
    return if after is some(key) { path[branch.size] > key } else { true }
  }

  branch.size > 0 and is_ahead(path, branch[..branch.size - 1], branch[branch.size - 1])
}

// How many more times a walk from this bookmark may enter `path`.
pub spec fn visits_left<K: Ordered, I, S>(bookmark: Bookmark<K, I, S>, path: [K]) -> Int {
  if not bookmark.is_finished and is_ahead(path, open_in(bookmark).keys, bookmark.after) {
    1
  } else {
    0
  }
}
