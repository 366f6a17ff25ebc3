// The terms that the package's claims are written in. None of this is compiled.

pub module

import ./treewalk { Bookmark, Event }

// The nodes that have been entered and not left, outermost first.
pub spec data Open<K, I> { keys: List<K>, ids: List<I> }

pub spec fn open_in<K, I, S>(bookmark: Bookmark<K, I, S>) -> Open<K, I> {
  Open {
    keys: bookmark.levels.map(level => level.key),
    ids: bookmark.levels.map(level => level.id),
  }
}

// What's open after these events. It's none if one of them enters anything but a child of the
// innermost open node, or leaves anything but that node.
pub spec fn open_after<K: Equal, I: Equal, N, S>(
  first: Open<K, I>,
  events: [Event<K, I, N, S>],
) -> Open<K, I>? {
  event = events.last() else return first
  open = try open_after(first, events[..events.size - 1])
  depth = open.keys.size
  match event {
    :enter(node) => {
      if node.path.size != depth + 1 or node.path[..depth] != open.keys { return none }
      Open { keys: node.path, ids: open.ids + [node.id] }
    }
    :leave(node) => {
      if depth == 0 or node.path != open.keys or open.ids.last() != node.id { return none }
      Open { keys: open.keys[..depth - 1], ids: open.ids[..open.ids.size - 1] }
    }
  }
}

// The path that an event enters, unless it's that of a replacement.
pub spec fn is_new<K, I, N, S>(event: Event<K, I, N, S>) -> Bool {
  event is :enter(node) and not node.is_replacement
}
