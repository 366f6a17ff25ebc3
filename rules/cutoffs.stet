// Branches whose children aren't all listed, and the paths that this hides.

part of rules

// A branch is *cut off* when it's marked or breaks off, so that the rest of its children won't be
// listed. It then has one of these endings.
pub spec fn is_cutoff(ending: Ending) -> Bool { ending is :unreadable | :vanished | :skipped }

// Whether this ending *hides* the rest of a branch, which may still be there. So every cutoff does,
// except that of a branch which has gone.
pub spec fn is_hiding(ending: Ending?) -> Bool { ending is some(:unreadable | :skipped) }

// Whether these events leave a path above this one with an ending that hides it.
pub spec fn is_hidden<K: Equal, I, N, S>(path: [K], events: [Event<K, I, N, S>]) -> Bool {
  event = events.last() else return false
  is_hidden(path, events[..events.size - 1])
    or (event is :leave(node) and is_hiding(node.ending) and is_below(path, node.path))
}
