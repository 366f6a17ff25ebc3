// Whether a walk is in its own top, and can read it.

part of rules

// Whether the tree gives this as its top's id, throughout a slice.
pub spec fn keeps_top<T: Tree>(tree: T, top_id: T.Id?) -> Bool {
  tree.has_steady_top() and tree.steady_top_id() == top_id
}

// Whether a top with this id is known not to be the one that a bookmark's walk is in.
pub spec fn is_elsewhere<K, I: Equal, S>(bookmark: Bookmark<K, I, S>, top_id: I?) -> Bool {
  bookmark.top_id is some(expected) and top_id is some(found) and found != expected
}

// Whether the tree may say that its top is unreadable, or has gone.
pub spec fn may_cut_off_top<T: Tree>(tree: T) -> Bool {
  tree.may_cut_off([], :unreadable) or tree.may_cut_off([], :vanished)
}
