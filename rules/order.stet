// Where a walk has got to, and which paths are still ahead of it.

part of rules

// A walk is in `branch`, and has passed its children up to `after`.
pub spec data Place<K> { branch: List<K>, after: K? }

pub spec fn place_in<K, I, S>(bookmark: Bookmark<K, I, S>) -> Place<K> {
  Place { branch: open_in(bookmark).keys, after: bookmark.after }
}

// Whether `path` leads to something below `branch`.
pub spec fn is_below<K: Equal>(path: [K], branch: [K]) -> Bool {
  path.size > branch.size and path[..branch.size] == branch
}

pub spec fn is_beyond<K: Ordered>(key: K, after: K?) -> Bool {
  if after is some(passed) { key > passed } else { true }
}

// Whether a walk that's in `branch`, and has passed its children up to `after`, has yet to come to
// `path`.
pub spec fn is_ahead<K: Ordered>(path: [K], branch: [K], after: K?) -> Bool {
  if is_below(path, branch) { return is_beyond(path[branch.size], after) }

  branch.size > 0 and is_ahead(path, branch[..branch.size - 1], branch[branch.size - 1])
}

// How many more times a walk from this bookmark may enter `path`.
pub spec fn visits_left<K: Ordered, I, S>(bookmark: Bookmark<K, I, S>, path: [K]) -> Int {
  if not bookmark.is_finished and is_ahead(path, open_in(bookmark).keys, bookmark.after) {
    1
  } else {
    0
  }
}
