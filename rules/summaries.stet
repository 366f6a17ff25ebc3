// What the summaries should add up to.

part of rules

// A list holds a summary inside this record, for the same reason that it holds an id in a `Visit`.
pub spec data Partial<S> { summary: S }

// The total, and then the partial summary of each open node.
pub spec fn summaries_in<K, I, S>(bookmark: Bookmark<K, I, S>) -> [Partial<S>] {
  [Partial { summary: bookmark.total }]
    + bookmark.levels.map(level => Partial { summary: level.summary })
}

// What those are after these events. An enter starts a summary, and a leave merges that into the
// one before it, with the leave's ending. It's none if a leave has any other summary.
pub spec fn summaries_after<T: Tree>(
  tree: T,
  first: [Partial<T.Summary>],
  events: [EventOf<T>],
) -> [Partial<T.Summary>]? {
  event = events.last() else return first
  partials = try summaries_after(tree, first, events[..events.size - 1])
  match event {
    :enter(node) => partials + [Partial { summary: try tree.summary_of(node.path, node.info) }]
    :leave(node) => {
      parent = partials.size - 2
      if parent < 0 or not identical(partials[parent + 1].summary, node.summary) { return none }
      summary = try tree.merged(partials[parent].summary, node.summary, node.ending)
      partials[..parent] + [Partial { summary }]
    }
  }
}
