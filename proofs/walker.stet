// What's true of a Walker between its steps.

part of walker

// The events so far lead from the first bookmark to the present one.
spec fn Walker.is_nested(self) -> Bool {
  @path == open_in(@bookmark).keys and open_after(open_in(@origin), @events) == open_in(@bookmark)
}

// Each level has a frame, and the top is never replaced.
spec fn Walker.has_frames(self) -> Bool {
  @frames.size == @path.size + 1 and frames_fit(@frames, @path)
}

// A replacement has the key of the level that it replaces.
spec fn frames_fit<T: Tree>(frames: [Frame<T>], path: [T.Key]) -> Bool {
  1 <= frames.size <= path.size + 1
    and frames[0].replacement is none
    and every depth in 1..frames.size {
      if frames[depth].replacement is some(node) { node.key == path[depth - 1] }
    }
}

// How many times this slice has entered `path`, and how many more times the walk may.
spec fn Walker.visits(self, path: [T.Key]) -> Int {
  new_paths(@events).count_of(path) + visits_left(@bookmark, path)
}

// The lasting node has been entered once if the walk has passed it in this slice and it wasn't
// hidden, and otherwise not at all.
spec fn Walker.has_counted(self, node: Lasting<T.Key, T.Id>) -> Bool {
  node.is_known(@bookmark)
    and node.is_accounted_for(visits_left(@origin, node.path), @events, @bookmark)
}

spec fn hide_same_paths<K: Equal, I, N, S>(
  one: [Event<K, I, N, S>],
  other: [Event<K, I, N, S>],
) -> Bool {
  every path: List<K> { is_hidden(path, one) == is_hidden(path, other) }
}

// The frame at this depth doesn't take the lasting node to have been replaced, and its children
// lead to that node if it's ahead of them.
spec fn Walker.awaits(self, depth: Int, node: Lasting<T.Key, T.Id>) -> Bool {
  frame = @frames.get(depth) else return true
  if depth > @path.size { return true }
  if node.path == @path[..depth] { return frame.replacement is none }
  if not is_below(node.path, @path[..depth]) { return true }

  key = node.path[depth]
  is_wanted = if depth < @path.size { key > @path[depth] } else { is_beyond(key, @bookmark.after) }
  not is_wanted or frame.children.leads_to(node, @path[..depth])
}

// The tree's lasting node, unless the slice began with another node open at its path.
spec fn Walker.watched(self, tree: T) -> Lasting<T.Key, T.Id>? {
  if tree.lasting() is some(node) and node.is_known(@origin) { node } else { none }
}

// The walker is on course to enter the lasting node exactly once, or to report that it's hidden.
spec fn Walker.follows(self, tree: T) -> Bool {
  node = @watched(tree) else return true
  @has_counted(node) and every depth in 0..@frames.size { @awaits(depth, node) }
}

// The tree gave grounds for every event so far.
spec fn Walker.has_grounds(self, tree: T) -> Bool {
  every event in @events { is_founded(tree, @origin, event) }
}

// The frames hold only what the tree listed along `path`.
spec fn Walker.has_listed_frames(self, tree: T, path: [T.Key]) -> Bool {
  @frames.size <= path.size + 1 and every depth, frame in @frames {
    frame.children.are_listed(tree, path[..depth])
      and if frame.replacement is some(node) {
        depth > 0
          and tree.may_list(path[..depth - 1], node)
          and open_id(@origin, path[..depth]) is some(id)
          and id != node.id
      }
  }
}

// The bookmark's summaries are those that the events so far add up to.
spec fn Walker.adds_up(self, tree: T) -> Bool {
  not tree.has_pure_summaries()
    or identical(summaries_after(tree, summaries_in(@origin), @events), summaries_in(@bookmark))
}

// In a steady tree, every event so far is true.
spec fn Walker.has_true_events(self, tree: T) -> Bool {
  not tree.is_steady() or every event in @events { is_true_of(tree, event) }
}

// Whether a frame says what a steady tree has at `path`, where a node with this id is open.
spec fn Frame.is_true(self, tree: T, path: [T.Key], id: T.Id) -> Bool {
  now = node_at(tree, path) else return false
  if now.id == id { @replacement is none } else { identical(@replacement, now) }
}

// In a steady tree, each open level's frame is true.
spec fn Walker.has_true_levels(self, tree: T) -> Bool {
  not tree.is_steady() or every depth in 1..min(@frames.size, @path.size + 1) {
    depth <= @bookmark.levels.size
      and @frames[depth].is_true(tree, @path[..depth], @bookmark.levels[depth - 1].id)
  }
}

// In a steady tree, the frames hold all that's left to walk for a walk that's in `branch`, and has
// passed its children up to `after`.
spec fn frames_hold_rest<T: Tree>(
  tree: T,
  frames: [Frame<T>],
  branch: [T.Key],
  after: T.Key?,
) -> Bool {
  if not tree.is_steady() { return true }

  frames.size <= branch.size + 1 and every depth, frame in frames {
    if depth < branch.size {
      frame.children.hold_rest(tree, branch[..depth], branch[depth])
    } else {
      frame.children.hold_rest(tree, branch, after)
    }
  }
}

// Where the events so far have brought the walk, in a steady tree.
spec fn Walker.reached(self, tree: T) -> Place<T.Key>? {
  place_after(tree, place_in(@origin), @events)
}

// In a steady tree, the walk has come to its bookmark without skipping anything.
spec fn Walker.has_skipped_nothing(self, tree: T) -> Bool {
  not tree.is_steady()
    or (@reached(tree) == place_in(@bookmark)
      and if @bookmark.is_finished { is_passed(tree, place_in(@bookmark)) })
}

spec fn Walker.has_faithful_events(self, tree: T) -> Bool {
  @has_grounds(tree) and @adds_up(tree) and @has_true_events(tree)
}

// All that the walker has reported, and all that it remembers, agrees with the tree's promises.
spec fn Walker.is_faithful(self, tree: T) -> Bool {
  @has_faithful_events(tree)
    and @has_listed_frames(tree, @path)
    and @has_true_levels(tree)
    and frames_hold_rest(tree, @frames, @path, @bookmark.after)
    and @has_skipped_nothing(tree)
}

// The events so far keep to the budget, and what's left of it is what they and `prepaid` leave.
spec fn Walker.is_paid_up(self, tree: T, prepaid: Int) -> Bool {
  budget = @budget else return @budget_left is none
  left = @budget_left else return false
  if not tree.has_steady_costs() { return true }

  room = budget - charged(tree, @events) - prepaid
  keeps_budget(tree, @events, budget) and if left < 0 { room < 0 } else { room == left }
}

// Whether every node that has been charged has fitted.
spec fn Walker.is_within_budget(self) -> Bool {
  if @budget_left is some(left) { left >= 0 } else { true }
}

proof fn nothing_is_below_a_gap<T: Tree>(tree: T, path: [T.Key], depth: Int) {
  require 0 < depth <= path.size, node_at(tree, path[..depth]) is none
  claim node_at(tree, path) is none and not is_branch_at(tree, path)
  claim ending_of_missing(tree, path) == ending_of_missing(tree, path[..depth])

  if depth < path.size { nothing_is_below_a_gap(tree, path[..path.size - 1], depth) }
}
