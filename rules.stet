// The terms that the package's claims are written in. None of this is compiled.

pub module

import ./treewalk {
  Bookmark, BookmarkOf, Break, Child, ChildOf, Ending, Enter, Event, EventOf, From, Page, Tree,
}

// Lists here hold an id or a summary inside a record, since either may be `()`, and the prover
// can't follow a `map` to that. A program that imports the package proves it for its own types.
pub spec data Visit<I> { id: I, is_replacement: Bool }
pub spec data Partial<S> { summary: S }

// The nodes that have been entered and not left, outermost first.
pub spec data Open<K, I> { keys: List<K>, visits: List<Visit<I>> }

pub spec fn open_in<K, I, S>(bookmark: Bookmark<K, I, S>) -> Open<K, I> {
  Open {
    keys: bookmark.levels.map(level => level.key),
    visits: bookmark.levels.map(level => Visit {
      id: level.id,
      is_replacement: level.is_replacement,
    }),
  }
}

// What's open after these events. It's none if one of them enters anything but a child of the
// innermost open node, or leaves anything but that node. It's also none if a replacement is left as
// `finished`, or any other node as a `remainder`.
pub spec fn open_after<K: Equal, I: Equal, N, S>(
  first: Open<K, I>,
  events: [Event<K, I, N, S>],
) -> Open<K, I>? {
  event = events.last() else return first
  open = try open_after(first, events[..events.size - 1])
  depth = open.keys.size
  match event {
    :enter(node) => {
      if node.path.size != depth + 1 or node.path[..depth] != open.keys { return none }
      Open {
        keys: node.path,
        visits: open.visits + [Visit { id: node.id, is_replacement: node.is_replacement }],
      }
    }
    :leave(node) => {
      visit = try open.visits.last()
      if depth == 0 or node.path != open.keys or visit.id != node.id { return none }
      if node.ending is :finished and visit.is_replacement { return none }
      if node.ending is :remainder and not visit.is_replacement { return none }

      Open { keys: open.keys[..depth - 1], visits: open.visits[..open.visits.size - 1] }
    }
  }
}

// The paths that these events enter.
pub spec fn entered_paths<K, I, N, S>(events: [Event<K, I, N, S>]) -> [[K]] {
  event = events.last() else return []
  earlier = entered_paths(events[..events.size - 1])
  if event is :enter(node) { earlier + [node.path] } else { earlier }
}

// The paths that these events enter, apart from those of replacements.
pub spec fn new_paths<K, I, N, S>(events: [Event<K, I, N, S>]) -> [[K]] {
  event = events.last() else return []
  earlier = new_paths(events[..events.size - 1])
  if event is :enter(node) and not node.is_replacement { earlier + [node.path] } else { earlier }
}

// Whether `path` leads to something below `branch`.
pub spec fn is_below<K: Equal>(path: [K], branch: [K]) -> Bool {
  path.size > branch.size and path[..branch.size] == branch
}

// A branch is *cut off* when it's marked or breaks off, so that the rest of its children won't be
// listed. It then has one of these endings.
pub spec fn is_cutoff(ending: Ending) -> Bool { ending is :unreadable | :vanished | :skipped }

// Whether this ending *hides* the rest of a branch, which may still be there. So every cutoff does,
// except that of a branch which has gone.
pub spec fn is_hiding(ending: Ending?) -> Bool { ending is some(:unreadable | :skipped) }

// Whether these events leave a path above this one with an ending that hides it.
pub spec fn is_hidden<K: Equal, I, N, S>(path: [K], events: [Event<K, I, N, S>]) -> Bool {
  event = events.last() else return false
  is_hidden(path, events[..events.size - 1])
    or (event is :leave(node) and is_hiding(node.ending) and is_below(path, node.path))
}

pub spec fn is_beyond<K: Ordered>(key: K, after: K?) -> Bool {
  if after is some(passed) { key > passed } else { true }
}

// Whether a walk that's in `branch`, and has passed its children up to `after`, has yet to come to
// `path`.
pub spec fn is_ahead<K: Ordered>(path: [K], branch: [K], after: K?) -> Bool {
  if is_below(path, branch) { return is_beyond(path[branch.size], after) }

  branch.size > 0 and is_ahead(path, branch[..branch.size - 1], branch[branch.size - 1])
}

// How many more times a walk from this bookmark may enter `path`.
pub spec fn visits_left<K: Ordered, I, S>(bookmark: Bookmark<K, I, S>, path: [K]) -> Int {
  if not bookmark.is_finished and is_ahead(path, open_in(bookmark).keys, bookmark.after) {
    1
  } else {
    0
  }
}

// Whether the tree gives this as its top's id, throughout a slice.
pub spec fn keeps_top<T: Tree>(tree: T, top_id: T.Id?) -> Bool {
  tree.has_steady_top() and tree.steady_top_id() == top_id
}

// Whether a top with this id is known not to be the one that a bookmark's walk is in.
pub spec fn is_elsewhere<K, I: Equal, S>(bookmark: Bookmark<K, I, S>, top_id: I?) -> Bool {
  bookmark.top_id is some(expected) and top_id is some(found) and found != expected
}

// A node that keeps its path and its id throughout a walk. The branches above it may be replaced,
// marked or unreadable.
pub data Lasting<K, I> { path: List<K>, id: I }

// Whether the child of `branch` that has the right key is this node, or a branch above it.
pub spec fn Lasting.fits<K, I: Equal, N>(self, branch: [K], child: Child<K, I, N>) -> Bool {
  if @path.size == branch.size + 1 { child.id == @id } else { child.is_branch }
}

// Whether these children of `branch` lead to this node, or stop short of it with more to come.
pub spec fn Lasting.is_offered<K: Ordered, I: Equal, N>(
  self,
  branch: [K],
  children: [Child<K, I, N>],
  has_more: Bool,
) -> Bool {
  key = @path.get(branch.size) else return true
  (every child in children {
    if child.key == key { @fits(branch, child) }
  })
    and ((any child in children { child.key == key })
      or (has_more and every child in children { child.key < key }))
}

// Whether these events, and a walk on from the bookmark after them, enter this node as often as was
// `due`. If they don't, they never enter it, and they report that it's hidden.
pub spec fn Lasting.is_accounted_for<K: Ordered, I, N, S>(
  self,
  due: Int,
  events: [Event<K, I, N, S>],
  bookmark: Bookmark<K, I, S>,
) -> Bool {
  visits = entered_paths(events).count_of(@path) + visits_left(bookmark, @path)
  visits == due or (visits == 0 and is_hidden(@path, events))
}

// Whether the bookmark has this node's id, if it has its path open. A new bookmark does.
pub spec fn Lasting.is_known<K: Equal, I: Equal, S>(self, bookmark: Bookmark<K, I, S>) -> Bool {
  open = open_in(bookmark)
  depth = @path.size
  if 0 < depth <= open.keys.size and open.keys[..depth] == @path {
    open.visits[depth - 1].id == @id
  } else {
    true
  }
}

pub spec fn is_in_order<K: Ordered, I, N>(children: [Child<K, I, N>]) -> Bool {
  every at in 1..children.size { children[at - 1].key < children[at].key }
}

// How a page breaks its branch off, if it says that the branch is unreadable or has gone.
pub spec fn break_in<K, I, N>(page: Page<K, I, N>) -> Break? {
  if page.is_unreadable { :unreadable } else if page.is_gone { :vanished } else { none }
}

// Whether a page says unreadable or gone, or else is in order, and either has a child that was
// asked for or is the last.
pub spec fn is_good_page<K: Ordered, I, N>(page: Page<K, I, N>, from: From<K>) -> Bool {
  if break_in(page) is not none { return true }

  is_in_order(page.children)
    and (not page.has_more or any child in page.children { is_wanted(child.key, from) })
}

pub spec fn is_wanted<K: Ordered>(key: K, from: From<K>) -> Bool {
  match from {
    :first => true
    :at(lowest) => lowest <= key
    :after(passed) => passed < key
  }
}

// The id of the node that's open at this path, if there is one.
pub spec fn open_id<K: Equal, I, S>(bookmark: Bookmark<K, I, S>, path: [K]) -> I? {
  open = open_in(bookmark)
  if 0 < path.size <= open.keys.size and open.keys[..path.size] == path {
    open.visits[path.size - 1].id
  } else {
    none
  }
}

// The child that an enter describes. An enter doesn't say whether it was marked.
pub spec fn child_in<K, I, N>(node: Enter<K, I, N>, is_skipped: Bool) -> Child<K, I, N>? {
  key = try node.path.last()
  Child { key, id: node.id, info: node.info, is_branch: node.is_branch, is_skipped }
}

// Whether the tree may give a child of `path` the mark that this one has.
pub spec fn may_mark<T: Tree>(tree: T, path: [T.Key], child: ChildOf<T>) -> Bool {
  not (child.is_branch and child.is_skipped) or tree.may_cut_off(path + [child.key], :skipped)
}

// Whether the tree may cut off the branches that this page of `path` does.
pub spec fn has_allowed_cutoffs<T: Tree>(
  tree: T,
  path: [T.Key],
  page: Page<T.Key, T.Id, T.Info>,
) -> Bool {
  if break_in(page) is some(ending) { return tree.may_cut_off(path, ending) }
  every child in page.children { may_mark(tree, path, child) }
}

// Whether the tree may list this child of `path` as a leaf, if it is one.
pub spec fn may_be_leaf<T: Tree>(tree: T, path: [T.Key], child: ChildOf<T>) -> Bool {
  child.is_branch or tree.may_finish(path + [child.key])
}

// Whether the tree may finish the nodes that this page of `path` does. Those are its leaves, and
// its own branch if it's the last page. An answer of unreadable or gone finishes none.
pub spec fn has_allowed_ends<T: Tree>(
  tree: T,
  path: [T.Key],
  page: Page<T.Key, T.Id, T.Info>,
) -> Bool {
  if break_in(page) is not none { return true }

  (page.has_more or tree.may_finish(path))
    and every child in page.children { may_be_leaf(tree, path, child) }
}

// Whether the tree may give all that this child of `path` says.
pub spec fn is_allowed_child<T: Tree>(tree: T, path: [T.Key], child: ChildOf<T>) -> Bool {
  tree.may_list(path, child) and may_mark(tree, path, child) and may_be_leaf(tree, path, child)
}

// Whether the tree may say that its top is unreadable, or has gone.
pub spec fn may_cut_off_top<T: Tree>(tree: T) -> Bool {
  tree.may_cut_off([], :unreadable) or tree.may_cut_off([], :vanished)
}

// Whether the tree may finish this path, if the ending says that it did. If it's an ending that
// hides, whether the tree may give it to this path or one above it.
pub spec fn is_allowed_ending<T: Tree>(tree: T, path: [T.Key], ending: Ending) -> Bool {
  if ending is :finished | :remainder { return tree.may_finish(path) }
  not is_hiding(ending) or any depth in 1..=path.size { tree.may_cut_off(path[..depth], ending) }
}

// Whether the tree gave grounds for an event, in a slice that began at `bookmark`.
pub spec fn is_founded<T: Tree>(tree: T, bookmark: BookmarkOf<T>, event: EventOf<T>) -> Bool {
  match event {
    :enter(node) => {
      plain = child_in(node, is_skipped: false) else return false
      marked = child_in(node, is_skipped: true) else return false
      parent = node.path[..node.path.size - 1]
      (tree.may_list(parent, plain) or tree.may_list(parent, marked))
        and (not node.is_replacement
          or (open_id(bookmark, node.path) is some(id) and id != node.id))
    }
    :leave(node) => is_allowed_ending(tree, node.path, node.ending)
  }
}

// The total, and then the partial summary of each open node.
pub spec fn summaries_in<K, I, S>(bookmark: Bookmark<K, I, S>) -> [Partial<S>] {
  [Partial { summary: bookmark.total }]
    + bookmark.levels.map(level => Partial { summary: level.summary })
}

// What those are after these events. An enter starts a summary, and a leave merges that into the
// one before it, with the leave's ending. It's none if a leave has any other summary.
pub spec fn summaries_after<T: Tree>(
  tree: T,
  first: [Partial<T.Summary>],
  events: [EventOf<T>],
) -> [Partial<T.Summary>]? {
  event = events.last() else return first
  partials = try summaries_after(tree, first, events[..events.size - 1])
  match event {
    :enter(node) => partials + [Partial { summary: try tree.summary_of(node.path, node.info) }]
    :leave(node) => {
      parent = partials.size - 2
      if parent < 0 or not identical(partials[parent + 1].summary, node.summary) { return none }
      summary = try tree.merged(partials[parent].summary, node.summary, node.ending)
      partials[..parent] + [Partial { summary }]
    }
  }
}

// Whether this path is the top of a steady tree, or leads down from there through unmarked branches
// alone.
pub spec fn is_branch_at<T: Tree>(tree: T, path: [T.Key]) -> Bool {
  key = path.last() else return true
  parent = path[..path.size - 1]
  is_branch_at(tree, parent)
    and tree.child_at(parent, key) is some(child)
    and child.is_branch
    and not child.is_skipped
}

// A steady tree shows nothing below a leaf, a marked branch or a path that's missing.
pub spec fn child_of<T: Tree>(tree: T, path: [T.Key], key: T.Key) -> ChildOf<T>? {
  if is_branch_at(tree, path) { tree.child_at(path, key) } else { none }
}

pub spec fn node_at<T: Tree>(tree: T, path: [T.Key]) -> ChildOf<T>? {
  key = try path.last()
  child_of(tree, path[..path.size - 1], key)
}

// Whether these children include this key, or stop short of it with more to come.
pub spec fn reaches<K: Ordered, I, N>(children: [Child<K, I, N>], has_more: Bool, key: K) -> Bool {
  (any child in children { child.key == key })
    or (has_more and every child in children { child.key < key })
}

// Whether a page has only a steady tree's children, and passes over none that was asked for. A
// branch that breaks off has no last page, and says why once it has no more to give.
pub spec fn is_true_page<T: Tree>(
  tree: T,
  path: [T.Key],
  from: From<T.Key>,
  page: Page<T.Key, T.Id, T.Info>,
) -> Bool {
  if break_in(page) is some(ending) {
    return tree.break_at(path) == ending and every key: T.Key {
      if is_wanted(key, from) { tree.child_at(path, key) is none }
    }
  }

  (page.has_more or tree.break_at(path) is none)
    and (every child in page.children { identical(tree.child_at(path, child.key), child) })
    and every key: T.Key {
      if tree.child_at(path, key) is not none and is_wanted(key, from) {
        reaches(page.children, page.has_more, key)
      }
    }
}

// How a steady tree cuts off the branch at this path, if it does.
pub spec fn cutoff_at<T: Tree>(tree: T, path: [T.Key]) -> Ending? {
  node = try node_at(tree, path)
  if not node.is_branch { return none }
  if node.is_skipped { return :skipped }
  tree.break_at(path)
}

// The ending for a path at which a steady tree shows nothing. It has vanished, unless the last
// branch on the way to it is cut off before it.
pub spec fn ending_of_missing<T: Tree>(tree: T, path: [T.Key]) -> Ending {
  key = path.last() else return :vanished
  parent = path[..path.size - 1]
  if node_at(tree, parent) is none { return ending_of_missing(tree, parent) }
  if not is_passed(tree, Place { branch: parent, after: key }) { return :vanished }
  cutoff_at(tree, parent) else :vanished
}

// Whether a node with this id may be left with this ending, given what's now at its path.
pub spec fn is_ending_for<T: Tree>(tree: T, path: [T.Key], id: T.Id, ending: Ending) -> Bool {
  now = node_at(tree, path) else return ending == ending_of_missing(tree, path)
  if now.id != id { return ending is :replaced }
  if cutoff_at(tree, path) is some(cutoff) { return ending == cutoff }
  ending is :finished | :remainder
}

// Whether an event agrees with what a steady tree has at its path.
pub spec fn is_true_of<T: Tree>(tree: T, event: EventOf<T>) -> Bool {
  match event {
    :enter(node) => {
      now = node_at(tree, node.path) else return false
      identical(child_in(node, now.is_skipped), now)
    }
    :leave(node) => is_ending_for(tree, node.path, node.id, node.ending)
  }
}

// Whether a bookmark's path leads through a steady tree's unmarked branches alone, and the
// innermost of them is the very node that's open there.
pub spec fn is_current<T: Tree>(tree: T, bookmark: BookmarkOf<T>) -> Bool {
  level = bookmark.levels.last() else return true
  path = open_in(bookmark).keys
  is_branch_at(tree, path) and node_at(tree, path) is some(node) and node.id == level.id
}

// A walk is in `branch`, and has passed its children up to `after`.
pub spec data Place<K> { branch: List<K>, after: K? }

pub spec fn place_in<K, I, S>(bookmark: Bookmark<K, I, S>) -> Place<K> {
  Place { branch: open_in(bookmark).keys, after: bookmark.after }
}

// Whether a steady tree has no more children in this place's branch.
pub spec fn is_passed<T: Tree>(tree: T, place: Place<T.Key>) -> Bool {
  every key: T.Key {
    if is_beyond(key, place.after) { child_of(tree, place.branch, key) is none }
  }
}

// Whether this key is beyond a place, and a steady tree has no child in between.
pub spec fn is_next<T: Tree>(tree: T, place: Place<T.Key>, next: T.Key) -> Bool {
  is_beyond(next, place.after) and every key: T.Key {
    if is_beyond(key, place.after) and key < next { child_of(tree, place.branch, key) is none }
  }
}

// Where a walk of a steady tree is after these events. It's none if one of them enters anything but
// the next child, or leaves a branch that has more. Swapping a branch for its replacement doesn't
// move the walk.
pub spec fn place_after<T: Tree>(
  tree: T,
  first: Place<T.Key>,
  events: [EventOf<T>],
) -> Place<T.Key>? {
  event = events.last() else return first
  place = try place_after(tree, first, events[..events.size - 1])
  match event {
    :enter(node) => {
      if node.is_replacement { return place }
      key = try node.path.last()
      if node.path != place.branch + [key] or not is_next(tree, place, key) { return none }
      Place { branch: node.path, after: none }
    }
    :leave(node) => {
      if node.ending is :replaced { return place }
      key = try node.path.last()
      if node.path != place.branch or not is_passed(tree, place) { return none }
      Place { branch: node.path[..node.path.size - 1], after: key }
    }
  }
}

// Whether one of these events does more than swap a branch for its replacement.
pub spec fn has_move<K, I, N, S>(events: [Event<K, I, N, S>]) -> Bool {
  any event in events {
    (event is :enter(entered) and not entered.is_replacement)
      or (event is :leave(left) and left.ending is not :replaced)
  }
}

// The cost of all the nodes that these events enter, including replacements.
pub spec fn charged<T: Tree>(tree: T, events: [EventOf<T>]) -> Int {
  event = events.last() else return 0
  earlier = charged(tree, events[..events.size - 1])
  if event is :enter(node) { earlier + tree.steady_cost(node.path, node.info) } else { earlier }
}

// Whether these events are within the budget after each enter, unless it's of a replacement or
// nothing before it was a move.
pub spec fn keeps_budget<T: Tree>(tree: T, events: [EventOf<T>], budget: Int) -> Bool {
  event = events.last() else return true
  earlier = events[..events.size - 1]
  keeps_budget(tree, earlier, budget)
    and if event is :enter(node) and not node.is_replacement and has_move(earlier) {
      charged(tree, events) <= budget
    }
}

// Whether a steady tree has another child in this place's branch, and the next one costs more than
// `room`.
pub spec fn is_blocked<T: Tree>(tree: T, place: Place<T.Key>, room: Int) -> Bool {
  not is_passed(tree, place) and every key: T.Key {
    if is_next(tree, place, key) and child_of(tree, place.branch, key) is some(child) {
      tree.steady_cost(place.branch + [key], child.info) > room
    }
  }
}
