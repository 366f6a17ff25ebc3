// Runs one slice of a walk.

part proofs/walker

import ./rules {
  Lasting, Place, Visit, charged, ending_of_missing, entered_paths, has_move, is_allowed_ending,
  is_below, is_beyond, is_blocked, is_branch_at, is_current, is_ending_for, is_founded, is_hidden,
  is_hiding, is_next, is_passed, is_true_of, keeps_budget, keeps_top, may_cut_off_top, new_paths,
  node_at, open_after, open_id, open_in, place_after, place_in, summaries_after, summaries_in,
  visits_left,
}
import ./siblings { Siblings }
import ./treewalk {
  BookmarkOf, Budget, ChildOf, EmptyPage, Ending, Enter, Event, EventOf, Leave, Level, Limit,
  OutOfOrder, Progress, Tree, UnreadableTop, WrongTop,
}

// The claims of `walk` say what this does. They're proved from its loop's invariants, and from the
// claims of the steps below.
pub fn run<T: Tree>(
  tree: T,
  top_id: T.Id?,
  bookmark: BookmarkOf<T>,
  limit: Limit,
  budget: Budget?,
) -> Progress<T> {
  proved require not bookmark.is_finished

  var walker = Walker<T> {
    bookmark,
    path: bookmark.levels.map(level => level.key),
    frames: [Frame { children: Siblings<T>.unread() }],
    events: [],
    top_id,
    budget_left: budget,
    origin: proof_only(bookmark),
    budget: proof_only(budget),
  }

  walker.check_path(tree)

  var entered = 0
  while entered < limit and not walker.bookmark.is_finished {
    // Every enter is either still open or has had its leave.
    invariant walker.is_nested() and walker.has_frames() and identical(walker.origin, bookmark)
    invariant entered == new_paths(walker.events).size and entered <= limit

    // No path that's been passed is ahead again.
    invariant every path: List<T.Key> { walker.visits(path) <= visits_left(bookmark, path) }

    // A node that's always listed is never passed without being entered, unless it's hidden.
    invariant walker.follows(tree)

    // The events, the summaries and the frames all agree with the tree.
    invariant walker.is_faithful(tree)

    // Every enter has been charged, and a move that entered nothing got out of a branch.
    invariant walker.budget == budget and walker.is_paid_up(tree, 0)
    invariant if entered == 0 {
      walker.path.size + (if has_move(walker.events) { 1 } else { 0 }) <= bookmark.levels.size
        or walker.bookmark.is_finished
    }

    decreases (limit - entered, walker.path.size, if walker.bookmark.is_finished { 0 } else { 1 })

    walker.switch_to_replacements(tree)
    match walker.step(tree) {
      :entered => entered += 1
      :left => {}
      :stopped => break
    }
  }

  Progress { events: take walker.events, bookmark: take walker.bookmark }
}

// The state of one slice.
type Walker<T: Tree> {
  bookmark: BookmarkOf<T>,
  // The keys of the bookmark's levels.
  path: List<T.Key>,
  // One for the top, and then one for each level that was found in the tree.
  frames: List<Frame<T>>,
  events: List<EventOf<T>>,
  // What the tree gave as the top's id when the slice began.
  top_id: T.Id?,
  // What's left of the slice's budget, if it has one. It's negative once a node hasn't fitted.
  budget_left: Int?,
  // The bookmark and the budget that the slice began with.
  origin: ProofOnly<BookmarkOf<T>>,
  budget: ProofOnly<Budget?>,
}

type Step = entered | left | stopped

// What's now at the path of an open branch. `replacement` is set if it's another node.
type Frame<T: Tree> { children: Siblings<T>, replacement: ChildOf<T>? = none }

// Looks for the saved path in the present tree, and leaves the branches that can't be found. If
// that's because one above them was cut off, they get its ending.
fn Walker.check_path(edit self, tree: T) {
  proved require @is_nested() and @frames.size == 1 and @frames[0].replacement is none
  proved require @events.is_empty() and identical(@origin, @bookmark) and not @bookmark.is_finished
  proved require identical(@frames[0].children, Siblings<T>.unread())
  claim if succeeds { @follows(tree) }
  claim if succeeds {
    @is_nested() and @has_frames() and new_paths(@events) == new_paths(old @events)
  }

  claim identical(@origin, old @origin)
  claim if succeeds {
    every path: List<T.Key> { @visits(path) <= (old self).visits(path) }
  }

  claim if succeeds { @is_faithful(tree) }
  claim if succeeds and (old self).is_paid_up(tree, 0) { @is_paid_up(tree, 0) }
  claim if succeeds {
    @path.size + (if has_move(@events) { 1 } else { 0 }) <= old @path.size
  }

  claim if tree.is_orderly() { never fails OutOfOrder { .. } | EmptyPage { .. } }
  claim if keeps_top(tree, @top_id) { never fails WrongTop {} }
  claim if not may_cut_off_top(tree) { never fails UnreadableTop {} }

  for depth, level in @bookmark.levels {
    invariant @frames.size == depth + 1 and frames_fit(@frames, @path)
    invariant @has_listed_frames(tree, @path)
    invariant @has_true_levels(tree) and frames_hold_rest(tree, @frames, @path[..depth], none)
    invariant if @watched(tree) is some(node) {
      (every above in 0..depth { @awaits(above, node) })
        and (node.path != @path[..depth] or @frames[depth].replacement is none)
        and (not is_below(node.path, @path[..depth])
          or @frames[depth].children.leads_to(node, @path[..depth]))
    }

    node = @frames[depth].children.find(tree, @top_id, @path[..depth], level.key) else break
    children = Siblings<T>.below(node)
    @frames.push(Frame { children, replacement: if node.id == level.id { none } else { node } })
  }

  ending = @frames[@frames.size - 1].children.cutoff else :vanished
  while @path.size >= @frames.size {
    invariant @is_nested() and new_paths(@events) == new_paths(old @events)
    invariant frames_fit(@frames, @path)
    invariant @is_faithful(tree)
    invariant if tree.is_steady() and @path.size >= @frames.size {
      node_at(tree, @path[..@frames.size]) is none
        and ending_of_missing(tree, @path[..@frames.size]) == ending
    }

    invariant @follows(tree) and not @bookmark.is_finished
    invariant if @watched(tree) is some(node)
        and @path.size >= @frames.size
        and ending is :vanished {
      node.path.size < @frames.size or node.path[..@frames.size] != @path[..@frames.size]
    }

    invariant every path: List<T.Key> { @visits(path) <= (old self).visits(path) }
    invariant identical(@origin, old @origin)
    invariant if (old self).is_paid_up(tree, 0) { @is_paid_up(tree, 0) }
    invariant @path.size + (if has_move(@events) { 1 } else { 0 }) <= old @path.size

    proof if tree.is_steady() { nothing_is_below_a_gap(tree, @path, @frames.size) }
    @leave(tree, ending)
  }
}

// Leaves the innermost branches that were replaced, and enters their replacements. A replaced
// branch waits until it's innermost, since one that survives inside it mustn't be entered twice.
fn Walker.switch_to_replacements(edit self, tree: T) {
  proved require @is_nested() and @has_frames() and not @bookmark.is_finished
  claim if succeeds {
    @is_nested() and @has_frames() and new_paths(@events) == new_paths(old @events)
  }

  claim if succeeds {
    @path == old @path and @bookmark.after == old @bookmark.after and not @bookmark.is_finished
  }

  claim identical(@origin, old @origin)
  proved require @follows(tree)
  claim if succeeds { @follows(tree) }
  proved require @is_faithful(tree)
  claim if succeeds {
    @is_faithful(tree) and @frames[@path.size].replacement is none
  }

  claim if succeeds and (old self).is_paid_up(tree, 0) { @is_paid_up(tree, 0) }
  claim if succeeds { has_move(@events) == has_move(old @events) }

  if @frames[@path.size].replacement is none { return }

  after = @bookmark.after
  while @frames[@path.size].replacement is not none {
    invariant @is_nested() and not @bookmark.is_finished
    invariant @path.size <= old @path.size and @path == (old @path)[..@path.size]
    invariant @has_faithful_events(tree) and @reached(tree) == (old self).reached(tree)
    invariant @has_listed_frames(tree, old @path) and @has_true_levels(tree)
    invariant every depth in @path.size + 1..@frames.size { @frames[depth].replacement is not none }
    invariant new_paths(@events) == new_paths(old @events)
    invariant entered_paths(@events) == entered_paths(old @events)
    invariant if @watched(tree) is some(lasting) { lasting.is_known(@bookmark) }
    invariant hide_same_paths(@events, old @events)
    invariant if (old self).is_paid_up(tree, 0) { @is_paid_up(tree, 0) }
    invariant has_move(@events) == has_move(old @events)

    @leave(tree, :replaced)
  }

  while @path.size + 1 < @frames.size {
    invariant @is_nested() and not @bookmark.is_finished
    invariant @path.size <= old @path.size and @path == (old @path)[..@path.size]
    invariant @has_faithful_events(tree) and @reached(tree) == (old self).reached(tree)
    invariant @has_listed_frames(tree, old @path) and @has_true_levels(tree)
    invariant if tree.is_steady() {
      every depth in @path.size + 1..@frames.size {
        identical(@frames[depth].replacement, node_at(tree, (old @path)[..depth]))
      }
    }

    invariant @frames.size == old @frames.size and frames_fit(@frames, old @path)
    invariant every depth in @path.size + 1..@frames.size { @frames[depth].replacement is not none }
    invariant new_paths(@events) == new_paths(old @events)
    invariant if @watched(tree) is some(lasting) {
      lasting.is_known(@bookmark)
        and entered_paths(@events).count_of(lasting.path)
          == entered_paths(old @events).count_of(lasting.path)
    }

    invariant hide_same_paths(@events, old @events)
    invariant if (old self).is_paid_up(tree, 0) { @is_paid_up(tree, 0) }
    invariant has_move(@events) == has_move(old @events)
    invariant every depth, frame in @frames {
      identical(frame.children, (old @frames)[depth].children)
        and (frame.replacement is none or (old @frames)[depth].replacement is not none)
    }

    node = @frames[@path.size + 1].replacement.take() else panic("each level that was left has one")

    // It's entered even if it doesn't fit, since a bookmark saved here would have passed its path.
    _ = @charge(tree, node)
    @enter(tree, node, is_replacement: true)
  }

  @bookmark.after = after
}

// Goes to the next child of the innermost branch, or out of that branch if it has no more. Once the
// slice has moved, it stops short of a child that doesn't fit, and the slice then has to end.
fn Walker.step(edit self, tree: T) -> Step {
  proved require @is_nested() and @has_frames() and not @bookmark.is_finished
  claim if succeeds { @is_nested() and @has_frames() }
  claim if succeeds {
    new_paths(@events).size == new_paths(old @events).size + if result is :entered { 1 } else { 0 }
  }

  claim if succeeds and result is :left {
    @path.size < old @path.size or (@path.size == 0 and @bookmark.is_finished)
  }

  claim identical(@origin, old @origin)
  claim if succeeds {
    every path: List<T.Key> { @visits(path) <= (old self).visits(path) }
  }

  // A step that stops has used up its child, so only its events and bookmark can be relied on.
  claim if succeeds and result is :stopped {
    identical(@events, old @events)
      and identical(@bookmark, old @bookmark)
      and has_move(@events)
      and old @budget_left is not none
  }

  claim if succeeds and result is not :stopped and (old self).is_paid_up(tree, 0) {
    @is_paid_up(tree, 0)
  }

  claim if succeeds and result is :stopped and (old self).is_paid_up(tree, 0) {
    if @budget is some(most) and tree.has_steady_costs() and tree.is_steady() {
      is_blocked(tree, place_in(@bookmark), most - charged(tree, @events))
    }
  }

  proved require @follows(tree)
  claim if succeeds and result is not :stopped { @follows(tree) }
  proved require @is_faithful(tree) and @frames[@path.size].replacement is none
  claim if succeeds and result is not :stopped { @is_faithful(tree) }
  claim if succeeds and result is not :left and tree.is_steady() { is_current(tree, @bookmark) }
  claim if tree.is_orderly() { never fails OutOfOrder { .. } | EmptyPage { .. } }
  claim if keeps_top(tree, @top_id) { never fails WrongTop {} }
  claim if not may_cut_off_top(tree) { never fails UnreadableTop {} }

  if @frames[@path.size].children.next_after(tree, @top_id, @path, @bookmark.after) is some(child) {
    if not @charge(tree, child) and @has_moved() { return :stopped }

    @enter(tree, child, is_replacement: false)
    if not child.is_branch {
      @leave(tree, :finished)
    } else if child.is_skipped {
      @leave(tree, :skipped)
    } else {
      @frames.push(Frame { children: Siblings<T>.unread() })
    }

    return :entered
  }

  if @bookmark.levels.last() is some(level) {
    cutoff = @frames[@path.size].children.cutoff
    _ = @frames.pop()
    @leave(tree, cutoff else if level.is_replacement { :remainder } else { :finished })
  } else {
    @bookmark.is_finished = true
  }

  :left
}

// Takes the cost of a child of the innermost branch from the budget. Returns whether it fitted.
fn Walker.charge(edit self, tree: T, child: ChildOf<T>) -> Bool {
  claim if succeeds {
    identical(self, Walker { ..old self, budget_left: @budget_left })
  }

  claim if succeeds {
    result == @is_within_budget() and (@budget_left is none) == (old @budget_left is none)
  }

  claim if succeeds and (old self).is_paid_up(tree, 0) {
    @is_paid_up(tree, tree.steady_cost(@path + [child.key], child.info))
  }

  left = @budget_left else return true
  if left < 0 { return false }

  @path.push(child.key)
  cost = tree.node_cost(@path, child.info)
  _ = @path.pop()
  @budget_left = left - cost
  cost <= left
}

// Whether the slice has done more than swap branches for their replacements. Until it has, stopping
// would leave the next slice in the same place.
fn Walker.has_moved(self) -> Bool {
  claim result == has_move(@events)

  @events.any(event => match event {
    :enter(node) => not node.is_replacement
    :leave(node) => node.ending is not :replaced
  })
}

fn Walker.enter(edit self, tree: T, child: ChildOf<T>, is_replacement: Bool) {
  proved require @is_nested() and not @bookmark.is_finished
  claim if succeeds {
    @is_nested() and @path == old @path + [child.key] and @bookmark.after is none
  }

  claim if succeeds {
    new_paths(@events) == new_paths(old @events) + if is_replacement { [] } else { [@path] }
  }

  claim identical(@origin, old @origin)
    and identical(@frames, old @frames)
    and not @bookmark.is_finished
  claim if succeeds {
    entered_paths(@events) == entered_paths(old @events) + [@path]
      and hide_same_paths(@events, old @events)
  }

  claim if succeeds {
    open_in(@bookmark).visits
      == open_in(old @bookmark).visits + [Visit { id: child.id, is_replacement }]
  }

  proved require @has_faithful_events(tree) and tree.may_list(@path, child)
  proved require if is_replacement {
    open_id(@origin, @path + [child.key]) is some(id) and id != child.id
  }

  proved require if tree.is_steady() { identical(node_at(tree, @path + [child.key]), child) }
  claim if succeeds { @has_faithful_events(tree) }
  claim if succeeds and is_replacement { @reached(tree) == (old self).reached(tree) }
  claim if succeeds
      and not is_replacement
      and (old self).has_skipped_nothing(tree)
      and is_next(tree, place_in(old @bookmark), child.key) {
    @has_skipped_nothing(tree)
  }

  claim if succeeds { @bookmark.levels.last()?.is_replacement == is_replacement }
  claim if succeeds and is_replacement { has_move(@events) == has_move(old @events) }
  claim if succeeds and (old self).is_paid_up(tree, tree.steady_cost(@path, child.info)) {
    if is_replacement or not has_move(old @events) or @is_within_budget() { @is_paid_up(tree, 0) }
  }

  @path.push(child.key)
  summary = tree.summarize(@path, child.info)
  @bookmark.levels.push(Level { key: child.key, id: child.id, summary, is_replacement })
  @bookmark.after = none
  @events.push(:enter(Enter {
    path: @path,
    id: child.id,
    info: child.info,
    is_branch: child.is_branch,
    is_replacement,
  }))
}

fn Walker.leave(edit self, tree: T, ending: Ending) {
  proved require @is_nested() and @path.size > 0
  proved require if ending is :finished | :remainder {
    (ending is :remainder) == @bookmark.levels[@path.size - 1].is_replacement
  }

  claim @is_nested() and @path == (old @path)[..old @path.size - 1]
  claim @bookmark.after == (old @path).last()
  claim entered_paths(@events) == entered_paths(old @events)
  claim every path: List<T.Key> {
    is_hidden(path, @events)
      == (is_hidden(path, old @events) or (is_hiding(ending) and is_below(path, old @path)))
  }

  claim open_in(@bookmark).visits == open_in(old @bookmark).visits[..@path.size]
  claim new_paths(@events) == new_paths(old @events)
  claim identical(@origin, old @origin)
    and identical(@frames, old @frames)
    and not @bookmark.is_finished

  proved require @has_faithful_events(tree) and is_allowed_ending(tree, @path, ending)
  proved require if tree.is_steady() {
    is_ending_for(tree, @path, @bookmark.levels[@path.size - 1].id, ending)
  }

  claim @has_faithful_events(tree)
  claim if ending is :replaced { @reached(tree) == (old self).reached(tree) }
  claim if ending is not :replaced
      and (old self).has_skipped_nothing(tree)
      and is_passed(tree, place_in(old @bookmark)) {
    @has_skipped_nothing(tree)
  }

  claim if ending is :replaced { has_move(@events) == has_move(old @events) }
  claim if (old self).is_paid_up(tree, 0) { @is_paid_up(tree, 0) }

  level = @bookmark.levels.pop() else panic("only an open node is left")
  if edit @bookmark.levels.last() is some(parent) {
    tree.merge(edit parent.summary, level.summary, ending)
  } else {
    tree.merge(edit @bookmark.total, level.summary, ending)
  }

  @events.push(:leave(Leave { path: @path, id: level.id, ending, summary: level.summary }))
  @bookmark.after = @path.pop()
}
