// This file is only here for its proofs. A generic function is proved for the types that it's
// given, so this gives `walk` a tree that may answer anything, and differently each time.

part proofs/proved

import bytes
import json
import ./any_tree { Answers, AnyTree, Failed }
import ./rules {
  Open, Partial, Place, break_in, entered_paths, is_elsewhere, is_hidden, is_passed, is_true_of,
  new_paths, node_at, open_after, open_in, place_after, place_in, summaries_after, summaries_in,
  visits_left,
}
import ./treewalk { BookmarkOf, Budget, EventOf, Limit, Progress, UnreadableTop, WrongTop }

// The claims of `walk` are proved for that tree because it's called here. These ones add to them.
pub fn one_slice(
  tree: AnyTree,
  bookmark: BookmarkOf<AnyTree>,
  limit: Limit,
  budget: Budget?,
) -> Progress<AnyTree> {
  claim never panics
  claim terminates

  // With good listings, a slice fails only if the tree does, or because of its top.
  claim if tree.is_orderly and fails { fails Failed {} | WrongTop {} | UnreadableTop {} }

  // `walk` only claims to fail in the wrong top, since a tree's `top_id` may fail first. This one's
  // can't, so the slice says why.
  claim if tree.top is some(top) and is_elsewhere(bookmark, top.id) and not bookmark.is_finished {
    fails WrongTop {}
  }

  treewalk.walk(tree, bookmark, limit, budget)
}

// The next five functions are each one slice too, with a claim about its calls of the tree. The
// prover has to read all of the walker for such a claim, and gives up if they share a function.

// No slice succeeds once the top has answered unreadable, or that it has gone.
pub fn top_was_readable(
  tree: AnyTree,
  bookmark: BookmarkOf<AnyTree>,
  limit: Limit,
  budget: Budget?,
) -> Progress<AnyTree> {
  claim if succeeds {
    every Answers.children(path, _) returned page { not path.is_empty() or break_in(page) is none }
  }

  treewalk.walk(tree, bookmark, limit, budget)
}

// If the top may change during a slice, one that succeeds asked for its id once all was listed.
pub fn top_was_checked_last(
  tree: AnyTree,
  bookmark: BookmarkOf<AnyTree>,
  limit: Limit,
  budget: Budget?,
) -> Progress<AnyTree> {
  claim if succeeds and tree.top is none {
    after Answers.children(_, _) returned _ { Answers.top_id called }
  }

  treewalk.walk(tree, bookmark, limit, budget)
}

// It got the same answer every time.
pub fn top_was_unchanged(
  tree: AnyTree,
  bookmark: BookmarkOf<AnyTree>,
  limit: Limit,
  budget: Budget?,
) -> Progress<AnyTree> {
  claim if succeeds and tree.top is none and not bookmark.is_finished {
    last Answers.top_id() returned id and every Answers.top_id() returned other { other == id }
  }

  treewalk.walk(tree, bookmark, limit, budget)
}

// That answer agrees with the bookmark.
pub fn top_was_the_bookmarks(
  tree: AnyTree,
  bookmark: BookmarkOf<AnyTree>,
  limit: Limit,
  budget: Budget?,
) -> Progress<AnyTree> {
  claim if succeeds and tree.top is none and not bookmark.is_finished {
    last Answers.top_id() returned id
      and not is_elsewhere(bookmark, id)
      and result.bookmark.top_id == (bookmark.top_id else id)
  }

  treewalk.walk(tree, bookmark, limit, budget)
}

// Without a budget, no cost is asked for.
pub fn costs_need_a_budget(
  tree: AnyTree,
  bookmark: BookmarkOf<AnyTree>,
  limit: Limit,
  budget: Budget?,
) -> Progress<AnyTree> {
  claim if budget is none { Answers.node_cost never called }

  treewalk.walk(tree, bookmark, limit, budget)
}

// Returns the events and the last bookmark of a whole walk, in slices with any limits and
// budgets. A slice that fails is tried again.
pub fn whole_walk(tree: AnyTree) -> Progress<AnyTree> {
  // Every enter gets one leave.
  claim open_after(nothing(), result.events) == nothing()

  // No path is entered twice, unless by a replacement.
  claim every path: List<Text> { new_paths(result.events).count_of(path) <= 1 }

  // Nothing is missed silently. A node that keeps its path throughout is entered exactly once, or
  // else never, and then a path above it was left as `unreadable` or `skipped`.
  claim if tree.node is some(node) and not node.path.is_empty() {
    visits = entered_paths(result.events).count_of(node.path)
    visits == 1 or (visits == 0 and is_hidden(node.path, result.events))
  }

  // Every summary is right, wherever the slices ended.
  claim if tree.sums is not none {
    summaries_after(tree, zero(), result.events) == [Partial { summary: result.bookmark.total }]
  }

  // If the tree never changes, the walk goes in order through all that it shows, and closes nothing
  // early.
  claim if tree.steady is not none {
    (every event in result.events { is_true_of(tree, event) and is_ordinary(tree, event) })
      and place_after(tree, top(), result.events) is some(place)
      and place.branch.is_empty()
      and is_passed(tree, place)
  }

  var bookmark = treewalk.start(tree, 0), events = List<EventOf<AnyTree>>()
  while not bookmark.is_finished {
    // The bookmark holds one entry for each node that's been entered and not left.
    invariant open_after(nothing(), events) == open_in(bookmark)
    invariant every path: List<Text> {
      new_paths(events).count_of(path) + visits_left(bookmark, path) <= 1
    }

    invariant if tree.node is some(node) and not node.path.is_empty() {
      node.is_known(bookmark) and node.is_accounted_for(1, events, bookmark)
    }

    invariant if tree.sums is not none {
      summaries_after(tree, zero(), events) == summaries_in(bookmark)
    }

    invariant if tree.steady is not none {
      (every event in events { is_true_of(tree, event) and is_ordinary(tree, event) })
        and place_after(tree, top(), events) == place_in(bookmark)
        and if bookmark.is_finished { is_passed(tree, place_in(bookmark)) }
    }

    progress = treewalk.walk(tree, bookmark, Answers.limit(), Answers.budget()) catch _ { continue }
    proof slices_join(nothing(), events, progress.events)
    proof summaries_join(tree, zero(), events, progress.events)
    proof places_join(tree, top(), events, progress.events)
    proof if tree.steady is not none {
      // No open node's id has changed, so this slice has no replacement.
      open_nodes_are_present(tree, events)
      leaves_are_ordinary(tree, events + progress.events)
    }

    events += progress.events
    bookmark = progress.bookmark
  }

  Progress { events, bookmark }
}

// Walks a tree twice. Each walk has slices and pages of its own sizes, so one may be a single
// slice.
pub fn two_walks(tree: AnyTree) -> (Progress<AnyTree>, Progress<AnyTree>) {
  claim result.0.bookmark.is_finished and result.1.bookmark.is_finished

  // If the tree doesn't change, it makes no difference where a walk stops and starts again.
  claim if tree.steady is not none and tree.sums is not none {
    result.0.events == result.1.events and result.0.bookmark.total == result.1.bookmark.total
  }

  one = whole_walk(tree)
  other = whole_walk(tree)
  proof if tree.steady is not none and tree.sums is not none {
    whole_walks_agree(tree, one.events, other.events)
  }

  (one, other)
}

// So a bookmark that's saved between two slices is as good as one that's kept in memory.
pub proof fn bookmark_reads_back(bookmark: BookmarkOf<AnyTree>) {
  claim json.try_decode<BookmarkOf<AnyTree>>(json.encode(bookmark)) == bookmark
  claim bytes.try_decode<BookmarkOf<AnyTree>>(bytes.encode(bookmark)) == bookmark
}

pub proof fn events_read_back(events: List<EventOf<AnyTree>>) {
  claim json.try_decode<List<EventOf<AnyTree>>>(json.encode(events)) == events
  claim bytes.try_decode<List<EventOf<AnyTree>>>(bytes.encode(events)) == events
}

spec fn nothing() -> Open<Text, Int> { Open { keys: [], visits: [] } }
spec fn zero() -> [Partial<Int>] { [Partial { summary: 0 }] }
spec fn top() -> Place<Text> { Place { branch: [], after: none } }

// Whether an event shows no sign that the tree has changed.
spec fn is_ordinary(tree: AnyTree, event: EventOf<AnyTree>) -> Bool {
  match event {
    :enter(node) => not node.is_replacement
    :leave(node) =>
      node.ending is :finished | :unreadable | :skipped or node.ending == tree.break_at(node.path)
  }
}
