// This file is only here for its proofs. A generic function is proved for the types that it's
// given, so this gives `walk` a tree that may answer anything, and differently each time.

import ./any_tree { Answers, AnyTree, Failed }
import ./rules {
  Open, entered_paths, is_founded, is_passed, is_true_of, new_paths, open_after, open_in,
  place_after, place_in, summaries_after, summaries_in, visits_left,
}
import ./treewalk { BookmarkOf, EventOf, Limit, Progress }

pub fn one_slice(tree: AnyTree, bookmark: BookmarkOf<AnyTree>, limit: Limit) -> Progress<AnyTree> {
  claim never panics
  claim terminates

  // With good listings, a slice fails only if the tree does.
  claim if tree.is_orderly and fails { fails Failed {} }
  claim if succeeds {
    every event in result.events { is_founded(tree, bookmark, event) }
  }

  claim if succeeds and tree.steady is not none {
    every event in result.events { is_true_of(tree, event) }
  }

  claim if succeeds and tree.steady is not none and not bookmark.is_finished {
    place_after(tree, place_in(bookmark), result.events) == place_in(result.bookmark)
      and if result.bookmark.is_finished { is_passed(tree, place_in(result.bookmark)) }
  }

  treewalk.walk(tree, bookmark, limit)
}

// Returns the events and the last bookmark of a whole walk, in slices of any sizes. A slice that
// fails is tried again.
pub fn whole_walk(tree: AnyTree) -> Progress<AnyTree> {
  spec nothing = Open<Text, Int> { keys: [], ids: [], are_replacements: [] }

  // Every enter gets one leave.
  claim open_after(nothing, result.events) == nothing

  // No path is entered twice, unless by a replacement.
  claim every path: List<Text> { new_paths(result.events).count_of(path) <= 1 }

  // A node that keeps its path throughout is entered exactly once.
  claim if tree.node is some(node) and not node.path.is_empty() {
    entered_paths(result.events).count_of(node.path) == 1
  }

  // Every summary is right, wherever the slices ended.
  claim if tree.sums is not none {
    summaries_after(tree, [0], result.events) == [result.bookmark.total]
  }

  var bookmark = treewalk.start(tree, 0), events = List<EventOf<AnyTree>>()
  while not bookmark.is_finished {
    // The bookmark holds one entry for each node that's been entered and not left.
    invariant open_after(nothing, events) == open_in(bookmark)
    invariant every path: List<Text> {
      new_paths(events).count_of(path) + visits_left(bookmark, path) <= 1
    }

    invariant if tree.node is some(node) and not node.path.is_empty() {
      node.is_known(bookmark)
        and entered_paths(events).count_of(node.path) + visits_left(bookmark, node.path) == 1
    }

    invariant if tree.sums is not none {
      summaries_after(tree, [0], events) == summaries_in(bookmark)
    }

    progress = treewalk.walk(tree, bookmark, Answers.limit()) catch _ { continue }
    proof slices_join(nothing, events, progress.events)
    proof summaries_join(tree, [0], events, progress.events)
    events += progress.events
    bookmark = progress.bookmark
  }

  Progress { events, bookmark }
}

proof fn slices_join(
  first: Open<Text, Int>,
  earlier: [EventOf<AnyTree>],
  later: [EventOf<AnyTree>],
) {
  claim entered_paths(earlier + later) == entered_paths(earlier) + entered_paths(later)
  claim new_paths(earlier + later) == new_paths(earlier) + new_paths(later)
  claim if open_after(first, earlier) is some(open) {
    open_after(first, earlier + later) == open_after(open, later)
  }

  if later.size > 0 { slices_join(first, earlier, later[..later.size - 1]) }
}

proof fn summaries_join(
  tree: AnyTree,
  first: [Int],
  earlier: [EventOf<AnyTree>],
  later: [EventOf<AnyTree>],
) {
  claim if summaries_after(tree, first, earlier) is some(summaries) {
    summaries_after(tree, first, earlier + later) == summaries_after(tree, summaries, later)
  }

  if later.size > 0 {
    summaries_join(tree, first, earlier, later[..later.size - 1])
  }
}
