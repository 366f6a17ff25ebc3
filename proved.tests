// The proofs are about walks that succeed. This shows that one can, with every promise made.

import ./any_tree { SteadyTop, Sums }
import ./rules { Lasting }
import ./treewalk { Child, Cost, Ending, From, Page }

const folder = Child<Text, Int, Int> { key: "a", id: 1, info: 0, is_branch: true }
const file = Child<Text, Int, Int> { key: "x", id: 2, info: 5, is_branch: false }

data OneFile { slice_size: Limit, cutoff: Ending? = none, slice_budget: Budget? = none }

OneFile is Answers {
  fn children(self, path: [Text], _from: From<Text>) -> Page<Text, Int, Int> {
    if path.is_empty() {
      return Page { children: [Child { ..folder, is_skipped: @cutoff == :skipped }] }
    }

    if @cutoff == :vanished { return Page.gone() }
    if @cutoff == :unreadable { Page.unreadable() } else { Page { children: [file] } }
  }

  fn summarize(self, _path: [Text], _info: Int) -> Int { panic("the tree's tables answer") }

  fn merge(self, _parent: Int, _child: Int, _ending: Ending) -> Int {
    panic("the tree's tables answer")
  }

  fn top_id(self) -> Int? { panic("the tree's top is steady") }
  fn node_cost(self, _path: [Text], _info: Int) -> Cost { panic("the tree's costs are steady") }
  fn limit(self) -> Limit { @slice_size }
  fn budget(self) -> Budget? { @slice_budget }
}

fn promising() -> AnyTree {
  top = List<Text>()
  inside: List<Text> = ["a"]
  var sums = Sums { own: Map(), merged: Map() }
  sums.own[(inside, 0)] = 0
  sums.own[(inside + ["x"], 5)] = 5
  sums.merged[(0, 5, :finished)] = 5

  var nodes = Map<(List<Text>, Text), Child<Text, Int, Int>>()
  nodes[(top, "a")] = folder
  nodes[(inside, "x")] = file
  AnyTree {
    node: Lasting { path: ["a", "x"], id: 2 },
    is_orderly: true,
    listed: Set.of([(top, folder), (inside, file)]),
    cutoffs: Set(),
    finishing: Set.of([top, inside, inside + ["x"]]),
    sums,
    steady: nodes,
    breaks: Map(),
    top: SteadyTop { id: 7 },
    costs: Map.of_pairs([((inside + ["x"], 5), 5)]),
  }
}

test "a tree that makes every promise can be walked" {
  tree = promising()
  with Answers = OneFile { slice_size: each(1..=3), slice_budget: each(none, some(4)) } {
    expect one_slice(tree, treewalk.start(tree, 0), 9, none).bookmark.is_finished
    expect one_slice(tree, treewalk.start(tree, 0), 9, 4).events.size == 1
    (one, other) = two_walks(tree)
    expect one.events.size == 4 and other.bookmark.total == 5
  }
}

test "a tree that makes every promise can cut off the branch above its lasting node" {
  cutoff = each(Ending.unreadable, :skipped)
  top = List<Text>()
  inside: List<Text> = ["a"]
  listed = Child { ..folder, is_skipped: cutoff is :skipped }
  tree = AnyTree {
    ..promising(),
    listed: Set.of([(top, listed)]),
    cutoffs: Set.of([(inside, cutoff)]),
    steady: Map.of_pairs([((top, "a"), listed)]),
    breaks: if cutoff is :unreadable { Map.of_pairs([(inside, :unreadable)]) } else { Map() },
  }

  with Answers = OneFile { slice_size: each(1..=2), cutoff } {
    expect one_slice(tree, treewalk.start(tree, 0), 9, none).bookmark.is_finished
    (one, other) = two_walks(tree)
    expect one.events.size == 2 and other.events[1] is :leave(node) and node.ending == cutoff
  }
}

test "a tree that makes every promise can say that a branch has gone" {
  top = List<Text>()
  inside: List<Text> = ["a"]
  tree = AnyTree {
    ..promising(),
    node: Lasting { path: inside, id: 1 },
    cutoffs: Set.of([(inside, Ending.vanished)]),
    finishing: Set.of([top]),
    steady: Map.of_pairs([((top, "a"), folder)]),
    breaks: Map.of_pairs([(inside, :vanished)]),
  }

  with Answers = OneFile { slice_size: each(1..=2), cutoff: :vanished } {
    (one, other) = two_walks(tree)
    expect one.events.size == 2 and other.events[1] is :leave(node) and node.ending is :vanished
  }
}
