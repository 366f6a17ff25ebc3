// Slices that have a budget for the costs of the nodes that they enter.

import treewalk { BookmarkOf, Budget, Limit, start, walk }
import ./outline { outline, shown }
import ./storage { Disk, NoCost, Storage, Stored, fresh }

fn sample() -> Disk {
  Disk {
    tree: outline("a/ a/1 a/2 b/ b/1 b/2 b/3 c"),
    costs: Map.of_pairs([("a/1", 4), ("a/2", 4), ("b/1", 3), ("b/2", 0), ("b/3", 5), ("c", 1)]),
  }
}

data Walk { disk: Disk, bookmark: BookmarkOf<Stored> }

fn Walk.new(take disk: Disk) -> Walk { Walk { disk, bookmark: fresh() } }

// Runs one slice, and shows its events, followed by the total if it finished the walk.
fn Walk.slice(edit self, budget: Budget?, limit: Limit = 100) -> Text {
  progress = @disk.walk(@bookmark, limit, budget)
  @bookmark = progress.bookmark
  events = shown(progress.events)
  if @bookmark.is_finished { "{events} total={@bookmark.total}" } else { events }
}

fn costs_asked_for() -> List<Text> { Storage.node_cost.calls.map(call => copy call.args.path) }

const all_of_a = "+a +a/1 -a/1=1 +a/2 -a/2=1 -a=2"
const all_of_b = "+b +b/1 -b/1=1 +b/2 -b/2=1 +b/3 -b/3=1 -b=3"

test "a slice that uses up its budget goes on through leaves and nodes that cost nothing" {
  var scan = Walk(sample())
  expect scan.slice(8) == "{all_of_a} +b"
  expect scan.slice(8) == "+b/1 -b/1=1 +b/2 -b/2=1 +b/3 -b/3=1 -b=3"
  expect scan.bookmark.levels.is_empty() and not scan.bookmark.is_finished
  expect scan.slice(8) == "+c -c=1 total=6"
}

test "a slice stops at the first node that doesn't fit, and carries nothing over" {
  var scan = Walk(Disk { ..sample(), page_size: each(1, 9) })
  expect scan.slice(7) == "+a +a/1 -a/1=1"
  expect scan.slice(7) == "+a/2 -a/2=1 -a=2 +b +b/1 -b/1=1 +b/2 -b/2=1"
  expect scan.slice(7) == "+b/3 -b/3=1 -b=3 +c -c=1 total=6"
}

test "a budget that's just enough finishes the walk" {
  var enough = Walk(sample()), short = Walk(sample())
  expect enough.slice(17) == "{all_of_a} {all_of_b} +c -c=1 total=6"
  expect short.slice(16) == "{all_of_a} {all_of_b}"
}

test "the limit stops a slice if it's reached first" {
  var scan = Walk(sample())
  expect scan.slice(17, limit: 3) == "+a +a/1 -a/1=1 +a/2 -a/2=1"
  expect scan.bookmark.levels.map(level => level.key) == ["a"]
  expect costs_asked_for() == ["a", "a/1", "a/2"]
}

test "the node that a slice stopped before may be removed" {
  var scan = Walk(sample())
  _ = scan.slice(7)
  scan.disk.tree = outline("a/ a/1 b/ b/1 b/2 b/3 c")
  expect scan.slice(7) == "-a=1 +b +b/1 -b/1=1 +b/2 -b/2=1"
  expect scan.slice(7) == "+b/3 -b/3=1 -b=3 +c -c=1 total=5"
}

test "a skipped branch is charged" {
  var scan = Walk(Disk { ..sample(), marked: ["b"] })
  scan.disk.costs["b"] = 2
  expect scan.slice(9) == all_of_a
  expect scan.slice(9) == "+b -b=0(skipped) +c -c=1 total=3"
}

test "a branch is charged only in the slice that enters it" {
  var scan = Walk(sample())
  scan.disk.costs["a"] = 5
  expect scan.slice(8) == "+a"
  expect scan.slice(8) == "+a/1 -a/1=1 +a/2 -a/2=1 -a=2 +b"
}

test "a slice with no budget asks for no cost" {
  var scan = Walk(sample())
  _ = scan.slice(7)
  expect scan.slice(none) == "+a/2 -a/2=1 -a=2 {all_of_b} +c -c=1 total=6"
  expect costs_asked_for() == ["a", "a/1", "a/2"]
}

test "the nodes of a tree that gives no costs are free" {
  tree = outline("a/ a/x b")
  expect shown(walk(tree, start(tree, 0), 9, budget: 1).events) == "+a +a/x -a/x=1 -a=2 +b -b=1"
}

test "a slice fails if a cost does, and can be tried again" {
  var scan = Walk(sample())
  scan.disk.costs["a/2"] = -1
  expect scan.slice(7) fails NoCost {}
  scan.disk = sample()
  expect scan.slice(7) == "+a +a/1 -a/1=1"
}

test "a node that costs more than the whole budget gets a slice to itself" {
  var scan = Walk(sample())
  expect scan.slice(2) == "+a"
  expect scan.slice(2) == "+a/1 -a/1=1"
  expect scan.slice(2) == "+a/2 -a/2=1 -a=2"
  expect scan.slice(2) == "+b"
  expect scan.slice(2) == "+b/1 -b/1=1"
  expect scan.slice(2) == "+b/2 -b/2=1"
  expect scan.slice(2) == "+b/3 -b/3=1 -b=3"
  expect scan.slice(2) == "+c -c=1 total=6"
}

test "a slice that has got out of a branch has moved, so it keeps to its budget" {
  var scan = Walk(sample())
  scan.disk.costs["b"] = 9
  _ = scan.slice(none, limit: 3)
  has_vanished = each(false, true)
  if has_vanished { scan.disk.tree = outline("b/ b/1") }
  expect scan.slice(8) == if has_vanished { "-a=2(vanished)" } else { "-a=2" }
  expect scan.slice(8) == "+b"
}

test "leaving a branch that says it has gone is a move too" {
  var scan = Walk(Disk { tree: outline("a/ a/1 a/2 b"), costs: Map.of_pairs([("b", 9)]) })
  expect scan.slice(none, limit: 2) == "+a +a/1 -a/1=1"
  scan.disk.gone = ["a"]
  expect scan.slice(5) == "-a=1(vanished)"
  expect scan.slice(5) == "+b -b=1 total=2"
}

test "the largest costs and budgets don't overflow" {
  most = Int.max_value()
  costs = Map<Text, Int>.of_pairs([("a", most), ("b", most), ("c", 1)])
  var scan = Walk(Disk { tree: outline("a b c"), costs })
  budget = each(1, most)
  expect scan.slice(budget) == "+a -a=1"
  expect scan.slice(budget) == "+b -b=1"
  expect scan.slice(budget) == "+c -c=1 total=3"
}

test "a replacement is charged" {
  var scan = Walk(sample())
  _ = scan.slice(7)
  scan.disk.tree = outline("a/#2 a/1 a/2 b/ b/1")
  scan.disk.costs["a"] = 1
  expect scan.slice(7) == "-a=1(replaced) *a +a/2 -a/2=1 -a=1(remainder) +b"
}

test "a branch that's replaced before every slice can't hold the walk up, whatever it costs" {
  var scan = Walk(sample())
  scan.disk.costs["a"] = each(4, 7, 8)
  expect scan.slice(7) == "+a"
  scan.disk.tree = outline("a/#2 a/1 a/2 c")
  expect scan.slice(7) == "-a=0(replaced) *a +a/1 -a/1=1"
  scan.disk.tree = outline("a/#3 a/1 a/2 c")
  expect scan.slice(7) == "-a=1(replaced) *a +a/2 -a/2=1 -a=1(remainder)"
}

test "a leaf that replaces a branch is left in the same slice, and nothing fits after it" {
  var scan = Walk(sample())
  _ = scan.slice(7)
  scan.disk.tree = outline("a#2 b/ b/1")
  scan.disk.costs["a"] = 100
  expect scan.slice(7) == "-a=1(replaced) *a -a=1(remainder)"
}

test "replacements that don't fit are entered, so that nothing below them is missed" {
  costs = Map<Text, Int>.of_pairs([("a/b/c/x", 1)])
  var scan = Walk(Disk { tree: outline("a/ a/b/ a/b/c/ a/b/c/x a/b/y"), costs })
  _ = scan.slice(none, limit: 3)
  scan.disk.tree = outline("a/#2 a/b/#2 a/b/c/ a/b/c/x a/b/y")
  for name in ["a", "a/b"] { scan.disk.costs[name] = Int.max_value() }
  expect scan.slice(7) == "+a/b/c/x -a/b/c/x=1 -a/b/c=1 -a/b=1(replaced) -a=1(replaced) *a *a/b"
  expect scan.slice(7) == "+a/b/y -a/b/y=1 -a/b=1(remainder) -a=1(remainder) total=2"
  expect costs_asked_for() == ["a/b/c/x", "a", "a/b/y"]
}
