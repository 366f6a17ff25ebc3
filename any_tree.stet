// The tree that proved.stet walks. Its answers come from a port, so they may be anything.

import ./rules {
  Lasting, break_in, has_allowed_cutoffs, has_allowed_ends, is_below, is_good_page, is_in_order,
  is_true_page, is_wanted,
}
import ./treewalk { Break, Budget, Child, ChildOf, Cost, Ending, From, Limit, Page, Tree }

pub data Failed {}

pub port Answers {
  children(path: [Text], from: From<Text>) -> Page<Text, Int, Int> fails Failed
  summarize(path: [Text], info: Int) -> Int fails Failed
  merge(parent: Int, child: Int, ending: Ending) -> Int
  top_id() -> Int? fails Failed
  node_cost(path: [Text], info: Int) -> Cost fails Failed
  limit() -> Limit
  budget() -> Budget?
}

// Its fields say which promises it makes, and it may make none. It fails in place of giving an
// answer that would break one.
pub data AnyTree {
  node: Lasting<Text, Int>?,
  is_orderly: Bool,
  // Each path and child that its pages may have, not counting pages that are out of order.
  listed: Set<(List<Text>, Child<Text, Int, Int>)>?,
  // Each path that it may say is unreadable, vanished or skipped, with that ending.
  cutoffs: Set<(List<Text>, Ending)>?,
  // Each path that it may list as a leaf, or give a last page for.
  finishing: Set<List<Text>>? = none,
  sums: Sums?,
  // Its children by path and key, if it's steady.
  steady: Map<(List<Text>, Text), Child<Text, Int, Int>>?,
  // If it's steady, the branches that break off beyond those children.
  breaks: Map<List<Text>, Break>,
  top: SteadyTop?,
  // Its costs by path and info, if they're steady. Any other is zero.
  costs: Map<(List<Text>, Int), Cost>? = none,
}

// The top has this id, or none, throughout.
pub data SteadyTop { id: Int? }

// Any functions for `summarize` and `merge`. A walk makes only so many calls, so tables can stand
// for them.
pub data Sums { own: Map<(List<Text>, Int), Int>, merged: Map<(Int, Int, Ending), Int> }

pub AnyTree is Tree {
  spec fn lasting(self) -> Lasting<Text, Int>? { @node }
  spec fn is_orderly(self) -> Bool { @is_orderly }

  spec fn may_list(self, path: [Text], child: ChildOf<AnyTree>) -> Bool {
    listed = @listed else return true
    listed.has((path, child))
  }

  spec fn may_cut_off(self, path: [Text], ending: Ending) -> Bool {
    cutoffs = @cutoffs else return true
    cutoffs.has((path, ending))
  }

  spec fn may_finish(self, path: [Text]) -> Bool {
    finishing = @finishing else return true
    finishing.has(path)
  }

  spec fn is_steady(self) -> Bool { @steady is not none }
  spec fn break_at(self, path: [Text]) -> Break? { @breaks.get(path) }

  spec fn child_at(self, path: [Text], key: Text) -> ChildOf<AnyTree>? {
    (try @steady).get((path, key))
  }

  spec fn has_steady_top(self) -> Bool { @top is not none }
  spec fn steady_top_id(self) -> Int? { (try @top).id }

  spec fn has_steady_costs(self) -> Bool { @costs is not none }

  spec fn steady_cost(self, path: [Text], info: Int) -> Cost {
    costs = @costs else return 0
    costs.get((path, info)) else 0
  }

  spec fn has_pure_summaries(self) -> Bool { @sums is not none }
  spec fn summary_of(self, path: [Text], info: Int) -> Int? { (try @sums).own.get((path, info)) }

  spec fn merged(self, parent: Int, child: Int, ending: Ending) -> Int? {
    (try @sums).merged.get((parent, child, ending)) else 0
  }

  fn children(self, path: [Text], from: From<Text>) -> Page<Text, Int, Int> fails Failed {
    page = Answers.children(path, from)
    if not @may_give(path, from, page) { fail Failed {} }
    page
  }

  fn summarize(self, path: [Text], info: Int) -> Int fails Failed {
    if @sums is some(sums) {
      sums.own.get((copy path, info)) else fail Failed {}
    } else {
      Answers.summarize(path, info)
    }
  }

  fn merge(self, edit parent: Int, child: Int, ending: Ending) {
    parent = if @sums is some(sums) {
      sums.merged.get((parent, child, ending)) else 0
    } else {
      Answers.merge(parent, child, ending)
    }
  }

  fn top_id(self) -> Int? fails Failed {
    if @top is some(top) { top.id } else { Answers.top_id() }
  }

  fn node_cost(self, path: [Text], info: Int) -> Cost fails Failed {
    costs = @costs else return Answers.node_cost(path, info)
    costs.get((copy path, info)) else 0
  }
}

// The claim is exact, since a tree that failed too often would leave pages out of the proofs.
fn AnyTree.may_give(self, path: [Text], from: From<Text>, page: Page<Text, Int, Int>) -> Bool {
  spec keeps_node = if @node is some(node)
      and is_below(node.path, path)
      and not page.is_unreadable {
    not is_wanted(node.path[path.size], from)
      or (not page.is_gone and node.is_offered(path, page.children, page.has_more))
  } else {
    true
  }

  claim result
    == (keeps_node
      and (not @is_orderly or is_good_page(page, from))
      and (@steady is none or is_true_page(self, path, from, page))
      and has_allowed_cutoffs(self, path, page)
      and has_allowed_ends(self, path, page)
      and (break_in(page) is not none
        or not is_in_order(page.children)
        or every child in page.children { @may_list(path, child) }))

  if @node is some(node) and not page.is_unreadable and drops(page, path, from, node) {
    return false
  }

  if @is_orderly and not is_good(page, from) { return false }
  if @steady is not none and not @has_page(path, from, page) { return false }
  if not @allows_cutoffs(path, page) or not @allows_ends(path, page) { return false }
  page.is_unreadable
    or page.is_gone
    or not is_sorted(page.children)
    or page.children.all(child => @allows(path, child))
}

fn AnyTree.allows(self, path: [Text], child: ChildOf<AnyTree>) -> Bool {
  claim result == @may_list(path, child)

  if @listed is some(listed) { listed.has((copy path, child)) } else { true }
}

fn AnyTree.allows_cutoffs(self, path: [Text], page: Page<Text, Int, Int>) -> Bool {
  claim result == has_allowed_cutoffs(self, path, page)

  cutoffs = @cutoffs else return true
  if page.is_unreadable { return cutoffs.has((copy path, :unreadable)) }
  if page.is_gone { return cutoffs.has((copy path, :vanished)) }
  page.children.all(child => {
    not (child.is_branch and child.is_skipped) or cutoffs.has((copy path + [child.key], :skipped))
  })
}

fn AnyTree.allows_ends(self, path: [Text], page: Page<Text, Int, Int>) -> Bool {
  claim result == has_allowed_ends(self, path, page)

  finishing = @finishing else return true
  if page.is_unreadable or page.is_gone { return true }

  (page.has_more or finishing.has(path))
    and page.children.all(child => child.is_branch or finishing.has(copy path + [child.key]))
}

fn AnyTree.has_page(self, path: [Text], from: From<Text>, page: Page<Text, Int, Int>) -> Bool {
  claim if @steady is not none { result == is_true_page(self, path, from, page) }

  nodes = @steady else return false
  if page.is_unreadable or page.is_gone {
    ending: Ending = if page.is_unreadable { :unreadable } else { :vanished }
    return @breaks.get(path) == ending
      and nodes.all(((parent, key), _) => parent != path or not from.includes(key))
  }

  (page.has_more or not @breaks.has(path))
    and page.children.all(child => nodes.get((copy path, child.key)) == child)
    and nodes.all(((parent, key), _) => {
      parent != path
        or not from.includes(key)
        or page.children.any(child => child.key == key)
        or (page.has_more and page.children.all(child => child.key < key))
    })
}

// Whether this page shows that the node is no longer at its path.
fn drops(
  page: Page<Text, Int, Int>,
  path: [Text],
  from: From<Text>,
  node: Lasting<Text, Int>,
) -> Bool {
  claim result
    == (is_below(node.path, path)
      and is_wanted(node.path[path.size], from)
      and (page.is_gone or not node.is_offered(path, page.children, page.has_more)))

  key = node.path.get(path.size) else return false
  if node.path[..path.size] != path or not from.includes(key) { return false }
  if page.is_gone { return true }

  if not page.children.any(child => child.key == key) {
    return not page.has_more or page.children.any(child => child.key > key)
  }

  is_above = path.size + 1 < node.path.size
  page.children.any(
    child => child.key == key and if is_above { not child.is_branch } else { child.id != node.id }
  )
}

fn is_sorted(children: [ChildOf<AnyTree>]) -> Bool {
  claim result == is_in_order(children)

  for at in 1..children.size {
    if children[at - 1].key >= children[at].key { return false }
  }

  true
}

fn is_good(page: Page<Text, Int, Int>, from: From<Text>) -> Bool {
  claim result == is_good_page(page, from)

  if page.is_unreadable or page.is_gone { return true }

  is_sorted(page.children)
    and (not page.has_more or page.children.any(child => from.includes(child.key)))
}
