// The tree that the random histories walk, and what it holds at one moment.

import treewalk {
  BookmarkOf, Break, Budget, Child, Cost, Ending, From, Limit, Page, Progress, Tree, start,
}

pub type Route = List<Int>
pub data Node { path: Route, id: Int, is_branch: Bool }

// The nodes are sorted by path, which is the order of a depth-first walk.
pub data Snapshot {
  nodes: List<Node>,
  page_size: Int,
  has_cutoffs: Bool = false,
  marked: Set<Route> = Set(),
  breaks: Map<Route, BreakFrom> = Map(),
  // Whether a branch that isn't there answers that it has gone, or lists nothing.
  reports_missing: Bool = false,
}

// How a branch breaks off, and the first key that it can't list.
pub data BreakFrom { key: Int, ending: Break }

// A summary lists the nodes that it covers, so that one which is lost or added twice is noticed.
// Each has what `summarize` was given for it, and the ending that `merge` was given.
pub data Covered { path: Route, info: Node, ending: Ending? = none }

pub port Source {
  list(path: [Int], from: From<Int>) -> Page<Int, Int, Node>
  top_id() -> Int?
}

// The tree that's walked. A child's info is the whole node, so that no other child's can pass for
// it.
pub data Live {}

pub Live is Tree {
  fn children(self, path: [Int], from: From<Int>) -> Page<Int, Int, Node> {
    Source.list(path, from)
  }

  fn top_id(self) -> Int? { Source.top_id() }
  fn node_cost(self, _path: [Int], info: Node) -> Cost { info.cost() }
  fn summarize(self, path: [Int], info: Node) -> List<Covered> { [Covered { path, info }] }

  fn merge(self, edit parent: List<Covered>, child: List<Covered>, ending: Ending) {
    parent.push(Covered { ..child[0], ending })
    parent.extend(child[1..])
  }
}

pub Snapshot is Source {
  pub fn list(self, path: [Int], from: From<Int>) -> Page<Int, Int, Node> {
    if @reports_missing and not path.is_empty() and not @has_branch(path) { return Page.gone() }

    wanted = @nodes
      .filter(node => node.path.size == path.size + 1 and is_within(node.path, path))
      .map(node => Child {
        key: node.path[path.size],
        id: node.id,
        info: node,
        is_branch: node.is_branch,
        is_skipped: @marked.has(node.path),
      })
      .filter(child => from.includes(child.key) and @can_list(path, child.key))
    if @breaks.get(path) is some(broken) and wanted.is_empty() {
      return if broken.ending is :vanished { Page.gone() } else { Page.unreadable() }
    }

    has_more = @breaks.has(path) or wanted.size > @page_size
    Page { children: copy wanted.first_items(@page_size), has_more }
  }

  fn top_id(self) -> Int? { none }
}

pub fn first_bookmark() -> BookmarkOf<Live> { start(Live {}, []) }

// Runs one slice, during which the tree stays as it is.
pub fn Snapshot.walk(
  self,
  bookmark: BookmarkOf<Live>,
  limit: Limit,
  budget: Budget? = none,
) -> Progress<Live> {
  with Source = self { treewalk.walk(Live {}, bookmark, limit, budget) }
}

// A cost changes with the node's id or name, and many are zero.
pub fn Node.cost(self) -> Cost {
  [0, 1, 0, 2, 5, 3, 1][(@path.sum() * 2 + @path.size + @id * 3) % 7]
}

pub fn is_within(path: [Int], branch: [Int]) -> Bool { path.first_items(branch.size) == branch }

pub fn Snapshot.id_at(self, path: [Int]) -> Int? {
  @nodes.first_where(node => node.path == path)?.id
}

pub fn Snapshot.has_branch(self, path: [Int]) -> Bool {
  @nodes.any(node => node.path == path and node.is_branch)
}

pub fn Snapshot.can_list(self, path: [Int], key: Int) -> Bool {
  broken = @breaks.get(path) else return true
  key < broken.key
}

// The paths that break off by saying that they've gone.
pub fn Snapshot.gone(self) -> Set<Route> {
  Set.of(@breaks.filter_map((path, broken) => if broken.ending is :vanished { path } else { none }))
}

// Whether a node is still at its path. It isn't if a branch above it says that it has gone.
pub fn Snapshot.keeps(self, node: Node) -> Bool {
  for depth in 1..node.path.size {
    above = node.path[..depth]
    if @breaks.get(above)?.ending == :vanished and not @can_list(above, node.path[depth]) {
      return false
    }
  }

  @id_at(node.path) == node.id
}
