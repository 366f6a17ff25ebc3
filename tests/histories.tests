// Whole walks of trees that keep changing, checked against the rules and against a plain model.

import bytes
import random
import treewalk {
  BookmarkOf, Break, Budget, Child, Cost, Ending, EventOf, From, Limit, Page, Progress, Tree,
  WrongTop, start, walk,
}

type Route = List<Int>
data Node { path: Route, id: Int, is_branch: Bool }

// The nodes are sorted by path, which is the order of a depth-first walk.
data Snapshot {
  nodes: List<Node>,
  page_size: Int,
  has_cutoffs: Bool = false,
  marked: Set<Route> = Set(),
  breaks: Map<Route, BreakFrom> = Map(),
  // Whether a branch that isn't there answers that it has gone, or lists nothing.
  reports_missing: Bool = false,
}

// How a branch breaks off, and the first key that it can't list.
data BreakFrom { key: Int, ending: Break }

// A summary lists the nodes that it covers, so that one which is lost or added twice is noticed.
// Each has what `summarize` was given for it, and the ending that `merge` was given.
data Covered { path: Route, info: Node, ending: Ending? = none }

port Source {
  list(path: [Int], from: From<Int>) -> Page<Int, Int, Node>
  top_id() -> Int?
}

// The tree that's walked. A child's info is the whole node, so that no other child's can pass for
// it.
data Live {}

Live is Tree {
  fn children(self, path: [Int], from: From<Int>) -> Page<Int, Int, Node> {
    Source.list(path, from)
  }

  fn top_id(self) -> Int? { Source.top_id() }
  fn node_cost(self, _path: [Int], info: Node) -> Cost { info.cost() }
  fn summarize(self, path: [Int], info: Node) -> List<Covered> { [Covered { path, info }] }

  fn merge(self, edit parent: List<Covered>, child: List<Covered>, ending: Ending) {
    parent.push(Covered { ..child[0], ending })
    parent.extend(child[1..])
  }
}

Snapshot is Source {
  fn list(self, path: [Int], from: From<Int>) -> Page<Int, Int, Node> {
    if @reports_missing and not path.is_empty() and not @has_branch(path) { return Page.gone() }

    wanted = @nodes
      .filter(node => node.path.size == path.size + 1 and is_within(node.path, path))
      .map(node => Child {
        key: node.path[path.size],
        id: node.id,
        info: node,
        is_branch: node.is_branch,
        is_skipped: @marked.has(node.path),
      })
      .filter(child => from.includes(child.key) and @can_list(path, child.key))
    if @breaks.get(path) is some(broken) and wanted.is_empty() {
      return if broken.ending is :vanished { Page.gone() } else { Page.unreadable() }
    }

    has_more = @breaks.has(path) or wanted.size > @page_size
    Page { children: copy wanted.first_items(@page_size), has_more }
  }

  fn top_id(self) -> Int? { none }
}

fn first_bookmark() -> BookmarkOf<Live> { start(Live {}, []) }

// Runs one slice, during which the tree stays as it is.
fn Snapshot.walk(
  self,
  bookmark: BookmarkOf<Live>,
  limit: Limit,
  budget: Budget? = none,
) -> Progress<Live> {
  with Source = self { treewalk.walk(Live {}, bookmark, limit, budget) }
}

// A cost changes with the node's id or name, and many are zero.
fn Node.cost(self) -> Cost {
  [0, 1, 0, 2, 5, 3, 1][(@path.sum() * 2 + @path.size + @id * 3) % 7]
}

// A quarter of the slices have none, even in a walk that has budgets.
fn random_budget(has_budgets: Bool, edit rng: random.Rng) -> Budget? {
  if has_budgets and rng.below(4) > 0 { 1 + rng.below(6) } else { none }
}

fn is_within(path: [Int], branch: [Int]) -> Bool { path.first_items(branch.size) == branch }

fn Snapshot.id_at(self, path: [Int]) -> Int? { @nodes.first_where(node => node.path == path)?.id }

fn Snapshot.has_branch(self, path: [Int]) -> Bool {
  @nodes.any(node => node.path == path and node.is_branch)
}

fn Snapshot.can_list(self, path: [Int], key: Int) -> Bool {
  broken = @breaks.get(path) else return true
  key < broken.key
}

// The paths that break off by saying that they've gone.
fn Snapshot.gone(self) -> Set<Route> {
  Set.of(@breaks.filter_map((path, broken) => if broken.ending is :vanished { path } else { none }))
}

// Whether no branch above this path keeps a walk from it.
fn Snapshot.is_in_reach(self, path: [Int]) -> Bool {
  for depth in 1..path.size {
    if @marked.has(path[..depth]) or not @can_list(path[..depth], path[depth]) { return false }
  }

  true
}

// Whether a node is still at its path. It isn't if a branch above it says that it has gone.
fn Snapshot.keeps(self, node: Node) -> Bool {
  for depth in 1..node.path.size {
    above = node.path[..depth]
    if @breaks.get(above)?.ending == :vanished and not @can_list(above, node.path[depth]) {
      return false
    }
  }

  @id_at(node.path) == node.id
}

// The ending that this path imposes, if it's a branch's and it's looked at from the key `lowest`
// on.
fn Snapshot.cutoff(self, path: [Int], lowest: Int) -> Ending? {
  if not @has_branch(path) { return none }
  if @marked.has(path) { return :skipped }
  page = @list(path, :at(lowest))
  if page.is_unreadable { :unreadable } else if page.is_gone { :vanished } else { none }
}

// Keys and ids have few values, so that a path or an id often comes back.
fn Snapshot.grow(edit self, parent: [Int], edit rng: random.Rng) {
  for key in 0..3 {
    path = copy parent + [key]
    if @id_at(path) is not none or rng.below(4) == 0 { continue }

    is_branch = path.size < 4 and rng.below(4) > 0
    @nodes.push(Node { path, id: rng.below(2), is_branch })
    if is_branch { @grow(path, edit rng) }
  }
}

// Half of the changes are to the path that the walk is on, where they matter most.
fn Snapshot.change(edit self, open: [Int], edit rng: random.Rng) {
  path = if not open.is_empty() and rng.below(2) == 0 {
    copy open[..1 + rng.below(open.size)]
  } else {
    copy rng.choice(@nodes)?.path else [0]
  }

  if @has_cutoffs and rng.below(2) == 0 {
    @change_cutoff(path[..1 + rng.below(path.size)], edit rng)
  }

  if @has_cutoffs and rng.below(3) == 0 { return }

  depth = path.size - 1
  match rng.below(8) {
    0 => @nodes.retain(node => not is_within(node.path, path))
    1 | 2 => for edit node in @nodes {
      if node.path == path { node.id = rng.below(3) }
    }
    3 => for edit node in @nodes {
      if is_within(node.path, path) { node.id = rng.below(3) }
    }
    4 => {
      renamed = copy path[..depth] + [rng.below(4)]
      if renamed != path { @nodes.retain(node => not is_within(node.path, renamed)) }
      for edit node in @nodes {
        if is_within(node.path, path) { node.path[depth] = renamed[depth] }
      }
    }
    5 => {
      @nodes.retain(node => node.path == path or not is_within(node.path, path))
      for edit node in @nodes {
        if node.path == path { node.is_branch = not node.is_branch }
      }
    }
    else => if depth == 0 or @has_branch(path[..depth]) { @grow(path[..depth], edit rng) }
  }

  @nodes.sort_by(node => node.path[..])
}

fn Snapshot.change_cutoff(edit self, path: Route, edit rng: random.Rng) {
  match rng.below(5) {
    0 => @marked.add(path)
    1 => @breaks[path] = BreakFrom { key: 0, ending: :unreadable }
    2 => @breaks[path] = BreakFrom { key: rng.below(4), ending: :unreadable }
    3 => @breaks[path] = BreakFrom { key: rng.below(4), ending: :vanished }
    else => {
      @marked.retain(other => not is_within(other, path))
      @breaks.retain((other, _) => not is_within(other, path))
    }
  }
}

fn random_tree(edit rng: random.Rng) -> Snapshot {
  var tree = Snapshot { nodes: [], page_size: 1 + rng.below(4), has_cutoffs: each(false, true) }
  tree.reports_missing = rng.below(2) == 0
  tree.grow([], edit rng)
  for node in copy tree.nodes {
    if tree.has_cutoffs and rng.below(6) == 0 { tree.change_cutoff(node.path, edit rng) }
  }

  tree
}

// What a user who saw only the events would know. `since` is a position in `entered`, and in
// `covered`.
data Visit { path: Route, id: Int, parent_id: Int?, since: Int, is_replacement: Bool }
data Observer { entered: List<Visit> = [], covered: List<Covered> = [], open: List<Visit> = [] }

// Checks that enters and leaves pair up, and that each summary covers just what lay between them.
fn Observer.see(edit self, events: [EventOf<Live>], bookmark: BookmarkOf<Live>) {
  for event in events {
    match event {
      :enter(node) => {
        expect node.path[..node.path.size - 1] == @open_path()
        expect node.info == Node { path: node.path, id: node.id, is_branch: node.is_branch }
        visit = Visit {
          path: node.path,
          id: node.id,
          parent_id: @open.last()?.id,
          since: @entered.size,
          is_replacement: node.is_replacement,
        }

        @entered.push(visit)
        @covered.push(Covered { path: node.path, info: node.info })
        @open.push(visit)
      }
      :leave(node) => {
        visit = @open.pop() else panic("a leave had no enter")
        expect node.path == visit.path and node.id == visit.id
        expect node.summary == @covered[visit.since..]
        @covered[visit.since].ending = node.ending
        expect node.ending != if visit.is_replacement { Ending.finished } else { Ending.remainder }
      }
    }
  }

  expect bookmark.levels.map(level => level.key) == @open_path()
  expect bookmark.levels.map(level => level.id) == @open.map(visit => visit.id)
  expect bookmark.total + bookmark.levels.flat_map(level => level.summary) == @covered

  // A leaf is left in the slice that entered it.
  expect @open.all(visit => @covered[visit.since].info.is_branch)
}

fn Observer.open_path(self) -> Route { @open.last()?.path else [] }

fn Observer.new_paths(self) -> List<Route> {
  @entered.filter(visit => not visit.is_replacement).map(visit => visit.path)
}

// `lasting` has the nodes that kept their path throughout. `gone` has each path that was said to
// have gone, which still counts as kept while its parent lists it.
fn Observer.see_end(self, bookmark: BookmarkOf<Live>, lasting: [Node], gone: Set<Route>) {
  expect @open.is_empty()
  expect bookmark.total == @covered
  hiding = @covered.filter(covered => covered.ending is some(:unreadable | :skipped))
  for node in lasting {
    visits = @entered.filter(visit => visit.path == node.path)
    if visits.is_empty() {
      expect hiding.any(above => above.path != node.path and is_within(node.path, above.path))
    } else {
      expect visits.map(visit => visit.id) == [node.id]
      expect hiding.any(covered => covered.path == node.path)
        or @covered.any(covered => covered.path == node.path and covered.ending == :finished)
        or gone.has(node.path)
    }
  }
}

// The ending of the first branch that's cut off on the way to this path, from the outside in.
fn cutoff_above(path: [Int], tree: Snapshot) -> Ending? {
  for depth in 1..path.size {
    if tree.cutoff(path[..depth], path[depth]) is some(ending) { return ending }
  }

  none
}

fn check_endings(events: [EventOf<Live>], tree: Snapshot) {
  for event in events {
    match event {
      :enter(node) => expect tree.nodes.has(node.info)
      :leave(node) if cutoff_above(node.path, tree) is some(ending) => expect node.ending == ending
      :leave(node) => match tree.id_at(node.path) {
        none => expect node.ending is :vanished
        some(id) if id != node.id => expect node.ending is :replaced
        _ if tree.cutoff(node.path, Int.max_value()) is some(ending) => expect node.ending == ending
        else => expect node.ending is :finished | :remainder
      }
    }
  }
}

// Checks that a slice entered a new node that didn't fit only if it hadn't yet moved, and that it
// did move. Returns the cost of all that it entered.
fn check_charges(progress: Progress<Live>, budget: Budget) -> Int {
  var spent = 0, has_moved = false
  for event in progress.events {
    match event {
      :enter(node) => {
        spent += node.info.cost()
        if node.is_replacement { continue }
        expect spent <= budget or not has_moved
        has_moved = true
      }
      :leave(node) => if node.ending is not :replaced { has_moved = true }
    }
  }

  expect has_moved or progress.bookmark.is_finished
  spent
}

fn restarted(bookmark: BookmarkOf<Live>) -> BookmarkOf<Live> {
  bytes.try_decode<BookmarkOf<Live>>(bytes.encode(bookmark)) else panic("it didn't read back")
}

test "the rules hold whatever changes between slices" (seed: u32) {
  var rng = random.new(seed)
  var tree = random_tree(edit rng), observer = Observer {}
  var bookmark = first_bookmark(), lasting = tree.nodes.filter(node => tree.keeps(node))
  var gone = tree.gone()
  has_budgets = each(false, true)
  while not bookmark.is_finished {
    limit = 1 + rng.below(4)
    budget = random_budget(has_budgets, edit rng)
    before = observer.new_paths()
    was_open = observer.open_path()
    seen = observer.entered.size
    progress = tree.walk(bookmark, limit, budget)
    bookmark = restarted(progress.bookmark)
    observer.see(progress.events, bookmark)
    check_endings(progress.events, tree)

    // The model: a slice enters the next few paths, in order, that the tree now has. It can't go
    // back into a node that it has left.
    reached = before.last() else []
    left = reached.first_items(was_open.size + 1)
    ahead = tree.nodes
      .filter(node => tree.is_in_reach(node.path) and node.path > reached)
      .filter(node => was_open == reached or not is_within(node.path, left))
    entered = copy observer.new_paths()[before.size..]
    due = ahead.first_items(limit)
    expect entered == due.first_items(entered.size).map(node => node.path)
    expect bookmark.is_finished == (entered.size == ahead.size and ahead.size < limit)

    // It stops early only for a node that doesn't fit, and after the leaves that come before that.
    if budget is some(most) {
      spent = check_charges(progress, most)
      if due.get(entered.size) is some(next) {
        expect spent + next.cost() > most
        expect observer.open_path() == next.path[..next.path.size - 1]
      }
    } else {
      expect entered.size == due.size
    }

    // A replaced branch is closed before any more children are entered under its path.
    for visit in observer.entered[seen..] {
      expect visit.parent_id == tree.id_at(visit.path[..visit.path.size - 1])
    }

    // No slice ends inside a node that has gone, or that's marked.
    if observer.open.last() is some(visit) { expect tree.id_at(visit.path) == visit.id }
    expect observer.open.all(visit => not tree.marked.has(visit.path))

    for _ in 0..rng.below(4) { tree.change(observer.open_path(), edit rng) }
    lasting.retain(node => tree.keeps(node))
    gone.add_all(tree.gone())
  }

  observer.see_end(bookmark, lasting, gone)
}

test "slices of a tree that doesn't change add up to one long walk" (seed: u32) {
  var rng = random.new(seed)
  var tree = random_tree(edit rng)
  whole = tree.walk(first_bookmark(), Int.max_value())

  var bookmark = first_bookmark(), events = List<EventOf<Live>>()
  has_budgets = each(false, true)
  while not bookmark.is_finished {
    tree.page_size = 1 + rng.below(4)
    limit = 1 + rng.below(4)
    progress = tree.walk(bookmark, limit, random_budget(has_budgets, edit rng))
    events += progress.events
    bookmark = restarted(progress.bookmark)
  }

  expect events == whole.events and bookmark == whole.bookmark
}

// A source that may change each time that it's listed, as a real disk does.
data Restless {
  tree: Snapshot,
  lasting: List<Node>,
  rng: random.Rng,
  // The paths that it has said are unreadable, skipped or gone, in this slice.
  said: List<(Route, Ending)> = [],
}

Restless is Source {
  fn list(edit self, path: [Int], from: From<Int>) -> Page<Int, Int, Node> {
    if @rng.below(4) == 0 {
      @tree.change(path, edit @rng)
      @lasting.retain(node => @tree.keeps(node))
    }

    page = @tree.list(path, from)
    if page.is_unreadable { @said.push((copy path, :unreadable)) }
    if page.is_gone { @said.push((copy path, :vanished)) }
    for child in page.children {
      if child.is_branch and child.is_skipped { @said.push((child.info.path, :skipped)) }
    }

    page
  }

  fn top_id(self) -> Int? { none }
}

test "the rules hold when the tree changes in the middle of a slice" (seed: u32) {
  var rng = random.new(seed)
  tree = random_tree(edit rng)
  limit = 1 + rng.below(8)
  budget = random_budget(each(false, true), edit rng)
  var source = Restless { tree, lasting: tree.nodes.filter(node => tree.keeps(node)), rng }
  var bookmark = first_bookmark(), observer = Observer {}, gone = Set<Route>()
  while not bookmark.is_finished {
    progress = with Source = edit source { walk(Live {}, bookmark, limit, budget) }
    bookmark = progress.bookmark
    observer.see(progress.events, bookmark)
    for event in progress.events {
      if event is :leave(node) and node.ending is :unreadable | :skipped {
        expect source.said.any(
          ((path, ending)) => ending == node.ending and is_within(node.path, path)
        )
      }
    }

    // A branch that said it had gone is left in that slice, and never as finished or a remainder.
    for (path, ending) in source.said {
      if ending is not :vanished { continue }

      gone.add(path)
      endings = progress.events.filter_map(event => {
        if event is :leave(node) and node.path == path { node.ending } else { none }
      })

      expect endings == [:vanished] or endings == [:replaced, :vanished]
    }

    source.said.clear()
  }

  observer.see_end(bookmark, source.lasting, gone)
}

test "a branch that's removed during a slice, and listed as empty, is left as finished" {
  branch = Node { path: [0], id: 0, is_branch: true }
  before = Snapshot {
    nodes: [branch, Node { path: [0, 0], id: 0, is_branch: false }],
    page_size: 9,
  }

  Source.list.answer_next(before.list([], :first))
  Source.list.answer_next(Page { children: [] })

  progress = before.walk(first_bookmark(), 9)
  expect progress.bookmark.total == [Covered { path: [0], info: branch, ending: :finished }]
}

// A top that another may take the place of at any call, and that may be back for any listing.
data Unsteady { real: Snapshot, other: Snapshot, rng: random.Rng, is_away: Bool, has_gone: Bool }

fn Unsteady.may_go(edit self) {
  if @rng.below(12) == 0 {
    @is_away = true
    @has_gone = true
  }
}

Unsteady is Source {
  fn list(edit self, path: [Int], from: From<Int>) -> Page<Int, Int, Node> {
    if @rng.below(2) == 0 { @is_away = false }
    @may_go()
    if @is_away { @other.list(path, from) } else { @real.list(path, from) }
  }

  fn top_id(edit self) -> Int? {
    id = if @is_away { 8 } else { 7 }
    @may_go()
    id
  }
}

test "a top that goes and comes back, even within a slice, leaves no mark on the walk" (seed: u32) {
  var rng = random.new(seed)
  real = random_tree(edit rng)
  other = if rng.below(2) == 0 { random_tree(edit rng) } else { Snapshot { ..real, nodes: [] } }
  var source = Unsteady { real, other, rng: random.new(seed), is_away: false, has_gone: false }
  var bookmark = first_bookmark(), events = List<EventOf<Live>>()
  budget = random_budget(each(false, true), edit rng)
  while not bookmark.is_finished {
    // A walk can't tell that it began in the wrong top.
    source.is_away = bookmark.top_id is not none and rng.below(3) == 0
    source.has_gone = source.is_away
    limit = 1 + rng.below(4)
    progress = with Source = edit source {
      walk(Live {}, bookmark, limit, budget)
    } catch WrongTop {} {
      expect source.has_gone
      continue
    }

    events += progress.events
    bookmark = restarted(progress.bookmark)
  }

  whole = real.walk(first_bookmark(), Int.max_value())
  expect events == whole.events and bookmark.total == whole.bookmark.total
}
