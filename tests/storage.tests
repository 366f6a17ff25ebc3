// A tree whose every answer comes through a port, so that a test can script or count them, and a
// fake disk that answers from an Outline.

import treewalk {
  BookmarkOf, Budget, Child, Cost, Ending, From, Limit, Page, Progress, Tree, start,
}
import ./outline { Outline }

pub data NoCost {}

// Its paths are joined with slashes, and the top's is "".
pub port Storage {
  list(path: Str, from: From<Text>) -> Page<Text, Int, Int>
  top_id() -> Int?
  node_cost(path: Str, listed: Int) -> Cost fails NoCost
  summarize(path: Str) -> Int
  merge()
}

pub data Stored {}

pub Stored is Tree {
  fn children(self, path: [Text], from: From<Text>) -> Page<Text, Int, Int> {
    Storage.list(path.join("/"), from)
  }

  fn top_id(self) -> Int? { Storage.top_id() }

  fn node_cost(self, path: [Text], listed: Int) -> Cost fails NoCost {
    Storage.node_cost(path.join("/"), listed)
  }

  fn summarize(self, path: [Text], _cost: Int) -> Int { Storage.summarize(path.join("/")) }

  fn merge(self, edit parent: Int, child: Int, _ending: Ending) {
    Storage.merge()
    parent += child
  }
}

// A summary counts leaves, and a node's info is its cost.
pub data Disk {
  tree: Outline,
  id: Int? = none,
  // Any other node costs nothing. Asking for a negative cost fails.
  costs: Map<Text, Int> = Map(),
  marked: List<Text> = [],
  unreadable: List<Text> = [],
  // Paths that answer that they've gone, though their parents still list them.
  gone: List<Text> = [],
  // A path that's unreadable only when it's asked for what comes after this key.
  breaks_after: (Text, Text)? = none,
  page_size: Int = 9,
}

pub Disk is Storage {
  pub fn list(self, path: Str, from: From<Text>) -> Page<Text, Int, Int> {
    if @unreadable.has(path) { return Page.unreadable() }
    if @gone.has(path) { return Page.gone() }
    if from is :after(key) and @breaks_after == (copy path, key) { return Page.unreadable() }

    keys = path.split('/').filter(key => not key.is_empty()).map(key => copy key)
    wanted = @tree.children(keys, from).children
      .filter(child => from.includes(child.key))
      .map(child => {
        name = (keys + [child.key]).join("/")
        Child { ..child, info: @costs.get(name) else 0, is_skipped: @marked.has(name) }
      })

    Page { children: copy wanted.first_items(@page_size), has_more: wanted.size > @page_size }
  }

  fn top_id(self) -> Int? { @id }

  fn node_cost(self, _path: Str, listed: Int) -> Cost fails NoCost {
    Cost.of(listed) else fail NoCost {}
  }

  pub fn summarize(self, path: Str) -> Int {
    @tree.nodes.count(node => node.path.join("/") == path and not node.is_branch)
  }

  fn merge(self) {}
}

// Gives these branches another id.
pub fn Disk.replace_branches(edit self, paths: [Text]) {
  for edit node in @tree.nodes {
    if paths.has(node.path.join("/")) { node.id += 1 }
  }
}

pub fn fresh() -> BookmarkOf<Stored> { start(Stored {}, 0) }

// Runs one slice on this disk.
pub fn Disk.walk(
  self,
  bookmark: BookmarkOf<Stored>,
  limit: Limit,
  budget: Budget? = none,
) -> Progress<Stored> {
  with Storage = self { treewalk.walk(Stored {}, bookmark, limit, budget) }
}
