// A small tree for the tests, written as a list of paths.

import treewalk { BookmarkOf, Child, Ending, EventOf, From, Page, Tree }

// A node's summary counts it and the nodes below it.
pub data Outline { nodes: List<Node> }
pub data Node { path: List<Text>, id: Int, is_branch: Bool }

// Reads a list such as "a/ a/x b/#2". A branch ends in a slash, and an id is 1 unless it's given.
pub fn outline(text: Str) -> Outline {
  nodes = text.words().map(word => {
    (name, id) = word.cut('#')
    Node {
      path: name.trim_suffix("/").split('/').map(key => copy key),
      id: (id else "1").to_int() else panic("an id is a number"),
      is_branch: name.ends_with("/"),
    }
  })

  Outline { nodes }
}

pub Outline is Tree {
  fn children(self, path: [Text], _from: From<Text>) -> Page<Text, Int, Int> {
    children = @nodes
      .filter(node => node.path.size == path.size + 1 and node.path[..path.size] == path)
      .map(node => Child {
        key: node.path[path.size],
        id: node.id,
        info: 1,
        is_branch: node.is_branch,
      })

    Page { children }
  }

  fn summarize(self, _path: [Text], weight: Int) -> Int { weight }
  fn merge(self, edit parent: Int, child: Int, _ending: Ending) { parent += child }
}

// Writes an enter as "+a/x", or "*a/x" for a replacement. A leave has its summary, and any
// unusual ending, as in "-a/x=1" and "-a=2(vanished)".
pub fn shown(events: [EventOf<Outline>]) -> Text {
  events
    .map(event => match event {
      :enter(node) => "{if node.is_replacement { "*" } else { "+" }}{node.path.join("/")}"
      :leave(node) => {
        note = if node.ending is :finished { "" } else { "({node.ending.name})" }
        "-{node.path.join("/")}={node.summary}{note}"
      }
    })
    .join(" ")
}

// Returns the bookmark after the first few nodes.
pub fn stopped(tree: Outline, entered: Int) -> BookmarkOf<Outline> {
  treewalk.walk(tree, treewalk.start(tree, 0), entered).bookmark
}

// Shows all that's left of a walk.
pub fn rest(tree: Outline, bookmark: BookmarkOf<Outline>) -> Text {
  progress = treewalk.walk(tree, bookmark, Int.max_value())
  expect progress.bookmark.is_finished
  shown(progress.events)
}
