// How often a tree is asked for summaries. It may read a whole file to make one.

import treewalk { Ending, From, Page, Tree, start, walk }
import ./outline { Outline, outline }

port Work {
  summarize(path: Str)
  merge(ending: Ending)
}

data Watched { tree: Outline }

Watched is Tree {
  fn children(self, path: [Text], from: From<Text>) -> Page<Text, Int, Int> {
    @tree.children(path, from)
  }

  fn summarize(self, path: [Text], weight: Int) -> Int {
    Work.summarize(path.join("/"))
    weight
  }

  fn merge(self, edit parent: Int, child: Int, ending: Ending) {
    Work.merge(ending)
    parent += child
  }
}

test "summarize is called once for each enter, and merge once for each leave" {
  before = Watched { tree: outline("a/ a/b/ a/b/x a/c") }
  after = Watched { tree: outline("a/#2 a/c") }
  var bookmark = walk(before, start(before, 0), 3).bookmark
  limit = each(1, 9)
  while not bookmark.is_finished { bookmark = walk(after, bookmark, limit).bookmark }

  expect Work.summarize.calls.map(call => call.args.path) == ["a", "a/b", "a/b/x", "a", "a/c"]
  expect Work.merge.calls.map(call => call.args.ending)
    == [:finished, :vanished, :replaced, :finished, :remainder]
}
