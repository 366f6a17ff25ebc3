// Walks very large made-up trees, saving and loading the bookmark after every slice.

import bytes
import treewalk { BookmarkOf, Child, Ending, From, Page, Tree }

const page_size = 1000
const slice_size = 1000

// Every branch has `width` children, and the leaves are `depth` levels down.
data Uniform { width: Int, depth: Int }

Uniform is Tree {
  fn children(self, path: [Int], from: From<Int>) -> Page<Int, Int, Int> {
    first = @width.partition_point(key => not from.includes(key))
    size = min(page_size, @width - first)
    is_branch = path.size + 1 < @depth
    Page {
      children: List.filled_by(size, at => Child { key: first + at, id: 0, info: 1, is_branch }),
      has_more: first + size < @width,
    }
  }

  fn summarize(self, _path: [Int], weight: Int) -> Int { weight }
  fn merge(self, edit parent: Int, child: Int, _ending: Ending) { parent += child }
}

fn measure(name: Str, tree: Uniform) {
  began = Clock.monotonic()
  var bookmark = treewalk.start(tree, 0), events = 0, most_levels = 0
  while not bookmark.is_finished {
    progress = treewalk.walk(tree, bookmark, slice_size)
    saved = bytes.encode(progress.bookmark)
    bookmark = bytes.try_decode<BookmarkOf<Uniform>>(saved) else panic("it didn't read back")
    events += progress.events.size
    most_levels = max(most_levels, bookmark.levels.size)
  }

  Console.print("{name}: nodes={bookmark.total} events={events} levels={most_levels}")
  Log.line("took {Clock.monotonic() - began}")
}

fn main() {
  measure("bushy", Uniform { width: 10, depth: 7 })
  measure("flat", Uniform { width: 10_000_000, depth: 1 })
  measure("deep", Uniform { width: 1, depth: 5000 })
}
