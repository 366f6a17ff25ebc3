// Runs one slice of a walk.

import ./siblings { Siblings }
import ./treewalk {
  BookmarkOf, ChildOf, Ending, Enter, EventOf, Leave, Level, Limit, Progress, Tree,
}

pub fn run<T: Tree>(tree: T, bookmark: BookmarkOf<T>, limit: Limit) -> Progress<T> {
  var walker = Walker<T> {
    bookmark,
    path: bookmark.levels.map(level => level.key),
    frames: [Frame { children: Siblings<T>.unread() }],
    events: [],
  }

  walker.check_path(tree)

  var entered = 0
  while entered < limit and not walker.bookmark.is_finished {
    walker.switch_to_replacements(tree)
    if walker.step(tree) { entered += 1 }
  }

  Progress { events: take walker.events, bookmark: take walker.bookmark }
}

// The state of one slice.
type Walker<T: Tree> {
  bookmark: BookmarkOf<T>,
  // The keys of the bookmark's levels.
  path: List<T.Key>,
  // One for the top, and then one for each level that's still in the tree.
  frames: List<Frame<T>>,
  events: List<EventOf<T>>,
}

// What's now at the path of an open branch. `replacement` is set if it's another node.
type Frame<T: Tree> { children: Siblings<T>, replacement: ChildOf<T>? = none }

// Looks for the saved path in the present tree, and leaves the branches that are no longer there.
fn Walker.check_path(edit self, tree: T) {
  for depth, level in @bookmark.levels {
    node = @frames[depth].children.find(tree, @path[..depth], level.key) else break
    children = Siblings<T>.below(node)
    @frames.push(Frame { children, replacement: if node.id == level.id { none } else { node } })
  }

  while @path.size >= @frames.size { @leave(tree, :vanished) }
}

// Leaves the innermost branches that were replaced, and enters their replacements. A replaced
// branch waits until it's innermost, since one that survives inside it mustn't be entered twice.
fn Walker.switch_to_replacements(edit self, tree: T) {
  if @frames[@path.size].replacement is none { return }

  after = @bookmark.after
  var replacements = List<ChildOf<T>>()
  while @frames[@path.size].replacement.take() is some(node) {
    replacements.push(node)
    @leave(tree, :replaced)
  }

  for node in reverse replacements { @enter(tree, node, is_replacement: true) }
  @bookmark.after = after
}

// Goes to the next child of the innermost branch, or out of that branch if it has no more. Returns
// true if it entered a node.
fn Walker.step(edit self, tree: T) -> Bool {
  if @frames[@path.size].children.next_after(tree, @path, @bookmark.after) is some(child) {
    @enter(tree, child, is_replacement: false)
    if child.is_branch {
      @frames.push(Frame { children: Siblings<T>.unread() })
    } else {
      @leave(tree, :finished)
    }

    return true
  }

  if @bookmark.levels.last() is some(level) {
    _ = @frames.pop()
    @leave(tree, if level.is_replacement { :remainder } else { :finished })
  } else {
    @bookmark.is_finished = true
  }

  false
}

fn Walker.enter(edit self, tree: T, child: ChildOf<T>, is_replacement: Bool) {
  @path.push(child.key)
  summary = tree.summarize(@path, child.info)
  @bookmark.levels.push(Level { key: child.key, id: child.id, summary, is_replacement })
  @bookmark.after = none
  @events.push(:enter(Enter {
    path: @path,
    id: child.id,
    info: child.info,
    is_branch: child.is_branch,
    is_replacement,
  }))
}

fn Walker.leave(edit self, tree: T, ending: Ending) {
  level = @bookmark.levels.pop() else panic("only an open node is left")
  if edit @bookmark.levels.last() is some(parent) {
    tree.merge(edit parent.summary, level.summary, ending)
  } else {
    tree.merge(edit @bookmark.total, level.summary, ending)
  }

  @events.push(:leave(Leave { path: @path, id: level.id, ending, summary: level.summary }))
  @bookmark.after = @path.pop()
}
