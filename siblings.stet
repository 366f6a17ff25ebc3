// Reads the children of one branch during a slice, asking the tree for a page only when needed.

import ./rules {
  Lasting, Place, child_of, cutoff_at, is_allowed_child, is_below, is_beyond, is_branch_at,
  is_cutoff, is_hiding, is_next, is_passed, keeps_top, may_cut_off_top, reaches,
}
import ./treewalk {
  ChildOf, EmptyPage, Ending, From, OutOfOrder, Page, Tree, UnreadableTop, WrongTop, recheck_top,
}

pub type Siblings<T: Tree> {
  // The children that have been listed and not yet passed, with the next one last.
  waiting: List<ChildOf<T>>,
  has_more: Bool,
  // The branch's ending, once the tree has said that the rest of its children won't be listed.
  pub readonly cutoff: Ending? = none,
}
  claim if @cutoff is some(ending) { is_cutoff(ending) and @waiting.is_empty() and not @has_more }

pub spec fn Siblings.is_sorted(self) -> Bool {
  every at in 0..@waiting.size {
    every later in 0..at { @waiting[at].key < @waiting[later].key }
  }
}

// Whether the node is below `path`, and reading on will lead to it or to what hides it.
pub spec fn Siblings.leads_to(self, node: Lasting<T.Key, T.Id>, path: [T.Key]) -> Bool {
  is_below(node.path, path)
    and @is_sorted()
    and (is_hiding(@cutoff) or node.is_offered(path, @waiting, @has_more))
}

// Whether every waiting child came from a page of `path` that was in order, and any cutoff or
// end came from the tree.
pub spec fn Siblings.are_listed(self, tree: T, path: [T.Key]) -> Bool {
  (every child in @waiting { is_allowed_child(tree, path, child) })
    and if @cutoff is some(ending) {
      not path.is_empty() and tree.may_cut_off(path, ending)
    } else {
      @has_more or tree.may_finish(path)
    }
}

// Whether these are a steady tree's children, and the tree will only be asked about a branch.
pub spec fn Siblings.are_true(self, tree: T, path: [T.Key]) -> Bool {
  @is_sorted()
    and (if @has_more { is_branch_at(tree, path) } else { @cutoff == cutoff_at(tree, path) })
    and every child in @waiting { identical(child_of(tree, path, child.key), child) }
}

// Whether reading on will lead to this key, if a steady tree has it.
pub spec fn Siblings.will_reach(self, tree: T, path: [T.Key], key: T.Key) -> Bool {
  child_of(tree, path, key) is none or reaches(@waiting, @has_more, key)
}

// Whether reading on gives just what a steady tree has beyond `after`.
pub spec fn Siblings.hold_rest(self, tree: T, path: [T.Key], after: T.Key?) -> Bool {
  @are_true(tree, path) and every key: T.Key {
    if is_beyond(key, after) { @will_reach(tree, path, key) }
  }
}

pub fn Siblings.unread() -> Siblings<T> { Siblings { waiting: [], has_more: true } }

pub fn Siblings.below(node: ChildOf<T>) -> Siblings<T> {
  if node.is_branch and node.is_skipped {
    return Siblings { waiting: [], has_more: false, cutoff: :skipped }
  }

  Siblings { waiting: [], has_more: node.is_branch }
}

// Removes and returns the child that has this key, if there is one, and passes those before it.
pub fn Siblings.find(edit self, tree: T, top_id: T.Id?, path: [T.Key], key: T.Key) -> ChildOf<T>? {
  claim if succeeds and result is some(child) { child.key == key and @cutoff is none }
  claim if succeeds and tree.lasting() is some(node) and (old self).leads_to(node, path) {
    wanted = node.path[path.size]
    if key == wanted {
      if result is some(child) {
        node.fits(path, child)
      } else {
        is_hiding(@cutoff) and @leads_to(node, path)
      }
    } else {
      key > wanted or @leads_to(node, path)
    }
  }

  claim if succeeds and (old self).are_listed(tree, path) {
    @are_listed(tree, path) and if result is some(child) { is_allowed_child(tree, path, child) }
  }

  claim if succeeds and tree.is_steady() and (old self).hold_rest(tree, path, none) {
    identical(result, child_of(tree, path, key))
      and @hold_rest(tree, path, key)
      and if result is none {
        @cutoff
          == if is_passed(tree, Place { branch: path, after: key }) {
            cutoff_at(tree, path)
          } else {
            none
          }
      }
  }

  claim if tree.is_orderly() { never fails OutOfOrder { .. } | EmptyPage { .. } }
  claim if keeps_top(tree, top_id) { never fails WrongTop {} }
  claim if not may_cut_off_top(tree) { never fails UnreadableTop {} }

  @seek(tree, top_id, path, :at(key))
  if @waiting.last() is some(child) and child.key == key { @waiting.pop() } else { none }
}

// Removes and returns the first child whose key is beyond `after`.
pub fn Siblings.next_after(
  edit self,
  tree: T,
  top_id: T.Id?,
  path: [T.Key],
  after: T.Key?,
) -> ChildOf<T>? {
  claim if succeeds and result is some(child) and after is some(key) { child.key > key }
  claim if succeeds and result is none and (old self).are_listed(tree, path) {
    @cutoff is not none or tree.may_finish(path)
  }

  claim if succeeds
      and tree.lasting() is some(node)
      and (old self).leads_to(node, path)
      and is_beyond(node.path[path.size], after) {
    wanted = node.path[path.size]
    match result {
      none => is_hiding(@cutoff)
      some(child) if child.key == wanted => node.fits(path, child)
      some(child) => child.key < wanted and @leads_to(node, path)
    }
  }

  claim if succeeds and (old self).are_listed(tree, path) {
    @are_listed(tree, path) and if result is some(child) { is_allowed_child(tree, path, child) }
  }

  claim if succeeds and tree.is_steady() and (old self).hold_rest(tree, path, after) {
    if result is some(child) {
      identical(child_of(tree, path, child.key), child)
        and @hold_rest(tree, path, child.key)
        and is_next(tree, Place { branch: path, after }, child.key)
    } else {
      @hold_rest(tree, path, after)
        and is_passed(tree, Place { branch: path, after })
        and @cutoff == cutoff_at(tree, path)
    }
  }

  claim if tree.is_orderly() { never fails OutOfOrder { .. } | EmptyPage { .. } }
  claim if keeps_top(tree, top_id) { never fails WrongTop {} }
  claim if not may_cut_off_top(tree) { never fails UnreadableTop {} }

  @seek(tree, top_id, path, if after is some(key) { :after(key) } else { :first })
  @waiting.pop()
}

// Makes the first child that `from` includes the next one, or leaves none waiting if there's none.
fn Siblings.seek(edit self, tree: T, top_id: T.Id?, path: [T.Key], from: From<T.Key>) {
  claim if succeeds and @waiting.last() is some(child) { from.includes(child.key) }
  claim if succeeds { not @waiting.is_empty() or not @has_more }
  claim if succeeds and tree.lasting() is some(node) and (old self).leads_to(node, path) {
    if from.includes(node.path[path.size]) { @leads_to(node, path) }
  }

  claim if succeeds and (old self).are_listed(tree, path) { @are_listed(tree, path) }
  claim if succeeds and tree.is_steady() and (old self).are_true(tree, path) {
    @are_true(tree, path) and every key: T.Key {
      if from.includes(key) and (old self).will_reach(tree, path, key) {
        @will_reach(tree, path, key)
      }
    }
  }

  claim if tree.is_orderly() { never fails OutOfOrder { .. } | EmptyPage { .. } }
  claim if keeps_top(tree, top_id) { never fails WrongTop {} }
  claim if not may_cut_off_top(tree) { never fails UnreadableTop {} }

  @skip_to(from)
  if not @waiting.is_empty() or not @has_more { return }

  Page { children, has_more, is_unreadable, is_gone } = take tree.children(path, from)

  // The end of the slice would be too late to ask, since the real top may be back by then.
  recheck_top(tree, top_id)
  if is_unreadable or is_gone {
    if path.is_empty() { fail UnreadableTop {} }
    @has_more = false
    @cutoff = if is_unreadable { :unreadable } else { :vanished }
    return
  }

  for at in 1..children.size {
    key = children[at].key
    if key <= children[at - 1].key { fail OutOfOrder<T.Key> { path, key } }
  }

  @waiting = children
  @waiting.reverse()
  @has_more = has_more
  @skip_to(from)
  if @waiting.is_empty() and @has_more { fail EmptyPage<T.Key> { path } }
}

fn Siblings.skip_to(edit self, from: From<T.Key>) {
  claim @waiting.size <= old @waiting.size and identical(@waiting, (old @waiting)[..@waiting.size])
  claim every at in @waiting.size..old @waiting.size { not from.includes((old @waiting)[at].key) }
  claim if @waiting.last() is some(child) { from.includes(child.key) }

  while @waiting.last() is some(child) and not from.includes(child.key) { _ = @waiting.pop() }
}
