// Follows a walk's events and bookmarks, and checks the rules that hold however its tree changes.

import treewalk { BookmarkOf, Ending, EventOf }
import ./snapshots { Covered, Live, Node, Route, is_within }

// What a user who saw only the events would know. `since` is a position in `entered`, and in
// `covered`.
pub data Visit { path: Route, id: Int, parent_id: Int?, since: Int, is_replacement: Bool }
pub data Observer { entered: List<Visit> = [], covered: List<Covered> = [], open: List<Visit> = [] }

// Checks that enters and leaves pair up, and that each summary covers just what lay between them.
pub fn Observer.see(edit self, events: [EventOf<Live>], bookmark: BookmarkOf<Live>) {
  for event in events {
    match event {
      :enter(node) => {
        expect node.path[..node.path.size - 1] == @open_path()
        expect node.info == Node { path: node.path, id: node.id, is_branch: node.is_branch }
        visit = Visit {
          path: node.path,
          id: node.id,
          parent_id: @open.last()?.id,
          since: @entered.size,
          is_replacement: node.is_replacement,
        }

        @entered.push(visit)
        @covered.push(Covered { path: node.path, info: node.info })
        @open.push(visit)
      }
      :leave(node) => {
        visit = @open.pop() else panic("a leave had no enter")
        expect node.path == visit.path and node.id == visit.id
        expect node.summary == @covered[visit.since..]
        @covered[visit.since].ending = node.ending
        expect node.ending != if visit.is_replacement { Ending.finished } else { Ending.remainder }
      }
    }
  }

  expect bookmark.levels.map(level => level.key) == @open_path()
  expect bookmark.levels.map(level => level.id) == @open.map(visit => visit.id)
  expect bookmark.total + bookmark.levels.flat_map(level => level.summary) == @covered

  // A leaf is left in the slice that entered it.
  expect @open.all(visit => @covered[visit.since].info.is_branch)
}

pub fn Observer.open_path(self) -> Route { @open.last()?.path else [] }

pub fn Observer.new_paths(self) -> List<Route> {
  @entered.filter(visit => not visit.is_replacement).map(visit => visit.path)
}

// `lasting` has the nodes that kept their path throughout. `gone` has each path that was said to
// have gone, which still counts as kept while its parent lists it.
pub fn Observer.see_end(self, bookmark: BookmarkOf<Live>, lasting: [Node], gone: Set<Route>) {
  expect @open.is_empty()
  expect bookmark.total == @covered
  hiding = @covered.filter(covered => covered.ending is some(:unreadable | :skipped))
  for node in lasting {
    visits = @entered.filter(visit => visit.path == node.path)
    if visits.is_empty() {
      expect hiding.any(above => above.path != node.path and is_within(node.path, above.path))
    } else {
      expect visits.map(visit => visit.id) == [node.id]
      expect hiding.any(covered => covered.path == node.path)
        or @covered.any(covered => covered.path == node.path and covered.ending == :finished)
        or gone.has(node.path)
    }
  }
}
