// The terms that the package's claims are written in. None of this is compiled.

pub module

part rules/nesting    // which nodes are open, and how enters and leaves pair up
part rules/order      // where a walk has got to, and what's ahead of it
part rules/pages      // what a page of children says
part rules/cutoffs    // branches whose children aren't all listed
part rules/lasting    // a node that keeps its path
part rules/grounds    // what a tree may say, and which events follow from that
part rules/summaries  // what the summaries add up to
part rules/budgets    // what a slice is charged
part rules/top        // whether a walk is in its own top
part rules/steady     // a tree that stays as it is during a slice
part rules/endings    // which ending each leave has in such a tree

import ./treewalk {
  Bookmark, BookmarkOf, Break, Child, ChildOf, Ending, Enter, Event, EventOf, From, Page, Tree,
}
