// Keeps a walk in the top that it began in.
//
// A slice begins with `check_top`, and then calls `recheck_top` after each page and at its end. If
// all of those pass, a bookmark that had no id takes the top's.

part of treewalk

// The top's id isn't the one in the bookmark, or it changed during the slice. Walking on would pass
// over nodes of the real top for good. The same bookmark carries on once that's back.
pub data WrongTop {}

pub WrongTop is Shown {
  fn text(self) -> Text { "the top isn't the one that the walk was in" }
}

// Returns the top's present id, and fails if the bookmark has another. `walk` does this for you,
// except with a finished bookmark.
pub fn check_top<T: Tree>(tree: T, bookmark: BookmarkOf<T>) -> T.Id? fails T.Failure | WrongTop {
  top_id = tree.top_id()
  if bookmark.top_id is some(expected) and top_id is some(found) and found != expected {
    fail WrongTop {}
  }

  top_id
}

// Fails unless the top's id is still the one that the slice began with. Gaining or losing an id is
// a change too.
internal fn recheck_top<T: Tree>(tree: T, top_id: T.Id?) {
  if tree.top_id() != top_id { fail WrongTop {} }
}

// Lets the walk carry on from the same place in another top, whose id its next slice takes. A
// finished walk has no next slice, so its bookmark then passes `check_top` in any top.
pub fn Bookmark.forget_top_id(edit self) { @top_id = none }
