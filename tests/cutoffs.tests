// Branches that are cut off, because they can't be read, have gone or are marked as skipped.

import treewalk { BookmarkOf, Child, Ending, EventOf, Page, UnreadableTop, WrongTop, walk }
import ./outline { outline, shown }
import ./storage { Disk, Storage, Stored, fresh }

const sample = "a/ a/1 a/2 b/ b/1 b/d/ b/d/1 b/d/2 b/e c/ c/1"
const all_of_a = "+a +a/1 -a/1=1 +a/2 -a/2=1 -a=2"
const all_of_c = "+c +c/1 -c/1=1 -c=1"

fn sample_disk() -> Disk { Disk { tree: outline(sample), id: 7 } }

with Storage = sample_disk()

// Stops just after b/d/1.
fn stopped_inside() -> BookmarkOf<Stored> {
  bookmark = walk(Stored {}, fresh(), 7).bookmark
  expect bookmark.levels.map(level => (level.key[..], level.summary)) == [("b", 1), ("d", 1)]
  expect bookmark.total == 2
  bookmark
}

// Checks the rest of a walk, both in one slice and in many.
fn expect_rest(first: BookmarkOf<Stored>, expected: Str, total: Int) {
  for limit in [1, 100] {
    var bookmark = first, events = List<EventOf<Stored>>()
    while not bookmark.is_finished {
      progress = walk(Stored {}, bookmark, limit)
      events += progress.events
      bookmark = progress.bookmark
    }

    expect shown(events) == expected
    expect bookmark.total == total
  }
}

fn listings_of(path: Str) -> Int { Storage.list.calls.count(call => call.args.path == path) }

test "the walk goes past a branch that's unreadable" {
  Storage.unreadable = ["b"]
  expect_rest(fresh(), "{all_of_a} +b -b=0(unreadable) {all_of_c}", 3)
}

test "the branches above an unreadable one end as usual" {
  bookmark = stopped_inside()
  Storage.unreadable = ["b/d"]
  expect_rest(bookmark, "-b/d=1(unreadable) +b/e -b/e=1 -b=3 {all_of_c}", 6)
}

test "a branch that's open inside an unreadable one hasn't vanished, or been replaced" {
  bookmark = stopped_inside()
  Storage.unreadable = ["b"]
  if each(false, true) { Storage.replace_branches(["b/d"]) }
  expect_rest(bookmark, "-b/d=1(unreadable) -b=2(unreadable) {all_of_c}", 5)
}

test "an unreadable branch with another id is replaced, and its replacement is unreadable" {
  bookmark = stopped_inside()
  Storage.replace_branches(["b"])
  Storage.unreadable = ["b"]
  expect_rest(bookmark, "-b/d=1(unreadable) -b=2(replaced) *b -b=0(unreadable) {all_of_c}", 5)
}

test "a branch that answered unreadable isn't asked again for its replacement" {
  bookmark = stopped_inside()
  Storage.replace_branches(["b"])
  Storage.list.answer_next(Disk { tree: Storage.tree }.list("", :first))
  Storage.list.answer_next(Page.unreadable())
  expect shown(walk(Stored {}, bookmark, 100).events)
    == "-b/d=1(unreadable) -b=2(replaced) *b -b=0(unreadable) {all_of_c}"
}

test "a branch can be unreadable from a later page on" {
  Storage.page_size = 1
  Storage.breaks_after = ("b", "d")
  in_b = "+b/1 -b/1=1 +b/d +b/d/1 -b/d/1=1 +b/d/2 -b/d/2=1 -b/d=2"
  expect_rest(fresh(), "{all_of_a} +b {in_b} -b=3(unreadable) {all_of_c}", 6)
}

test "a branch that was left as unreadable isn't entered again once it can be read" {
  bookmark = stopped_inside()
  Storage.unreadable = ["b"]
  progress = walk(Stored {}, bookmark, 1)
  Storage.unreadable = []
  expect_rest(progress.bookmark, "+c/1 -c/1=1 -c=1", 5)
}

test "an unreadable answer's other fields are ignored" {
  bookmark = walk(Stored {}, fresh(), 4).bookmark
  child = Child<Text, Int, Int> { key: "x", id: 1, info: 1, is_branch: false }
  children = List.filled(each(0..=2), child)
  Storage.list.answer_next(sample_disk().list("", :first))
  Storage.list.answer_next(Page { children, has_more: each(false, true), is_unreadable: true })
  expect shown(walk(Stored {}, bookmark, 100).events) == "-b=0(unreadable) {all_of_c}"
}

test "a slice fails if the top is unreadable or has changed, and can be tried again" {
  bookmark = stopped_inside()
  Storage.unreadable = [""]
  expect walk(Stored {}, bookmark, 100) fails UnreadableTop {}

  // The id is asked for at the start, and after each page. It changes once the top is listed.
  Storage.unreadable = ["b"]
  for id in [7, 7, 8] { Storage.top_id.answer_next(id) }
  expect walk(Stored {}, bookmark, 100) fails WrongTop {}

  Storage.unreadable = []
  expect_rest(bookmark, "+b/d/2 -b/d/2=1 -b/d=2 +b/e -b/e=1 -b=4 {all_of_c}", 7)
}

test "a top that's unreadable from any page on fails the slice" {
  Storage.page_size = 1
  if each(true, false) { Storage.unreadable = [""] } else { Storage.breaks_after = ("", "b") }
  expect walk(Stored {}, fresh(), 100) fails UnreadableTop {}
  expect "{UnreadableTop {}}" == "the top can't be read"
}

test "an unreadable top that took the real one's place is a wrong top" {
  Storage.unreadable = [""]
  for id in [7, 8] { Storage.top_id.answer_next(id) }
  expect walk(Stored {}, fresh(), 100) fails WrongTop {}
}

test "a branch can say that it has gone in place of a later page" {
  Storage.tree = outline("a/ a/1 a/2 a/3 b")
  Storage.page_size = 2
  disk = Disk { tree: Storage.tree, page_size: 2 }
  (answer, leave) = each(
    (Page<Text, Int, Int>.gone(), "-a=2(vanished)"),
    (Page<Text, Int, Int> { children: [] }, "-a=2"),
  )

  for page in [disk.list("", :first), disk.list("a", :first), answer] {
    Storage.list.answer_next(page)
  }

  progress = walk(Stored {}, fresh(), 100)
  expect shown(progress.events) == "+a +a/1 -a/1=1 +a/2 -a/2=1 {leave} +b -b=1"
  expect progress.bookmark.is_finished and progress.bookmark.total == 3
}

test "a branch that has gone is left as vanished, with all that's open in it" {
  Storage.tree = outline("a/ a/d/ a/d/1 a/d/2 b")
  bookmark = walk(Stored {}, fresh(), 3).bookmark
  Storage.gone = ["a"]
  expect_rest(bookmark, "-a/d=1(vanished) -a=1(vanished) +b -b=1", 2)
}

test "a branch that would have said it had gone is walked as usual if it's back when it's asked" {
  Storage.tree = outline("a/ a/1 a/2 b")
  Storage.gone = ["a"]
  progress = walk(Stored {}, fresh(), 1)
  expect shown(progress.events) == "+a"
  Storage.gone = []
  expect_rest(progress.bookmark, "+a/1 -a/1=1 +a/2 -a/2=1 -a=2 +b -b=1", 3)
}

test "a top that has gone fails the slice as an unreadable one does" {
  Storage.tree = outline("a/ a/d/ a/d/1 a/d/2 b")
  bookmark = walk(Stored {}, fresh(), 3).bookmark
  Storage.gone = [""]
  expect walk(Stored {}, bookmark, 100) fails UnreadableTop {}

  for id in [7, 8] { Storage.top_id.answer_next(id) }
  expect walk(Stored {}, bookmark, 100) fails WrongTop {}

  Storage.gone = []
  expect_rest(bookmark, "+a/d/2 -a/d/2=1 -a/d=2 -a=2 +b -b=1", 3)
}

test "a replacement that has gone is left as vanished, and not as a remainder" {
  bookmark = stopped_inside()
  Storage.replace_branches(["b"])
  Storage.gone = ["b"]
  expect_rest(bookmark, "-b/d=1(vanished) -b=2(replaced) *b -b=0(vanished) {all_of_c}", 5)
}

test "a gone answer's children are ignored, and one that's also unreadable is unreadable" {
  bookmark = walk(Stored {}, fresh(), 4).bookmark
  child = Child<Text, Int, Int> { key: "x", id: 1, info: 1, is_branch: false }
  children = List.filled(each(0..=2), child)
  (is_unreadable, ending) = each((false, "vanished"), (true, "unreadable"))
  page = Page { children, has_more: each(false, true), is_unreadable, is_gone: true }
  Storage.list.answer_next(sample_disk().list("", :first))
  Storage.list.answer_next(page)
  expect shown(walk(Stored {}, bookmark, 100).events) == "-b=0({ending}) {all_of_c}"
}

test "a marked branch is entered and left in one slice, and a marked leaf is like any other" {
  Storage.marked = ["b/d", "b/e"]
  progress = walk(Stored {}, fresh(), 6)
  expect shown(progress.events) == "{all_of_a} +b +b/1 -b/1=1 +b/d -b/d=0(skipped)"
  expect progress.bookmark.levels.size == 1
  expect_rest(progress.bookmark, "+b/e -b/e=1 -b=2 {all_of_c}", 5)
  expect listings_of("b/d") == 0
}

test "the first branch on the saved path that's marked is skipped, with all that's open in it" {
  bookmark = stopped_inside()
  before = (listings_of("b"), listings_of("b/d"))
  Storage.marked = ["b"]
  Storage.unreadable = each([], ["b"], ["b/d"])
  if each(false, true) { Storage.replace_branches(["b/d"]) }
  expect_rest(bookmark, "-b/d=1(skipped) -b=2(skipped) {all_of_c}", 5)
  expect (listings_of("b"), listings_of("b/d")) == before
}

test "a mark inside an unreadable branch isn't seen" {
  bookmark = stopped_inside()
  Storage.unreadable = ["b"]
  Storage.marked = ["b/d"]
  expect_rest(bookmark, "-b/d=1(unreadable) -b=2(unreadable) {all_of_c}", 5)
}

test "a marked branch with another id is replaced, and its replacement is skipped" {
  bookmark = stopped_inside()
  Storage.replace_branches(["b"])
  Storage.marked = ["b"]
  expect_rest(bookmark, "-b/d=1(skipped) -b=2(replaced) *b -b=0(skipped) {all_of_c}", 5)
}

test "a replacement is walked on from a branch that was skipped inside the old one" {
  bookmark = stopped_inside()
  Storage.replace_branches(["b"])
  Storage.marked = ["b/d"]
  in_b = "-b/d=1(skipped) -b=2(replaced) *b +b/e -b/e=1 -b=1(remainder)"
  expect_rest(bookmark, "{in_b} {all_of_c}", 6)
}

test "a replacement that's cut off inside another is entered after it" {
  bookmark = stopped_inside()
  Storage.replace_branches(["b", "b/d"])
  ending = each(Ending.unreadable, :skipped)
  if ending is :skipped { Storage.marked = ["b/d"] } else { Storage.unreadable = ["b/d"] }
  swap = "-b/d=1(replaced) -b=2(replaced) *b *b/d -b/d=0({ending.name})"
  expect_rest(bookmark, "{swap} +b/e -b/e=1 -b=1(remainder) {all_of_c}", 6)
}

test "a mark means nothing on an open branch that has become a leaf" {
  bookmark = stopped_inside()
  Storage.tree = outline("b c/ c/1")
  Storage.marked = ["b"]
  expect_rest(bookmark, "-b/d=1(vanished) -b=2 {all_of_c}", 5)
}

test "a branch that was skipped isn't entered again once it loses its mark" {
  Storage.marked = ["b"]
  progress = walk(Stored {}, fresh(), 4)
  expect shown(progress.events) == "{all_of_a} +b -b=0(skipped)"
  Storage.marked = []
  expect_rest(progress.bookmark, all_of_c, 3)
}
