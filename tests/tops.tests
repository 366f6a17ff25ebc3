// A top that another takes the place of, as when a disk isn't mounted.

import bytes
import codec
import json
import treewalk {
  Bookmark, BookmarkOf, Ending, From, Page, Progress, Tree, WrongTop, check_top, start, walk,
}
import ./outline { Outline, outline, shown }

const real = "a/ a/1 a/2 b/ b/1 b/2"
const the_rest = "+a/2 -a/2=1 -a=2 +b +b/1 -b/1=1 +b/2 -b/2=1 -b=2"

// A summary counts leaves, which are the nodes at the second level.
data Disk { tree: Outline, id: Int? }

Disk is Tree {
  fn children(self, path: [Text], from: From<Text>) -> Page<Text, Int, Int> {
    @tree.children(path, from)
  }

  fn top_id(self) -> Int? { @id }
  fn summarize(self, path: [Text], _weight: Int) -> Int { path.size - 1 }
  fn merge(self, edit parent: Int, child: Int, _ending: Ending) { parent += child }
}

fn disk(nodes: Str, id: Int?) -> Disk { Disk { tree: outline(nodes), id } }

fn first_slice(id: Int?) -> BookmarkOf<Disk> {
  tree = disk(real, id)
  progress = walk(tree, start(tree, 0), 2)
  expect shown(progress.events) == "+a +a/1 -a/1=1"
  progress.bookmark
}

fn expect_end(progress: Progress<Disk>, events: Str, total: Int) {
  expect shown(progress.events) == events
  expect progress.bookmark.is_finished and progress.bookmark.total == total
}

// Checks that a bookmark with no id for the top takes `id` in its next slice, and holds to it.
fn expect_to_take(bookmark: BookmarkOf<Disk>, id: Int, other_id: Int) {
  progress = walk(disk(real, id), bookmark, 1)
  expect shown(progress.events) == "+a/2 -a/2=1"
  expect walk(disk(real, other_id), progress.bookmark, 100) fails WrongTop {}
  last = walk(disk(real, id), progress.bookmark, 100)
  expect_end(last, "-a=2 +b +b/1 -b/1=1 +b/2 -b/2=1 -b=2", 4)
}

test "a walk waits for its own top to come back" {
  bookmark = first_slice(7)
  for _ in 0..2 { expect walk(disk("", 8), bookmark, 100) fails WrongTop {} }
  expect_end(walk(disk(real, 7), bookmark, 100), the_rest, 4)
}

test "a top that's emptied ends the walk, if its id is the same or it has none" {
  id: Int? = if each(true, false) { 7 } else { none }
  expect_end(walk(disk("", id), first_slice(id), 100), "-a=1(vanished)", 1)
}

test "a bookmark keeps the top's id while the tree gives none" {
  progress = walk(disk(real, none), first_slice(7), 1)
  expect shown(progress.events) == "+a/2 -a/2=1" and progress.bookmark.top_id == 7
}

test "a bookmark that forgets the top's id carries on in a new top" {
  var bookmark = first_slice(7)
  expect walk(disk(real, 8), bookmark, 100) fails WrongTop {}
  bookmark.forget_top_id()
  expect_to_take(bookmark, id: 8, other_id: 7)
}

test "a bookmark that an earlier version saved takes the top's id" {
  as_json = `{"levels":[{"key":"a","id":1,"summary":1,"is_replacement":false}],`
    + `"after":"1","total":0,"is_finished":false}`
  as_hex = "84ad17a7662d968ca9a1043509b757d85d79a0000101416141310000"
  as_bytes = codec.from_hex(as_hex) else panic("it isn't hex")
  from_bytes = bytes.try_decode<BookmarkOf<Disk>>(as_bytes) else panic("it didn't read")

  expect_to_take(json.decode<BookmarkOf<Disk>>(as_json), id: 7, other_id: 8)
  expect_to_take(from_bytes, id: 7, other_id: 8)
}

fn expect_to_read_back<I: json.Json + bytes.Bytes<bytes.Anywhere> + Equal + Copy + Owned>(id: I) {
  for top_id in [none, some(id)] {
    saved = Bookmark<Int, I, Int> { levels: [], after: none, total: 0, is_finished: false, top_id }
    expect json.decode<Bookmark<Int, I, Int>>(json.encode(saved)) == saved
    expect bytes.try_decode<Bookmark<Int, I, Int>>(bytes.encode(saved)) == saved
  }
}

test "an id that holds nothing isn't mistaken for no id, once it's saved" {
  expect_to_read_back(())
  expect_to_read_back<Int?>(none)
}

port Mount {
  list(path: [Text]) -> Page<Text, Int, Int>
  top_id() -> Int?
  summarize(path: [Text]) -> Int
  merge()
}

// A tree whose answers a test can set, one call at a time.
data Mounted {}

Mounted is Tree {
  fn children(self, path: [Text], _from: From<Text>) -> Page<Text, Int, Int> { Mount.list(path) }
  fn top_id(self) -> Int? { Mount.top_id() }
  fn summarize(self, path: [Text], _weight: Int) -> Int { Mount.summarize(path) }

  fn merge(self, edit parent: Int, child: Int, _ending: Ending) {
    Mount.merge()
    parent += child
  }
}

// It's `before` until it has given this many listings and summaries, and then it's `after`.
data Swapping { before: Disk, after: Disk, answers_left: Int }

fn Swapping.now(self) -> Disk {
  if @answers_left > 0 { @before } else { @after }
}

Swapping is Mount {
  fn list(edit self, path: [Text]) -> Page<Text, Int, Int> {
    page = @now().children(path, :first)
    @answers_left -= 1
    page
  }

  fn summarize(edit self, path: [Text]) -> Int {
    @answers_left -= 1
    path.size - 1
  }

  fn top_id(self) -> Int? { @now().id }
  fn merge(self) {}
}

// The slice's first answer lists the top, and its seventh and last is the summary of b/2.
test "a slice fails if the top goes at any point in it" {
  bookmark = first_slice(if each(true, false) { 7 } else { none })
  mount = Swapping { before: disk(real, 7), after: disk("", 8), answers_left: each(1..=7) }
  with Mount = take mount { expect walk(Mounted {}, bookmark, 100) fails WrongTop {} }
  expect_end(walk(disk(real, 7), bookmark, 100), the_rest, 4)
}

test "a slice fails if the top gains or loses its id during it" {
  (before, after) = each((disk(real, 7), disk(real, none)), (disk(real, none), disk(real, 7)))
  with Mount = Swapping { before, after, answers_left: 1 } {
    expect walk(Mounted {}, first_slice(7), 100) fails WrongTop {}
  }
}

test "a finished bookmark asks another top nothing" {
  bookmark = walk(disk(real, 7), first_slice(7), 100).bookmark
  with Mount = Swapping { before: disk(real, 8), after: disk(real, 8), answers_left: 0 } {
    progress = walk(Mounted {}, bookmark, 100)
    expect progress.events.is_empty() and progress.bookmark == bookmark
    expect Mount.list never called and Mount.top_id never called
    expect Mount.summarize never called and Mount.merge never called
  }
}

test "check_top refuses a finished bookmark only if it and the top have different ids" {
  saved = each(none, some(7))
  present = each(none, some(7), some(8))
  bookmark = walk(disk(real, saved), first_slice(saved), 100).bookmark
  if saved == 7 and present == 8 {
    expect check_top(disk(real, present), bookmark) fails WrongTop {}
  } else {
    expect check_top(disk(real, present), bookmark) == present
  }
}
