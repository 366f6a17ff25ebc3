// A top that another takes the place of, as when a disk isn't mounted.

import bytes
import codec
import json
import treewalk { Bookmark, BookmarkOf, Cost, From, Page, Progress, WrongTop, check_top, walk }
import ./outline { outline, shown }
import ./storage { Disk, NoCost, Storage, Stored, fresh }

const real = "a/ a/1 a/2 b/ b/1 b/2"
const the_rest = "+a/2 -a/2=1 -a=2 +b +b/1 -b/1=1 +b/2 -b/2=1 -b=2"

fn disk(nodes: Str, id: Int?) -> Disk { Disk { tree: outline(nodes), id } }

fn first_slice(id: Int?) -> BookmarkOf<Stored> {
  progress = disk(real, id).walk(fresh(), 2)
  expect shown(progress.events) == "+a +a/1 -a/1=1"
  progress.bookmark
}

fn expect_end(progress: Progress<Stored>, events: Str, total: Int) {
  expect shown(progress.events) == events
  expect progress.bookmark.is_finished and progress.bookmark.total == total
}

// Checks that a bookmark with no id for the top takes `id` in its next slice, and holds to it.
fn expect_to_take(bookmark: BookmarkOf<Stored>, id: Int, other_id: Int) {
  progress = disk(real, id).walk(bookmark, 1)
  expect shown(progress.events) == "+a/2 -a/2=1"
  expect disk(real, other_id).walk(progress.bookmark, 100) fails WrongTop {}
  last = disk(real, id).walk(progress.bookmark, 100)
  expect_end(last, "-a=2 +b +b/1 -b/1=1 +b/2 -b/2=1 -b=2", 4)
}

test "a walk waits for its own top to come back" {
  bookmark = first_slice(7)
  for _ in 0..2 { expect disk("", 8).walk(bookmark, 100) fails WrongTop {} }
  expect_end(disk(real, 7).walk(bookmark, 100), the_rest, 4)
}

test "a top that's emptied ends the walk, if its id is the same or it has none" {
  id: Int? = if each(true, false) { 7 } else { none }
  expect_end(disk("", id).walk(first_slice(id), 100), "-a=1(vanished)", 1)
}

test "a bookmark keeps the top's id while the tree gives none" {
  progress = disk(real, none).walk(first_slice(7), 1)
  expect shown(progress.events) == "+a/2 -a/2=1" and progress.bookmark.top_id == 7
}

test "a bookmark that forgets the top's id carries on in a new top" {
  var bookmark = first_slice(7)
  expect disk(real, 8).walk(bookmark, 100) fails WrongTop {}
  bookmark.forget_top_id()
  expect_to_take(bookmark, id: 8, other_id: 7)
}

test "a bookmark that an earlier version saved takes the top's id" {
  as_json = `{"levels":[{"key":"a","id":1,"summary":1,"is_replacement":false}],`
    + `"after":"1","total":0,"is_finished":false}`
  as_hex = "84ad17a7662d968ca9a1043509b757d85d79a0000101416141310000"
  as_bytes = codec.from_hex(as_hex) else panic("it isn't hex")
  from_bytes = bytes.try_decode<BookmarkOf<Stored>>(as_bytes) else panic("it didn't read")

  expect_to_take(json.decode<BookmarkOf<Stored>>(as_json), id: 7, other_id: 8)
  expect_to_take(from_bytes, id: 7, other_id: 8)
}

fn expect_to_read_back<I: json.Json + bytes.Bytes<bytes.Anywhere> + Equal + Copy + Owned>(id: I) {
  for top_id in [none, some(id)] {
    saved = Bookmark<Int, I, Int> { levels: [], after: none, total: 0, is_finished: false, top_id }
    expect json.decode<Bookmark<Int, I, Int>>(json.encode(saved)) == saved
    expect bytes.try_decode<Bookmark<Int, I, Int>>(bytes.encode(saved)) == saved
  }
}

test "an id that holds nothing isn't mistaken for no id, once it's saved" {
  expect_to_read_back(())
  expect_to_read_back<Int?>(none)
}

// It's `before` until it has given this many listings and summaries, and then it's `after`.
data Swapping { before: Disk, after: Disk, answers_left: Int }

fn Swapping.now(self) -> Disk {
  if @answers_left > 0 { @before } else { @after }
}

Swapping is Storage {
  fn list(edit self, path: Str, from: From<Text>) -> Page<Text, Int, Int> {
    page = @now().list(path, from)
    @answers_left -= 1
    page
  }

  fn summarize(edit self, path: Str) -> Int {
    leaves = @now().summarize(path)
    @answers_left -= 1
    leaves
  }

  fn top_id(self) -> Int? { @now().id }
  fn node_cost(self, _path: Str, _listed: Int) -> Cost fails NoCost { 0 }
  fn merge(self) {}
}

// The slice's first answer lists the top, and its seventh and last is the summary of b/2.
test "a slice fails if the top goes at any point in it" {
  bookmark = first_slice(if each(true, false) { 7 } else { none })
  swapping = Swapping { before: disk(real, 7), after: disk("", 8), answers_left: each(1..=7) }
  with Storage = take swapping { expect walk(Stored {}, bookmark, 100) fails WrongTop {} }
  expect_end(disk(real, 7).walk(bookmark, 100), the_rest, 4)
}

test "a slice fails if the top gains or loses its id during it" {
  (before, after) = each((disk(real, 7), disk(real, none)), (disk(real, none), disk(real, 7)))
  with Storage = Swapping { before, after, answers_left: 1 } {
    expect walk(Stored {}, first_slice(7), 100) fails WrongTop {}
  }
}

fn calls_so_far() -> Int {
  Storage.list.calls.size
    + Storage.top_id.calls.size
    + Storage.summarize.calls.size
    + Storage.merge.calls.size
}

test "a finished bookmark asks another top nothing" {
  bookmark = disk(real, 7).walk(first_slice(7), 100).bookmark
  asked = calls_so_far()
  progress = disk(real, 8).walk(bookmark, 100)
  expect progress.events.is_empty() and progress.bookmark == bookmark
  expect asked > 0 and calls_so_far() == asked
}

test "check_top refuses a finished bookmark only if it and the top have different ids" {
  saved = each(none, some(7))
  present = each(none, some(7), some(8))
  bookmark = disk(real, saved).walk(first_slice(saved), 100).bookmark
  with Storage = disk(real, present) {
    if saved == 7 and present == 8 {
      expect check_top(Stored {}, bookmark) fails WrongTop {}
    } else {
      expect check_top(Stored {}, bookmark) == present
    }
  }
}
