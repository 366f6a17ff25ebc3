// Bookmarks and events as saved data.

import bytes
import json
import treewalk { BookmarkOf, EventOf, walk }
import ./outline { Outline, outline, stopped }

type Saved = BookmarkOf<Outline>

const sample = "a/ a/b/#7 a/b/x a/b/y a/c/ a/d e"

// A job may be upgraded in the middle of a walk, so this layout has to stay readable.
test "a bookmark's JSON has one entry for each open branch" {
  saved = `{"levels":[{"key":"a","id":1,"summary":1,"is_replacement":false},`
    + `{"key":"b","id":7,"summary":2,"is_replacement":false}],`
    + `"after":"x","total":0,"is_finished":false}`
  expect json.encode(stopped(outline(sample), 3)) == saved
  expect json.decode<Saved>(saved) == stopped(outline(sample), 3)
}

test "a bookmark reads back wherever the walk stopped" {
  bookmark = stopped(outline(sample), each(1..=8))
  expect json.decode<Saved>(json.encode(bookmark)) == bookmark
  expect bytes.try_decode<Saved>(bytes.encode(bookmark)) == bookmark
}

test "events read back" {
  events = walk(outline("a/#2 a/d"), stopped(outline(sample), 3), 9).events
  expect json.decode<List<EventOf<Outline>>>(json.encode(events)) == events
  expect bytes.try_decode<List<EventOf<Outline>>>(bytes.encode(events)) == events
}

test "a bookmark whose open branches would never be left is refused" {
  saved = json.encode(stopped(outline(sample), 3))
  expect json.try_decode<Saved>(saved.replace(`"is_finished":false`, `"is_finished":true`)) is none
}
