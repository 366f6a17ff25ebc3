// How bookmarks and events are laid out when they're saved. A job may be upgraded in the middle of
// a walk, so every later build has to read these samples. Add new ones, and don't rewrite them.

import bytes
import codec
import json
import treewalk { Bookmark, Ending, Enter, Event, Leave, Level }

type SavedBookmark = Bookmark<Text, Int, Int>
type SavedEvent = Event<Text, Int, Int, Int>

// Fields of one type have different values, so that they can't change places unnoticed.
data Sample<T> { value: T, json: Text, hex: Text }

// These were saved before a bookmark had the top's id.
fn first_bookmarks() -> List<Sample<SavedBookmark>> {
  outer = Level<Text, Int, Int> { key: "a", id: 2, summary: 3, is_replacement: true }
  inner = Level<Text, Int, Int> { key: "d", id: 5, summary: 6, is_replacement: false }
  [
    Sample {
      value: Bookmark { levels: [], after: none, total: 0, is_finished: false },
      json: `{"levels":[],"total":0,"is_finished":false}`,
      hex: "84ad17a7662d968ca960e00000",
    },
    Sample {
      value: Bookmark { levels: [outer, inner], after: "x", total: 4, is_finished: false },
      json: `{"levels":[{"key":"a","id":2,"summary":3,"is_replacement":true},`
        + `{"key":"d","id":5,"summary":6,"is_replacement":false}],`
        + `"after":"x","total":4,"is_finished":false}`,
      hex: "84ad17a7662d968ca9a2043509b757d85d79a00103024161000605416441780400",
    },
    Sample {
      value: Bookmark { levels: [], after: "a", total: 7, is_finished: true },
      json: `{"levels":[],"after":"a","total":7,"is_finished":true}`,
      hex: "84ad17a7662d968ca96041610701",
    },
  ]
}

fn bookmarks() -> List<Sample<SavedBookmark>> {
  first = first_bookmarks()
  [
    Sample { ..first[0], hex: "85ad17a7662d968ca90ac860e00000e0" },
    Sample {
      ..first[1],
      hex: "85ad17a7662d968ca90ac8a2043509b757d85d79a00103024161000605416441780400e0",
    },
    Sample { ..first[2], hex: "85ad17a7662d968ca90ac86041610701e0" },
    Sample {
      value: Bookmark { levels: [], after: "a", total: 7, is_finished: false, top_id: 9 },
      json: `{"levels":[],"after":"a","total":7,"is_finished":false,"top_id":9}`,
      hex: "85ad17a7662d968ca90ac8604161070009",
    },
  ]
}

fn entered(is_branch: Bool, is_replacement: Bool) -> SavedEvent {
  :enter(Enter { path: ["a", "b"], id: 7, info: 3, is_branch, is_replacement })
}

fn left(ending: Ending) -> SavedEvent {
  :leave(Leave { path: ["a", "b"], id: 7, ending, summary: 2 })
}

fn events() -> List<Sample<SavedEvent>> {
  [
    Sample {
      value: entered(is_branch: true, is_replacement: false),
      json: `{"enter":{"path":["a","b"],"id":7,"info":3,"is_branch":true,"is_replacement":false}}`,
      hex: "c1f03c85b1083509d85db1c9d2d6030007624161416201",
    },
    Sample {
      value: entered(is_branch: false, is_replacement: true),
      json: `{"enter":{"path":["a","b"],"id":7,"info":3,"is_branch":false,"is_replacement":true}}`,
      hex: "c1f03c85b1083509d85db1c9d2d6030107624161416200",
    },
    Sample {
      value: left(:finished),
      json: `{"leave":{"path":["a","b"],"id":7,"ending":"finished","summary":2}}`,
      hex: "c1b39484c541b757d85db1c9c042db02076241614162",
    },
    Sample {
      value: left(:vanished),
      json: `{"leave":{"path":["a","b"],"id":7,"ending":"vanished","summary":2}}`,
      hex: "c1b39484c541b757d85db1c9c01cdd02076241614162",
    },
    Sample {
      value: left(:replaced),
      json: `{"leave":{"path":["a","b"],"id":7,"ending":"replaced","summary":2}}`,
      hex: "c1b39484c541b757d85db1c9c01da002076241614162",
    },
    Sample {
      value: left(:remainder),
      json: `{"leave":{"path":["a","b"],"id":7,"ending":"remainder","summary":2}}`,
      hex: "c1b39484c541b757d85db1c9c0154e02076241614162",
    },
    Sample {
      value: left(:unreadable),
      json: `{"leave":{"path":["a","b"],"id":7,"ending":"unreadable","summary":2}}`,
      hex: "c1b39484c541b757d85db1c9c0b36802076241614162",
    },
    Sample {
      value: left(:skipped),
      json: `{"leave":{"path":["a","b"],"id":7,"ending":"skipped","summary":2}}`,
      hex: "c1b39484c541b757d85db1c9c099cb02076241614162",
    },
  ]
}

fn from_hex(hex: Str) -> List<u8> { codec.from_hex(hex) else panic("a sample isn't hex") }

test "a bookmark that an earlier version saved still reads" {
  for sample in first_bookmarks() {
    expect json.decode<SavedBookmark>(sample.json) == sample.value
    expect bytes.try_decode<SavedBookmark>(from_hex(sample.hex)) == sample.value
  }
}

test "a bookmark keeps its layout in JSON and in bytes" {
  for sample in bookmarks() {
    expect json.decode<SavedBookmark>(sample.json) == sample.value
    expect json.encode(sample.value) == sample.json
    expect bytes.try_decode<SavedBookmark>(from_hex(sample.hex)) == sample.value
    expect codec.hex(bytes.encode(sample.value)) == sample.hex
  }
}

test "an event keeps its layout in JSON and in bytes" {
  for sample in events() {
    expect json.decode<SavedEvent>(sample.json) == sample.value
    expect json.encode(sample.value) == sample.json
    expect bytes.try_decode<SavedEvent>(from_hex(sample.hex)) == sample.value
    expect codec.hex(bytes.encode(sample.value)) == sample.hex
  }
}

test "every ending has a sample" {
  expect Ending.all.all(ending => events().any(sample => sample.value == left(ending)))
}

// Both formats save an ending by its name. But a user may have put `Int(ending)` in a summary.
test "endings keep their positions" {
  endings = [Ending.finished, :vanished, :replaced, :remainder, :unreadable, :skipped]
  expect endings.map(ending => Int(ending)) == [0, 1, 2, 3, 4, 5]
}
