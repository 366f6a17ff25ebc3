// The tree's methods, one call at a time.

import file_details
import system { FakeDisk }
import ./report { describe }

with Fs, Disk, FileInfo, FileControl = FakeDisk.new()

test "a folder that goes during a slice says so, whatever takes its place" {
  io.make_folders("top/other")
  io.save("top/other/x", "1")
  io.save("top/file", "1")
  file_details.make_symlink("other", "top/link")

  tree = Folders { top: "top" }
  expect tree.children(["other"], :first).children.size == 1
  expect tree.children([each("missing", "file", "link")], :first).is_gone
}

test "a missing top is never taken for an empty one, or one with no id" {
  tree = Folders { top: "missing" }
  expect tree.top_id() fails io.Error { reason: :missing, .. }
  expect tree.children([], :first) fails io.Error { reason: :missing, .. }
  expect tree.children(["a"], :first) fails io.Error { reason: :missing, .. }
}

test "a folder is unreadable if it can't be listed, or its entries can't be looked up" {
  io.make_folders("top/locked")
  io.save("top/locked/x", "1")
  file_details.chmod("top/locked", each(0o000, 0o100, 0o400))
  expect Folders { top: "top" }.children(["locked"], :first).is_unreadable
}

test "an empty folder needs no lookups, so it's readable if it can be listed" {
  io.make_folders("top/empty")
  file_details.chmod("top/empty", 0o400)
  expect not Folders { top: "top" }.children(["empty"], :first).is_unreadable
}

test "a top to which access is denied fails, as does any other error" {
  io.make_folders("top/a")
  tree = Folders { top: "top" }
  Fs.list_with_stat.answer_next(:failed(:other))
  expect tree.children(["a"], :first) fails io.Error { reason: :other, .. }

  file_details.chmod("top", each(0o000, 0o100, 0o400))
  expect tree.children([], :first) fails io.Error { reason: :denied, .. }
  expect tree.children(["a"], :first) fails io.Error { reason: :denied, .. }
}

// A sparse file takes no room, so anyone can make several of the largest size.
test "sizes add up beyond what one file can hold" {
  largest = Usage { files: 1, bytes: Int.max_value() }
  var total = Usage {}
  for _ in 0..3 { Folders { top: "top" }.merge(edit total, largest, :finished) }
  expect describe(total) == "3 files, 27,670,116,110,564,327,421 bytes"
  expect json.decode<Usage>(json.encode(total)) == total
}

test "a size that was saved as a plain number reads back" {
  expect json.decode<Usage>(`{"files":2,"bytes":9223372036854775807}`)
    == Usage { files: 2, bytes: Int.max_value() }
}
