import file_details
import system { FakeDisk }

with Fs, Disk, FileInfo, FileControl = FakeDisk.new()

test "a folder that goes during a slice is listed as empty, whatever takes its place" {
  io.make_folders("top/other")
  io.save("top/other/x", "1")
  io.save("top/file", "1")
  file_details.make_symlink("other", "top/link")

  tree = Folders { top: "top" }
  expect tree.children(["other"], :first).children.size == 1
  expect tree.children([each("missing", "file", "link")], :first).children.is_empty()
}
