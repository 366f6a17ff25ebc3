// Scans during which another program changes the disk.

import file_details
import system { FakeDisk }
import treewalk { EventOf, Progress }
import ./folders { Folders, Usage }
import ./meddling {
  Deed, Meddler, Moments, StepwiseDisk, StepwiseFs, StepwiseInfo, When, link_copy, make_files,
}
import ./report { last_line, line_for }

with Fs, Disk, FileInfo, FileControl = FakeDisk.new()

// Returns the events and the last bookmark of a scan during which the disk changes as planned.
fn scan_during(plan: List<(When, Deed)>, limit: treewalk.Limit = 1000) -> Progress<Folders> {
  tree = Folders { top: "top" }
  var bookmark = treewalk.start(tree, Usage {}), events = List<EventOf<Folders>>()
  with Moments = Meddler(plan),
      Disk = StepwiseDisk {},
      Fs = StepwiseFs {},
      FileInfo = StepwiseInfo {} {
    while not bookmark.is_finished {
      progress = treewalk.walk(tree, bookmark, limit)
      events += progress.events
      bookmark = progress.bookmark
    }
  }

  Progress { events, bookmark }
}

fn lines_of(whole: Progress<Folders>) -> List<Text> {
  whole.events.map(event => copy line_for(event).trim_end()) + [last_line(whole.bookmark.total)]
}

// Tries each moment of a scan of the disk as it is now.
fn each_moment() -> Int {
  _ = scan_during([])
  each(1..=Moments.pass.calls.size)
}

// Checks that each file was entered once, and that the total is theirs.
fn expect_each_file_once(whole: Progress<Folders>, names: Str) {
  entered = whole.events.filter_map(event => {
    if event is :enter(node) and not node.is_branch { node.path.join("/") } else { none }
  })

  expect entered.join(" ") == names
  expect whole.bookmark.total.files == entered.size
  expect whole.bookmark.total.bytes == i128(entered.size) * 10
}

// Exchanges a folder on the way to a/d/1 and a/d/2 with a copy, and then empties the old one.
// That's either removed, or filled again and put back. Returns the deeds in two parts.
fn each_exchange() -> (List<Deed>, List<Deed>) {
  (folder, old_d) = each<(Path, Str)>(("top/a/d", "spare"), ("top/a", "spare/d"))
  link_copy(folder, "spare")
  swap = Deed.swap("{folder}", "spare")
  emptying: List<Deed> = [:remove("{old_d}/1"), :remove("{old_d}/2")]
  filling: List<Deed> = [:link("top/a/d/1", "{old_d}/1"), :link("top/a/d/2", "{old_d}/2")]
  match each(0..3) {
    0 => ([swap], emptying + [Deed.remove_folder(old_d)])
    1 => ([swap].list() + emptying, filling + [swap])
    else => ([swap].list() + emptying[..1], filling[..1] + [swap])
  }
}

test "a folder that's renamed during a run, before it's listed, has vanished" {
  make_files("top", "a/1 m/1 m/2")
  lines = lines_of(scan_during([(:listing(2), :rename("top/m", "top/z"))]))
  expect lines.last_items(3) == [
    "enter m",
    "leave m (vanished): 0 files, 0 bytes",
    "done: 1 file, 10 bytes; 1 vanished, 0 replaced",
  ]
}

test "a folder that goes while it's listed has vanished" {
  make_files("top", "m/1")
  deeds = each([Deed.rename("top/m", "away")].list(), [:remove("top/m/1"), :remove_folder("top/m")])
  lines = lines_of(scan_during(deeds.map(deed => (When.listing(2), deed))))
  expect lines[..2] == ["enter m", "leave m (vanished): 0 files, 0 bytes"]
}

test "a folder is finished only with all its files, whenever it or one above it goes" {
  make_files("top", "a/1 m/d/1 m/d/2")
  io.save("file", "")
  file_details.make_symlink("a", "link")
  when = When.moment(each_moment())
  folder = each("top/m", "top/m/d")
  var plan: List<(When, Deed)> = [(when, :rename(folder, "away"))]
  if each(false, true) { plan.push((when, :rename(each("file", "link"), folder))) }

  whole = scan_during(plan)
  if whole.events.any(event => event is :enter(node) and node.path.size == 2 and node.is_branch) {
    lines = lines_of(whole)
    expect lines.has("leave m/d (finished): 2 files, 20 bytes")
      or lines.has("leave m/d (vanished): 0 files, 0 bytes")
  }
}

test "no file is missed if its folder is exchanged while it's listed" {
  make_files("top", "a/1 a/2 z")
  link_copy("top/a", "spare")
  deeds: List<Deed> = [
    :swap("top/a", "spare"),
    :remove("spare/1"),
    :remove("spare/2"),
    :remove_folder("spare"),
  ]

  whole = scan_during(deeds.map(deed => (When.listing(2), deed)))
  expect_each_file_once(whole, "a/1 a/2 z")
  expect lines_of(whole).last() == "done: 3 files, 30 bytes"
}

test "no file is missed if a folder above is exchanged while it's listed" {
  make_files("top", "a/d/1 a/d/2 z")
  link_copy("top/a", "spare")
  deeds: List<Deed> = [
    :swap("top/a", "spare"),
    :remove("spare/d/1"),
    :remove("spare/d/2"),
    :remove_folder("spare/d"),
    :remove_folder("spare"),
  ]

  whole = scan_during(deeds.map(deed => (When.listing(3), deed)))
  expect_each_file_once(whole, "a/d/1 a/d/2 z")
  expect lines_of(whole).last() == "done: 3 files, 30 bytes"
}

test "each file is entered once, however and whenever its folders are exchanged" {
  make_files("top", "a/d/1 a/d/2 z")
  start = each_moment()
  (first, second) = each_exchange()
  later = start + each(0..12)
  plan =
    first.map(deed => (When.moment(start), deed)) + second.map(deed => (When.moment(later), deed))
  expect_each_file_once(scan_during(plan, each(2, 1000)), "a/d/1 a/d/2 z")
}

test "a folder that gains a file during every listing is still scanned" {
  make_files("top", "a/1 a/2 z")
  io.save("empty", "")
  plan = List.filled_by(50, at => (When.listing(at + 1), Deed.link("empty", "top/a/new{at}")))
  lines = lines_of(scan_during(plan))
  expect lines.count(line => line is "enter a/1" | "enter a/2") == 2
  expect lines.any(line => line.starts_with("leave a (finished)") and line.ends_with(" 20 bytes"))
}

test "a folder that's exchanged during every listing fails the run" {
  make_files("top", "a/1 a/2 z")
  link_copy("top/a", "spare")
  plan = List.filled_by(50, at => (When.listing(at + 2), Deed.swap("top/a", "spare")))
  expect scan_during(plan) fails io.Error { path: "top/a", reason: :changed, .. }
}

test "one lookup that misses doesn't show that a folder has gone" {
  make_files("top", "a/1")
  away = each(1..=8)
  plan: List<(When, Deed)> = [
    (:moment(away), :rename("top/a", "away")),
    (:moment(away + 1), :rename("away", "top/a")),
  ]

  with Moments = Meddler(plan), Disk = StepwiseDisk {} { expect list("top", "a")?.size == 1 }
}
