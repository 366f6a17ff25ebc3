// Whole runs of the demo, and changes between them.

import file_details
import treewalk { Ending }
import server/scenarios { run_command }
import ./meddling { exchange, make_files }

// Runs `f` on the disk that the demo uses.
fn on_disk<R>(f: fn() -> R) -> R { scenarios.main_host().run_function(f) }

// Runs a scene in which the folder `top` has these files.
fn with_files(names: Str, scene: fn()) {
  scenarios.run(main, autostart: false, () => {
    on_disk(() => make_files("top", names))
    scene()
  })
}

// Runs a scene in which `top` has six files, and a lost+found that's locked.
fn with_locked_folder(scene: fn()) {
  with_files("a/.git/x a/1 a/2 z/.git z/1 z/2", () => {
    on_disk(() => {
      io.make_folders("top/lost+found")
      file_details.chmod("top/lost+found", 0o000)
    })

    scene()
  })
}

// Runs the demo once, and returns the lines that it printed.
fn scan(options: Str) -> List<Text> {
  ran = run_command("top bookmark.json {options}")
  expect ran.exit_code == 0 and ran.stderr == ""
  ran.stdout.lines().map(line => copy line)
}

// Checks that a run fails, prints no events and leaves the bookmark alone.
fn expect_refusal(folder: Str, options: Str) {
  before = scenarios.read_file("bookmark.json")
  ran = run_command("{folder} bookmark.json {options}")
  expect ran.exit_code == 1 and ran.stdout == "" and ran.stderr.contains(folder)
  expect scenarios.read_file("bookmark.json") == before
}

fn expect_saved_total(folder: Str, options: Str) {
  ran = run_command("{folder} bookmark.json {options}")
  expect ran.exit_code == 0 and ran.stdout == "done: 2 files, 20 bytes\n" and ran.stderr == ""
}

// Plain scans, and saved bookmarks.

test "an empty folder is done in one run, and stays done" with scenarios {
  scenarios.run(main, autostart: false, () => {
    on_disk(() => io.make_folders("top"))
    for _ in 0..2 { expect scan("") == ["done: 0 files, 0 bytes"] }
  })
}

test "names are taken in the order of their bytes" with scenarios {
  with_files("a B file9 file10 é", () => {
    expect scan("").filter(line => line.starts_with("enter"))
      == ["enter B", "enter a", "enter file10", "enter file9", "enter é"]
  })
}

test "a bookmark that's cut short is refused, and doesn't begin a new scan" with scenarios {
  with_files("a/1 a/2", () => {
    _ = scan("-n 2")
    saved = scenarios.read_file("bookmark.json") else panic("the run saved no bookmark")
    damaged = saved.first_bytes(each(30, 0))
    scenarios.write_file("bookmark.json", damaged)

    ran = run_command("top bookmark.json")
    expect ran.exit_code == 1 and ran.stdout == ""
    expect scenarios.read_file("bookmark.json") == damaged
  })
}

test "a bookmark without the counts of changed folders carries on from zero" with scenarios {
  with_files("z", () => {
    usage = `{"files":1,"bytes":10,"unreadable":0,"skipped":0}`
    level = `{"key":"m","id":7,"summary":` + usage + `,"is_replacement":false}`
    saved = `{"levels":[` + level + `],"after":"1","total":` + usage + `,"is_finished":false}`
    scenarios.write_file("bookmark.json", saved)
    expect scan("").last() == "done: 3 files, 30 bytes; 1 vanished, 0 replaced"
  })
}

// Folders that are locked or skipped.

const skips = "--skip .git --skip cache"
const counted = "done: 5 files, 50 bytes; 1 unreadable, 1 skipped"

test "a scan goes past a locked folder, and counts it" with scenarios {
  with_locked_folder(() => {
    lines = scan("")
    expect lines.has("leave lost+found (unreadable): 0 files, 0 bytes")
    expect lines.last() == "done: 6 files, 60 bytes; 1 unreadable, 0 skipped"
  })
}

test "a scan skips the folders that are named, and not a file with such a name" with scenarios {
  with_locked_folder(() => {
    lines = scan(skips)
    expect lines.has("leave a/.git (skipped): 0 files, 0 bytes")
    expect lines.has("leave a (finished): 2 files, 20 bytes")
    expect lines.has("leave lost+found (unreadable): 0 files, 0 bytes")
    expect lines.last() == counted
    expect scan("") == [counted]
  })
}

test "the counts are of the whole scan, however many runs it takes" with scenarios {
  with_locked_folder(() => {
    for _ in 0..9 {
      expect not scan("{skips} -n 1").any(line => line.starts_with("done"))
    }

    expect scan("{skips} -n 1").last() == counted
  })
}

test "a name is skipped only if it's exact, and below the top" with scenarios {
  with_locked_folder(() => {
    name = each("top", "git", ".GIT", "a/.git", "a,z", "*", "-a", "''")
    expect scan("--skip {name}").last() == "done: 6 files, 60 bytes; 1 unreadable, 0 skipped"
  })
}

test "a name is skipped only in the run that gives it, even if its folder is open" with scenarios {
  with_locked_folder(() => {
    expect scan("-n 3 --skip z").last() == "leave a/.git/x (finished): 1 file, 10 bytes"
    lines = scan("--skip a --skip lost+found")
    expect lines[..2]
      == ["leave a/.git (skipped): 1 file, 10 bytes", "leave a (skipped): 1 file, 10 bytes"]
    expect lines.last() == "done: 4 files, 40 bytes; 0 unreadable, 3 skipped"
  })
}

// Budgets.

test "a run stops before the file that would take it over its bytes" with scenarios {
  with_files("a/1 a/2 z", () => {
    lines = scan("--bytes 25")
    expect lines.size == 6 and lines.last() == "leave a (finished): 2 files, 20 bytes"
    expect scan("--bytes 25")
      == ["enter z", "leave z (finished): 1 file, 10 bytes", "done: 3 files, 30 bytes"]
  })
}

test "a file that's larger than the budget has a run to itself" with scenarios {
  with_files("a/1 a/2 z", () => {
    expect scan("--bytes 9") == ["enter a"]
    expect scan("--bytes 9") == ["enter a/1", "leave a/1 (finished): 1 file, 10 bytes"]
    expect scan("").last() == "done: 3 files, 30 bytes"
  })
}

test "a budget of no bytes is refused, as a limit of none is" with scenarios {
  with_files("a/1 a/2 z", () => {
    option = each("--bytes", "-n")
    ran = run_command("top bookmark.json {option} 0")
    expect ran.exit_code == 2 and ran.stdout == ""
    expect ran.stderr == "scan: {option} must be at least 1 (see --help)\n"
    on_disk(() => { expect not io.exists("bookmark.json") })
  })
}

// Which folder a run is in.

test "a finished bookmark answers only for its own folder" with scenarios {
  with_files("1 2", () => {
    on_disk(() => make_files("other", "1"))
    _ = scan("")
    expect_saved_total("top", "")
    expect_refusal("other", "")
    expect_refusal("missing", "")
    expect_refusal("missing", "--accept-top")

    expect_saved_total("other", "--accept-top")
    expect_saved_total("other", "")
    expect_refusal("top", "")
  })
}

test "a finished bookmark with no id for the top accepts any folder that exists" with scenarios {
  with_files("1 2", () => {
    on_disk(() => make_files("other", "1"))
    saved = `{"levels":[],"after":"2","total":{"files":2,"bytes":20},"is_finished":true}`
    scenarios.write_file("bookmark.json", saved)
    expect_refusal("missing", "")
    expect_saved_total("other", "")
    expect_saved_total("top", "")
  })
}

test "a run succeeds only in the scan's folder or an accepted one, at any stage" with scenarios {
  with_files("1 2", () => {
    on_disk(() => make_files("other", "1"))
    on_disk(() => file_details.make_symlink("top", "link"))

    // The third run finishes the scan.
    for _ in 0..each(1..=4) { _ = scan("-n 1") }

    folder = each("top", "link", "other", "other/1", "missing")
    option = each("", "--accept-top")
    if folder is "top" | "link" or (folder == "other" and option != "") {
      expect run_command("{folder} bookmark.json {option}").exit_code == 0
      expect run_command("{folder} bookmark.json").exit_code == 0
      expect_refusal(if folder == "other" { "top" } else { "other" }, "")
    } else {
      expect_refusal(folder, option)
    }
  })
}

// Changes between runs.

test "the last line counts the folders that vanished or were replaced" with scenarios {
  with_files("m/1 m/2", () => {
    _ = scan("-n 2")
    expected = on_disk(() => match each(0..3) {
      0 => {
        io.rename("top/m", "top/z")
        "done: 3 files, 30 bytes; 1 vanished, 0 replaced"
      }
      1 => {
        exchange("top/m")
        "done: 2 files, 20 bytes; 0 vanished, 1 replaced"
      }
      else => "done: 2 files, 20 bytes"
    })

    expect scan("").last() == expected
    expect scan("") == [expected]
  })
}

test "those counts come last, and include a folder that was open inside another" with scenarios {
  with_files("m/d/1 m/d/2 s/1", () => {
    _ = scan("-n 3")
    on_disk(() => io.remove_tree("top/m"))
    expect scan("--skip s").last()
      == "done: 1 file, 10 bytes; 0 unreadable, 1 skipped; 2 vanished, 0 replaced"
  })
}

test "a link that takes an open folder's path replaces it, and isn't followed" with scenarios {
  with_files("a/1 a/2 z", () => {
    _ = scan("-n 2")
    on_disk(() => {
      io.rename("top/a", "away")
      file_details.make_symlink("../away", "top/a")
    })

    expect scan("") == [
      "leave a (replaced): 1 file, 10 bytes",
      "enter a",
      "leave a (remainder): 0 files, 0 bytes",
      "enter z",
      "leave z (finished): 1 file, 10 bytes",
      "done: 2 files, 20 bytes; 0 vanished, 1 replaced",
    ]
  })
}

type Name = a | m | z
type Change = rename(Name, Name) | remove(Name) | exchange(Name) | lock(Name) | skip(Name)
type Changes = List<Change> where it.size <= 6

fn Change.apply(self) {
  match self {
    :rename(from, to) => if is_open_folder(from) and not io.exists("top/{to.name}") {
      io.rename("top/{from.name}", "top/{to.name}")
    }
    :remove(folder) => if is_open_folder(folder) { io.remove_tree("top/{folder.name}") }
    :exchange(folder) => if is_open_folder(folder) { exchange("top/{folder.name}") }
    :lock(folder) => if is_open_folder(folder) { file_details.chmod("top/{folder.name}", 0o000) }
    :skip(_) => {}
  }
}

fn is_open_folder(folder: Name) -> Bool {
  file_details.metadata("top/{folder.name}", follow: false) is some(found) and found.mode != 0
}

test "the last line counts every leave that had a partial summary" (changes: Changes)
    with scenarios {
  with_files("a/d/1 a/d/2 a/e m/1 m/d/1 m/d/2", () => {
    var lines = scan("-n 2")
    for change in changes {
      on_disk(() => change.apply())
      lines += scan(if change is :skip(folder) { "-n 2 --skip {folder.name}" } else { "-n 2" })
    }

    lines += scan("")
    words = lines[lines.size - 1].words().map(word => word.trim_chars(ascii_set(",;")))
    for ending in Ending.all {
      // Each remainder follows a `replaced` leave, which is counted.
      if ending is :finished | :remainder { continue }

      said = if words.find(ending.name) is some(at) { words[at - 1] } else { "0" }
      expect said.to_int() == lines.count(line => line.contains("({ending.name})"))
    }
  })
}
