// Adds up the sizes of folders, one slice for each run. Change the folder between runs, and the
// scan carries on from its bookmark.

import cli
import error
import io
import json { Json }
import treewalk { BookmarkOf, Child, Cost, Ending, EventOf, From, Page, Progress, Tree, WrongTop }
import ./listing

// Scans a little more of a folder, and prints what it found.
data Options {
  folder: cli.File,              // the folder to scan
  bookmark: cli.File,            // a file outside it, where the place is kept between runs
  limit: treewalk.Limit = 1000,  // how many files and folders to look at
  bytes: treewalk.Budget?,       // stop before the file that would take this run over N bytes
  accept_top: Bool,              // carry on even if FOLDER isn't the folder that the scan was in
  skip: List<cli.AnyText>,       // in this run, don't look inside any folder with this name
}

Options is cli.Cli {
  folder as "FOLDER", bookmark as "BOOKMARK", limit as "-n", skip as "--skip NAME"
}

data Usage is Json {
  files: Int = 0,
  // A few sparse files can add up to more bytes than an Int holds.
  bytes: i128 = 0,
  // How many folders further down were left with each of these endings.
  unreadable: Int = 0,
  skipped: Int = 0,
  vanished: Int = 0,
  replaced: Int = 0,
}

data Folders { top: Path, skipped_names: Set<Text> = Set() }

Folders is Tree {
  fn children(self, path: [Text], _from: From<Text>) -> Page<Text, Int, io.Stat> fails io.Error {
    listed = listing.list(@top, path.join("/")) catch e {
      if path.is_empty() or e.reason is not :denied { fail e }

      _ = io.Folder.open_to_read(@top)  // If it's the top that's denied, the run has to fail.
      return Page.unreadable()
    }

    entries = listed else return Page.gone()
    children = entries.map(entry => Child {
      key: entry.name,
      id: entry.stat.inode,
      info: entry.stat,
      is_branch: entry.stat.kind is :folder,
      is_skipped: @skipped_names.has(entry.name),
    })

    Page { children }
  }

  // The device is left out, since its number can change between mounts. A missing top has to fail,
  // because the walk checks nothing if it's given none.
  fn top_id(self) -> Int? fails io.Error {
    stat = io.stat(@top) else fail io.Error { path: "{@top}", reason: :missing }
    if stat.kind is not :folder { fail io.Error { path: "{@top}", reason: :not_folder } }
    stat.inode
  }

  fn node_cost(self, _path: [Text], stat: io.Stat) -> Cost {
    if stat.kind is :file { stat.size } else { 0 }
  }

  fn summarize(self, _path: [Text], stat: io.Stat) -> Usage {
    if stat.kind is :file { Usage { files: 1, bytes: stat.size } } else { Usage {} }
  }

  fn merge(self, edit parent: Usage, child: Usage, ending: Ending) {
    parent.files += child.files
    parent.bytes += child.bytes
    parent.unreadable += child.unreadable + if ending is :unreadable { 1 } else { 0 }
    parent.skipped += child.skipped + if ending is :skipped { 1 } else { 0 }
    parent.vanished += child.vanished + if ending is :vanished { 1 } else { 0 }
    parent.replaced += child.replaced + if ending is :replaced { 1 } else { 0 }
  }
}

fn describe(usage: Usage) -> Text {
  unit = if usage.bytes == 1 { "byte" } else { "bytes" }
  "{usage.files.with_noun("file", "files")}, {usage.bytes.text().with_commas()} {unit}"
}

// A name may have a line break or a terminal's escape in it.
fn shown(path: [Text]) -> Text { error.printable(path.join("/"), Int.max_value()) }

fn line_for(event: EventOf<Folders>) -> Text {
  match event {
    :enter(node) => "enter {shown(node.path)}\n"
    :leave(node) => "leave {shown(node.path)} ({node.ending.name}): {describe(node.summary)}\n"
  }
}

fn last_line(total: Usage) -> Text {
  var line = "done: {describe(total)}"
  if total.unreadable > 0 or total.skipped > 0 {
    line += "; {total.unreadable} unreadable, {total.skipped} skipped"
  }

  if total.vanished > 0 or total.replaced > 0 {
    line += "; {total.vanished} vanished, {total.replaced} replaced"
  }

  line
}

fn load_bookmark(tree: Folders, file: Path) -> BookmarkOf<Folders> {
  if not io.exists(file) { return treewalk.start(tree, Usage {}) }
  json.decode<BookmarkOf<Folders>>(io.read(file))
}

fn run_slice(tree: Folders, options: Options) -> Progress<Folders> {
  var bookmark = load_bookmark(tree, options.bookmark.path())

  // `forget_top_id` would do for a scan that's under way. But a finished one never takes another
  // id, so its total would then pass for any folder's.
  if options.accept_top { bookmark.top_id = tree.top_id() }

  // `walk` asks the tree nothing once it's finished.
  if bookmark.is_finished { _ = treewalk.check_top(tree, bookmark) }

  treewalk.walk(tree, bookmark, options.limit, options.bytes)
}

fn main() -> u8 {
  options = cli.read<Options>("scan") catch e { return cli.report(e) }
  skipped_names = Set.of(options.skip.map(name => name.text()))
  tree = Folders { top: options.folder.path(), skipped_names }
  progress = run_slice(tree, options) catch WrongTop {} {
    Log.line("{options.folder} isn't the folder that the scan was in; is its disk mounted?")
    Log.line("to carry on in {options.folder} as it is now, pass --accept-top")
    return 1
  }

  // The events go out before the bookmark is saved, so a crash repeats a slice and never loses one.
  io.write_stdout(progress.events.map(line_for).join(""))
  io.save(options.bookmark.path(), json.encode(progress.bookmark))

  if progress.bookmark.is_finished { Console.print(last_line(progress.bookmark.total)) }
  0
}
