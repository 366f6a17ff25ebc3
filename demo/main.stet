// Adds up the sizes of folders, one slice for each run. Change the folder between runs, and the
// scan carries on from its bookmark.

import cli
import io
import json
import treewalk { BookmarkOf, Progress, WrongTop }
import ./folders { Folders, Usage }
import ./report { last_line, line_for }

// Scans a little more of a folder, and prints what it found.
data Options {
  folder: cli.File,              // the folder to scan
  bookmark: cli.File,            // a file outside it, where the place is kept between runs
  limit: treewalk.Limit = 1000,  // how many files and folders to look at
  bytes: treewalk.Budget?,       // stop before the file that would take this run over N bytes
  accept_top: Bool,              // carry on even if FOLDER isn't the folder that the scan was in
  skip: List<cli.AnyText>,       // in this run, don't look inside any folder with this name
}

Options is cli.Cli {
  folder as "FOLDER", bookmark as "BOOKMARK", limit as "-n", skip as "--skip NAME"
}

fn load_bookmark(tree: Folders, file: Path) -> BookmarkOf<Folders> {
  if not io.exists(file) { return treewalk.start(tree, Usage {}) }
  json.decode<BookmarkOf<Folders>>(io.read(file))
}

fn run_slice(tree: Folders, options: Options) -> Progress<Folders> {
  var bookmark = load_bookmark(tree, options.bookmark.path())

  // `forget_top_id` would do for a scan that's under way. But a finished one never takes another
  // id, so its total would then pass for any folder's.
  if options.accept_top { bookmark.top_id = tree.top_id() }

  // `walk` asks the tree nothing once it's finished.
  if bookmark.is_finished { _ = treewalk.check_top(tree, bookmark) }

  treewalk.walk(tree, bookmark, options.limit, options.bytes)
}

fn main() -> u8 {
  options = cli.read<Options>("scan") catch e { return cli.report(e) }
  skipped_names = Set.of(options.skip.map(name => name.text()))
  tree = Folders { top: options.folder.path(), skipped_names }
  progress = run_slice(tree, options) catch WrongTop {} {
    Log.line("{options.folder} isn't the folder that the scan was in; is its disk mounted?")
    Log.line("to carry on in {options.folder} as it is now, pass --accept-top")
    return 1
  }

  // The events go out before the bookmark is saved, so a crash repeats a slice and never loses one.
  io.write_stdout(progress.events.map(line_for).join(""))
  io.save(options.bookmark.path(), json.encode(progress.bookmark))

  if progress.bookmark.is_finished { Console.print(last_line(progress.bookmark.total)) }
  0
}
