// Lists a folder that other programs may be changing, or exchanging with a copy.
//
// An open folder can leave its path and be emptied, while the files at that path stay as they were.
// So what it holds counts only if it's still at its path afterward.

import file_details
import io

// How many times a folder is looked for, or listed, if that gives no sure answer.
const tries = 5

// Returns the entries of the folder at `path` below `top`, sorted by name, or none if there's no
// such folder. Fails with `:changed` if it keeps being exchanged.
pub fn list(top: Path, path: Str) -> List<io.Entry>? {
  var seen = Map<Text, io.Entry>(), has_moved = false
  for _ in 0..tries {
    // While it's open, no other folder can take its inode number.
    folder = try open(top, path)
    before = file_details.metadata_of(folder)
    entries = folder.list() catch e {
      match e.reason {
        // It has been removed, as the check below will find.
        :missing => []
        // Listing an open folder takes the right to search it, but an empty one can do without.
        :denied if io.Folder.open_to_read(top).list_names(path).is_empty() => []
        else => fail e
      }
    }

    after = file_details.metadata_of(try open(top, path))
    if not after.is_same_file(before) {
      has_moved = true
    } else if after.changed == before.changed {
      return entries
    } else {
      // It's either busy, or has been away and come back. Refusing it would hold up the scan for as
      // long as it's busy, so this relies on another listing to have what this one missed.
      for entry in entries { seen[entry.name] = entry }
    }
  }

  if has_moved { fail io.Folder.open_to_read(top).error(path, :changed) }
  seen.values().sorted_by(entry => entry.name[..])
}

// One miss proves nothing, since the search may have gone through a folder as that was exchanged.
fn open(top: Path, path: Str) -> io.Folder? {
  for _ in 0..tries {
    top_folder = io.Folder.open_to_read(top)
    if path.is_empty() { return top_folder }

    return top_folder.subfolder(path) catch e {
      if e.reason is :missing | :not_folder | :link { continue }
      fail e
    }
  }

  none
}
