// Lists a folder that other programs may be changing, or exchanging with a copy.
//
// An open folder can leave its path and be emptied, while the files at that path stay as they were.
// So what it holds counts only if it's still at its path afterward.

import file_details
import io

// How many times a folder is listed, if it keeps changing or being exchanged.
const max_listings = 5

// How many times a folder is looked for, before it's taken to have gone.
const max_lookups = 5

// What came of listing a folder once.
type Outcome =
  | clean(List<io.Entry>)    // It stayed at its path, unchanged.
  | changed(List<io.Entry>)  // It's either busy, or has been away and come back.
  | exchanged                // Another folder has its path now.
  | gone                     // No folder has its path.

// Returns the entries of the folder at `path` below `top`, sorted by name, or none if there's no
// such folder. Fails with `:changed` if no listing is clean, and one of them saw an exchange.
pub fn list(top: Path, path: Str) -> List<io.Entry>? {
  var seen = Map<Text, io.Entry>(), was_exchanged = false
  for _ in 0..max_listings {
    match take list_once(top, path) {
      :clean(entries) => return entries
      :changed(entries) => for entry in entries { seen[entry.name] = entry }
      :exchanged => was_exchanged = true
      :gone => return none
    }
  }

  if was_exchanged { fail io.Folder.open_to_read(top).error(path, :changed) }

  // It's almost surely just busy, and refusing it would hold up the scan for as long as that lasts.
  // So this relies on one of the listings to have what another missed.
  seen.values().sorted_by(entry => entry.name[..])
}

fn list_once(top: Path, path: Str) -> Outcome {
  // While it's open, no other folder can take its inode number.
  folder = open(top, path) else return :gone
  before = file_details.metadata_of(folder)
  entries = read_entries(folder, top, path)

  present = open(top, path) else return :gone
  after = file_details.metadata_of(present)
  if not after.is_same_file(before) { return :exchanged }
  if after.changed == before.changed { :clean(entries) } else { :changed(entries) }
}

// Reads an open folder, which was found at `path` below `top`.
fn read_entries(folder: io.Folder, top: Path, path: Str) -> List<io.Entry> {
  folder.list() catch e {
    match e.reason {
      // It has been removed, as `list_once` will find when it looks again.
      :missing => []
      // Listing an open folder takes the right to search it, but an empty one can do without.
      :denied if io.Folder.open_to_read(top).list_names(path).is_empty() => []
      else => fail e
    }
  }
}

// One miss proves nothing, since the search may have gone through a folder as that was exchanged.
fn open(top: Path, path: Str) -> io.Folder? {
  for _ in 0..max_lookups {
    top_folder = io.Folder.open_to_read(top)
    if path.is_empty() { return top_folder }

    return top_folder.subfolder(path) catch e {
      if e.reason is :missing | :not_folder | :link { continue }
      fail e
    }
  }

  none
}
