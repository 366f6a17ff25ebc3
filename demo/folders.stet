// A folder on disk, as a Tree whose summaries count files and bytes.

import io
import json { Json }
import treewalk { Child, Cost, Ending, From, Page, Tree }
import ./listing

pub data Usage is Json {
  files: Int = 0,
  // A few sparse files can add up to more bytes than an Int holds.
  bytes: i128 = 0,
  // How many folders further down were left with each of these endings.
  unreadable: Int = 0,
  skipped: Int = 0,
  vanished: Int = 0,
  replaced: Int = 0,
}

pub data Folders { top: Path, skipped_names: Set<Text> = Set() }

pub Folders is Tree {
  fn children(self, path: [Text], _from: From<Text>) -> Page<Text, Int, io.Stat> fails io.Error {
    listed = listing.list(@top, path.join("/")) catch e {
      if path.is_empty() or e.reason is not :denied { fail e }

      _ = io.Folder.open_to_read(@top)  // If it's the top that's denied, the run has to fail.
      return Page.unreadable()
    }

    entries = listed else return Page.gone()
    children = entries.map(entry => Child {
      key: entry.name,
      id: entry.stat.inode,
      info: entry.stat,
      is_branch: entry.stat.kind is :folder,
      is_skipped: @skipped_names.has(entry.name),
    })

    Page { children }
  }

  // The device is left out, since its number can change between mounts. A missing top has to fail,
  // because the walk checks nothing if it's given none.
  fn top_id(self) -> Int? fails io.Error {
    stat = io.stat(@top) else fail io.Error { path: "{@top}", reason: :missing }
    if stat.kind is not :folder { fail io.Error { path: "{@top}", reason: :not_folder } }
    stat.inode
  }

  fn node_cost(self, _path: [Text], stat: io.Stat) -> Cost {
    if stat.kind is :file { stat.size } else { 0 }
  }

  fn summarize(self, _path: [Text], stat: io.Stat) -> Usage {
    if stat.kind is :file { Usage { files: 1, bytes: stat.size } } else { Usage {} }
  }

  fn merge(self, edit parent: Usage, child: Usage, ending: Ending) {
    parent.files += child.files
    parent.bytes += child.bytes
    parent.unreadable += child.unreadable + if ending is :unreadable { 1 } else { 0 }
    parent.skipped += child.skipped + if ending is :skipped { 1 } else { 0 }
    parent.vanished += child.vanished + if ending is :vanished { 1 } else { 0 }
    parent.replaced += child.replaced + if ending is :replaced { 1 } else { 0 }
  }
}
