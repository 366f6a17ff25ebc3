// Fills a fake disk, and changes it between runs or during one, as another program could.

import file_details
import io
import system { At, FileAccess, OpenFile, OpenMode }

// Makes files of 10 bytes below a folder, from a list such as "a/1 a/2 z".
pub fn make_files(folder: Str, names: Str) {
  here = io.Folder.open_to_edit(".")
  for name in names.words() {
    path = "{folder}/{name}"
    here.make_folders(path.cut_last('/').0)
    here.save(path, "0123456789")
  }
}

// Makes a copy of a folder, whose files are hard links.
pub fn link_copy(from: Path, to: Path) {
  io.make_folders(to)
  for entry in io.list(from) {
    if entry.stat.kind is :folder {
      link_copy("{from}/{entry.name}", "{to}/{entry.name}")
    } else {
      file_details.make_hard_link("{from}/{entry.name}", "{to}/{entry.name}")
    }
  }
}

// Puts a copy in a folder's place, in one step, and removes the old one. Every file keeps its path.
pub fn exchange(folder: Path) {
  link_copy(folder, "spare")
  expect io.swap(folder, "spare")
  io.remove_tree("spare")
}

pub type Deed =
  | rename(Text, Text)
  | swap(Text, Text)
  | link(Text, Text)
  | remove(Text)
  | remove_folder(Text)

// It calls the ports directly, since io's functions wait, and the calls that it comes between
// can't.
fn Deed.apply(self) {
  is_done = match self {
    :rename(a, b) =>
      FileControl.rename_new_in(parent(a), name_of(a), parent(b), name_of(b)) is :done
    :swap(a, b) => FileControl.swap_in(parent(a), name_of(a), parent(b), name_of(b)) is :done
    :link(a, b) => FileControl.link_in(parent(a), name_of(a), parent(b), name_of(b)) is :done
    :remove(path) => FileControl.remove_in(parent(path), name_of(path)) is :done
    :remove_folder(path) => FileControl.remove_folder_in(parent(path), name_of(path)) is :done
  }

  expect is_done
}

fn parent(path: Str) -> OpenFile {
  (above, name) = path.cut_last('/')
  here = io.Folder.open_to_edit(".") catch e { panic("{e}") }
  if name is none { return here.into_handle() }
  (here.subfolder(above) catch e { panic("{e}") }).into_handle()
}

fn name_of(path: Str) -> [u8] { (path.cut_last('/').1 else path).bytes }

// A moment comes before each call that reads the disk, and between the steps of such a call. A
// listing's is when its folder is open, and hasn't been read. Both count from 1.
pub type When = moment(Int) | listing(Int)

pub port Moments {
  pass(is_listing: Bool)
}

pub type Meddler { pub plan: List<(When, Deed)>, moments: Int = 0, listings: Int = 0 }

pub fn Meddler.new(take plan: List<(When, Deed)>) -> Meddler { Meddler { plan } }

pub Meddler is Moments {
  fn pass(edit self, is_listing: Bool) {
    @moments += 1
    if is_listing { @listings += 1 }
    while @plan.first() is some((when, _))
        and (when == :moment(@moments) or when == :listing(@listings)) {
      @plan.remove(0).1.apply()
    }
  }
}

// A fake disk does each call at once. A real one finds a path a name at a time, and then lists it.
pub data StepwiseFs {}
pub data StepwiseDisk {}
pub data StepwiseInfo {}

// Opens the folder above the last name of a path that has several.
fn open_parent(at: At) -> (OpenFile, List<u8>)? {
  Moments.pass(is_listing: false)
  :below(folder, names) = at else return none
  (above, last) = names.cut_last('/')
  name = try last
  if name.is_empty() { return none }
  :ok(parent) = Disk.open(:below(folder, above), :read, :default) else return none
  Moments.pass(is_listing: false)
  (parent, name)
}

fn stepwise<T: Owned>(at: At, call: fn(At) -> T) -> T {
  if open_parent(at) is some((parent, name)) { call(parent.below(name)) } else { call(at) }
}

pub StepwiseFs is Fs {
  fn list_with_stat(self, at: At) -> Fs.list_with_stat {
    match Disk.open(at, :read, :default) {
      :ok(folder) => {
        Moments.pass(is_listing: true)
        Fs.list_with_stat(folder.below([]))
      }
      :failed(reason) => :failed(reason)
    }
  }

  fn stat_path(self, at: At) -> Fs.stat_path { stepwise(at, place => Fs.stat_path(place)) }

  forward begin, read, write, list, prefetch, mkdir, mkdir_above, rename, remove
}

pub StepwiseDisk is Disk {
  fn open(self, at: At, mode: OpenMode, access: FileAccess) -> Disk.open {
    stepwise(at, place => Disk.open(place, mode, access))
  }

  fn stat_file(self, file: OpenFile) -> Disk.stat_file {
    Moments.pass(is_listing: false)
    Disk.stat_file(file)
  }

  forward open_like, open_to_change, open_above, save_target, draft, draft_in_turn, draft_like
  forward create_to_replace, publish, copy_range, read_at, read_at_yielding, write_at, sync
  forward sync_yielding, resize, reserve, truncate_and_reopen, size, lock, is_locked, sync_parent
  forward unlink, keep_open, free_space, close, real_path
}

pub StepwiseInfo is FileInfo {
  fn stat(self, at: At, follow: Bool) -> FileInfo.stat {
    stepwise(at, place => FileInfo.stat(place, follow))
  }

  fn stat_of(self, file: OpenFile) -> FileInfo.stat_of {
    Moments.pass(is_listing: false)
    FileInfo.stat_of(file)
  }

  forward id_of, open_parent, read_folder, read_names, read_link_in, disk_space, get_attribute
  forward read_attributes, check_access, has_writer_in, real_path_of, take_cause, forget_causes
  forward are_new_files_private
}
