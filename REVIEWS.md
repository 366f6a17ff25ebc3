# Reviews

## 2027-01-07, at afedc3b: no bug found

### What was tried
- **The package, from another program.** 3,000 random histories (16,522 slices) with limits,
  budgets, pages, replacements, marks and unreadable branches, and a JSON bookmark between slices.
  A separate checker found pairing, order, summaries, entering exactly once and budgets as README.md
  gives them. README.md's example prints what it says.
- **Odd types,** saved as JSON and bytes after every slice: `()`, an optional id or summary, NaN,
  infinity, the extreme integers, empty keys, and times with microseconds.
- **Size.** A million children, paged and not, with and without a budget, each in under a second. A
  depth of 5,000, large info, and summaries that grow.
- **The demo.** Names that aren't UTF-8, or look like escapes; links, a pipe and a depth of 1,500;
  100,000 files in one folder; odd values of `--bytes`; a bookmark that's cut short, empty, behind a
  link or inside the folder; and two runs at once. In 1,433 scans while other files and folders came
  and went, each lasting node was entered exactly once.
- **Not tried:** a real mount, or a real folder to which access is denied.

### For the owner to decide
Each of these is named in README.md or NOTES.md, and could hurt a user. The worst is first.

1. **A finished bookmark answers for any folder.** Finish a scan of `t` (4 files, 9 bytes), and give
   that bookmark to the demo with the folder `o` (1 file, 6 bytes). It prints "done: 4 files, 9
   bytes", and exits with 0. NOTES.md says that a finished bookmark asks the tree nothing, and a
   test pins this. But README.md says that in another folder the demo exits with 1, and makes no
   exception. Should the demo check the folder then too, or README.md say that it doesn't?
2. **A top that goes and comes back within a slice can lose files silently.** `disk` has `a/1`,
   `a/2`, `b/1` and `b/2`, of 10 bytes each, and was scanned with `-n 2`. While another process kept
   exchanging it with an empty folder, as fast as it could, the next run was tried 23,444 times.
   Most were refused, and 129 were right. But 2,175 exited with 0 and a short total, as in "leave b
   (finished): 0 files, 0 bytes" and "done: 2 files, 20 bytes". A real disk is unlikely to come back
   that fast. Is that limit acceptable for the demo?
3. **A replacement takes a slice over its budget, even after the slice has done a full share.** `a`
   and `a/d` are open, and `a` gets another id and a cost of 7. With a budget of 7, the slice takes
   `a/d/x` (7), leaves `a/d`, leaves `a` as `replaced`, and enters the new `a`: 14 in all. The open
   question in NOTES.md only weighs stopping after the `replaced` leave. Should a slice that has
   already moved stop before that leave? The ticket says that such leaves happen in this slice.
4. **Two nodes that each fit can share a slice that they don't fit.** `a` is open, and is replaced
   by a branch that costs 7. With a budget of 7, the slice enters it and then `a/1` (4): 11 in all.
   That's the price of rule 5. It belongs with both open questions in NOTES.md.
5. **The demo's "done" line doesn't say that the tree changed under it.** `m` has two files of 10
   bytes, and one has been scanned. If `m` is renamed to `z`, the scan ends with "done: 3 files, 30
   bytes". If it's renamed to `a`, it ends with "done: 1 file, 10 bytes". Only an earlier line says
   `vanished`. Should the last line count `vanished` and `replaced` folders too?

Two limits that the owner has already accepted were seen too. A scan that begins on an empty folder
finishes for good. And a file that took an open folder's path and its inode number wasn't counted.

## 2027-01-07, at f090497: one bug, in the demo

### Bug
**The demo silently misses files that never moved, if their folder is swapped while it's listed.**

- **Input.** `top/a` has 50,000 files of 1 byte. Run `cp -al top/a spare`, and start
  `scan top b.json -n 100000`. About 10 ms later, exchange `top/a` and `spare` in one step
  (`renameat2` with `RENAME_EXCHANGE`), and run `rm -r spare`. Every file has its path and its inode
  number at every moment. test/demo.sh makes a similar swap, but between runs.
- **Right answer.** A total of 50,000 files, or a run that fails and can be tried again. By SPEC.md
  and rule 1 in NOTES.md, a node that keeps its path is entered exactly once. The notes allow a
  removed branch to be listed as empty, but these files were never removed from `top`.
- **What it did.** In 10 tries of 10 it exited with 0 and a short total, from 47,128 to 49,961. One
  ended "leave a (finished): 47,128 files, 47,128 bytes" and "done: 47,128 files, 47,128 bytes".
  With the default limit, and the swap in the second run, 3 scans of 4 were short. The total is
  right if the swap comes between runs, or if the old folder is kept.
- **To see it without timing.** Give `a` just two files, and run the demo under
  `strace -e inject=getdents64:delay_enter=1s:when=3`. Make the swap and the removal in that pause.
  It prints "enter a", "leave a (finished): 0 files, 0 bytes" and "done: 0 files, 0 bytes".

### What else was tried
- **The demo on real disks.** Folders to which access is really denied, in five modes, open or not
  yet entered. Four system folders, one with mounts inside it, and 4,121 random byte names, all with
  the counts that Python gives. `--skip` with 13 odd names. In 1,072 runs with an error or a kill
  injected at one system call, none lost a file without failing or counting a folder as unreadable.
- **Costs and trees that change at every call.** In 2,000 walks (66,154 slices), a separate checker
  found that each lasting node was entered once, and no slice stopped before a node that fitted.
- **Upgrades.** Bookmarks and events that three earlier versions saved, inside a user's own record,
  read back from JSON and bytes. A program that was released with two of those versions can be
  released with this one, unchanged. Without a budget, four shapes of walk take at most 5% more
  instructions than they did before there were budgets.
- **Releases.** The package's own, and a program with a budget that follows README.md's advice on
  `must only panic explicitly`.
- **Not tried:** mounting or unmounting a disk during a scan, or a network disk.

### For the owner to decide
The five points above are still open. These follow from what the documents allow, worst first.

6. **Children in the wrong order can be lost silently, if a page ends where the order breaks.** A
   store lists `file1` to `file12` in the order of their numbers, and pages by that order. With
   pages of 5 or 12, the walk fails with `OutOfOrder`. With pages of 3 or 9, it finishes with 9 of
   the 12, since the last page is all before `from` and is passed over. That tree breaks its
   contract, but README.md says that unsorted children are refused. Should it warn that only each
   page is checked, and that a database's own order may not be that of the keys?
7. **A folder that's renamed during a slice is left as `finished`, and empty.** `top` has `a/1`,
   `m/1` and `m/2`, of 10 bytes each. Rename `m` to `z` while the demo is listing `a`. It prints
   "leave m (finished): 0 files, 0 bytes" and "done: 1 file, 10 bytes". NOTES.md allows that. But
   unlike in point 5, no line says `vanished`, so a caller can't tell at all. Should a tree be able
   to answer that a branch has gone?
8. **The demo takes minutes on a very wide or very deep folder.** A folder of 400,000 files takes
   308 s in 401 runs at the default limit, and 1 s in a single run. A chain of 5,000 empty folders
   takes 88 s in six runs. README.md says to page a very wide branch, and the demo doesn't. Is that
   acceptable in the example that callers will copy?
