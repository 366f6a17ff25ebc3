# Reviews

## 2027-01-07, at afedc3b: no bug found

### What was tried
- **The package, from another program.** 3,000 random histories (16,522 slices) with limits,
  budgets, pages, replacements, marks and unreadable branches, and a JSON bookmark between slices.
  A separate checker found pairing, order, summaries, entering exactly once and budgets as README.md
  gives them. README.md's example prints what it says.
- **Odd types,** saved as JSON and bytes after every slice: `()`, an optional id or summary, NaN,
  infinity, the extreme integers, empty keys, and times with microseconds.
- **Size.** A million children, paged and not, with and without a budget, each in under a second. A
  depth of 5,000, large info, and summaries that grow.
- **The demo.** Names that aren't UTF-8, or look like escapes; links, a pipe and a depth of 1,500;
  100,000 files in one folder; odd values of `--bytes`; a bookmark that's cut short, empty, behind a
  link or inside the folder; and two runs at once. In 1,433 scans while other files and folders came
  and went, each lasting node was entered exactly once.
- **Not tried:** a real mount, or a real folder to which access is denied.

### For the owner to decide
Each of these is named in README.md or NOTES.md, and could hurt a user. The worst is first.

1. **A finished bookmark answers for any folder.** Finish a scan of `t` (4 files, 9 bytes), and give
   that bookmark to the demo with the folder `o` (1 file, 6 bytes). It prints "done: 4 files, 9
   bytes", and exits with 0. NOTES.md says that a finished bookmark asks the tree nothing, and a
   test pins this. But README.md says that in another folder the demo exits with 1, and makes no
   exception. Should the demo check the folder then too, or README.md say that it doesn't?
2. **A top that goes and comes back within a slice can lose files silently.** `disk` has `a/1`,
   `a/2`, `b/1` and `b/2`, of 10 bytes each, and was scanned with `-n 2`. While another process kept
   exchanging it with an empty folder, as fast as it could, the next run was tried 23,444 times.
   Most were refused, and 129 were right. But 2,175 exited with 0 and a short total, as in "leave b
   (finished): 0 files, 0 bytes" and "done: 2 files, 20 bytes". A real disk is unlikely to come back
   that fast. Is that limit acceptable for the demo?
3. **A replacement takes a slice over its budget, even after the slice has done a full share.** `a`
   and `a/d` are open, and `a` gets another id and a cost of 7. With a budget of 7, the slice takes
   `a/d/x` (7), leaves `a/d`, leaves `a` as `replaced`, and enters the new `a`: 14 in all. The open
   question in NOTES.md only weighs stopping after the `replaced` leave. Should a slice that has
   already moved stop before that leave? The ticket says that such leaves happen in this slice.
4. **Two nodes that each fit can share a slice that they don't fit.** `a` is open, and is replaced
   by a branch that costs 7. With a budget of 7, the slice enters it and then `a/1` (4): 11 in all.
   That's the price of rule 5. It belongs with both open questions in NOTES.md.
5. **The demo's "done" line doesn't say that the tree changed under it.** `m` has two files of 10
   bytes, and one has been scanned. If `m` is renamed to `z`, the scan ends with "done: 3 files, 30
   bytes". If it's renamed to `a`, it ends with "done: 1 file, 10 bytes". Only an earlier line says
   `vanished`. Should the last line count `vanished` and `replaced` folders too?

Two limits that the owner has already accepted were seen too. A scan that begins on an empty folder
finishes for good. And a file that took an open folder's path and its inode number wasn't counted.
