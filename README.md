# treewalk

This package walks a large hierarchy in slices from a small saved bookmark, and carries on when
branches were added, removed or renamed in between. It suits a background job that scans a huge
folder tree a little at a time, and may be restarted between slices. It does no input or output
itself.

## Running a walk

Add the package to a program with `stet add PATH/TO/treewalk local/treewalk`, and describe your
hierarchy as a `Tree`. Each call of `walk` is a *slice*. It enters a limited number of nodes, depth
first and in key order, and returns their events and the next bookmark.

```stet
import json
import local/treewalk { BookmarkOf, Child, Ending, From, Page, Tree }

// Maps each folder's path to the names in it. The top is "".
data Folders { names: Map<Text, List<Text>> }

Folders is Tree {
  // Children go in key order. A real id, such as an inode number, lets the walk see replacements.
  fn children(self, path: [Text], _from: From<Text>) -> Page<Text, Int, Int> {
    names = @names.get(path.join("/")) else []
    children = names.sorted().map(name => {
      is_branch = @names.has((copy path + [name]).join("/"))
      Child { key: name, id: 0, info: if is_branch { 0 } else { 1 }, is_branch }
    })

    Page { children }
  }

  // A summary is a count of files.
  fn summarize(self, _path: [Text], files: Int) -> Int { files }
  fn merge(self, edit parent: Int, child: Int, _ending: Ending) { parent += child }
}

// Runs one slice, and returns the bookmark to save.
fn run_slice(tree: Folders, saved: Str) -> Text {
  progress = treewalk.walk(tree, json.decode<BookmarkOf<Folders>>(saved), 2)
  for event in progress.events {
    Console.print(match event {
      :enter(node) => "enter {node.path.join("/")}"
      :leave(node) => "leave {node.path.join("/")}: {node.ending.name}, files={node.summary}"
    })
  }

  if progress.bookmark.is_finished { Console.print("files in all: {progress.bookmark.total}") }
  json.encode(progress.bookmark)
}

fn main() {
  var tree = Folders { names: Map() }
  tree.names[""] = ["docs", "todo"]
  tree.names["docs"] = ["a", "b"]
  saved = run_slice(tree, json.encode(treewalk.start(tree, 0)))

  tree.names[""] = ["todo"]  // docs is removed while the walk is inside it.
  _ = run_slice(tree, saved)
}
```

It prints:

    enter docs
    enter docs/a
    leave docs/a: finished, files=1
    leave docs: vanished, files=1
    enter todo
    leave todo: finished, files=1
    files in all: 2

Run one slice of a walk at a time. Save its effects and its bookmark together, or make the effects
safe to repeat, since a job that stops between the two runs that slice again. A slice that fails
changes nothing, so you can try the same bookmark again.

### When the tree changes

The walk never goes back into a node that it has left. Each leave has an *ending*, which is usually
`finished`. With any other, the summary is partial, and your `merge` decides whether it counts.

- A node that's added is entered if it's ahead of the bookmark, and otherwise waits for the next
  walk.
- An open branch that's removed is left as `vanished`.
- A rename or a move is a removal and an addition, so the node may be seen under both paths, or
  neither.
- An open branch whose path has another id is left as `replaced`. The walk enters the *replacement*,
  with `is_replacement` set, carries on from the same place in it, and leaves it as `remainder`.

### Limiting a slice's work

The limit only counts nodes, and 1,000 files may be a megabyte or a terabyte. To even that out, give
each node a cost in your `Tree`, and the slice a budget of at least 1:

    fn node_cost(self, _path: [Text], size: Int) -> treewalk.Cost { size }

    progress = treewalk.walk(tree, bookmark, 1000, budget: 50_000_000)

Each enter is charged, even that of a skipped branch. The slice stops at its limit, or just before
the first node that would take it over its budget, and carries nothing over. It can go over its
budget in two ways:

- Until it has entered a new node or got out of a branch, it enters its next node whatever that
  costs. So a file that's larger than the whole budget gets a slice to itself.
- A replacement is entered even if it doesn't fit, since a bookmark can't hold a place just before
  one. That doesn't count as moving forward, so the next node may be entered too.

## Writing a tree

### Listing children

- **Sort and page in the keys' own order,** which a database's may not be. `walk` refuses a page
  that's unsorted or has a repeat (`OutOfOrder`). But it checks only within each page, so children
  in another order can be lost with no refusal. As text, `file10` comes before `file9`, and a store
  that lists `file1` to `file12` by their numbers, in pages of 3, has only 9 of them walked.
- **Page a very wide branch,** since each slice lists every branch on its path again. Return a few
  children starting at `from`, and set `has_more`. `from.includes(key)` tests a key. A page that
  gets no further is refused (`EmptyPage`).
- **Never leave out a node that's there.** On a disk, an open folder can be exchanged with a copy
  and emptied while you read it. demo/listing.stet guards against that.
- **Keep an id the same when a branch's contents change.** If you have no ids, use `()`. A new
  branch with the old one's path and id is taken to be the old one.
- **List a link as a leaf,** since the walk doesn't look for cycles.

### Cutting off a branch

If a branch can't be read, has just gone or isn't wanted, don't list it as empty or leave it out. It
would pass for `finished` or `vanished`, and a job that keeps an index could delete the records of
files that still exist. Have `children` *cut it off* instead:

- Return `Page.unreadable()` in place of any page, and the branch is left as `unreadable`.
- Return `Page.gone()` in place of any page, and it's left as `vanished`.
- List it with `is_skipped: true`, and it's entered and at once left as `skipped`. It counts toward
  the limit. On a leaf, that mark means nothing.

Any branches that are open inside it get the same ending. If it also has another id, it's left as
`replaced`, and its replacement gets that ending. The walk goes on with the next sibling, and
doesn't come back. If the top answers unreadable or gone, the slice fails with `UnreadableTop`.

Answer unreadable only if the trouble is with that branch and trying again won't help, as when
access is denied. For a timeout, a lost connection, too many open files or a disk that's away, fail
instead. Then nothing is given up.

If only a branch's later children can't be read, list those before them with `has_more`, and then
answer unreadable. If the place where it breaks off depends on where a page began, the tree counts
as changing, and the events depend on where slices end.

What's below an `unreadable` or `skipped` branch is *hidden*. It may still be there, so keep your
records of it. The branches above end as usual, and the bookmark doesn't record that anything was
hidden. So to tell that a total is incomplete, count those endings in your summary:

    fn merge(self, edit parent: Usage, child: Usage, ending: Ending) {
      parent.files += child.files
      parent.gaps += child.gaps + if ending is :unreadable | :skipped { 1 } else { 0 }
    }

A summary with any `gaps` is incomplete, and so is one whose own leave has either ending.

### Giving the top an id

A disk that isn't mounted yet looks like an empty folder, in which a walk would finish early. To
prevent that, give the top an id:

    fn top_id(self) -> Int? { @volume_number }

A bookmark with no id for the top takes the tree's in its next slice that succeeds. A slice fails
with `WrongTop` if the tree's id differs from the bookmark's, or changes during the slice. Once the
real top is back, the same bookmark carries on. If the swap was meant, call
`bookmark.forget_top_id()`, and the walk carries on from the same place in the new top.

If the tree gives none, nothing is checked, and the bookmark keeps any id that it has. So when
`top_id` can't find the id, have it fail. `walk` asks the tree nothing for a finished bookmark, so
call `treewalk.check_top(tree, bookmark)` before you report a saved total.

## Limits

- **A walk can't notice a swap between tops with equal ids.** The roots of all ext4 disks have the
  same inode number.
- **It can't notice that it began on an empty mount point.** It takes that for the real top, and
  finishes. So does a bookmark that was saved with no id, if its next slice is there.
- **It can't notice a top that goes and comes back between two calls of `top_id`.** That's called at
  a slice's start, after each page and at the end, but not after each `summarize`. If `summarize`
  reads from the disk, have it fail when the disk is away.
- **A walk ends only if it catches up with the tree.** It goes on while nodes are added or renamed
  ahead of it as fast as it enters them.
- **A slice's memory grows with (limit + depth) × depth,** since each event has its own copy of its
  path, and one slice may leave every open branch. With integer keys and a limit of 1, that's about
  100 MB at a depth of 5,000, and 1.5 GB at 20,000. If others choose the depth, mark a branch that's
  too deep as skipped. bench/main.stet walks 11 million nodes, seven levels deep, in about half a
  second.
- **Keys and ids can't hold floats,** since they have to be fit to be a Map's key. Info and
  summaries can.
- **A program that says `must not panic` can't be released with this package.** Use
  `must only panic explicitly`, and put `claim never panics` on the function that calls `walk`.

## The demo

The program in demo/ adds up the files in a real folder, and does one slice in each run. Build it,
and then run it until it prints "done":

    stet build demo/main.stet -o tmp/scan
    tmp/scan tests tmp/bookmark.json -n 5

`-n N` is the run's limit, which is 1,000 by default. `--bytes N` is its budget, against which a
file costs its size and anything else nothing. `--skip NAME`, which may be repeated, skips every
folder with exactly that name, in that run only.

The top's id is its inode number. In another folder, the demo prints no events, leaves its bookmark
alone and exits with 1, even if the scan is finished. Pass `--accept-top`, and the bookmark belongs
to that folder instead. A missing top always fails.

Below the top, a folder is unreadable if access to it is denied. It has gone if it's missing, or is
no longer a folder, when it's listed. The demo adds up even partial summaries, and still exits with
0. Its last line ends with each of these two pairs of counts, unless both in a pair are zero:

    done: 5 files, 50 bytes; 1 unreadable, 1 skipped; 1 vanished, 0 replaced

After each listing, the demo checks that the folder is still at its path and unchanged. If it isn't,
the demo lists it again, up to five times in all. If none of those is clean, and one saw the folder
exchanged with another, the run fails and can be tried again. If the folder was only busy, the demo
takes all that the five listings had.

The demo has these limits of its own:

- It lists every folder on its path whole in each run, so a very wide or deep one wants a larger
  `-n`. One folder of 100,000 files took 30 s at the default limit, and 0.4 s in a single run.
- It can miss a file if a folder goes and comes back within one tick of the disk's clock, or if
  exchanges mislead it five times in a row.
- It can miss that a folder was removed and made again, since some disks, such as ext4, reuse an
  inode number at once.

## What's proved

So long as your tree lists what's there, a node that keeps its path and its id is entered exactly
once, unless the walk reports that it's hidden. Every enter gets one leave, even if the branch has
since vanished, and the bookmark has one entry for each level of the current path. If the tree
doesn't change, it makes no difference where a walk stops and starts again. The lists below give the
exact rules.

The proofs are for text keys, with integers for ids, info and summaries, and for any limits, budgets
and sizes of page. The rules about summaries need `summarize` and `merge` always to give the same
result for the same arguments. Those about what fits a budget need that of `node_cost`, within a
slice. A node *fits* if its cost and those of all the slice's earlier enters, replacements included,
add up to no more than the budget.

The claims are on `walk` and in proved.stet. They use the terms of rules.stet, and are proved for
the tree in any_tree.stet. `stet prove` calls some of them "empty" for the trees of the demo and the
benchmark, which make none of the promises that those claims need.

### However the tree changes, even during a slice

These rules are about nodes:

- In a walk that finishes, a node that keeps its path and its id throughout is entered exactly once,
  even if branches above it are replaced. Or else it's never entered, and a path above it is left as
  `unreadable` or `skipped`. This needs `children` never to leave out the node or a branch above it,
  except by answering unreadable, and never to say that such a branch has gone.
- A node is left as `finished` or `remainder` only if, in the same slice, the tree listed it as a
  leaf or gave the last page of its children.
- A node is left as `unreadable` or `skipped` only if the tree said just that in the same slice, of
  the branch at its path or one above it.
- No path is entered twice, except by a replacement. A replacement is entered only at a path that
  the bookmark had open with another id.
- A node is entered only if a page that was in order listed it, and its event has the id, info and
  `is_branch` that were listed.
- Every enter gets one leave, with the same path and id, innermost first. A replacement is never
  left as `finished`, and nothing else is left as a `remainder`.

These are about bookmarks and summaries:

- The bookmark has exactly one level for each node that has been entered and not left.
- A leave's summary is its node's own, merged in order with each child's and that child's ending.
  The total is made in the same way, and the bookmark carries all that's been merged so far.
- A bookmark or a list of events reads back as it was saved, in JSON and in bytes, in the same
  build.
- A finished bookmark gives no events, and stays as it is.

These are about the limit and the budget of a slice that succeeds:

- It enters at most its limit of nodes, not counting replacements.
- Without a budget, it enters fewer only if it finishes the walk, and it asks for no cost.
- It moves the walk forward, whatever its budget. That is, it enters a node that isn't a
  replacement, ends with fewer branches open, or finishes the walk.
- Every node that it enters fits, with two exceptions: a replacement, and a node before which the
  slice has done nothing, or has only swapped branches for their replacements. There's no bound on
  how far those go over the budget.

These are about the top, in a slice of an unfinished walk:

- A bookmark that has an id for the top keeps it.
- If the slice succeeds, `top_id` gave the same answer every time, and was asked after the last
  page. If that answer is an id, it's the bookmark's, or the bookmark had none and takes it.
- If `top_id` gives one answer throughout, the slice fails with `WrongTop` exactly when that answer
  and the bookmark both have an id, and they differ.
- The slice fails if the top answers unreadable or gone. It fails with `UnreadableTop` only then.

These are about failures:

- If every page of children is in order, and either has a child that was asked for or is the last, a
  slice fails only when your tree does, or with `WrongTop` or `UnreadableTop`.
- A slice always ends, and doesn't panic, if your tree's methods do likewise.

### If the tree changes only between slices

These rules also need a branch that answers unreadable or gone to break off at the same child, with
the same answer, wherever its pages begin. A path is cut off if it's below a marked branch, or past
the place where a branch breaks off.

- A slice enters the nodes that are ahead of the bookmark in order, including any that were added.
  It passes over only those that are cut off, and doesn't finish the walk while any other is left.
- When a node is left, its ending is the first of these that's true of its path in that slice:

  | At its path | Ending |
  |-|-|
  | The path is cut off | `skipped`, `unreadable` or `vanished`, as for the outermost branch that cuts it off |
  | There's nothing | `vanished` |
  | There's a node with another id | `replaced` |
  | There's a marked branch | `skipped` |
  | There's a branch that breaks off | `unreadable`, or `vanished` if it answers gone |
  | Anything else | `finished`, or `remainder` for a replacement |

- When a slice ends, no leaf, and no branch that's marked or no longer listed, is open. The
  innermost open branch hasn't been replaced, though one further out may have been.
- A slice stops for its budget only when its very next event would enter a node that doesn't fit. If
  the tree or its costs change during the slice, that's neither proved nor tested.

### If the tree doesn't change at all

Any two walks that finish have the same events and the same total, wherever their slices ended.

## What's only tested

- A bad page is refused with `OutOfOrder` or `EmptyPage`, and your tree's failure is passed on as it
  was.
- A change of top during a slice is reported as `WrongTop`, and is noticed after each page, even one
  that says unreadable or gone. Such a top is otherwise reported as `UnreadableTop`.
- A walk whose top went and came back has the events and total of one whose top never went.
  `forget_top_id` lets it carry on in a new top, and `check_top` refuses a finished bookmark in one.
- A branch that says it has gone is left as `vanished` in that slice, whatever it would answer if it
  were asked again.
- Every node is free in a tree that has no `node_cost`.
- A marked branch is never asked for its children.
- A whole walk comes to an end. Only each slice is proved to.
- A replaced branch is left before any more children are entered directly under its path.
- A node that stays put is left as `finished`, `unreadable` or `skipped`, if the rest of the tree
  changes during a slice and the node doesn't say that it has gone.
- A later build reads what this one saved. tests/layouts.tests pins bookmarks and events in both
  formats, and `stet check` compares the bookmark's type with its record in saved/.
- The package works with other types of key, id, info and summary. Your program's release proves
  part of the walker again for its own types, and slow/types.sh tries that with a range of them.

The demo is only tested, and so is how often each of the tree's methods is called, apart from what's
proved above. Much of both lists is also checked on random histories of changes, against a plain
model. That a finished bookmark has no open branches is checked at run time, whenever one is read.
