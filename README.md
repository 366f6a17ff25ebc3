# treewalk

Walks a large hierarchy in slices from a small saved bookmark, and carries on when branches were
added, removed or renamed in between. It suits a background job that scans a huge folder tree a
little at a time, and may be restarted between slices. The package does no input or output itself.

Add it to a program with `stet add PATH/TO/treewalk local/treewalk`.

## An example

You describe the hierarchy as a `Tree`. Each call of `walk` enters a limited number of nodes, and
returns their events and the next bookmark.

```stet
import json
import local/treewalk { BookmarkOf, Child, Ending, From, Page, Tree }

// Maps each folder's path to the names in it. The top is "".
data Folders { names: Map<Text, List<Text>> }

Folders is Tree {
  // Children go in key order. A real id, such as an inode number, lets the walk see replacements.
  fn children(self, path: [Text], _from: From<Text>) -> Page<Text, Int, Int> {
    names = @names.get(path.join("/")) else []
    children = names.sorted().map(name => {
      is_branch = @names.has((copy path + [name]).join("/"))
      Child { key: name, id: 0, info: if is_branch { 0 } else { 1 }, is_branch }
    })

    Page { children }
  }

  // A summary is a count of files.
  fn summarize(self, _path: [Text], files: Int) -> Int { files }
  fn merge(self, edit parent: Int, child: Int, _ending: Ending) { parent += child }
}

// Runs one slice, and returns the bookmark to save.
fn run_slice(tree: Folders, saved: Str) -> Text {
  progress = treewalk.walk(tree, json.decode<BookmarkOf<Folders>>(saved), 2)
  for event in progress.events {
    Console.print(match event {
      :enter(node) => "enter {node.path.join("/")}"
      :leave(node) => "leave {node.path.join("/")}: {node.ending.name}, files={node.summary}"
    })
  }

  if progress.bookmark.is_finished { Console.print("files in all: {progress.bookmark.total}") }
  json.encode(progress.bookmark)
}

fn main() {
  var tree = Folders { names: Map() }
  tree.names[""] = ["docs", "todo"]
  tree.names["docs"] = ["a", "b"]
  saved = run_slice(tree, json.encode(treewalk.start(tree, 0)))

  tree.names[""] = ["todo"]  // docs is removed while the walk is inside it.
  _ = run_slice(tree, saved)
}
```

It prints:

    enter docs
    enter docs/a
    leave docs/a: finished, files=1
    leave docs: vanished, files=1
    enter todo
    leave todo: finished, files=1
    files in all: 2

demo/main.stet does the same for a real folder. Run it until it prints "done":

    stet build demo/main.stet -o tmp/scan
    tmp/scan tests tmp/bookmark.json -n 5

## Slices of about equal work

The limit only counts nodes, and 1,000 files may be a megabyte or a terabyte. To even that out, give
each node a cost in your `Tree`, from its path and its info. Without this method, all are zero:

    fn node_cost(self, _path: [Text], size: Int) -> treewalk.Cost { size }

Then give a slice a budget of at least 1, in the same unit, beside its limit:

    progress = treewalk.walk(tree, bookmark, 1000, budget: 50_000_000)

Each node that the slice enters is charged, whether it's a leaf, a branch or a skipped branch.
Leaving is free. The slice stops just before the first node that would take it over its budget, or
at its limit if that comes first. If it uses up its budget exactly, it goes on through nodes that
cost nothing. Nothing is carried over to the next slice. Without a budget, no cost is asked for.

**A slice can go over its budget** in two ways:

- If it hasn't yet moved the walk forward, it enters its next node whatever that costs. So a file
  that's larger than the whole budget gets a slice to itself, and the walk never stalls.
- A replacement is charged, but is entered even if it doesn't fit, since a bookmark can't hold a
  place just before one. That doesn't count as moving forward, so the next node may be entered too.

The demo takes `--bytes N` as the budget for that run. A file costs its size, and anything else
costs nothing.

## When the tree changes

The walk is depth first, in key order, and never goes back.

| Between slices | What the walk does |
|-|-|
| A node is added | Enters it if it's ahead of the bookmark. Otherwise it waits for the next walk. |
| An open branch is removed | Leaves it as `vanished`, with its partial summary. |
| A node is renamed or moved | Treats that as a removal and an addition, so it may be seen under both paths, or neither. |
| An open branch's path has another id | Leaves it as `replaced`, enters the new node with `is_replacement`, and carries on from the same place in it. That one ends as `remainder`. |
| An open branch becomes unreadable, or is marked as skipped | Leaves it and all that are open inside it as `unreadable` or `skipped`, with their partial summaries. The outermost such branch decides. If that one also has another id, it's left as `replaced`, and its replacement gets the new ending. |

A branch can also go during a slice, after its parent has listed it. Have `children` return
`Page.gone()` then, in place of any page, since an empty page would pass for `finished`. The walk
treats that as it does an unreadable answer (see below), but the ending is `vanished`. The demo
answers so for a folder below the top that's missing, or is no longer a folder, when it's listed.

Every summary goes to `merge` with its ending, so you decide whether a partial one counts. The demo
adds up even those. If it left any folder as `vanished` or `replaced`, it still exits with 0, and
its last line ends with both counts:

    done: 3 files, 30 bytes; 1 vanished, 0 replaced

## Branches that can't be read, or aren't wanted

Don't list such a branch as empty, or hide it. It would pass for `finished` or `vanished`, and a job
that keeps an index would delete the records of files that still exist. Say what's the matter:

| In `children` | What the walk does |
|-|-|
| Return `Page.unreadable()` in place of any page | Leaves the branch as `unreadable`, with its summary so far. |
| List a child branch with `is_skipped: true` | Enters it, and leaves it as `skipped` in the same slice, without asking for its children. It counts toward the limit. On a leaf, the mark means nothing. |

The walk goes on with the next sibling, and never comes back, even if the branch becomes readable or
loses its mark. Keep your records of what's below a path that was left in either way.

**Answer unreadable** if the trouble is with that branch, and trying again won't help, as when
access to it is denied. **Fail** if it may pass, or isn't the branch's own: a timeout, a lost
connection, too many open files or a disk that's away. The slice can then be tried again, and
nothing is given up. If the top answers unreadable, or that it has gone, the slice fails with
`UnreadableTop`.

If only a branch's later children can't be read, list those before them with `has_more`, and answer
unreadable when only the others are wanted. If the place where it breaks off depends on where a page
began, the tree counts as changing, and the events depend on where slices end.

**To tell that a total is incomplete,** count these endings in your summary. The branches above
still end as usual, and a bookmark doesn't record them, so nothing else will say so afterward:

    fn merge(self, edit parent: Usage, child: Usage, ending: Ending) {
      parent.files += child.files
      parent.gaps += child.gaps + if ending is :unreadable | :skipped { 1 } else { 0 }
    }

A summary with any `gaps` is incomplete, and so is one whose own leave has either ending.

The demo takes a folder below the top as unreadable if access to it is denied. `--skip NAME`, which
may be repeated, skips every folder with exactly that name, in that run only. If the scan left any
folder in either way, it still exits with 0, and its last line counts them:

    done: 5 files, 50 bytes; 1 unreadable, 1 skipped

## When the top is swapped

A disk that isn't mounted yet looks like an empty folder, in which a walk would finish early. To
prevent that, give the top an id in your `Tree`:

    fn top_id(self) -> Int? { @volume_number }

A bookmark with no id for the top takes the tree's in its next slice that succeeds. A slice fails
with `WrongTop` if the tree's id differs from the bookmark's, or changes during the slice. Once the
real top is back, the same bookmark carries on. If the swap was meant, call
`bookmark.forget_top_id()`, and the walk carries on from the same place in the new top.

If the tree gives none, nothing is checked, and the bookmark keeps any id that it has. So when
`top_id` can't find the id, have it fail.

The demo's id is the folder's inode number. In another folder it prints no events, leaves its
bookmark alone and exits with 1, unless you pass `--accept-top`. The bookmark then belongs to that
folder. A missing folder always fails.

`walk` asks the tree nothing for a finished bookmark. So before you report its total, call
`treewalk.check_top(tree, bookmark)`, as the demo does.

The walk can't notice:

- **A swap between tops with equal ids.** The roots of all ext4 disks have the same inode number.
- **That it began on an empty mount point.** It takes that for the real top, and finishes. So does a
  bookmark that was saved with no id, if its next slice is there.
- **A top that goes and comes back between two calls of `top_id`.** It's called at a slice's start,
  after each page and at the end, but not after each `summarize`. If that reads from the disk, have
  it fail when the disk is away.

## Using it well

- **Save the events' effects and the bookmark together,** or else make the effects safe to repeat.
  A job that stops between the two runs that slice again. Bookmarks and events can be written as
  JSON or bytes. Run one slice of a walk at a time.
- **A slice that fails changes nothing.** `walk` passes on your tree's failure, and refuses a page
  whose children are unsorted or repeated (`OutOfOrder`) or that gets no further (`EmptyPage`).
- **Sort and page in the keys' own order,** which a database's may not be. Only the order within
  each page is checked, so children in another order can be lost with no refusal. As text, `file10`
  comes before `file9`. A store that lists `file1` to `file12` by their numbers, in pages of 3, has
  only 9 of them walked.
- **A page mustn't leave out a node that's there.** On a disk, an open folder can be exchanged with
  a copy and emptied while you read it. demo/listing.stet checks afterward that the folder is still
  at its path and unchanged, and otherwise lists it again, or fails. It can still miss a file if a
  folder goes and comes back within one tick of the disk's clock, or if exchanges mislead it five
  times in a row.
- **Page a very wide branch.** Each slice lists every branch on its path again. To keep that cheap,
  return a few children starting at `from`, and set `has_more`. `from.includes(key)` tests a key.
- **An id has to stay the same when a branch's contents change.** If you have none, use `()`. A new
  branch with the old one's path and id is taken to be the old one. Some disks, such as ext4, reuse
  an inode number at once, so the demo can miss that a folder was removed and made again.
- **Keys and ids have to be fit to be a Map's key,** so they can't hold floats. Info and summaries
  can.
- **A walk ends only if it catches up with the tree.** It goes on while nodes are added or renamed
  ahead of it as fast as it enters them. It doesn't look for cycles, so list a link as a leaf.
- **Each event has its own copy of its path, and the limit counts only enters.** One slice may leave
  every open branch, so its memory grows with (limit + depth) × depth. With integer keys and a limit
  of 1, that's about 100 MB at a depth of 5,000, and 1.5 GB at 20,000. If others choose the depth,
  mark a branch that's too deep as skipped. bench/main.stet walks 11 million nodes, seven levels
  deep, in about half a second.
- **A program that says `must not panic` can't be released with this package.** Use
  `must only panic explicitly`, and put `claim never panics` on the function that calls `walk`.

## What's proved

The proofs are for text keys, with integers for ids, info and summaries, and for any limits, budgets
and sizes of page. The rules about summaries need `summarize` and `merge` always to give the same
result for the same arguments. Those about what fits a budget need that of `node_cost`, within a
slice. A node *fits* if its cost and those of all the slice's earlier enters, replacements included,
add up to no more than the budget.

### However the tree changes, even during a slice

Nodes:

- In a walk that finishes, a node that keeps its path and its id throughout is entered exactly once,
  even if branches above it are replaced. Or else it's never entered, and a path above it is left as
  `unreadable` or `skipped`. This needs `children` never to leave it out, or any branch above it,
  except by answering unreadable. Saying that a branch above it has gone is leaving it out.
- A node is left as `finished` or `remainder` only if, in the same slice, the tree listed it as a
  leaf or gave the last page of its children. An answer of gone or unreadable is neither.
- A node is left as `unreadable` or `skipped` only if the tree said just that in the same slice, of
  the branch at its path or one above it.
- No path is entered twice, except by a replacement. A replacement is entered only at a path that
  the bookmark had open with another id.
- A node is entered only if a page that was in order listed it, and its event has the id, info and
  `is_branch` that were listed.
- Every enter gets one leave, with the same path and id, innermost first. A replacement is never
  left as `finished`, and nothing else is left as a `remainder`.

Bookmarks and summaries:

- The bookmark has exactly one level for each node that has been entered and not left.
- A leave's summary is its node's own, merged in order with each child's and that child's ending.
  The total is made in the same way, and the bookmark carries all that's been merged so far.
- A bookmark or a list of events reads back as it was saved, in JSON and in bytes, in the same
  build.
- A finished bookmark gives no events, and stays as it is.

Limits and budgets, in a slice that succeeds:

- It enters at most its limit of nodes, not counting replacements.
- Without a budget, it enters fewer only if it finishes the walk, and it asks for no cost.
- It moves the walk forward, whatever its budget. That is, it enters a node that isn't a
  replacement, ends with fewer branches open, or finishes the walk.
- Every node that it enters fits, with two exceptions: a replacement, and a node before which the
  slice has done nothing, or has only swapped branches for their replacements. There's no bound on
  how far those go over the budget.

The top, in a slice of an unfinished walk:

- A bookmark that has an id for the top keeps it.
- If the slice succeeds, `top_id` gave the same answer every time, and was asked after the last
  page. If that answer is an id, it's the bookmark's, or the bookmark had none and takes it.
- If `top_id` gives one answer throughout, the slice fails with `WrongTop` exactly when that answer
  and the bookmark both have an id, and they differ.
- The slice fails if the top answers unreadable or gone. It fails with `UnreadableTop` only then.

Failures:

- If every page of children is in order, and either has a child that was asked for or is the last, a
  slice fails only when your tree does, or with `WrongTop` or `UnreadableTop`.
- A slice always ends, and doesn't panic, if your tree's methods do likewise.

### If the tree changes only between slices

These rules also need a branch that answers unreadable or gone to break off at the same child, with
the same answer, wherever its pages begin. A path is *cut off* if it's below a marked branch, or
past the place where a branch breaks off.

- A slice enters the nodes that are ahead of the bookmark in order, including any that were added.
  It passes over only those that are cut off, and doesn't finish the walk while any other is
  left.
- When a node is left, its ending is the first of these that's true of its path in that slice:

  | At its path | Ending |
  |-|-|
  | The path is cut off | `skipped`, `unreadable` or `vanished`, as for the outermost branch that cuts it off |
  | There's nothing | `vanished` |
  | There's a node with another id | `replaced` |
  | There's a marked branch | `skipped` |
  | There's a branch that breaks off | `unreadable`, or `vanished` if it answers gone |
  | Anything else | `finished`, or `remainder` for a replacement |

- When a slice ends, no leaf, and no branch that's marked or no longer listed, is open. The
  innermost open branch hasn't been replaced, though one further out may have been.
- A slice stops for its budget only when its very next event would enter a node that doesn't fit. If
  the tree or its costs change during the slice, that's neither proved nor tested.

### If the tree doesn't change at all

Any two walks that finish have the same events and the same total, wherever their slices ended.

### Where the proofs are

proved.stet and the claims on `walk` state these rules, in the terms of rules.stet, about the tree
in any_tree.stet. `stet prove` calls some claims "empty" for the trees of the demo and the
benchmark, which make none of the promises that those claims need.

## What's only tested

- That a bad page is refused with `OutOfOrder` or `EmptyPage`, and that your tree's failure is
  passed on as it was.
- That a change of top during a slice is reported as `WrongTop`, and is noticed after each page,
  even one that says unreadable or gone. That such a top is otherwise reported as `UnreadableTop`.
- That a branch which says it has gone is left as `vanished` in that slice, whatever it would answer
  if it were asked again.
- That a walk without a budget has the events and bookmarks that it had before there were budgets.
- That every node is free in a tree that has no `node_cost`.
- That a marked branch is never asked for its children.
- That a walk whose top went and came back has the events and total of one whose top never went, and
  that `forget_top_id` lets it carry on in a new top.
- That a whole walk comes to an end. Only each slice is proved to.
- That a replaced branch is left before any more children are entered directly under its path.
- That a node which stays put is left as `finished`, `unreadable` or `skipped`, if the rest of the
  tree changes during a slice and the node doesn't say that it has gone.
- That a later build reads what this one saved. tests/layouts.tests pins bookmarks and events in
  both formats, and `stet check` compares the bookmark's type with its record in saved/.
- How often each of the tree's methods is called, apart from the above, and the demo.
- Other types of key, id, info and summary. Your program's release proves part of the walker again
  for its own types, and slow/types.sh tries that with a range of them.

Much of this, and of what's proved, is also checked on random histories of changes, against a plain
model. That a finished bookmark has no open branches is checked at run time, whenever one is read.
