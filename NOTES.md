# Notes

## Rules that must always hold
1. Nothing is missed silently. In a finished walk, a node that kept its path throughout was entered
   exactly once, or else wasn't entered and lies below a path left as `unreadable` or `skipped`.
2. Every enter gets one leave, innermost first, even when the branch has since vanished.
3. The bookmark holds only one entry for each level of the current path.
4. Stopping, saving the bookmark and starting again loses nothing: if the tree hasn't changed, the
   events and summaries are those of one long walk. A tree counts as changing if the place where a
   branch becomes unreadable, or says that it has gone, depends on where its page began.
5. Every slice moves the walk forward, however often a branch is replaced.
6. A slice that fails changes nothing, and a page whose children are out of order is never walked.
7. Bookmarks and events that one version saved, as JSON or bytes, can be read by every later one.
8. A walk never moves on, or finishes, in a top whose id differs from its bookmark's. So a top that
   goes away and comes back unchanged makes no difference to the events or the total. README.md
   lists the swaps that a walk can't notice.
9. An ending agrees with what the tree said. A branch is left as `unreadable` or `skipped` only if
   the tree said so in that slice, of its path or one above it. One that the tree says has gone is
   never left as `finished` or `remainder`.
10. A slice never stops for its budget when the next node would still fit. Without a budget, it asks
    for no cost.
11. The demo counts a file that keeps its path exactly once, however its folders are exchanged,
    unless it's below an unreadable or skipped one. This has one limit, because the demo doesn't
    refuse a folder that's only busy, and takes all that any of five listings had. A file is missed
    if, within every one of those, its folder is exchanged, loses it, gets it back and is put back.
    It can also be missed if that happens once, within one tick of the disk's clock.

## Other rules
The walk:
- The top of the tree has no events and no level. To get them for a root, list it as the top's only
  child.
- A leaf is entered and left in the same slice, so it's never in a bookmark's levels.
- A slice stops as soon as it reaches its limit, so the last slice of a walk may enter nothing.
- `summarize` is called once for each enter, and `merge` once for each leave. A slice that's tried
  again repeats its calls.
- The cases of `Ending` keep their order, so `Int(ending)` is safe to save.

Changes and cutoffs:
- A change made during a slice may go unseen until the next one. A branch that's removed then is
  left as `finished` if it's listed as empty, or if its last page had already been read.
- A replaced branch is closed after an open branch that survives inside it, however many slices that
  takes, since entering exactly once comes first. The inner branch's summary goes to the old branch.
  If the replacement has gone by then, it gets no events.
- A slice may end just after entering a branch that's unreadable or has gone, since it hasn't yet
  asked for its children. If the branch lists them in the next slice, it's walked as usual.
- A page that says both unreadable and gone is taken as unreadable, so that records below it are
  kept.

Budgets:
- A node's cost is asked for before it's entered, and again in the next slice if it didn't fit. A
  slice that's over its budget asks for no more costs.
- A slice that stops for its budget has already listed the next node, so it can fail on that page.

The top:
- A top that gains or loses its id during a slice has changed, so that slice fails with `WrongTop`.
- A slice fails with the first trouble that it notices. So a failure of one of the tree's methods
  can come before `WrongTop`, which comes before `UnreadableTop`.

The demo:
- A finished bookmark with no id for the top answers for any folder that exists, and takes an id
  only with `--accept-top`. A file is never accepted as the folder.
- The last line counts leaves, so a folder that was open inside an unreadable, skipped or vanished
  one counts too. A count that an older bookmark lacks starts from zero.
- A folder that's exchanged during a run is `replaced` only if it's still open at the next.
- A folder is also unreadable if it can be listed, but looking up one of its entries is denied. A
  top to which access is denied fails the run with the system's error.
