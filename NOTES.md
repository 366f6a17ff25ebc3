# Notes

## Open questions
- Should the demo refuse a folder that changes during each of five listings in a row, and is at its
  path after each? It's almost surely just busy, and refusing it would hold up the scan for as long
  as that lasts. So for now the demo takes all that any of the five had. Against rule 14, a file is
  then missed if, within every one of them, its folder is exchanged, loses it, gets it back and is
  put back. It can also be missed if that happens once, within one tick of the disk's clock.

## Rules that must always hold
1. Nothing is missed silently. In a finished walk, a node that kept its path throughout was entered
   exactly once, or else wasn't entered and lies below a path left as `unreadable` or `skipped`.
2. Every enter gets one leave, innermost first, even when the branch has since vanished.
3. The bookmark holds only one entry for each level of the current path.
4. Stopping, saving the bookmark and starting again loses nothing: if the tree hasn't changed, the
   events and summaries are those of one long walk. A tree counts as changing if the place where a
   branch becomes unreadable, or says that it has gone, depends on where its page began.
5. Every slice moves the walk forward, however often a branch is replaced.
6. A slice that fails changes nothing, and a page whose children are out of order is never walked.
7. Bookmarks and events that one version saved, as JSON or bytes, can be read by every later one.
8. A walk never moves on, or finishes, in a top whose id differs from its bookmark's.
9. If the top goes away and comes back unchanged, the events and the total are those of a walk in
   which it never went. README.md lists the swaps that a walk can't notice.
10. A branch is left as `unreadable` or `skipped` only if the tree said so in that slice, of its
    path or one above it.
11. A slice never stops for its budget when the next node would still fit.
12. Without a budget, no cost is asked for, and a walk has the events, bookmarks and speed that it
    had before there were budgets.
13. A branch that the tree says has gone is never left as `finished` or `remainder`.
14. The demo counts a file that keeps its path exactly once, however its folders are exchanged,
    unless it's below an unreadable or skipped one.

## Other rules
- The top of the tree has no events and no level. To get them for a root, list it as the top's only
  child.
- A top that gains or loses its id during a slice has changed, so that slice fails with `WrongTop`.
- If one of the tree's methods fails before a change of top is noticed, the slice has that failure.
- The top's id is checked before a page is used, so `WrongTop` comes before `UnreadableTop`.
- A leaf is entered and left in the same slice, so it's never in a bookmark's levels.
- A slice may end just after entering an unreadable branch, since it hasn't yet asked for its
  children. If the branch can be read by the next slice, it's walked as usual.
- A branch that's both marked and unreadable is `skipped`, since it's never asked.
- A page that says both unreadable and gone is taken as unreadable, so that records below it are
  kept.
- A replacement is walked on from the place already reached, so its children before that place wait
  for the next walk.
- A replaced branch is closed after an open branch that survives inside it, however many slices that
  takes, since entering exactly once comes first. The inner branch's summary goes to the old branch.
  If the replacement has gone by then, it gets no events.
- A node that has been left isn't entered again, even if it's replaced, gains children, becomes
  readable or loses its mark.
- An open branch that becomes a leaf with the same id is the same node, and is left as `finished`.
- A change made during a slice may go unseen until the next one. A branch that's removed then is
  left as `finished` if it's listed as empty, or if its last page had already been read.
- `summarize` is called once for each enter, and `merge` once for each leave. A slice that's tried
  again repeats its calls.
- A slice stops as soon as it reaches its limit, so the last slice of a walk may enter nothing.
- Any leave but `replaced` moves the walk forward, so a slice with a budget may have only leaves.
  Swapping a branch for its replacement doesn't.
- Nothing fits in a slice that's over its budget, not even a node that costs nothing.
- A node's cost is asked for before it's entered, and again in the next slice if it didn't fit. A
  slice that's over its budget asks for no more costs.
- A slice that stops for its budget has already listed the next node, so it can fail on that page.
- Walking from a finished bookmark gives no events, and doesn't ask the tree anything.
- To the demo, a finished bookmark with no id for the top answers for any folder that exists, and
  takes an id only with `--accept-top`. A file is never accepted as the folder.
- The cases of `Ending` keep their order, so `Int(ending)` is safe to save.
- The demo's last line counts leaves, so a folder that was open inside an unreadable, skipped or
  vanished one counts too. A count that an older bookmark lacks starts from zero.
- The demo lists a folder again if it changed or was exchanged meanwhile, up to five times in all.
  If none of those is clean, and it saw an exchange, the run fails and can be tried again. A folder
  that's exchanged during a run is `replaced` only if it's still open at the next.
- To the demo, a folder is also unreadable if it can be listed, but looking up one of its entries is
  denied. A top to which access is denied fails the run with the system's error.
