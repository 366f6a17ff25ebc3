# Notes

## Open questions
- **What happens inside a branch that was replaced?** SPEC.md says that it's closed, and also that a
  node that keeps its path is entered exactly once. A node can keep its path while a branch above it
  is replaced, as when a folder is swapped for a copy made of hard links. Walking the replacement
  from its start would enter such a node twice, and skipping the replacement would miss it. So the
  walk closes the old branch, enters the new one, and carries on from the place that it had reached.
  New nodes before that place wait for the next walk.
- **When is a replaced branch closed, if a branch that's open inside it is still there?** Closing it
  at once would mean leaving the inner branch and entering it again. So the inner one is finished
  first, and its summary goes to the old branch. That can take many slices, though SPEC.md says "on
  resuming". If the replacement has gone by then, it gets no events. A tree that drops `replaced`
  summaries drops the inner branch's too.
- **Should the top have an id?** It has none, so if it's swapped for an empty one, as a mount point
  is when its disk is unmounted, the open branches vanish and the walk finishes. With an id in the
  bookmark, a slice could fail instead.
- **Should leave events count toward a slice's limit?** They don't, so one slice closes all that has
  vanished, at a cost in memory of the depth squared. Counting them would bound that, but a vanished
  branch could then stay open for several slices.
- **Should a walk have to end?** It follows nodes that are added or renamed ahead of it for as long
  as they come. To stop sooner, the bookmark would need a last key for each level.
- **Are float keys or ids wanted?** They're refused when a program is compiled. Allowing them would
  take a new failure for NaN, and reworked proofs.

## Rules that must always hold
1. A node that keeps its path throughout is entered exactly once.
2. Every enter gets one leave, innermost first, even when the branch has since vanished.
3. The bookmark holds only one entry for each level of the current path.
4. Stopping, saving the bookmark and starting again loses nothing: if the tree hasn't changed, the
   events and summaries are those of one long walk.
5. Every slice moves the walk forward, however often a branch is replaced.
6. A slice that fails changes nothing, and children that are out of order are never walked.
7. Bookmarks and events that one version saved, as JSON or bytes, can be read by every later one.

## Other rules
- The top of the tree has no events and no id. To get them for a root, list it as the top's only
  child.
- A leaf is entered and left in the same slice, so it's never in a bookmark's levels.
- A node that has been left isn't entered again, even if it's replaced or gains children.
- An open branch that becomes a leaf with the same id is the same node, and is left as `finished`.
- A change made during a slice may go unseen until the next one. A branch that's removed then, and
  listed as empty, is left as `finished`.
- `summarize` is called once for each enter, and `merge` once for each leave. A slice that's tried
  again repeats its calls.
- A slice stops as soon as it reaches its limit, so the last slice of a walk may enter nothing.
- Walking from a finished bookmark gives no events, and doesn't ask the tree anything.
- The cases of `Ending` keep their order, so `Int(ending)` is safe to save.
