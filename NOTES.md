# Notes

## Open questions
None.

## Rules that must always hold
1. A node that keeps its path throughout is entered exactly once.
2. Every enter gets one leave, innermost first, even when the branch has since vanished.
3. The bookmark holds only one entry for each level of the current path.
4. Stopping, saving the bookmark and starting again loses nothing: if the tree hasn't changed, the
   events and summaries are those of one long walk.
5. Every slice moves the walk forward, however often a branch is replaced.
6. A slice that fails changes nothing, and children that are out of order are never walked.
7. Bookmarks and events that one version saved, as JSON or bytes, can be read by every later one.
8. A walk never moves on, or finishes, in a top whose id differs from its bookmark's.
9. If the top goes away and comes back unchanged, the events and the total are those of a walk in
   which it never went. README.md lists the swaps that a walk can't notice.

## Other rules
- The top of the tree has no events and no level. To get them for a root, list it as the top's only
  child.
- A top that gains or loses its id during a slice has changed, so that slice fails with `WrongTop`.
- If one of the tree's methods fails before a change of top is noticed, the slice has that failure.
- A leaf is entered and left in the same slice, so it's never in a bookmark's levels.
- A replacement is walked on from the place already reached, so its children before that place wait
  for the next walk.
- A replaced branch is closed after an open branch that survives inside it, however many slices that
  takes, since entering exactly once comes first. The inner branch's summary goes to the old branch.
  If the replacement has gone by then, it gets no events.
- A node that has been left isn't entered again, even if it's replaced or gains children.
- An open branch that becomes a leaf with the same id is the same node, and is left as `finished`.
- A change made during a slice may go unseen until the next one. A branch that's removed then, and
  listed as empty, is left as `finished`.
- `summarize` is called once for each enter, and `merge` once for each leave. A slice that's tried
  again repeats its calls.
- A slice stops as soon as it reaches its limit, so the last slice of a walk may enter nothing.
- Walking from a finished bookmark gives no events, and doesn't ask the tree anything.
- The cases of `Ending` keep their order, so `Int(ending)` is safe to save.
