# Notes

## Open questions about the spec
- **Who wins when two moderators remove each other?** The spec leaves that to the messenger, so the
  program has two rules and a key to switch: "both go", which is the default, and "senior stays".
- **Can anything undo a removal?** An invitation made unaware of it can't. But a removal is canceled
  if its author turns out to have been removed too, and its target is then still in the group.
- **Is a message highlighted if the removal is made after it was sent?** No. The removal has to come
  earlier in the script, since until then there was nothing for the sender to receive.

## Rules that must always hold
1. Phones that hold the same changes show the same members, whatever order those arrived in.
2. A change waits until those it builds on have arrived, and no longer.
3. An invitation made without knowledge of a removal never undoes that removal.
4. Nobody is in the group without an invitation, and nobody who left is pulled back in by an
   invitation that was made unaware of their leaving.
5. A message is highlighted exactly when it's addressed to someone whose removal or departure hadn't
   reached the sender.
6. Stepping back shows exactly what was shown before, and a saved script plays the same way again.
