# Notes

## Open questions
SPEC.md is a brief, so these were decided here. The owner may want them otherwise.

- **Is the budget a limit on live data, or on the file?** On the file, at every instant, since the
  host's cap is hard. So the store never makes a second copy of itself, and a new value has to fit
  beside the one that it replaces. What the file system adds, by rounding up to a block, isn't counted.
- **Can the budget change?** No. It's set when the store is created.
- **How long does a snapshot stay open?** Until it's closed or its session ends. A pin lasts until
  it's removed. Sessions on one store take turns, so a long one keeps the others waiting.

## Rules that must always hold
1. A moment that's still listed reads exactly as it did when it was written.
2. The store never takes more bytes than its budget, even for an instant.
3. A pinned moment, an open snapshot and the latest moment are never given up.
4. A write is refused only if giving up every other moment wouldn't make room, and a refused write
   costs me no history.
5. If I ask for a discarded moment, I'm refused and told the nearest ones that remain. I never get
   another moment's data in its place.
6. After a kill or a power cut, every write that was acknowledged is there, and any other is there
   whole or not at all.
7. Giving up a moment frees exactly the bytes that the store said it would.
