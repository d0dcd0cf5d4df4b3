# Notes

## Rules that must always hold
1. A moment that's still listed reads exactly as it did when it was written.
2. The store never takes more bytes than the budget that I typed, even for an instant, with KB, MB, GB
   and TB read in 1,000s.
3. A pinned moment, an open snapshot and the latest moment are never given up. A revert never costs
   me its FROM or its TO, even if it's killed midway.
4. A write is refused only if giving up every other moment wouldn't make room, and a refused write
   costs me no history.
5. If I ask for a discarded moment, I'm refused and told the nearest ones that remain. I never get
   another moment's data in its place, and a time is never guessed.
6. After a kill or a power cut, every write that was acknowledged is there, and any other is there
   whole or not at all.
7. Giving up a moment frees exactly the bytes that the store said it would.
8. Two sessions never have one store at once, by whatever path or link they reach it, and one that
   gives up waiting has changed nothing.
9. After a revert, each key that it put back reads exactly as at FROM, and every other key reads as
   it did just before.
10. A read at a date or time never shows a write from a later day or millisecond.
11. A session never writes into a different copy that replaced its store between commands.
12. No change gives up a moment that it could have kept, given the others that it gives up.

## Other rules that a user would notice
- The budget limits the file, and not just the live data. So the store never makes a second copy of
  itself, and a new value has to fit beside the one that it replaces. What the file system adds, by
  rounding up to a block, isn't counted.
- The budget is set when the store is created, and can't be changed.
- Space is counted in cells of 64 bytes, and 64 more for each further GiB of budget. Each value,
  deletion, pin and moment takes whole cells. The 1T limit keeps a cell at 64K or less.
- Since cells grow above 1G, to bound the memory, a larger budget needn't hold more small records.
  1025M holds half as many as 1G, and 1T no more than 1G.
- A store is meant for up to about 100,000 retained moments. That isn't enforced, but with many more,
  a large write takes minutes (README.md has the figures).
- A size may also be in P, PB or PiB, which all count in 1,024s. A fraction of a byte is dropped, so
  `1.1K` is 1,126 bytes.
- Two cells are kept for deletions, so a store that's full of current data can always delete a key,
  unless pins or snapshots hold the space. A batch may use them only if its puts change nothing. The
  next put or pin has to free them again, and `plan` counts as it would, so even `plan 0` can be
  refused until then.
- A pin takes space, so it can cost another moment or be refused. A snapshot takes none.
- A snapshot lasts until it's closed or its session ends. A pin lasts until it's removed.
- A write that would change nothing prints `unchanged` and makes no moment. Pinning the same moment
  under the same name again does nothing.
- Room is made in a commit of its own. So a kill or a failing disk can leave moments discarded, with
  no line printed, for a write that then wasn't made. `moments` shows what remains. A disk that's too
  full for the file to grow fails the write before anything is given up.
- Moments that tie are given up oldest first. The oldest moment's gap starts at the store's first write.
- Each moment is at least a microsecond later than the one before, even if the clock has gone back.
  `clock` stops the session at a time in the future, or a second or more before the latest moment.
- A read by date goes by the times that `moments` shows, which can be later than the clock was.
- A leap second, such as `2016-12-31T23:59:60Z`, names the end of its day as a MOMENT, to keep rule 10.
  For `clock`, it's the first second of the next day.
- If `pin` or `open` has both a name that's taken and a time that's refused, the refusal is the time's.
- Pins and snapshots share one set of names, which can't begin with a digit or a sign.
- Only `put` and `delete` can be in a batch. A batch that a script leaves open isn't written.
- Keys and values are UTF-8 text, and may be empty. A line break is written as in bash, `$'a\nb'`.
  Line breaks and other control characters, but for tab and NUL, are printed that way too, so each
  record and each moment takes one line.
- A damaged value can't be read, but the others can, and `put` replaces it. Damage to a key or to the
  file's structure makes the store refuse to open, and leaves the file as it is.
- A bad disk sector calls for a backup. Both copies of the header are in the first sector, and no
  command rescues a store that refuses to open.
- A scan names only the first of its keys whose value is damaged.
- `history` and `diff` stop at the first damaged value that they need, after the lines that come
  before it. `revert` needs each value that its `diff` would, even one that it would only delete, and
  the present value of each key that differs. `diff` and `revert` don't need a value that hasn't
  been rewritten or deleted between FROM and TO.
- A pin or a snapshot may be named `under`. In `diff` and `revert`, that word starts a prefix only
  when it's the last but one and isn't FROM, so `diff 3 under` compares moment 3 with that pin.
- FROM and TO are protected only while their revert runs. The next write may give them up.
- Sessions that wait for a store don't get it in the order that they came.
- Every session needs permission to write the store, even one that only reads, since opening it
  finishes the recovery from any crash.
- After a copy has replaced the store, a command that wouldn't write, such as a read, a refused write
  or one that's `unchanged`, still answers from what the session knew. It stops with exit 3 if it
  needs a value that the copy doesn't have.
