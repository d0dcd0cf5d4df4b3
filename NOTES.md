# Notes

## Rules that must always hold
1. A moment that's still listed reads exactly as it did when it was written.
2. The store never takes more bytes than the budget that I typed, even for an instant, with KB, MB, GB
   and TB read in 1,000s.
3. A pinned moment, an open snapshot and the latest moment are never given up. A revert never costs
   me its FROM or its TO, even if it's killed midway.
4. A write is refused only if giving up every other moment wouldn't make room, and a refused write
   costs me no history.
5. If I ask for a discarded moment, I'm refused and told the nearest ones that remain. I never get
   another moment's data in its place, and a time is never guessed.
6. After a kill or a power cut, every write that was acknowledged is there, and any other is there
   whole or not at all.
7. Giving up a moment frees exactly the bytes that the store said it would.
8. Two sessions never have one store at once, by whatever path or link they reach it, and one that
   gives up waiting has changed nothing.
9. After a revert, each key that it put back reads exactly as at FROM, and every other key reads as
   it did just before.
10. A read at a date or time never shows a write from a later day or millisecond.
11. A session doesn't write into a different copy that replaced its store between commands, except
    that a copy which differs only by damage, or by a change that never finished, may pass as the same.
12. No change gives up a moment that it could have kept, given the others that it gives up.

## Other rules that a user would notice

### Space
- The budget is set when the store is created, and can't be changed. It limits the file, and not just
  the live data, so the store never makes a second copy of itself, and a new value has to fit beside
  the one that it replaces. What the file system adds, by rounding up to a block, isn't counted.
- A size may also be in P, PB or PiB, which all count in 1,024s. A fraction of a byte is dropped, so
  `1.1K` is 1,126 bytes.
- Each value, deletion, pin and moment takes whole cells. A cell is 64 bytes for each GiB of budget or
  part of one, up to 64K at 1T. That bounds the memory, but a larger budget needn't hold more small
  records: 1025M holds half as many as 1G, and 1T no more than 1G.
- Two cells are kept for deletions, so a store that's full of current data can always delete a key,
  unless pins or snapshots hold the space. A batch may use them only if its puts change nothing. The
  next put or pin has to free them again, and `plan` counts as it would, so even `plan 0` can be
  refused until then.

### Thinning
- Moments that tie are given up oldest first. The oldest moment's gap starts at the store's first write.
- Room is made in a commit of its own. So a kill or a failing disk can leave moments discarded, with
  no line printed, for a write that then wasn't made. `moments` shows what remains. A disk that's too
  full for the file to grow fails the write before anything is given up.
- A store is meant for up to about 100,000 retained moments. That isn't enforced, but with many more,
  a large write takes minutes.

### Writes and times
- Keys and values are UTF-8 text, and may be empty. A line break is written as in bash, `$'a\nb'`.
  Line breaks and other control characters, but for tab and NUL, are printed that way too, so each
  record and each moment takes one line.
- A write that would change nothing prints `unchanged` and makes no moment.
- Only `put` and `delete` can be in a batch. A batch that a script leaves open isn't written.
- Each moment is at least a microsecond later than the one before, even if the clock has gone back. So
  its time, which `moments` shows and a read by date goes by, can be later than the clock was.
- A leap second, such as `2016-12-31T23:59:60Z`, names the end of its day as a MOMENT, to keep rule 10.
  For `clock`, it's the first second of the next day.

### Pins, snapshots and reverts
- A pin takes space, so it can cost another moment or be refused. A snapshot takes none. Pinning the
  same moment under the same name again does nothing.
- Pins and snapshots share one set of names, which can't begin with a digit or a sign. If `pin` or
  `open` has both a name that's taken and a time that's refused, the refusal is the time's.
- A pin or a snapshot may be named `under`. In `diff` and `revert`, that word starts a prefix only
  when it's the last but one and isn't FROM, so `diff 3 under` compares moment 3 with that pin.
- FROM and TO are protected only while their revert runs. The next write may give them up.

### Damage
- A damaged value stops only the commands that need it, and `put` replaces it. `scan` prints the other
  values, and then names the first key whose value is damaged. `history` and `diff` stop at the first
  one, after the lines that come before it. `diff` needs only the values that were rewritten or deleted
  between FROM and TO. `revert` needs those too, even one that it would only delete, and the present
  value of each key that differs.
- Damage to a key or to the file's structure makes the store refuse to open, and leaves the file as it
  is. No command rescues it, and both copies of the header are in the first sector, so a bad disk
  sector calls for a backup.

### Sessions
- Sessions that wait for a store don't get it in the order that they came.
- Every session needs permission to write the store, even one that only reads, since opening it
  finishes the recovery from any crash.
- After a copy has replaced the store, a command that wouldn't write, such as a read, a refused write
  or one that's `unchanged`, still answers from what the session knew. It stops with exit 3 if it
  needs a value that the copy doesn't have.
