# Reviews

## 2027-01-08, of 72caf0a

### Bugs
Both lose an acknowledged write with no warning. Both need someone to link or copy the store's file.

**1. Two sessions can have one store at once, through a link to its file.**

    annals create s --budget 4K; echo 'put a 1' | annals run s
    cp -al s t        # t/history is a hard link to s/history
    (sleep 2; echo 'put x A') | annals run s &
    sleep 1; echo 'put y B' | annals run t --wait 0; wait
    echo 'get y at 2' | annals run t

- Right: the second session exits with 3 and writes nothing, as it does through a link to the folder.
  NOTES.md says that two sessions never have one store (rule 8), and that a moment reads as it was
  written (rule 1).
- Seen: both print `wrote moment 2` and exit with 0, and the read says `y is absent`. The same happens
  with a symbolic link that stays inside its folder, as from `o/history` to `in/history`.

**2. A backup that's copied over the file during a session ends in a store that won't open.**

    annals create s --budget 4K; echo 'put a 1' | annals run s; cp s/history backup
    (echo 'put b 2'; sleep 2; echo 'put c 3') | annals run s &
    sleep 1; cp backup s/history; wait
    echo scan | annals run s

- Right: `put c 3` fails with exit 3 and the restored store still opens, as happens with `mv` in place
  of the last `cp`. An acknowledged write has to be readable.
- Seen: `wrote moment 3` and exit 0. The next session says `the store is damaged: a record's cells
  don't link up`, so the backup has to be restored again and `c` is lost.

### For the owner to decide
README.md or NOTES.md gives the rule behind each of these, but each could hurt.
- **Most dates are refused once a store has thinned.** After ten writes a day for 2026 in a 64K store,
  225 moments remained, and 300 of the 365 dates were refused. Even after
  `pin year-end at 2026-03-31`, `get ada at 2026-03-31` is refused once the next moment is discarded,
  with "that moment was discarded", though it wasn't. This is the open question in NOTES.md.
- **A write can be dated later than its `clock`.** After a write at `clock 2026-04-01`, one at
  `clock 2026-03-31T23:59:59.5Z` is accepted and dated 1 April, so a read at `2026-03-31` leaves it out.
- **A store that's full of current data can refuse a batch of two deletions,** or a new value of the
  same size. Deleting one key at a time works.
- **One damaged byte in a key or in the file's structure locks away every record.** So does cutting
  one byte from the end. Only a backup helps.

### Tried, with nothing wrong
- 300 random runs of 400 steps against a separate model, in stores of 1K to 16K: batches, `scan`,
  `diff`, `revert`, pins and snapshots, by number, date and timestamp, with ties and restarts.
- 41 odd moments, such as times before 1970, years 0 and 9999, leap seconds, offsets and unreal dates.
- 300 kills of a session that was writing and thinning, and 200 of `create` at random times.
- A small store cut at every length, and with each byte changed: always the right answer or exit 3.
- 5,000 values with quotes and control characters, scanned and put back unchanged.
- A linked folder, a file or folder replaced by `mv` while in use, closed and full standard streams,
  a session piped into another, odd sizes, and a 1T budget.
- With 100,000 moments and keys, 5,000 `history` commands took 1.7 s, and 5,000 `diff`s took 3 s.

Not tried: a real power cut or full disk, and a network disk. `stet doc io.lock` warns that on NFS or
SMB a folder's lock may only keep out programs on the same machine, which could matter on shared hosting.
