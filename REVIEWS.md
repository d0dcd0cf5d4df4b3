# Reviews

Bugs 1 to 3 below have since been fixed. The owner has also had thinning spare the moments that it
doesn't need, the refusal of a time reworded, and backups explained, and has kept the rest as it is.

## 2027-01-08, of 72caf0a

### Bugs
Both lose an acknowledged write with no warning. Both need someone to link or copy the store's file.

**1. Two sessions can have one store at once, through a link to its file.**

    annals create s --budget 4K; echo 'put a 1' | annals run s
    cp -al s t        # t/history is a hard link to s/history
    (sleep 2; echo 'put x A') | annals run s &
    sleep 1; echo 'put y B' | annals run t --wait 0; wait
    echo 'get y at 2' | annals run t

- Right: the second session exits with 3 and writes nothing, as it does through a link to the folder.
  NOTES.md says that two sessions never have one store (rule 8), and that a moment reads as it was
  written (rule 1).
- Seen: both print `wrote moment 2` and exit with 0, and the read says `y is absent`. The same happens
  with a symbolic link that stays inside its folder, as from `o/history` to `in/history`.

**2. A backup that's copied over the file during a session ends in a store that won't open.**

    annals create s --budget 4K; echo 'put a 1' | annals run s; cp s/history backup
    (echo 'put b 2'; sleep 2; echo 'put c 3') | annals run s &
    sleep 1; cp backup s/history; wait
    echo scan | annals run s

- Right: `put c 3` fails with exit 3 and the restored store still opens, as happens with `mv` in place
  of the last `cp`. An acknowledged write has to be readable.
- Seen: `wrote moment 3` and exit 0. The next session says `the store is damaged: a record's cells
  don't link up`, so the backup has to be restored again and `c` is lost.

### For the owner to decide
README.md or NOTES.md gives the rule behind each of these, but each could hurt.
- **Most dates are refused once a store has thinned.** After ten writes a day for 2026 in a 64K store,
  225 moments remained, and 300 of the 365 dates were refused. Even after
  `pin year-end at 2026-03-31`, `get ada at 2026-03-31` is refused once the next moment is discarded,
  with "that moment was discarded", though it wasn't. This is the open question in NOTES.md.
- **A write can be dated later than its `clock`.** After a write at `clock 2026-04-01`, one at
  `clock 2026-03-31T23:59:59.5Z` is accepted and dated 1 April, so a read at `2026-03-31` leaves it out.
- **A store that's full of current data can refuse a batch of two deletions,** or a new value of the
  same size. Deleting one key at a time works.
- **One damaged byte in a key or in the file's structure locks away every record.** So does cutting
  one byte from the end. Only a backup helps.

### Tried, with nothing wrong
- 300 random runs of 400 steps against a separate model, in stores of 1K to 16K: batches, `scan`,
  `diff`, `revert`, pins and snapshots, by number, date and timestamp, with ties and restarts.
- 41 odd moments, such as times before 1970, years 0 and 9999, leap seconds, offsets and unreal dates.
- 300 kills of a session that was writing and thinning, and 200 of `create` at random times.
- A small store cut at every length, and with each byte changed: always the right answer or exit 3.
- 5,000 values with quotes and control characters, scanned and put back unchanged.
- A linked folder, a file or folder replaced by `mv` while in use, closed and full standard streams,
  a session piped into another, odd sizes, and a 1T budget.
- With 100,000 moments and keys, 5,000 `history` commands took 1.7 s, and 5,000 `diff`s took 3 s.

Not tried: a real power cut or full disk, and a network disk. `stet doc io.lock` warns that on NFS or
SMB a folder's lock may only keep out programs on the same machine, which could matter on shared hosting.

## 2027-01-08, of 7962751

A second review of the same code, which looked where the first didn't. Bugs 1 and 2 are still open.

### Bug
It costs time, and loses no data.

**3. An import into a full store takes minutes to be refused.**

    annals create s --budget 16M
    { echo begin; seq 250000 | sed 's|.*|put donor/& x|'; echo commit; } | annals run s
    seq 60000 | sed 's|.*|put gift/& x|' > gifts
    time annals run s gifts > out

- Right: seconds. A refusal writes nothing, and with `--budget 32M` all 60,000 are written in 16 s,
  with under 1 s of processor time. The store is far below the 100,000 moments that NOTES.md gives as
  its limit, and no limit is given for keys.
- Seen: 11,117 writes and 48,883 refusals in 149 s, with 144 s of processor time, in a release build.
  The session keeps the store for all of that time. With 1,044,000 keys in 64M, 10,000 puts took
  145 s, and 9,511 of them were refused.

### For the owner to decide
- **One write can give up a whole year of history that it didn't need to.** In a 1M store, write
  `put total N` once for each day of 2026, by `clock`. Then `put report` three times in a row, each with
  a different value of 400,000 bytes. The third gives up all 365 days, for 47 KB, and then the first
  report, for 427 KB, which was enough alone. Two moments remain, and `usage` shows 190,528 bytes free,
  four times what the year took. With the reports a minute apart on 7 January, 361 days go, and with
  an hour, 213. NOTES.md allows this ("Small moments that were chosen first still go"), so it isn't
  counted as a bug, but it's the most harmful thing that this review found.
- **A backup that's taken during a session often won't open.** Of 40 copies by `cp -r` of an 8M store
  that was being written and thinned, 28 were refused as damaged, and 12 read correctly. NOTES.md
  relies on backups, and nothing says to take them between sessions.
- **An import goes on when the pin that guards it is refused.** If `before-import` is left from the
  last import, a script that begins with `pin before-import` is refused there, and carries on. In a 1K
  store, its fourth put discarded the moment that the pin was meant to keep. The exit code is 1.
- **A script that's cut short within a line can write part of a value.** `put gift 1000`, cut to
  `put gift 10` with no line break, stores 10 and exits with 0.
- **A put takes about seven times its value in memory,** and a get three times: 15 GB and 6 GB for a
  value of 2.2 GB.

### Tried, with nothing wrong
- 820 runs with a fault injected by `strace`: EIO, ENOSPC, EDQUOT, EINTR or a kill, at each read, write,
  sync, open, lock and stat of a session that thins, pins, unpins and reverts. Also a limit on file size.
- 1,096 power cuts, made by replaying the program's traced writes without some of the unsynced sectors.
  The stores were 4K, 2200K (a bitmap of two pages) and 3G (larger cells, but no thinning).
- 3,000 `plan`s, each against the write that followed it and `usage`, with dates from the year 1 on.
- 41 odd scripts: CR LF, a byte-order mark, UTF-16, NULs, `#` and escapes in words, keys and pins named
  `at` or `under`, huge numbers, and commands on an empty store.
- Scripts from a FIFO, a link and `<(…)`, odd folder names, a store inside another, the store's file
  as its own script, and output appended to that file.
- A value of 2.2 GB, a key and a pin's name of 20 MB, a batch of a million keys, and 20,000 pins.

Not tried: a real power cut, a network disk, a second user, and a machine whose clock is wrong.
