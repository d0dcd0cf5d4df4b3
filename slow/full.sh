#!/bin/sh
# Fills the smallest store whose cells are larger than 64 bytes, to its last cell. That takes a GiB
# of disk, so the gate leaves it out. Run it in an empty folder, with PROGRAM set to the built program.
set -eu
. "$(dirname "$0")/../test/helpers.sh"

budget=1073741825
"$PROGRAM" create store --budget $budget

free_bytes() { echo usage | "$PROGRAM" run store | awk '{ print $5 }'; }

# Every moment is pinned, so that nothing can be given up.
for n in $(seq 32); do put_huge "key$n" 32000000; echo "pin pin$n"; done | "$PROGRAM" run store > /dev/null

# A cell holds 124 of its 128 bytes. The moment takes a cell, and this value's prefix and label 23 bytes.
free=$(free_bytes)
largest=$(((free / 128 - 1) * 124 - 23))
{
  put_huge last $((largest + 1))
  put_huge last $largest
  printf 'put a 1\ndelete last\nput a 1\n'
} | expect_exit 1 "$PROGRAM" run store

diff - out <<END
refused: this needs $((free + 128)) bytes, and at most $free can be made free
wrote moment 33
refused: this needs 256 bytes, and at most 0 can be made free
wrote moment 34
discarded moment 33, freeing $((free + 128)) bytes
wrote moment 35
END

test "$(wc -c < store/history)" -le $budget
