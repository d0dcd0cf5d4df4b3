#!/bin/sh
# Traces and undoes a large import with the built program, in a store that has to thin for it.
set -eu

# 50,000 donors are all overwritten, and 5,000 are added. Then 2,000 moments each edit one donor.
"$PROGRAM" create store --budget 10M
awk 'BEGIN {
  print "clock 2026-01-05\nbegin"
  for (key = 0; key < 50000; key++) printf "put donor/%05d good%d\n", key, key
  print "commit\nclock 2026-02-02\nbegin"
  for (key = 0; key < 55000; key++) printf "put donor/%05d bad%d\n", key, key
  print "commit"
  for (n = 0; n < 2000; n++) printf "put donor/%05d edit%d\n", n % 100 * 7, n
}' | "$PROGRAM" run store > out

echo 'diff 1 2' | "$PROGRAM" run store > found
awk 'BEGIN {
  for (key = 0; key < 55000; key++) {
    if (key < 50000) printf "- donor/%05d = good%d\n", key, key
    printf "+ donor/%05d = bad%d\n", key, key
  }
}' | cmp - found

echo 'history donor/00007' | "$PROGRAM" run store > found
test "$(wc -l < found)" = 22

# Nothing is pinned, and moments 1 and 2 are by far the bulkiest.
echo 'revert 1 2' | "$PROGRAM" run store > out
test "$(grep -c '^kept' out)" = 100
grep -q '^discarded' out
test "$(tail -n 1 out)" = 'wrote moment 2003'

printf 'diff 1\nget donor/54999 at 2\n' | "$PROGRAM" run store > found
awk 'BEGIN {
  for (n = 0; n < 100; n++)
    printf "- donor/%05d = good%d\n+ donor/%05d = edit%d\n", n * 7, n * 7, n * 7, 1900 + n
  print "donor/54999 = bad54999"
}' | cmp - found
test "$(cat store/* | wc -c)" -le 10485760
