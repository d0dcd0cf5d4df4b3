#!/bin/sh
# Runs the built program on many records, on one huge value, and with the largest budget.
set -eu
. "$(dirname "$0")/helpers.sh"

# 50,000 records, and then 3,000 batches of 20 updates, which is more than the budget holds.
"$PROGRAM" create store --budget 16M
awk 'BEGIN {
  print "begin"
  for (key = 0; key < 50000; key++) printf "put donor/%05d %050d\n", key, key
  print "commit\npin imported"
  for (n = 0; n < 60000; n++) {
    if (n % 20 == 0) print "begin"
    printf "put donor/%05d %0" (60 + n % 200) "d\n", n * 7919 % 5000, n
    if (n % 20 == 19) print "commit"
  }
}' | "$PROGRAM" run store > out
grep -q '^discarded' out

# One value that pushes out about half of that history.
{ printf 'big = '; huge_value 4000000; } > big
sed 's/^big =/put big/' big | "$PROGRAM" run store > out
echo 'get big' | "$PROGRAM" run store | cmp - big

echo 'scan at imported' | "$PROGRAM" run store > found
awk 'BEGIN { for (key = 0; key < 50000; key++) printf "donor/%05d = %050d\n", key, key }' | cmp - found
test "$(cat store/* | wc -c)" -le 16777216

# A large budget takes only a few megabytes until it's used.
"$PROGRAM" create vast --budget 1T
sed 's/^big =/put big/' big | "$PROGRAM" run vast > out
echo 'get big' | "$PROGRAM" run vast | cmp - big
test "$(cat vast/* | wc -c)" -le 9000000
