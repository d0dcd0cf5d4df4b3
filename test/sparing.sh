#!/bin/sh
# Makes room for bulky values with the built program, in stores that have long histories.
set -eu
. "$(dirname "$0")/helpers.sh"

# A year of daily totals outlasts three reports, since the first report is enough alone.
"$PROGRAM" create year --budget 1M
awk 'BEGIN {
  split("31 28 31 30 31 30 31 31 30 31 30 31", days)
  for (month = 1; month <= 12; month++)
    for (day = 1; day <= days[month]; day++) printf "clock 2026-%02d-%02d\nput total %d\n", month, day, ++n
}' | "$PROGRAM" run year > out
for letter in a b c; do put_huge report 400000 $letter; done | "$PROGRAM" run year > out
diff - out <<'END'
wrote moment 366
wrote moment 367
discarded moment 366, freeing 426816 bytes
wrote moment 368
END

# Here 10,000 moments all see the first report, so none can be spared, though there's room for the
# record of each.
"$PROGRAM" create shared --budget 4M
{ put_huge report 2000000 a; seq 10000 | sed 's|.*|put gift/& x|'; put_huge report 1 b; } |
  "$PROGRAM" run shared > out
put_huge report 2000000 c | "$PROGRAM" run shared > out
test "$(grep -c '^discarded' out)" = 10001
test "$(echo scan | "$PROGRAM" run shared | wc -l)" = 10001
