#!/bin/sh
# Reads a long history by time with the built program, before and after it's thinned.
set -eu
. "$(dirname "$0")/helpers.sh"

# Moment n + 1 is written n seconds into 1 March, and gives the key the value n.
stamp='function stamp(n) {
  return sprintf("2026-03-%02dT%02d:%02d:%02d", 1 + int(n / 86400), n / 3600 % 24, n / 60 % 60, n % 60)
}'
count=${MOMENTS:-3000}
"$PROGRAM" create store --budget $((count * 130))
awk -v count="$count" "$stamp"' BEGIN {
  for (n = 0; n < count; n++) print "clock " stamp(n) "Z\nput a " n
}' | "$PROGRAM" run store > out
awk -v count="$count" "$stamp"' BEGIN {
  for (n = 0; n < count; n++) print "get a at " stamp(n) ".999Z"
}' > reads

"$PROGRAM" run store reads > found
awk -v count="$count" 'BEGIN { for (n = 0; n < count; n++) print "a = " n }' | cmp - found

# This pushes out about a fifth of them. A time is then answered just if both of its sides remain.
put_huge big $((count * 25)) | "$PROGRAM" run store > out
grep -q '^discarded' out
expect_exit 1 "$PROGRAM" run store reads
echo moments | "$PROGRAM" run store | awk '{
  for (n = before ? before : 1; n < $2; n++) {
    if (before && $2 == before + 1) print "a = " n - 1
    else if (before) print "refused: that time may mean a discarded moment; the nearest retained are " before " and " $2
    else print "refused: that moment was discarded; the nearest retained is " $2
  }
  before = $2
}' | cmp - out
