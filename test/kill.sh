#!/bin/sh
# Kills the built program again and again while it thins a full store, and checks what remains.
set -eu

budget=16384
"$PROGRAM" create store --budget $budget
printf 'put n 1\npin first\n' | "$PROGRAM" run store > /dev/null

# Moment N gives the key n the value N, and the key pad a value whose length depends on N.
writes() {
  awk -v first="$1" -v last="$2" 'BEGIN {
    for (n = first; n <= last; n++)
      printf "begin\nput n %d\nput pad %0" (1 + n * 37 % 300) "d\ncommit\n", n, n
  }'
}

latest=100
writes 2 $latest | "$PROGRAM" run store > out
grep -q '^discarded' out

for round in $(seq 20); do
  writes $((latest + 1)) $((latest + 1000000)) | "$PROGRAM" run store > out &
  writer=$!
  sleep "0.$((10 + round * 7 % 13))"
  kill -9 $writer
  wait

  test "$(cat store/* | wc -c)" -le $budget
  echo moments | "$PROGRAM" run store > listing
  grep -q '^moment 1 .*pinned as first' listing
  latest=$(awk 'END { print $2 }' listing)
  awk -v latest="$latest" '$1 == "wrote" && $3 > latest { exit 1 }' out

  awk '{ print "scan at " $2 }' listing | "$PROGRAM" run store > found
  awk '{ print "n = " $2; if ($2 > 1) printf "pad = %0" (1 + $2 * 37 % 300) "d\n", $2 }' listing |
    diff - found
done
