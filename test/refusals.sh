#!/bin/sh
# Times the built program as a full store refuses changes, against a roomy one that makes them.
set -eu
. "$(dirname "$0")/helpers.sh"

# cost CODE STORE SCRIPT: runs the script, checks its exit code, and prints the processor time that it
# took, in milliseconds.
cost() (
  expect_exit "$1" "$PROGRAM" run "$2" "$3"
  times > times.txt
  awk -F '[ms ]+' 'NR == 2 { print int(1000 * (60 * ($1 + $3) + $2 + $4)) }' times.txt
)

donor_count=250000
gift_count=60000

# After its headers and bitmaps, a 16M store has 261,121 cells (see Layout.new). Each donor, gift and
# moment takes one. So the gifts get all but the donors' cells, the two that are kept for deletions,
# and one each for the latest moment and the one being written.
gifts_that_fit=$((261121 - donor_count - 2 - 2))  # 11,117
gifts_refused=$((gift_count - gifts_that_fit))    # 48,883

# The donors are moment 1 and gift N is moment N + 1, so the only moment left before the latest is:
older_moment=$gifts_that_fit

{ echo begin; seq $donor_count | sed 's|.*|put donor/& x|'; echo commit; } > donors
"$PROGRAM" create full --budget 16M
"$PROGRAM" create roomy --budget 32M
for store in full roomy; do "$PROGRAM" run $store donors > out; done

seq $gift_count | sed 's|.*|put gift/& x|' > gifts
refusing=$(cost 1 full gifts)
test "$(grep -c '^refused: this needs 128 bytes, and at most 64 can be made free$' out)" = $gifts_refused
writing=$(cost 0 roomy gifts)
echo "gifts: $refusing ms in the full store, and $writing ms in the roomy one"
test "$refusing" -le "$writing"

# Whatever comes between two refusals, the second mustn't count the keys again. So these 3,000 rounds
# have to cost less than the 60,000 writes did, and counting would take much longer.
expect_quick() {
  seq 3000 | awk -v round="$1" '{ line = round; gsub(/N/, $0, line); print line }' > rounds
  rm -rf copy
  cp -r full copy
  refusing=$(cost 1 copy rounds)
  printf '%s: %s ms\n' "$1" "$refusing"
  test "$(grep -c '^refused: this needs' out)" = 3000
  test "$refusing" -le "$writing" || failed=1
}

long=$(printf 'z%0200d' 0)
failed=0
expect_quick "pin ${long}N"
expect_quick "pin ${long}N at $older_moment"
expect_quick "open view\nput extra/N x\nclose view"
expect_quick "open view at $older_moment\nput extra/N x\nclose view"
expect_quick "delete gift/$gifts_that_fit\nput gift/$gifts_that_fit N\nput extra/N $long"
test $failed = 0
