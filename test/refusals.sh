#!/bin/sh
# Times the built program as a full store refuses changes, against a roomy one that makes them.
set -eu

# Runs a script on a store, and prints the processor time that it took, in milliseconds.
cost() (
  "$PROGRAM" run "$1" "$2" > "$1.out" || test $? = 1
  times > times.txt
  awk -F '[ms ]+' 'NR == 2 { print int(1000 * (60 * ($1 + $3) + $2 + $4)) }' times.txt
)

{ echo begin; seq 250000 | sed 's|.*|put donor/& x|'; echo commit; } > donors
"$PROGRAM" create full --budget 16M
"$PROGRAM" create roomy --budget 32M
for store in full roomy; do "$PROGRAM" run $store donors > out; done

seq 60000 | sed 's|.*|put gift/& x|' > gifts
refusing=$(cost full gifts)
writing=$(cost roomy gifts)
echo "gifts: $refusing ms in the full store, and $writing ms in the roomy one"
test "$(grep -c '^refused: this needs 128 bytes, and at most 64 can be made free$' full.out)" = 48883
test "$refusing" -le "$writing"

# Whatever comes between two refusals, the second mustn't count the keys again. So these 3,000 rounds
# have to cost less than the 60,000 writes did, and counting would take much longer.
expect_quick() {
  seq 3000 | awk -v round="$1" '{ line = round; gsub(/N/, $0, line); print line }' > rounds
  rm -rf copy
  cp -r full copy
  refusing=$(cost copy rounds)
  printf '%s: %s ms\n' "$1" "$refusing"
  test "$(grep -c '^refused: this needs' copy.out)" = 3000
  test "$refusing" -le "$writing" || failed=1
}

long=$(printf 'z%0200d' 0)
failed=0
expect_quick "pin ${long}N"
expect_quick "pin ${long}N at 11117"
expect_quick "open view\nput extra/N x\nclose view"
expect_quick "open view at 11117\nput extra/N x\nclose view"
expect_quick "delete gift/11117\nput gift/11117 N\nput extra/N $long"
test $failed = 0
