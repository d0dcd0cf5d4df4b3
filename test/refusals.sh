#!/bin/sh
# Times the built program as a full store refuses changes, against a roomy one that makes them.
set -eu

# Runs a script on a store, and prints the processor time that it took, in milliseconds.
cost() (
  "$PROGRAM" run "$1" "$2" > "$1.out" || test $? = 1
  times > times.txt
  awk -F '[ms ]+' 'NR == 2 { print int(1000 * (60 * ($1 + $3) + $2 + $4)) }' times.txt
)

{ echo begin; seq 250000 | sed 's|.*|put donor/& x|'; echo commit; } > donors
"$PROGRAM" create full --budget 16M
"$PROGRAM" create roomy --budget 32M
for store in full roomy; do "$PROGRAM" run $store donors > out; done

seq 60000 | sed 's|.*|put gift/& x|' > gifts
refusing=$(cost full gifts)
writing=$(cost roomy gifts)
echo "gifts: $refusing ms in the full store, and $writing ms in the roomy one"
test "$(grep -c '^refused: this needs 128 bytes, and at most 64 can be made free$' full.out)" = 48883
test "$refusing" -le "$writing"
