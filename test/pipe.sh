#!/bin/sh
# Pipes one session into another on the same store. Whichever gets the store can't finish without
# the other, so this only ends when the other gives up waiting, which takes 30 seconds.
set -eu
. "$(dirname "$0")/helpers.sh"

"$PROGRAM" create store --budget 2M
awk 'BEGIN {
  print "begin"
  for (key = 0; key < 3000; key++) printf "put donor/%04d %0100d\n", key, key
  print "commit\npin audit"
}' | "$PROGRAM" run store > out
cp store/history before

capture timeout 120 sh <<'END'
echo 'scan at audit' | "$PROGRAM" run store | sed 's/^\(.*\) = /put \1 /' | "$PROGRAM" run store
END
if [ $code = 124 ]; then
  echo "the sessions were still waiting for each other after two minutes"
  exit 1
fi

grep -qx 'annals: the store is in use by another session' err
cmp before store/history
