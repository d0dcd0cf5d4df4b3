#!/bin/sh
# Tests the output and exit codes of the built program, $PROGRAM. It runs in an empty folder.
set -eu
. "$(dirname "$0")/helpers.sh"

expect_exit 0 "$PROGRAM" create store --budget 1K
printf 'put a 1\nput a 2\nget a at 1\n' > script
expect_exit 0 "$PROGRAM" run store script
printf 'wrote moment 1\nwrote moment 2\na = 1\n' | diff - out

echo 'get a at 3' | expect_exit 1 "$PROGRAM" run store
echo 'get' | expect_exit 2 "$PROGRAM" run store
expect_exit 3 "$PROGRAM" create store --budget 1K
expect_exit 3 "$PROGRAM" run missing script
expect_exit 0 "$PROGRAM" --help

# An export that was lost mustn't be followed by the unpin of what it was to save.
if [ -w /dev/full ]; then
  lose_output() { "$PROGRAM" run store > /dev/full; }
  echo 'pin audit at 1' | expect_exit 0 "$PROGRAM" run store
  printf 'scan at audit\nunpin audit\nget a at 3\n' | expect_exit 3 lose_output
  grep -q 'standard output' err
  echo 'get a at audit' | expect_exit 0 "$PROGRAM" run store
fi
