#!/bin/sh
# Links and copies a store with the real cp, ln and mv, while the built program has a session on it.
set -eu
. "$(dirname "$0")/helpers.sh"

# Starts a session on s, and returns once it has written moment 2. Its commands go to descriptor 3.
start_session() {
  rm -rf s t history commands answers
  "$PROGRAM" create s --budget 4K
  echo 'put a 1' | "$PROGRAM" run s > out
  cp s/history backup
  cp -al s t
  ln -s s/history history
  mkfifo commands answers
  "$PROGRAM" run s < commands > answers 2> complaints &
  session=$!
  exec 3> commands 4< answers
  echo 'put b 2' >&3
  read -r answer <&4
  test "$answer" = 'wrote moment 2'
}

# end_session CODE COMMAND: gives it a last command, leaves its answer in the file last_answer, and
# checks its exit code.
end_session() {
  echo "$2" >&3
  exec 3>&-
  cat <&4 > last_answer
  expect_exit "$1" wait $session
}

start_session
for folder in t .; do
  echo 'put y B' | expect_exit 3 "$PROGRAM" run $folder --wait 0
  grep -qx 'annals: the store is in use by another session' err
done
end_session 0 'put c 3'
test "$(echo 'put y B' | "$PROGRAM" run t)" = 'wrote moment 4'

for restore in cp 'cp -p' mv; do
  start_session
  cp backup copy
  $restore copy s/history
  end_session 3 'put c 3'
  test ! -s last_answer
  grep -qx 'annals: the store was changed from outside this session' complaints
  cmp backup s/history
  test "$(echo scan | "$PROGRAM" run s)" = 'a = 1'
done
