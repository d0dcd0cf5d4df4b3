#!/bin/sh
# Links and copies a store with the real cp, ln and mv, while the built program has a session on it.
set -eu

# Starts a session on s, and returns once it has written moment 2. Its commands go to descriptor 3.
start_session() {
  rm -rf s t history commands answers
  "$PROGRAM" create s --budget 4K
  echo 'put a 1' | "$PROGRAM" run s > out
  cp s/history backup
  cp -al s t
  ln -s s/history history
  mkfifo commands answers
  "$PROGRAM" run s < commands > answers 2> err &
  session=$!
  exec 3> commands 4< answers
  echo 'put b 2' >&3
  read -r answer <&4
  test "$answer" = 'wrote moment 2'
}

# Gives it a last command, and leaves its exit code in $code and its answer in the file out.
end_session() {
  echo "$1" >&3
  exec 3>&-
  cat <&4 > out
  code=0
  wait $session || code=$?
}

start_session
for folder in t .; do
  code=0
  echo 'put y B' | "$PROGRAM" run $folder --wait 0 > out 2>&1 || code=$?
  test $code = 3
  grep -qx 'annals: the store is in use by another session' out
done
end_session 'put c 3'
test $code = 0
test "$(echo 'put y B' | "$PROGRAM" run t)" = 'wrote moment 4'

for restore in cp 'cp -p' mv; do
  start_session
  cp backup copy
  $restore copy s/history
  end_session 'put c 3'
  test $code = 3
  test ! -s out
  grep -qx 'annals: the store was changed from outside this session' err
  cmp backup s/history
  test "$(echo scan | "$PROGRAM" run s)" = 'a = 1'
done
