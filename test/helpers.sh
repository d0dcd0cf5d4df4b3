# What the scripts share. It has no #! line, so it isn't run as a test itself.

# huge_value BYTES [LETTER]: prints a line of that many letters.
huge_value() { head -c "$1" /dev/zero | tr '\0' "${2:-z}"; echo; }

# put_huge KEY BYTES [LETTER]: prints a command that gives the key such a value.
put_huge() { printf 'put %s ' "$1"; shift; huge_value "$@"; }

# capture COMMAND...: leaves its exit code in $code, and what it prints in the files out and err.
capture() {
  code=0
  "$@" > out 2> err || code=$?
}

# expect_exit CODE COMMAND...: the same, but stops the script if the code is another.
expect_exit() {
  expected_code=$1
  shift
  capture "$@"
  if [ "$code" != "$expected_code" ]; then
    echo "$*: expected exit code $expected_code, but got $code: $(cat err)" >&2
    exit 1
  fi
}
