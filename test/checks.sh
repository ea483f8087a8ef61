# The checks that the scripts share. One that fails says what went wrong, after the name in $check
# if there is one, and ends the script.

fail() {
  echo "${check:+$check: }$1"
  exit 1
}

# Runs a command, saves what it prints in the files out and err, and checks its exit code.
expect_exit() {
  expected_code=$1
  shift
  code=0
  "$@" > out 2> err || code=$?
  [ "$code" = "$expected_code" ] \
    || fail "$*: expected exit code $expected_code, but got $code: $(cat err)"
}

# Expects the file $1 to contain the text $2.
expect_text() {
  grep -qF -- "$2" "$1" || fail "expected '$2' in $1, which ends: $(tail "$1")"
}

# Expects a line of the file $1 to match the pattern $2.
expect_line() {
  grep -q -- "$2" "$1" || fail "expected a line like '$2' in $1, which ends: $(tail "$1")"
}

# Expects exactly $3 lines of the file $1 to match the pattern $2.
expect_line_count() {
  count=$(grep -c -- "$2" "$1" || true)
  [ "$count" = "$3" ] || fail "expected $3 lines like '$2' in $1, but got $count"
}

expect_same_files() {
  cmp -s "$1" "$2" || fail "$1 and $2 differ: $(diff "$1" "$2" | head)"
}
