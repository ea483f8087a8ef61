#!/bin/sh
# Tests the output and exit codes of the built program, $PROGRAM. It runs in an empty folder.
set -eu
. "$(dirname "$0")/checks.sh"

honest() {
  for id in "$@"; do echo "purchase,$id,1,$((id % 3)),$((30 + id % 20)).00"; done
}

# The new profile after a late report is the old module's on a file that never had the fraud.
header=event,id,card,shop,amount
{ echo $header; honest $(seq 1 80); } > clean.csv
{
  echo $header
  honest $(seq 1 50)
  echo purchase,900,1,666,55.00
  honest $(seq 51 80)
  echo fraud,900,,,
} > stolen.csv

expect_exit 0 "$PROGRAM" compare --profiles clean.csv
never_saw_it=$(sed -n 's/^card 1, old: //p' out)
[ -n "$never_saw_it" ] || fail "no old profile was printed for clean.csv"
expect_exit 0 "$PROGRAM" compare --profiles < stolen.csv
expect_text out "card 1, new: $never_saw_it"
expect_text out "at shops [0, 1, 2, 666]"

expect_exit 2 "$PROGRAM" compare missing
expect_text err 'no such file or folder'

expect_exit 0 "$PROGRAM" --help
expect_text out usage
