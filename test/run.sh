#!/bin/sh
# Tests the output and exit codes of the built program, $PROGRAM. It runs in an empty folder.
set -e

# Runs the program, saves what it prints in the files out and err, and checks its exit code.
expect_exit() {
  expected=$1
  shift
  code=0
  "$PROGRAM" "$@" > out 2> err || code=$?
  [ "$code" = "$expected" ] || { echo "$*: exited with $code, not $expected: $(cat err)"; exit 1; }
}

expect_text() {
  grep -qF -- "$2" "$1" || { echo "expected '$2' in $1, but got: $(cat "$1")"; exit 1; }
}

expect_exit 0 --help
expect_text out usage

expect_exit 2 missing
expect_text err 'no such file or folder'

echo 'main feed carries seawater' > wrong.txt
expect_exit 1 wrong.txt
expect_text err "wrong.txt:1: no fluid named 'seawater'"

example="$(dirname "$0")/../examples/gulf-coast.plant"
expect_exit 0 "$example" --unit 4
expect_text out 'Unit 4: change from cleaning to flushing'
expect_text out 'OPEN   HV-4417'

mv out printed
expect_exit 0 "$example" --unit 4 --out saved
cmp printed saved
