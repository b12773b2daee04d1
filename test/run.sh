#!/bin/sh
# Tests the output and exit codes of the built program, $PROGRAM. It runs in an empty folder.
set -eu

# Runs a command, saves what it prints in the files out and err, and checks its exit code.
expect_exit() {
  expected_code=$1
  shift
  code=0
  "$@" > out 2> err || code=$?
  if [ "$code" != "$expected_code" ]; then
    echo "$*: expected exit code $expected_code, but got $code: $(cat err)"
    exit 1
  fi
}

expect_text() {
  grep -qF -- "$2" "$1" || { echo "expected '$2' in $1, but got: $(cat "$1")"; exit 1; }
}

printf 'a = 1\nb = 2\nprint(a + b)\n' > add.py
expect_exit 0 "$PROGRAM" check add.py
expect_text out 'add.py        3        2  easy'

printf 'a = 1\nopen("ran", "w")\n' > writes.py
expect_exit 1 "$PROGRAM" check writes.py
expect_text err 'writes.py, line 2: '
test ! -e ran

expect_exit 2 "$PROGRAM" check missing
expect_text err 'no such file or folder'

expect_exit 2 "$PROGRAM" mark missing.csv add.py
expect_text err 'no such file or folder'
test ! -s out

# Not every system has a device that's always full.
if [ -w /dev/full ]; then
  expect_exit 3 sh -c '"$PROGRAM" worksheet add.py > /dev/full'
  expect_text err 'the output is incomplete'
fi

expect_exit 0 "$PROGRAM" --help
expect_text out usage
