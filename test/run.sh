#!/bin/sh
# Tests the output and exit codes of the built program, $PROGRAM. It runs in an empty folder.
set -eu

# Runs a command, saves what it prints in the files out and err, and checks its exit code.
expect_exit() {
  expected_code=$1
  shift
  code=0
  "$@" > out 2> err || code=$?
  if [ "$code" != "$expected_code" ]; then
    echo "$*: expected exit code $expected_code, but got $code: $(cat err)"
    exit 1
  fi
}

expect_text() {
  grep -qF -- "$2" "$1" || { echo "expected '$2' in $1, but got: $(cat "$1")"; exit 1; }
}

echo 'Plain L: 0,4 0,0 3,0' > register
echo '0,4 2,0 4,4' > letter-v
echo '0,4 0,0 3,0 3,4' > letter-u

expect_exit 0 "$PROGRAM" register letter-v
expect_text out 'CLEAR: no clashes among 1 registered brand'

expect_exit 1 "$PROGRAM" register - < letter-u
expect_text out 'The design contains Plain L (line 1), 1 stroke apart'

expect_exit 2 "$PROGRAM" missing letter-v
expect_text err 'no such file or folder'

if [ -w /dev/full ]; then
  expect_exit 3 sh -c '"$PROGRAM" register letter-v > /dev/full'
  expect_text err 'the report is incomplete'
fi

expect_exit 0 "$PROGRAM" --help
expect_text out usage
expect_text out '--scale R'
expect_text out '1,000'
expect_text out '--brief'
