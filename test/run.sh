#!/bin/sh
# Tests the output and exit codes of the built program, $PROGRAM. It runs in an empty folder.
set -eu

# Runs a command, saves what it prints in the files out and err, and checks its exit code.
expect_exit() {
  expected_code=$1
  shift
  code=0
  "$@" > out 2> err || code=$?
  if [ "$code" != "$expected_code" ]; then
    echo "$*: expected exit code $expected_code, but got $code: $(cat err)"
    exit 1
  fi
}

expect_text() {
  grep -qF -- "$2" "$1" || { echo "expected '$2' in $1, but got: $(cat "$1")"; exit 1; }
}

cp "$(dirname "$0")"/../example/*.txt .

expect_exit 1 "$PROGRAM" rules.txt enero.txt febrero.txt
diff register.txt out

expect_exit 0 "$PROGRAM" rules.txt enero.txt
expect_text out 'No flags.'

expect_exit 2 "$PROGRAM" rules.txt missing
expect_text err 'no such file or folder'

expect_exit 0 "$PROGRAM" --help
expect_text out usage

# A register that couldn't be written must not pass for a clean one.
if [ -w /dev/full ]; then
  expect_exit 3 sh -c '"$PROGRAM" rules.txt enero.txt > /dev/full'
  expect_text err 'the register is incomplete'
fi
