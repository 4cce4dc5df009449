#!/bin/sh
# Tests the output and exit codes of the built program, $PROGRAM. It runs in an empty folder.
set -e

# Runs a command, saves what it prints in the files out and err, and checks its exit code.
expect_exit() {
  expected_code=$1
  shift
  code=0
  "$@" > out 2> err || code=$?
  if [ "$code" != "$expected_code" ]; then
    echo "$*: expected exit code $expected_code, but got $code: $(cat err)"
    exit 1
  fi
}

expect_text() {
  grep -qF -- "$2" "$1" || { echo "expected '$2' in $1, but got: $(cat "$1")"; exit 1; }
}

printf 'a 10 10 2 64\nb 20 20 5 128\n' > in
expect_exit 0 "$PROGRAM" in
expect_text out 'Stack requirement: 128 bytes'

printf 'a 10 1 2 64\n' > late
expect_exit 1 "$PROGRAM" late
expect_text err 'a costs more than its deadline'

expect_exit 2 "$PROGRAM" missing
expect_text err 'no such file or folder'

if [ -c /dev/full ]; then
  for argument in in --help -h; do
    expect_exit 3 sh -c '"$PROGRAM" "$1" > /dev/full' sh "$argument"
    expect_text err 'thresholds: the output is incomplete'
  done
fi

expect_exit 0 "$PROGRAM" --help
expect_text out usage
expect_text out '--margin P'
