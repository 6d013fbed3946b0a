#!/bin/sh
# Tests the output and exit codes of the built program, $PROGRAM. It runs in an empty folder.
set -eu

# Runs a command, saves what it prints in the files out and err, and checks its exit code.
expect_exit() {
  expected_code=$1
  shift
  code=0
  "$@" > out 2> err || code=$?
  if [ "$code" != "$expected_code" ]; then
    echo "$*: expected exit code $expected_code, but got $code: $(cat err)"
    exit 1
  fi
}

expect_text() {
  grep -qF -- "$2" "$1" || { echo "expected '$2' in $1, but got: $(cat "$1")"; exit 1; }
}

printf 'bing 2\nrainier 5\nlapins 9\n' > yard
expect_exit 0 "$PROGRAM" plan yard
expect_text out 'order: lapins bing rainier bing - bing rainier bing'

printf 'a 2\nb 3\nc 5\n' > crowded
expect_exit 1 "$PROGRAM" plan crowded
expect_text out impossible

printf 'a 3\nb 4\nc 5\nd 8\n' > awkward
expect_exit 0 "$PROGRAM" plan awkward
expect_exit 3 "$PROGRAM" plan awkward --effort 10
expect_text out undecided

expect_exit 2 "$PROGRAM" plan missing
expect_text err 'no such file or folder'

expect_exit 0 "$PROGRAM" --help
expect_text out usage
