#!/bin/sh
# Tests the output and exit codes of the built program, $PROGRAM. It runs in an empty folder.
set -eu

# Runs a command, saves what it prints in the files out and err, and checks its exit code.
expect_exit() {
  expected_code=$1
  shift
  code=0
  "$@" > out 2> err || code=$?
  if [ "$code" != "$expected_code" ]; then
    echo "$*: expected exit code $expected_code, but got $code: $(cat err)"
    exit 1
  fi
}

expect_text() {
  grep -qF -- "$2" "$1" || { echo "expected '$2' in $1, but got: $(cat "$1")"; exit 1; }
}

printf 'cores 2\ntask hog count 2 run forever\n' > in
expect_exit 0 "$PROGRAM" in
expect_text out 'Simulated 2 tasks on 2 cores for 1000.000 ms.'

printf 'cores 2\n\377\n' > binary
expect_exit 1 "$PROGRAM" binary
expect_text err "isn't UTF-8"

# A long run has several threads. They all stop when the report can't be written.
printf 'cores 3\nduration 1000000s\ntask a count 2 cores 0 run 9us sleep 1us..20us\n' > endless
if [ -e /dev/full ]; then
  expect_exit 3 sh -c '"$PROGRAM" endless > /dev/full'
  expect_text err 'the report is incomplete'
fi
{ "$PROGRAM" endless || echo "exit code $?" > err; } | head -n 1 > out
expect_text err 'exit code 141'

expect_exit 2 "$PROGRAM" missing
expect_text err 'no such file or folder'

expect_exit 0 "$PROGRAM" --help
expect_text out usage
