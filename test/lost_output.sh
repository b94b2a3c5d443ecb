#!/bin/sh
# Runs the built program, $PROGRAM, with its standard output full and then closed. Whatever it had
# to print, it says so on standard error and exits with 3.
set -eu

expect_lost() {
  code=0
  "$PROGRAM" "$1" 2> errors || code=$?
  [ "$code" = 3 ] || { echo "$1: expected exit code 3, but got $code" >&2; exit 1; }
  grep -q '^loadcheck: the output is incomplete: ' errors || { echo "$1: no message" >&2; exit 1; }
}

echo 'Generator: continuous 1, surge 1' > safe.txt
{ cat safe.txt; echo 'Fan: running 2, starting 2, no compressor'; } > not_safe.txt

for argument in safe.txt not_safe.txt --help -h; do
  expect_lost "$argument" > /dev/full
  expect_lost "$argument" >&-
done
