#!/bin/sh
# Tests the output and exit codes of the built program, $PROGRAM. It runs in an empty folder.
set -eu
. "$(dirname "$0")/helpers.sh"

echo 'closure: clsd' > phrases
echo 'A1 XALD 2027-01-07T06:00Z PERM RWY CLSD' > day
expect_exit 0 "$PROGRAM" -p phrases day
expect_text out 'CLOSURE   A1'

echo 'XY1 XALD departure 2027-01-07T05:00Z 2027-01-07T06:00Z' > flights
expect_exit 0 "$PROGRAM" -p phrases --flights flights day
expect_text out 'Flight XY1: CLOSURE'

expect_exit 2 "$PROGRAM" -p phrases missing
expect_text err 'no such file or folder'

expect_exit 0 "$PROGRAM" --help
expect_text out usage

# A full disk mustn't pass for a finished list.
if [ -w /dev/full ]; then
  expect_exit 3 sh -c '"$PROGRAM" -p phrases day > /dev/full'
  expect_text err 'the list is incomplete'
  expect_exit 3 sh -c '"$PROGRAM" -p phrases --flights flights day > /dev/full'
fi
