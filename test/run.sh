#!/bin/sh
# Runs the built program, $PROGRAM, in an empty folder.
set -eu

expect_text() {
  grep -qF -- "$1" out || { echo "expected '$1', but got: $(cat out)"; exit 1; }
}

printf '1000 folders name 4\n  5_000_000 files name 20 size 100\n' > billions
"$PROGRAM" billions --device 1PB --no-build > out
expect_text '5,000,000,000 files'
expect_text 'Recommended: '
