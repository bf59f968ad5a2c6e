#!/bin/sh
# Whatever takes up the memory, a build of the program, $PROGRAM, keeps the whole run to --memory.
set -eu
. "$(dirname "$0")/memory_helpers.sh"

# Prints so many folders, each with so many lines of files.
folders() {
  awk -v folders=$1 -v files=$2 'BEGIN {
    for (folder = 0; folder < folders; folder++) {
      print "1 folder name 9"
      for (file = 0; file < files; file++) print "  1 file name 9 size " file
    }
  }'
}

# Here a record is a block, so a build takes all that it's estimated to, and can hide nothing else.
one_per_block='--device 4TB --block-size 4KiB --inline 4064 --pointers extents'
small_records='--device 4TB --block-size 512 --inline 32 --pointers extents'
write_short_workloads

# The workloads' lines. A list has the most spare room when it's just past a power of two.
for files in 0 1 5 129 1025 1048577; do
  folders $((2000000 / (files + 1))) $files > lines
  keeps_to_what_it_asks lines $small_records
done

# Lines that stand for nothing.
{ yes '0 folders name 9' | head -n 2000000; cat records records; } > empty_bins
keeps_to_what_it_asks empty_bins $one_per_block

# Many workloads, under their own names or under one.
folders 1 200000 > long
for n in $(seq 20); do cp long long$n; done
keeps_to_what_it_asks long?* records $small_records
keeps_to_what_it_asks $(yes long | head -n 20) records $small_records
keeps_to_what_it_asks $(yes a | head -n 80000) records $one_candidate

# Many candidates, whether or not they're all printed.
sweep="$(seq -f '--inline %.0f' 4000 4063) $(seq -f '--records %.0f' 70000 71500)"
for listed in '' --all; do
  keeps_to_what_it_asks table table --device 4TB --block-size 4KiB $listed $sweep
done

# What was freed after reading, or after a build of another kind.
{ yes "# $(printf '%03000d' 0)" | head -n 9999; echo '15_000 files name 1 size 0'; } > comments
keeps_to_what_it_asks comments $one_per_block
for count in 140 200 560; do
  echo "$count files name 9 size 8GB" > bitmap
  echo "$((count * 125)) files name 1 size 0" > table
  keeps_to_what_it_asks bitmap table bitmap table \
    --device 40TB --block-size 4KiB --inline 4064 --pointers extents
done

# The blocks of each size. These get only the tenth, since 32MiB is no help to a far larger build.
block=512
while [ $block -le 1048576 ]; do
  record=$((block < 4096 ? block : 4096))
  echo "$((400000000 / record)) files name 1 size 0" > table
  set -- table --device 4TB --block-size $block --inline $((record - 32)) --pointers extents
  (
    is_too_little 1 "$@"
    measure --memory ${asked}MiB "$@"
    [ $code = 0 ] || fail "it exited with $code"
    [ $peak -le $((asked * 1024 * 11 / 10)) ] || fail "it peaked at ${peak}KiB"
  ) || failures=$((failures + 1))
  block=$((block * 2))
done

[ $failures = 0 ]
