#!/bin/sh
# Has the built program, $PROGRAM, fill volumes that are too large for a test in src/.
# It exits with 4 unless the volume is exactly as forecast.
set -eu
. "$(dirname "$0")/report_helpers.sh"

build_in_full() {
  "$PROGRAM" workload "$@" > out || { echo "exit code $? for: $*"; cat workload; exit 1; }
  expect_line '^Built at full size\.$'
}

# Every block size and scheme, with no inline capacity, one that leaves padding, and the largest.
block=512
while [ $block -le 1048576 ]; do
  for inline in 0 333 $((block - 32)); do
    # The long file is a byte past the reach of the direct and single indirect pointers.
    body=$((inline > 32 ? inline : 32))
    long=$(((body / 4 - 3 + block / 4) * block + 1))
    cat > workload <<END
2 folders name 9
  1 file name 20 size $inline
  1 file name 21 size $((inline + 1))
  3 folders name 200
1 file name 1 size $long
END
    for scheme in extents indirect chain; do
      build_in_full --device $((long * 5 / 2 + 80 * block)) --block-size $block --inline $inline \
        --pointers $scheme --records 60
      expect_line '^It holds [23] days\.'
    done
  done
  block=$((block * 2))
done

# Files that need the third level of indirect pointers, with the usual block size.
echo '1 file name 9 size 5GB' > workload
build_in_full --device 16GB --block-size 4KiB --inline 0 --pointers indirect --records 100
expect_line '^It holds 3 days\. On day 4 it runs out of blocks\.$'

# A device that's larger than 32-bit pointers can reach. Its bitmap is mostly never written, so the
# build takes little of the memory that it's allowed.
echo '3 files name 9 size 1MB' > workload
build_in_full --device 4TB --block-size 512 --inline 0 --pointers indirect --records 100 \
  --memory 2GiB
expect_line '^  past the last usable block  *1,800,976,744,448 '

# A petabyte, filled with files whose extents are in trees.
echo '10 files name 30 size 10TB' > workload
build_in_full --device 1PB --block-size 1MiB --inline 0 --pointers extents --records 2000
expect_line '^It holds 9 days\. On day 10 it runs out of blocks\.$'

# Four million files, in one folder for each day.
echo '1_000_000 files name 12 size 30' > workload
build_in_full --device 360MB --block-size 4KiB --inline 32 --pointers extents --records fitted
expect_line '^It holds 4 days\.'

# The same, with a round count of records.
build_in_full --device 360MB --block-size 4KiB --inline 32 --pointers extents --round 100_000
expect_line '^Rounded from 4,224,896 records to 4,200,000\.$'
expect_line '^Records used: 4,000,005 of 4,200,000 '

# The winner among the usual choices, for each scheme.
write_readings
for scheme in extents indirect chain; do
  "$PROGRAM" readings --device 16GB --pointers "$scheme" > out
  expect_line 'Built at full size\.'
done

# One that takes a scale model, of hundreds of megabytes.
"$PROGRAM" readings --device 4TB --memory 500MB > out
expect_line 'Built as a scale model'

# The first example in README.md.
"$PROGRAM" "$(dirname "$0")/../examples/lab.txt" --device 4TB > out
expect_line '^Built as a scale model, of 15,624,999,936 bytes and 2,047,861 records\.$'
expect_line '^blocks  *29,171,010  *29,171,010$'
