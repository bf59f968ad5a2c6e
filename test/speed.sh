#!/bin/sh
# The built program, $PROGRAM, compares even the largest inputs in seconds.
set -eu
. "$(dirname "$0")/report_helpers.sh"

# Visiting each of these files, for each candidate, would take hours.
printf '1000 folders name 4\n  5_000_000 files name 20 size 100\n' > billions
timeout 20 "$PROGRAM" billions --device 1PB --no-build > out
expect_line '5,000,000,000 files'
expect_line 'It holds 701 days\.'

# Nor is each folder visited, or each day.
printf '1_000_000 folders name 4\n  1_000_000 folders name 4\n    3 files name 9 size 9\n' > folders
timeout 20 "$PROGRAM" folders --device 64PiB --no-build > out
expect_line '3,000,000,000,000 files, 1,000,001,000,001 folders'
expect_line 'Recommended: '

echo '1 file name 1 size 0' > tiny
timeout 20 "$PROGRAM" tiny --device 64PiB --no-build > out
expect_line '^It holds [0-9]\{3\}\(,[0-9]\{3\}\)\{4\} days'

# The largest count to round to, on the largest device, leaves the report as it was.
timeout 20 "$PROGRAM" tiny --device 64PiB --no-build --round 72057594037927936 > kept 2> why
cmp out kept
grep -q "wasn't rounded" why || { cat why; exit 1; }

# A histogram with a line for each size, on the largest device.
awk 'BEGIN { for (size = 1; size <= 200000; size++) print "50000 files name 20 size " size }' > sizes
timeout 60 "$PROGRAM" sizes --device 64PiB --no-build > out
expect_line '10,000,000,000 files'
expect_line 'Recommended: '

# Time grows only in proportion to the number of workloads.
mkdir guesses
for n in $(seq 2000); do
  echo "$((1000000 + n))000 files name 20 size $((20000 - 9 * n))" > "guesses/$n"
done
timeout 60 "$PROGRAM" guesses/* --device 64PiB --no-build > out
expect_line ' days of any mix\.'
expect_lines 2000 '^Filled with guesses/'

# The best for each of 10,000 values is found about as quickly as they're compared.
write_readings
timeout 30 "$PROGRAM" readings --device 4TB --no-build \
  $(seq -f '--records %.0f' 100000 100000 1000000000) > out
expect_lines 10000 '^[0-9]* records '
