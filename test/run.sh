#!/bin/sh
# Runs the built program, $PROGRAM, at its real size, in an empty folder.
set -eu

expect_text() {
  grep -qF -- "$1" out || { echo "expected '$1', but got: $(cat out)"; exit 1; }
}

# Visiting each of these files, for each candidate, would take hours.
printf '1000 folders name 4\n  5_000_000 files name 20 size 100\n' > billions
timeout 20 "$PROGRAM" billions --device 1PB --no-build > out
expect_text '5,000,000,000 files'
expect_text 'It holds 701 days.'

# Nor is each folder visited, or each day.
printf '1_000_000 folders name 4\n  1_000_000 folders name 4\n    3 files name 9 size 9\n' > folders
timeout 20 "$PROGRAM" folders --device 64PiB --no-build > out
expect_text '3,000,000,000,000 files, 1,000,001,000,001 folders'
expect_text 'Recommended: '

echo '1 file name 1 size 0' > tiny
timeout 20 "$PROGRAM" tiny --device 64PiB --no-build > out
grep -Eq '^It holds [0-9]{3}(,[0-9]{3}){4} days' out || { cat out; exit 1; }

# The largest count to round to, on the largest device, leaves the report as it was.
timeout 20 "$PROGRAM" tiny --device 64PiB --no-build --round 72057594037927936 > kept 2> why
cmp out kept
grep -q "wasn't rounded" why || { cat why; exit 1; }

# A histogram with a line for each size, on the largest device.
awk 'BEGIN { for (size = 1; size <= 200000; size++) print "50000 files name 20 size " size }' > sizes
timeout 60 "$PROGRAM" sizes --device 64PiB --no-build > out
expect_text '10,000,000,000 files'
expect_text 'Recommended: '

# The program exits with 4 unless the volume that it built is exactly as forecast.
printf '40 folders name 12\n  9000 files name 28 size 180\n  3 files name 16 size 30MB\n' > lab
for scheme in extents indirect chain; do
  "$PROGRAM" lab --device 16GB --pointers "$scheme" > out
  expect_text 'Built at full size.'
done

"$PROGRAM" lab --device 4TB --memory 500MB > out
expect_text 'Built as a scale model'

# Time grows only in proportion to the number of workloads.
mkdir guesses
for n in $(seq 2000); do
  echo "$((1000000 + n))000 files name 20 size $((20000 - 9 * n))" > "guesses/$n"
done
timeout 60 "$PROGRAM" guesses/* --device 64PiB --no-build > out
expect_text ' days of any mix.'
[ "$(grep -c '^Filled with guesses/' out)" = 2000 ] || { echo "a workload wasn't reported"; exit 1; }

# Each workload is built, and a pipe can be named twice although it can be read only once.
cat lab | "$PROGRAM" /dev/stdin tiny /dev/stdin --device 16GB > out
[ "$(grep -c '^Built at full size' out)" = 3 ] || { cat out; exit 1; }

# The best for each of 10,000 values is found about as quickly as they're compared.
timeout 30 "$PROGRAM" lab --device 4TB --no-build \
  $(seq -f '--records %.0f' 100000 100000 1000000000) > out
[ "$(grep -c '^[0-9]* records ' out)" = 10000 ] || { echo "a value has no row"; exit 1; }
